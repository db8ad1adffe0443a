# The roots are chosen first, and the question is worked out from them.
wording: Find the larger root of x^2 - {b}x + {c} = 0.

blank r: 1..9
blank s: 1..9
let b: r + s
let c: r * s

answer: max(r, s)
mistake constant: c
require: r < s
