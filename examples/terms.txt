# Terms take care of the signs, and of coefficients that are 0 or 1.
wording: Find the larger root of x^2 {+b x} {+c} = 0.

blank r: -9..9
blank s: -9..9
let b: -r - s
let c: r * s

answer: s
require: r < s
