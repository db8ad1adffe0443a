# The pens and the books don't constrain each other, so they're counted apart.
wording: Pens cost ${pen} each, and {pack} books cost ${books}.
wording: What do {pens} pens and one book cost?

blank pen: 0.25..4.00 by 0.05
blank pens: 2..20
blank books: 10..200
blank pack: 2..12

answer: pens * pen + books / pack
require: whole(pens * pen)
require: whole(books / pack) and books / pack >= 5
