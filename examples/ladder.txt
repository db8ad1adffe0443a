# Only nine versions of this work.
wording: A ladder {ladder} feet long leans against a wall, with its foot {foot} feet from it.
wording: How high up the wall does it reach?

blank ladder: 5..30
blank foot: 2..15

answer: sqrt(ladder^2 - foot^2)
mistake forgot to square: ladder - foot
mistake halved: ladder / 2
require: answer > foot
