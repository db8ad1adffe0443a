# Notes

## Open questions
- Does rule 13 outrank "counting gets no slower"? They clash for one rare kind of file. If a shown `let`
  with a hidden blank can be an irrational root times 0, as in `k * sqrt(h)`, the listed wording's numbers
  link every other such product too, even `y * sqrt(x)` where x is always a square. Those blanks are then
  tried together, as they always were under that wording. Rule 13 wins for now.

## Rules that must always hold
1. A student who makes a listed mistake never gets the right answer, whatever roots the formulas have.
2. No version divides by zero, even in a `let`, or breaks one of my conditions, whatever roots the
   formulas have.
3. The count is exact, and is the same as if every combination had been tried.
4. Each number from 1 to the count names exactly one version, and each version has one number.
5. A batch never repeats a version. It's refused if too few exist, and only then.
6. Arithmetic is exact, and nothing about a version is decided by an approximation, however large the
   numbers get. Nothing is rounded unless I ask, or the key says "about".
7. A file that meets no irrational square root keeps the count and the versions' numbers that it had
   before such roots had values, if it's still accepted.
8. No two versions of an accepted file read the same.
9. Each number printed in a question is exactly the value that its answer key was worked out from.
10. A file with no `let` keeps the output, the versions' numbers and the speed that it had before lets.
11. A printed term is worth exactly its value times its tail.
12. Terms change no version's number or key, and a file with no terms keeps its output and its speed.
13. Two accepted files that differ only in their wording give each number the same values and key, and
    draw the same batches. The numbers are those under a wording that only lists every blank.
14. Dropping a line that the report has checked, and gives a figure for, leaves an accepted file with
    exactly that many more versions.

Rules 7, 10 and 12 give way to rules 11, 13 and 14, and to README.md's rules for a value's brackets.

## Other rules
- An answer dominates when more than half of the usable versions have it, and there are at least two.
- The line that throws away the most is the one that the most combinations break, however few would
  come back without it. If lines tie, the report names the earliest.
- A line is also named as not checked for repeats if the file would stop at a huge power without it, or
  be too large to search. That can happen even to a line that brings nothing back.
- A formula with no value rejects the version even on the side of an `or` that isn't needed. So
  `b = 0 or whole(a/b)` rejects b = 0.
- Two batches may share a version, since nothing is saved between runs.
- The wording is refused if two blanks could run together, as in `{a}{b}`, or in `{a}/{b}` when `a`
  is printed as a fraction, since different versions could then read the same.
- A `/` separates a `let` from the next value even with digits around it. But in `{p}1/1{q}` or
  `{p}1/{q}/…`, that `/` could be taken for a plain let's own, so all the blanks are then searched
  together, and whole questions are compared.
- A term's sign separates it from the value before it, so `{a}{+b}` is fine, but `{a}{b x}` isn't.
- A tail is a sum if it has `+`, `−`, `±`, `∓` or a dash in Unicode's category Pd outside `( )`, `[ ]`
  and `| |`, other than as a sign after `^`, `*` or `/`. Bars inside the same brackets pair up from the
  left. A tail's brackets needn't close, so `{a (x} {+b})` prints `2(x + 3)`.
- A tail's brackets pair up only with their own kind and in order, so those of `x)(y` and `(0, 1]` don't.
- A value's neighbor is what's printed there: the end of a tail, or what came before a term that vanished.
- A term that vanishes takes no line break with it, nor any spaces from the end of another term's tail.
- Groups that are searched together for repeats, because of hidden blanks, like terms or such a `/`, are
  listed apart in the report. But for the note and the limit below they count as one group.
- If several questions repeat, the message gives one pair. A file with no usable version has no repeat.
- A combination in which both a `let` and the answer fail counts against the `let`, wherever its line is.
- A circle of lets is refused at the earliest line in it, and a name that's used twice at the later line.
- Beside a value or a term, a tab or a no-break space counts as a space, as does any other Unicode
  white space within the line. The one before a tail has to be a plain space.
- A blank is printed as a fraction if any of its numbers was written as one. Otherwise it has as many
  decimal places as the longest of them.
- A range whose ends aren't whole needs a `by`. If the steps miss the upper end, they stop below it.
- In a blank's values, a comma directly before three digits is refused as a thousands separator.
- A blank's name has ASCII letters, digits and `_`, doesn't begin with a digit, and isn't `answer`,
  `and`, `or`, `not` or a function's name.
- An answer that isn't whole is printed as a fraction, and also as a decimal if ten places hold it.
- `-2^2` is -4, `2^3^2` is 512, and `8^(2/3)` is 4. `0^0` has no value. `round` takes halves away
  from zero, and `mod` has the sign of its divisor. `gcd` and `lcm` also take fractions.
- Any exponent that comes to 1/2 is a square root, even a blank. `2^(3/2)` and `2^(-1/2)` have no value.
- A comparison of two irrational values has no value, so it rejects the version even under `not`.
- With the same seed, a larger batch begins with the smaller one.
- `show` prints nothing if any of its numbers names no version.
- A note goes to standard error before a group of 100 million combinations or more is tried.
- What couldn't be finished stops the run with exit code 2, and is never counted as a rejection: a
  blank or a group with 2^63 combinations or more, a power that's far too large (300,000 digits
  always work), a formula that's nested hundreds of levels deep, or a `let`, an answer, a mistake or
  a condition whose line has over 200,000 characters.
- A huge power stops the run even if a condition rules its combination out: `a^a^b` for 1..9 stops
  even with `require: a^b < 20`. If only the answer or a `let` has the power, `count` can work while
  `report` stops, and `show` or `batch` stops partway.
- No other job is refused for its size. A group of 10^15 combinations gets its note and then runs for
  years, and a batch takes about 110 bytes of memory for each version.
