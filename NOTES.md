# Notes

## Rules that must always hold
1. A student who makes a listed mistake never gets the right answer, whatever roots the formulas have.
2. No version divides by zero, even in a `let`, or breaks one of my conditions, whatever roots the
   formulas have.
3. The count is the same as if every combination had been tried. Each number from 1 to the count names
   exactly one version, and each version has one number.
4. A batch never repeats a version. It's refused if too few exist, and only then.
5. Arithmetic is exact, and nothing about a version is decided by an approximation, however large the
   numbers get. Nothing is rounded unless I ask, or the key says "about".
6. No two versions of an accepted file read the same.
7. Each number printed in a question is exactly the value that its answer key was worked out from, and
   a printed term is worth exactly that value times its tail.
8. Two accepted files that differ only in their wording, terms included, give each number the same values
   and key, and draw the same batches. The numbers are those under a wording that only lists every blank,
   even where that makes counting slower.
9. Dropping a line that the report has checked, and gives a figure for, leaves an accepted file with
   exactly that many more versions.

## Other rules
### Blanks and lets
- A name has ASCII letters, digits and `_`, doesn't begin with a digit, and isn't `answer`, `and`, `or`,
  `not` or a function's name.
- A name that's used twice is refused at the later line, and a circle of lets at the earliest line in it.
- A range whose ends aren't whole needs a `by`. If the steps miss the upper end, they stop below it.
- In a blank's values, a comma directly before three digits is refused as a thousands separator.
- A blank is printed as a fraction if any of its numbers was written as one. Otherwise it has as many
  decimal places as the longest of them.

### Formulas
- `-2^2` is -4, `2^3^2` is 512, and `8^(2/3)` is 4. `0^0` has no value. `round` takes halves away
  from zero, and `mod` has the sign of its divisor. `gcd` and `lcm` also take fractions.
- Any exponent that comes to 1/2 is a square root, even a blank. `2^(3/2)` and `2^(-1/2)` have no value.
- A formula or a comparison that has no value rejects the version even under `not`, or on the side of an
  `or` that isn't needed. So `b = 0 or whole(a/b)` rejects b = 0.

### The wording
- The wording is refused if two values could run together, since different versions could then read the
  same. So are `{a}{b}` and `{a}{b x}`, and `{a}/{b}` when the blank `a` is printed as a fraction. A term's
  sign separates it from the value before it, as in `{a}{+b}`. A `/` separates a `let` from the next
  value even with digits around it, but in `{p}1/1{q}` or `{p}1/{q}/…` it could be taken for a plain
  let's own, so all the blanks are then searched together, and whole questions are compared.
- A tail is a sum if it has `+`, `−`, `±`, `∓` or a dash in Unicode's category Pd outside `( )`, `[ ]`
  and `| |`, other than as a sign after `^`, `*` or `/`. Bars inside the same brackets pair up from the left.
- A tail's brackets needn't close, so `{a (x} {+b})` prints `2(x + 3)`. They pair up only with their own
  kind and in order, so those of `x)(y` and `(0, 1]` don't.
- A term that vanishes takes no line break with it, nor any spaces from the end of another term's tail.
- A value's neighbor is what's printed there: the end of a tail, or what came before a term that vanished.
- Beside a value or a term, a tab or a no-break space counts as a space, as does any other Unicode
  white space within the line. The one before a tail has to be a plain space.
- If several questions repeat, the message gives one pair. A file with no usable version has no repeat.

### The report
- The line that throws away the most is the one that the most combinations break, however few would
  come back without it. If lines tie, the report names the earliest.
- A combination in which both a `let` and the answer fail counts against the `let`, wherever its line is.
- A line is also named as not checked for repeats if the file would stop at a huge power without it, or
  be too large to search. That can happen even to a line that brings nothing back.
- No answer is said to dominate, or to be the commonest, unless there are at least two versions.

### Versions and batches
- An answer that isn't whole is printed as a fraction, and also as a decimal if ten places hold it.
- `show` prints nothing if any of its numbers names no version.
- With the same seed, a larger batch begins with the smaller one. Batches with different seeds may share
  a version too, since nothing is saved between runs.

### Large jobs
- A note goes to standard error before a group of 100 million combinations or more is tried. For that
  note and the limit below, groups that are searched together for repeats count as one.
- What couldn't be finished stops the run with exit code 2, and is never counted as a rejection: a
  blank or a group with 2^63 combinations or more, a power that's far too large (300,000 digits
  always work), a formula that's nested hundreds of levels deep, or a `let`, an answer, a mistake or
  a condition whose line has over 200,000 characters.
- A huge power stops the run even if a condition rules its combination out: `a^a^b` for 1..9 stops
  even with `require: a^b < 20`. If only the answer or a `let` has the power, `count` can work while
  `report` stops, and `show` or `batch` stops partway.
- No other job is refused for its size. A group of 10^15 combinations gets its note and then runs for
  years, and a batch takes about 110 bytes of memory for each version.
