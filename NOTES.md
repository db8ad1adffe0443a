# Notes

## Rules that must always hold
1. A student who makes a listed mistake never gets the right answer, whatever roots the formulas have.
2. No version divides by zero, even in a `let`, or breaks one of my conditions, whatever roots the
   formulas have.
3. The count is the same as if every combination had been tried. Each number from 1 to the count names
   exactly one version, and each version has one number.
4. A batch never repeats a version. It's refused if too few exist, and only then.
5. Arithmetic is exact, and nothing about a version is decided by an approximation, however large the
   numbers get. Nothing is rounded unless I ask, or the key says "about".
6. No two versions of an accepted file read the same.
7. Each number printed in a question is exactly the value that its answer key was worked out from, and
   a printed term is worth exactly that value times its tail.
8. Two accepted files that differ only in their wording, terms included, give each number the same values
   and key, and draw the same batches. The numbers are those under a wording that only lists every blank,
   even where that makes counting slower.
9. Dropping a line that the report has checked, and gives a figure for, leaves an accepted file with
   exactly that many more versions.

## Other rules
### Blanks and lets
- A name has ASCII letters, digits and `_`, doesn't begin with a digit, and isn't `answer`, `and`, `or`,
  `not` or a function's name.
- A name that's used twice is refused at the later line, and a circle of lets at the earliest line in it.
- A range whose ends aren't whole needs a `by`. If the steps miss the upper end, they stop below it.
- In a blank's values, a comma directly before three digits is refused as a thousands separator.
- A blank is printed as a fraction if any of its numbers was written as one. Otherwise it has as many
  decimal places as the longest of them.

### Formulas
- `-2^2` is -4, `2^3^2` is 512, and `8^(2/3)` is 4. `0^0` has no value. `round` takes halves away
  from zero, and `mod` has the sign of its divisor. `gcd` and `lcm` also take fractions.
- Any exponent that comes to 1/2 is a square root, even a blank. `2^(3/2)` and `2^(-1/2)` have no value.
- `0 * sqrt(2)` is the ordinary 0. A negative number's square root has no value, and nor has any other
  power that isn't a fraction, or a comparison of two irrational values.
- A chain may have only one `!=`. For three different numbers, write `a != b and a != c and b != c`.
- A formula or a comparison that has no value rejects the version even under `not`, or on the side of an
  `or` that isn't needed. So `b = 0 or whole(a/b)` rejects b = 0.

### The wording
- The wording is refused if two values could run together, since different versions could then read the
  same. So are `{a}{b}` and `{a}{b x}`, and `{a}/{b}` when the blank `a` is printed as a fraction. A term's
  sign separates it from the value before it, as in `{a}{+b}`. A `/` separates a `let` from the next
  value even with digits around it, but in `{p}1/1{q}` or `{p}1/{q}/…` it could be taken for a plain
  let's own, so all the blanks are then searched together, and whole questions are compared.
- A printed value gets brackets if it's negative or has a `/`, and `^`, `⁻` or a superscript digit comes
  next. One that has a `/` also gets them after `^` or `√`, or beside `/`. A term gets none of these.
- A value's neighbor is the nearest character on each side in its line, apart from spaces, so `({a})^2` gets
  no second pair. It's what's printed there: the end of a tail, or what came before a term that vanished.
- A term shows a blank or a `let`, whose numbers keep their usual form and places. Its tail begins with
  `(` or a letter of any alphabet, and has no braces.
- A term is refused if it's directly followed by a letter, a digit, `(` or another value, or if the next
  character in its line, apart from spaces, is `*`, `/`, `^`, `⁻` or a superscript digit.
- A tail is refused as a sum if it has `+`, `−`, `±`, `∓` or a dash in Unicode's category Pd outside `( )`, `[ ]`
  and `| |`, other than as a sign after `^`, `*` or `/`. Bars inside the same brackets pair up from the
  left, and one with no partner hides nothing, so `{a P(A|B) + P(B|A)}` is refused.
- A tail's brackets needn't close, so `{a (x} {+b})` prints `2(x + 3)`. They pair up only with their own
  kind and in order, so those of `x)(y` and `(0, 1]` don't.
- A `{+…}` term prints its 0 if it's part of something more, as in `7 + 0(x + 3)^2` for `7 {+a (x} + 3)^2`.
  That's when the `( )` or `[ ]` in its tail don't pair up, or when the next character written in its line,
  apart from spaces, is one of `( × · ÷ √`, or is a letter other than `a` that no letter directly follows.
- A term that vanishes takes the spaces directly before it, but no line break, nor any spaces from the end
  of another term's tail.
- Beside a value or a term, a tab or a no-break space counts as a space, as does any other Unicode
  white space within the line. The one before a tail has to be a plain space.
- A file is refused for a repeat only after both questions have been written out and compared. If several
  questions repeat, the message gives one pair. A file with no usable version has no repeat.

### The report
- The line that throws away the most is the one that the most combinations break, however few would
  come back without it. If lines tie, the report names the earliest.
- A combination in which a `let` fails counts against one line alone: the earliest failing `let` that
  doesn't depend on another failing one. Otherwise, one whose answer has no value or is irrational counts
  against the answer's line alone.
- To find out whether a line is `needed`, the report counts and searches again without it, but only the
  groups where it could let in a repeat. It first tries each line on the 1,000 combinations nearest to 0,
  and then in full, with the smallest jobs first. The advice takes a needed line to bring nothing back.
- All those tries share five million combinations, which take a second or two. A combination counts once
  for the count and once for each search, and each try costs 100 more. If the lines with formulas have
  over 200 characters in all, the limit is lower in proportion, and there a power also counts for its
  digits when the blanks are at their largest. A line that's left keeps its figure and may be advised.
- A line is also named as not checked for repeats if the file would stop at a huge power without it, or
  be too large to search. That can happen even to a line that brings nothing back.
- No answer is said to dominate, or to be the commonest, unless there are at least two versions.
- The commonest answer is sampled if the answer's blanks, and those linked to them, have over a million
  usable combinations. If its share is then within about one percentage point of half, the report warns
  that it *may* dominate. Long answers are told apart by their SHA-256 digests.

### Versions and batches
- An answer that isn't whole is printed as a fraction, and also as a decimal if ten places hold it.
- `show` prints nothing if any of its numbers names no version.
- With the same seed, a larger batch begins with the smaller one. Batches with different seeds may share
  a version too, since nothing is saved between runs.

### Links and searches
- The answer or a plain `let` links only blanks that together could keep it from being a fraction, such as
  those in a divisor or a root, so `a + b` links nothing. A root that can be irrational is also linked to
  a factor that might be 0, and to another root under the same rounding. A `let` with places links all
  the blanks behind it.
- If a shown `let` depends on a hidden blank, other than through another shown `let`, the groups behind it
  are searched together for repeats, which takes about as long as counting them would if they were linked.
  They're gone through once for every 33 million combinations of the hidden blanks.
- `{a x^2} {+b x} {+c}` is counted at once, however wide its blanks are. But terms that could be mistaken
  for each other, as like terms can if each is sometimes 0, are searched together. A repeat among their
  values nearest to 0 is found at once. Otherwise all are tried, and 64 million take about 20 seconds.
- Groups that are searched together are listed apart in the report, but count as one group for the note
  and the limit below.

### Large jobs
- A note goes to standard error before a group of 100 million combinations or more is tried.
- What couldn't be finished stops the run with exit code 2, and is never counted as a rejection: a
  blank or a group with 2^63 combinations or more, a power that's far too large (300,000 digits
  always work), a formula that's nested hundreds of levels deep, or a `let`, an answer, a mistake or
  a condition whose line has over 200,000 characters.
- A huge power stops the run even if a condition rules its combination out: `a^a^b` for 1..9 stops
  even with `require: a^b < 20`. If only the answer or a `let` has the power, `count` can work while
  `report` stops, and `show` or `batch` stops partway.
- No other job is refused for its size. A group of 10^15 combinations gets its note and then runs for
  years, and a batch takes about 110 bytes of memory for each version.
