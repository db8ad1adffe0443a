# Reviews

## 2027-01-08, at 27c1357
**Tried:** about 90,000 random files with terms, lets, hidden blanks, fractions and decimals. For the
45,000 that weren't refused for their wording, a separate model agreed on every count, question, answer
and repeat. Also odd tails and neighbors, quadratics with wide blanks, 300 terms in a line, odd ranges and
comments, CRLF, a link, a pipe, a cut or doubled file, and a full disk. Four files with no terms printed
the same as before terms, and the one that was timed was as fast.

### Bugs, worst first
**1. A term that opens a bracket garbles the question when it's 0, with no warning.** NOTES.md offers
this form: "Its brackets needn't close".

    wording: Find y = 7 {+a (x} {+h})^2 when x = 1.
    blank a: -1..1
    blank h: 3
    answer: 7 + a * (1 + h)^2

- *Right:* `show FILE 2` prints a question whose answer is 7, such as `Find y = 7 when x = 1.`, or the
  file is refused with exit code 2, since all that belongs to a term goes inside its braces.
- *Got:* `Find y = 7 + 3)^2 when x = 1.`, with `Answer: 7` and exit code 0. Versions 1 and 3 look fine.
  Likewise, `{a (x} {+b}) {+c (x} {+d})` prints `2(x + 3) + 4)` for c = 0.

**2. Some tails that are sums are accepted, so the term isn't worth its value times its tail.** That
breaks the ticket's "must hold" and rule 11. README.md says that such a file is refused.

    wording: Find {a x – 1} when x = 3.
    blank a: 5
    answer: a * (3 - 1)

- *Right:* exit code 2, as with `-` or `−`. This is an en dash (U+2013), which word processors put in
  place of ` - `. The list of signs in NOTES.md leaves it out, and `∓` too.
- *Got:* `show FILE 1` prints `Find 5x – 1 when x = 3.`, which is 14, with `Answer: 10`.
- A plain `+` gets through too, after a single bar. `{a P(A|B) + P(A)}` prints `5P(A|B) + P(A)`, though
  its `+` is outside any `( )` or `| |`, and `{a P(A) + P(A|B)}` is refused.

**3. An exercise with two-digit coefficients takes over ten minutes, though it can't have a repeat.**

    wording: ({a x} {+b})({c x} {+d}) = {p x^2} {+q x} {+r x} {+s}. Collect the terms in x.
    blank a: 1..99
    blank b: -99..99
    blank c: 1..99
    blank d: -99..99
    let p: a*c
    let q: a*d
    let r: b*c
    let s: b*d
    answer: q+r

- *Right:* `count` prints 388129401 in seconds. All four blanks are independent, and can be read on the
  left of the `=`. With `{p}x^2 + {q}x + {r}x + {s}` on the right, it takes 0.1 seconds, and the ticket
  says that terms only change how a question prints.
- *Got:* the note that it "may take a while", and then no count in 9 minutes 50 seconds on four cores,
  when I stopped it. README.md does warn that wide like terms are slow. With 50 for 99, it takes 5 seconds.

### For the owner to decide
Each follows the ticket, README.md or NOTES.md, but could hurt a writer.
- **A term is checked only against the neighbors that the ticket lists.** For b = 0, `5 {+b}√4` prints
  `5√4`, `y {+b}|x|` prints `y|x|`, `y {+b x}⁴` prints `y⁴`, and `y {+b x} × 3` prints `y × 3`.
  Even `y {+b} x` prints `y x`. Should these be refused, as `{+b}x` is?
- **Nothing before a term is checked.** For 5, `6/{a x}` prints `6/5x`, `2^{a x}` prints `2^5x`, and
  `3{a x}` prints `35x`.
- **A plain value gets no brackets beside `⁴`, `÷` or `√`.** `{a}⁴` prints `-3⁴`, with the answer 81.
- **Two irrational roots in a mistake throw a good version away.** With `answer: a + b` for 1..9,
  `mistake: sqrt(a) + sqrt(b)` rejects 37 of 81, though just one gives the right answer. The report
  doesn't say that the others had no value.
- **A repeat far from 0 is slow to find.** `y {+a x} {+b x}`, with a in `0, 500..100000` and b in
  `0..100000`, starts on ten billion combinations. I stopped it after 20 seconds.
- **A decimal comma is read as a list.** `blank a: 1,5, 2,75` has the values 1, 2, 5 and 75.
- **Two seeds can share versions.** Batches of 30 from examples/terms.txt share four, for seeds 1 and 2.

## 2027-01-08, at af6541a
**Tried:** what the review above left, so no terms. A separate model agreed with `report` on about 6,900
random files with lets, hidden blanks and irrational roots: each line's cost, the advice and the commonest
answer. It also agreed on a batch of every version, with its keys. No question was repeated in 35,000
accepted wordings with only digits and signs between their values. Also editing a file between two runs,
taking the report's advice, interest and loans, 24 lets that can fail, blanks of 2^63 - 1 values, a batch
of three million, other encodings, and odd comments and command lines.

### Bugs, worst first
**1. Changing only the wording renumbers the versions, so a key no longer fits its handout.** README.md
says that "a version keeps its number until you change the blanks or the formulas".

    wording: Pens cost ${a} each, and pads ${b}. Some pens cost ${c}. What do they cost with a pad each?
    blank a: 2..9
    blank b: 2..9
    blank n: 2..9
    let c: a * n
    answer: c + b * n

Print a handout with `batch FILE 2 --no-answers`. Then add `wording: Hint: there are {n} pens.`, as for
a teacher's copy, and print the key with `batch FILE 2`.

- *Right:* version 197 is still the handout's, with pads at $6 and pens that come to $10. Its answer is 22.
- *Got:* version 197 now has pads at $2 and pens that come to $30, with `Answer: 42`. The count is still
  512, and there's no warning, but 448 of the numbers name another version. `show` does the same.

**2. The report advises dropping a line that the file can't do without.** It happens with the project's
own examples. README.md says that *Back if dropped* is "how many more versions there would be without
that line".

    $ variants report examples/terms.txt
    …
    Dropping line 10 would bring back the most: 190.

- *Right:* no promise of 190 more. Those only swap r and s, and no two versions may read the same
  (rule 8). The report could say that the line is needed.
- *Got:* that advice, and 190 in the table. Without line 10, the file is refused with exit code 2.
  examples/roots.txt is the same: it's told to drop line 11 for 36 more, and is then refused, while
  line 10, which really would bring back 8, isn't the one named.

**3. A report on daily interest takes over six minutes, and prints nothing meanwhile.**

    wording: ${p} earns {r}% a year, compounded daily. What is it worth after {t} years, to the cent?
    blank p: 1000..9990 by 10
    blank r: 1..10 by 0.25
    blank t: 1..30
    answer: round(100 * p * (1 + r/36500)^(365*t)) / 100

- *Right:* a report in seconds, or at least the note that it may take a while. There are only 1,110
  different powers, and `count` prints 999000 in 0.7 seconds.
- *Got:* a report after 384 seconds, with no note. With the wider `1000..10000 by 10`, the commonest
  answer is sampled, and it takes 46 seconds.

**4. Blanks are linked by a divisor that can never be 0, so a plain count takes nine minutes.** SPEC.md
says that independent blanks are split apart, and README.md that "the answer links only blanks that
together could keep it from being a fraction". It does give a divisor as an example, but this one is
always at least 5.

    wording: A jar has {a} red, {b} blue, {c} green, {d} white and {e} black beads. What is the chance of red?
    blank a: 1..99
    blank b: 1..99
    blank c: 1..99
    blank d: 1..99
    blank e: 1..99
    answer: a / (a + b + c + d + e)

- *Right:* `count` prints 9509900499 at once, as it does for `answer: a / 100`.
- *Got:* the note, and then that count after 557 seconds on four cores, with 1.2 GB of memory.

### For the owner to decide
Each follows README.md or NOTES.md, or could be read so, but could hurt a writer.
- **Moving a `blank` line renumbers the versions,** though "lines may come in any order". With a and b
  in 1..3, version 2 of `{a} {b}` is `1 2`, and `2 1` once their lines are swapped.
- **A blank's values aren't printed as written.** With `blank a: 2/4, 6/8, 10/15`, `Simplify {a}.` prints
  `Simplify 1/2.` With `blank m: 00..55 by 05`, `{h}:{m}` prints `3:0` and `3:5`.
- **A digit or a letter beside a plain fraction changes what it reads as.** For 1/2, `3{f}` prints `31/2`
  and `{f}x` prints `1/2x`. For -3, LaTeX's `{{{n}}}^2` prints `{-3}^2`, with no brackets.
- **Some good versions are charged to "has no exact value".** `answer: sqrt(a) * sqrt(b)` rejects 2 and 8,
  whose answer is 4, and `answer: round(a^(1/3))` keeps 3 of the 99 values in 2..100.
- **A mistake can print just as the answer does.** With `answer: 5.831`, the key for `mistake: sqrt(34)`
  says `about 5.831`.
- **A total in cents links all its prices.** With four prices in `0.01..9.99 by 0.01`,
  `let t to 2 places: a + b + c + d` starts on a trillion combinations, though it always fits its places.
  I stopped it after five seconds.
- **Ranges that interleave are refused,** as in `1..9 by 2, 2..8 by 2`, though no value repeats.
