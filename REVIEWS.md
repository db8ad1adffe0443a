# Reviews

## 2027-01-08, at 27c1357
**Tried:** about 90,000 random files with terms, lets, hidden blanks, fractions and decimals. For the
45,000 that weren't refused for their wording, a separate model agreed on every count, question, answer
and repeat. Also odd tails and neighbors, quadratics with wide blanks, 300 terms in a line, odd ranges and
comments, CRLF, a link, a pipe, a cut or doubled file, and a full disk. Four files with no terms printed
the same as before terms, and the one that was timed was as fast.

### Bugs, worst first
**1. A term that opens a bracket garbles the question when it's 0, with no warning.** NOTES.md offers
this form: "Its brackets needn't close".

    wording: Find y = 7 {+a (x} {+h})^2 when x = 1.
    blank a: -1..1
    blank h: 3
    answer: 7 + a * (1 + h)^2

- *Right:* `show FILE 2` prints a question whose answer is 7, such as `Find y = 7 when x = 1.`, or the
  file is refused with exit code 2, since all that belongs to a term goes inside its braces.
- *Got:* `Find y = 7 + 3)^2 when x = 1.`, with `Answer: 7` and exit code 0. Versions 1 and 3 look fine.
  Likewise, `{a (x} {+b}) {+c (x} {+d})` prints `2(x + 3) + 4)` for c = 0.

**2. Some tails that are sums are accepted, so the term isn't worth its value times its tail.** That
breaks the ticket's "must hold" and rule 11. README.md says that such a file is refused.

    wording: Find {a x – 1} when x = 3.
    blank a: 5
    answer: a * (3 - 1)

- *Right:* exit code 2, as with `-` or `−`. This is an en dash (U+2013), which word processors put in
  place of ` - `. The list of signs in NOTES.md leaves it out, and `∓` too.
- *Got:* `show FILE 1` prints `Find 5x – 1 when x = 3.`, which is 14, with `Answer: 10`.
- A plain `+` gets through too, after a single bar. `{a P(A|B) + P(A)}` prints `5P(A|B) + P(A)`, though
  its `+` is outside any `( )` or `| |`, and `{a P(A) + P(A|B)}` is refused.

**3. An exercise with two-digit coefficients takes over ten minutes, though it can't have a repeat.**

    wording: ({a x} {+b})({c x} {+d}) = {p x^2} {+q x} {+r x} {+s}. Collect the terms in x.
    blank a: 1..99
    blank b: -99..99
    blank c: 1..99
    blank d: -99..99
    let p: a*c
    let q: a*d
    let r: b*c
    let s: b*d
    answer: q+r

- *Right:* `count` prints 388129401 in seconds. All four blanks are independent, and can be read on the
  left of the `=`. With `{p}x^2 + {q}x + {r}x + {s}` on the right, it takes 0.1 seconds, and the ticket
  says that terms only change how a question prints.
- *Got:* the note that it "may take a while", and then no count in 9 minutes 50 seconds on four cores,
  when I stopped it. README.md does warn that wide like terms are slow. With 50 for 99, it takes 5 seconds.

### For the owner to decide
Each follows the ticket, README.md or NOTES.md, but could hurt a writer.
- **A term is checked only against the neighbors that the ticket lists.** For b = 0, `5 {+b}√4` prints
  `5√4`, `y {+b}|x|` prints `y|x|`, `y {+b x}⁴` prints `y⁴`, and `y {+b x} × 3` prints `y × 3`.
  Even `y {+b} x` prints `y x`. Should these be refused, as `{+b}x` is?
- **Nothing before a term is checked.** For 5, `6/{a x}` prints `6/5x`, `2^{a x}` prints `2^5x`, and
  `3{a x}` prints `35x`.
- **A plain value gets no brackets beside `⁴`, `÷` or `√`.** `{a}⁴` prints `-3⁴`, with the answer 81.
- **Two irrational roots in a mistake throw a good version away.** With `answer: a + b` for 1..9,
  `mistake: sqrt(a) + sqrt(b)` rejects 37 of 81, though just one gives the right answer. The report
  doesn't say that the others had no value.
- **A repeat far from 0 is slow to find.** `y {+a x} {+b x}`, with a in `0, 500..100000` and b in
  `0..100000`, starts on ten billion combinations. I stopped it after 20 seconds.
- **A decimal comma is read as a list.** `blank a: 1,5, 2,75` has the values 1, 2, 5 and 75.
- **Two seeds can share versions.** Batches of 30 from examples/terms.txt share four, for seeds 1 and 2.
