# variants

Textbook writers often reuse one math exercise with different numbers, and then find that only a few
choices have a tidy answer. You give `variants` the wording, the values for its blanks, the answer's
formula, some common mistakes and your conditions. It counts the usable versions, shows which line
throws the most away, and prints any version, or a batch of different ones, with an answer key.

## Getting started
Build the program from this folder:

    $ stet build -o tmp/variants

An exercise is a text file. This one is examples/ladder.txt:

    # Only nine versions of this work.
    wording: A ladder {ladder} feet long leans against a wall, with its foot {foot} feet from it.
    wording: How high up the wall does it reach?

    blank ladder: 5..30
    blank foot: 2..15

    answer: sqrt(ladder^2 - foot^2)
    mistake forgot to square: ladder - foot
    mistake halved: ladder / 2
    require: answer > foot

The report says how many versions are usable, and where the others went:

    $ tmp/variants report examples/ladder.txt
    Usable versions: 9 of 364 (2.5%)

    Independent groups  Combinations  Usable
    ladder, foot                 364       9

    Line  Rejects  Share  Back if dropped  Rule
       8      339  93.1%                -  answer: sqrt(ladder^2 - foot^2) (has no exact value)
      11       16   4.4%                5  require: answer > foot
       9       11   3.0%                0  mistake forgot to square: ladder - foot
      10        0     0%                0  mistake halved: ladder / 2

    Line 8 throws away the most: answer: sqrt(ladder^2 - foot^2) (has no exact value)
    Dropping line 11 would bring back the most: 5.

    No answer dominates. The commonest is 12, in 2 of the 9 versions (22.2%).

*Rejects* is how many combinations break a line, whatever the other lines say, so those figures overlap.
*Back if dropped* is how many more versions there would be without that line.

Each usable version has a number, by which you can print it:

    $ tmp/variants show examples/ladder.txt 4
    Version 4
    A ladder 15 feet long leans against a wall, with its foot 9 feet from it.
    How high up the wall does it reach?
      Answer: 12
      Mistake (forgot to square): 6
      Mistake (halved): 15/2 = 7.5

## Commands
| Command | What it prints |
|-|-|
| `variants report FILE` | The count, each line's cost, and a warning if over half of the versions have one answer. |
| `variants count FILE` | Just the count. |
| `variants show FILE NUMBER...` | The versions that have these numbers, which go from 1 to the count. |
| `variants batch FILE SIZE` | That many different versions, in a random order. |

`show` and `batch` take `--no-answers`, for a handout. A batch is the same each time, unless you
choose another with `--seed N`. The exit code is 1 if the versions that you asked for don't exist,
and 2 for a bad file, a bad command line or a full disk.

A version keeps its number until you change the blanks or the formulas. The wording has no say in it,
so a copy with a hint has the same numbers, keys and batches as the handout.

## The exercise's file
Lines may come in any order. `#` starts a comment, except in the wording or a mistake's name.

| Line | Meaning |
|-|-|
| `wording: TEXT` | A line of the exercise. `{name}` shows a blank or a `let`, and so does a term such as `{+name x}`. Each blank must be shown, or be behind a `let` that is. Write `{{` or `}}` for a plain brace. |
| `blank NAME: VALUES` | Such as `1..20`, `0.25..4.00 by 0.05`, `1/4, 1/3, 1/2` or `-9..-1, 1..9`. Ranges include both ends, and may not overlap. |
| `let NAME: FORMULA` | A value that's worked out from blanks and other lets, but not from `answer` or itself. It prints as a whole number, or a fraction in lowest terms. |
| `let NAME to 2 places: FORMULA` | The same, printed with exactly that many decimal places, from 0 to 10. It's never rounded to fit. |
| `answer: FORMULA` | The right answer. Mistakes and conditions can call it `answer`. |
| `mistake NAME: FORMULA` | A common wrong answer. The name is optional. |
| `require: CONDITION` | Something that must be true, such as `whole(answer)`, or `whole(100 * answer)` for whole cents. |

Formulas have `+ - * / ^`, brackets, `sqrt`, `abs`, `floor`, `ceil` and `round`, and `min`, `max`, `gcd`,
`lcm` and `mod` of two numbers. They work in exact fractions of any size. Conditions have
`= != < <= > >=`, chains such as `1 < a < b`, `whole(…)`, `and`, `or` and `not`.

A version is rejected if a mistake gives the right answer, a condition is false, or any formula has no
value, as when it divides by zero. It's also rejected if the answer or a `let` isn't a fraction, or a
`let` doesn't fit its places, even if nothing uses that `let`.

## What's proved, and what's only tested
These things are **proved** for every exercise, once it has been read:
- **The count is exact.** The numbers from 1 to the count pair off, one to one, with the combinations
  of the blanks' values that the exercise accepts.
- **A combination is accepted** exactly when each `let` is a fraction that fits its places, the answer
  is a fraction, each listed mistake has a different value, and each condition is true.
- **No usable version divides by zero** in any of its formulas.
- **Arithmetic is exact.** Every operator, function and comparison gives what its definition does, and
  a root is found whenever it's a fraction. An irrational root equals no fraction, and is compared and
  rounded exactly.
- **A batch never repeats a version,** has as many as you asked for, and is refused exactly when too
  few exist. `show` picks the versions that have your numbers, and is refused exactly when one of those
  isn't from 1 to the count.
- **Each answer key has what your formulas come to** for its question's blanks and lets. Every question
  gets a key, unless you ask for `--no-answers`, when none does.
- **A term's coefficient is worth exactly its value,** as when -1 becomes a minus with no number. Only
  a `{+…}` term that's 0 is ever left out.

These things are **only tested,** most of them against a separate model (src/model.tests) that tries
every combination of hundreds of random exercises:
- The file and the command line are read correctly, including which values a range stands for.
- The text is printed correctly, with each value in its place, and with its signs and brackets. The
  rules for a term's tail, and for when a term that's 0 stays, are only tested too.
- No two versions of an accepted file read the same.
- The report is right about each line's cost, the lines that are `needed` and the commonest answer.
- The right blanks are linked, and the wording has no say in a version's number.
- A batch is evenly drawn, and follows its seed.
- The school formulas for `+ - * /` on a + b√r were written down correctly.

The proofs don't show that your wording asks for what your formula works out. Nor do they show that a
run ends, that it never crashes, or when it stops at a limit. They rely on the claims of Stet's own
libraries, and on the definitions in src/rational.stet, src/radical.stet, src/meaning.stet, `Let.meaning`,
`lets.values_of`, `Exercise.accepts` and `Coefficient.worth`, none of which the model uses. They also
need each formula to use only names that are worked out before it, which is checked on every run.

`stet prove --thorough` runs the proofs, and `stet test --thorough --scripts` runs the tests.

## Fine points
NOTES.md has the exact rules behind these.

### Working backwards
You can pick the solution first, and work out the numbers to print, as examples/roots.txt does:

    wording: Find the larger root of x^2 - {b}x + {c} = 0.
    blank r: 1..9
    blank s: 1..9
    let b: r + s
    let c: r * s
    answer: max(r, s)
    mistake constant: c
    require: r < s

A blank may be left out of the wording if a `let` that's shown depends on it, directly or through other
lets. But if two usable versions would read the same, every command refuses the file. That would happen
here without `r < s`, so the report calls that line `needed`, and doesn't advise dropping it. In a large
file the report may leave some lines unchecked for this, and then it names them.

### Terms and brackets
`x^2 + {b}x + {c}` can print `x^2 + -6x + -16`. With *terms*, as in examples/terms.txt, you write
`x^2 {+b x} {+c}` and get `x^2 - 6x - 16`.

| Term | 5 | -5 | 1 | -1 | -1/2 | 0 |
|-|-|-|-|-|-|-|
| `{a x}`, for a first term | `5x` | `-5x` | `x` | `-x` | `-(1/2)x` | `0x` |
| `{+a x}` | `+ 5x` | `- 5x` | `+ x` | `- x` | `- (1/2)x` | nothing |
| `{+a}` | `+ 5` | `- 5` | `+ 1` | `- 1` | `- 1/2` | nothing |

The *tail*, which is `x` here, comes after one space and prints as written. A sum in it needs brackets,
as in `{+b (x + 1)}`. All that belongs to a term goes inside its braces, so `{+b}x` is refused.

A `{+…}` term that's 0 stays if more math plainly follows, as in `y + 0x × 3`. But a word is taken for
prose, so `y {+b} xy`, `y {+b} a` and `y {+b} sin x` lose their `+`. Put such a factor in the tail.

Like terms can make two versions read the same, since `y {+a x} {+b x}` prints `y + 3x` for 3 and 0,
and for 0 and 3. That file is refused, and `require: a != 0` would mend it.

A value that isn't a term gets brackets where a power, a root or a `/` calls for them, as in `(-3)^2`,
`8^(2/3)` and `√(1/4)`.

### Square roots
A square root such as `sqrt(2)` keeps its exact, irrational value. You can join it with a fraction by
`+ - * /`, compare it with a fraction, negate it, or give it to `abs`, `floor`, `ceil`, `round` or
`whole`, and you can use the result in the same ways. Any other use has no value and rejects the version,
even `sqrt(2) * sqrt(2)`. The key prints an irrational mistake to three places, as in `about 5.831`.

### Large exercises
Blanks that no rule links are counted apart, as in examples/shopping.txt, so the count can have any size.
Linked blanks are tried in every combination, and 100 million of those take about ten seconds on four
cores. Hidden blanks and like terms also need a search for repeats, which can take 650 MB for tens of
millions of combinations, and is very slow for a billion.

The counts and the costs are always exact. But if over a million usable combinations lie behind the
answer, the commonest answer is estimated from a sample, and the report says so.

## Limits
- Moving a `blank` line can renumber the versions.
- A blank's values aren't printed as written: `2/4` prints as `1/2`, and `05` as `5`. A decimal comma is
  read as a list, so `1,5` is the two values 1 and 5.
- Nothing before a term is checked, so `6/{a x}` can print `6/5x`. Nor is a digit or a letter beside a
  plain fraction, so `3{f}` can print `31/2`, and `{f}x` can print `1/2x`.
- A divisor links its blanks even if it's never 0, as in `a / (a + b + c)`, so wide ones are slow to count.
- A report on long powers, such as daily interest, can take minutes, with no note that it will.
- Counting is slower if a shown `let` hides a blank and can be an irrational root times 0, as in
  `k * sqrt(h)`. That links the blanks of every other such product too, even `y * sqrt(x)` where x is
  always a square. It's the price of numbers that don't depend on the wording.
- A change in January 2027 renumbered some files: those whose wording hides a blank, or has only digits
  and `/` between a `let` and the next value. If you printed a handout from such a file before then,
  print it again along with its key.
