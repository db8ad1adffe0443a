# variants

Counts and numbers the versions of a math exercise that have tidy answers, and finds which
condition is throwing most of them away.

Build it with `stet build -o tmp/variants`, and put the result on your PATH.

## An example
This is examples/ladder.txt:

    # Only nine versions of this work.
    wording: A ladder {ladder} feet long leans against a wall, with its foot {foot} feet from it.
    wording: How high up the wall does it reach?

    blank ladder: 5..30
    blank foot: 2..15

    answer: sqrt(ladder^2 - foot^2)
    mistake forgot to square: ladder - foot
    mistake halved: ladder / 2
    require: answer > foot

    $ variants report examples/ladder.txt
    Usable versions: 9 of 364 (2.5%)

    Independent groups  Combinations  Usable
    ladder, foot                 364       9

    Line  Rejects  Share  Back if dropped  Rule
       8      339  93.1%                -  answer: sqrt(ladder^2 - foot^2) (has no exact value)
      11       16   4.4%                5  require: answer > foot
       9       11   3.0%                0  mistake forgot to square: ladder - foot
      10        0     0%                0  mistake halved: ladder / 2

    Line 8 throws away the most: answer: sqrt(ladder^2 - foot^2) (has no exact value)
    Dropping line 11 would bring back the most: 5.

    No answer dominates. The commonest is 12, in 2 of the 9 versions (22.2%).

    $ variants show examples/ladder.txt 4
    Version 4
    A ladder 15 feet long leans against a wall, with its foot 9 feet from it.
    How high up the wall does it reach?
      Answer: 12
      Mistake (forgot to square): 6
      Mistake (halved): 15/2 = 7.5

    $ variants batch examples/ladder.txt 10
    variants: can't make a batch of 10: the exercise has 9 usable versions

*Rejects* is how many combinations break a line, whatever the other lines say, so those figures
overlap. A combination that has no answer counts against the answer's line alone, as does one whose
answer is irrational. *Back if dropped* is how many more versions there would be without that line.
It says `needed` if two versions would then read the same, which gets a file refused. The advice treats
such a line as bringing nothing back. In a large file, some lines may go [unchecked](#how-large-it-can-be).

## Working backwards
You can pick the solution first, and work out the numbers to print with `let`. This is
examples/roots.txt:

    # The roots are chosen first, and the question is worked out from them.
    wording: Find the larger root of x^2 - {b}x + {c} = 0.

    blank r: 1..9
    blank s: 1..9
    let b: r + s
    let c: r * s

    answer: max(r, s)
    mistake constant: c
    require: r < s

    $ variants show examples/roots.txt 1
    Version 1
    Find the larger root of x^2 - 5x + 6 = 0.
      Answer: 3
      Mistake (constant): 6

A blank may be left out of the wording if a `let` that's shown depends on it, directly or through other
lets. But if two usable versions would read the same, every command refuses the file. Without its last
line, which the report calls `needed`, this one gets:

    variants: two versions would read the same, one with r = 2, s = 3 and one with r = 3, s = 2:
    Find the larger root of x^2 - 5x + 6 = 0.

Even if nothing uses it, a `let` rejects a combination in which it isn't a fraction, or doesn't fit its
places. The report counts that against one line alone: the earliest failing `let` that doesn't depend
on another failing one.

## Terms
`x^2 + {b}x + {c}` can print `x^2 + -6x + -16` or `x^2 + 0x + -64`. A *term* prints as a textbook would.
This is examples/terms.txt:

    # Terms take care of the signs, and of coefficients that are 0 or 1.
    wording: Find the larger root of x^2 {+b x} {+c} = 0.

    blank r: -9..9
    blank s: -9..9
    let b: -r - s
    let c: r * s

    answer: s
    require: r < s

    $ variants show examples/terms.txt 33 34 115 --no-answers
    Version 33
    Find the larger root of x^2 + x - 56 = 0.

    Version 34
    Find the larger root of x^2 - 64 = 0.

    Version 115
    Find the larger root of x^2 - 6x - 16 = 0.

| Term | 5 | -5 | 1 | -1 | -1/2 | 0 |
|-|-|-|-|-|-|-|
| `{a x}`, for a first term | `5x` | `-5x` | `x` | `-x` | `-(1/2)x` | `0x` |
| `{+a x}` | `+ 5x` | `- 5x` | `+ x` | `- x` | `- (1/2)x` | nothing |
| `{+a}` | `+ 5` | `- 5` | `+ 1` | `- 1` | `- 1/2` | nothing |

- A term shows a blank or a `let`, whose numbers keep their usual form and places. If it prints
  nothing, the spaces directly before it go too. Terms change no version's number or key.
- **The tail** comes after one space, and prints as written. It begins with `(` or a letter of any
  alphabet, and has no braces. A sum in it needs brackets, as in `{+b (x + 1)}`, or the file is refused.
  Any dash counts as `-`, as does `∓`. A `|` hides a sum only if it has a partner inside the same
  brackets, so `{a x|y - 1|}` is fine, but `{a P(A|B) + P(B|A)}` isn't.
- **All that belongs to a term goes inside its braces.** So `{+b}x` is refused, as is any term that's
  directly followed by a letter, a digit, `(` or another value, or whose next character in its line,
  apart from spaces, is `*`, `/`, `^`, `⁻` or a superscript digit.
- **A `{+…}` term prints its 0 if it's part of something more,** as in `7 + 0(x + 3)^2` for
  `7 {+a (x} + 3)^2`, or `y + 0x × 3`. That's when the `( )` or `[ ]` in its tail don't pair up, or when
  the next character written in its line, apart from spaces, is one of `( × · ÷ √`, or is a letter other
  than `a` that no letter directly follows. **Anything else is taken for prose, and the term vanishes.**
  So `y {+b} xy`, `y {+b} a` and `y {+b} sin x` lose their `+`. Put such a factor in the tail.
- **Like terms can make two versions read the same.** `y {+a x} {+b x}` prints `y + 3x` for 3 and 0, and
  for 0 and 3. If both are usable, the file is refused as above. `require: a != 0` would mend it.

## Commands
| Command | Prints |
|-|-|
| `variants report FILE` | the count, each line's cost, and a warning if over half of the versions have one answer |
| `variants count FILE` | just the count |
| `variants show FILE NUMBER...` | the versions that have these numbers, which go from 1 to the count |
| `variants batch FILE SIZE` | that many different versions, in a random order |

`show` and `batch` take `--no-answers`, for a handout. A batch is the same each time, unless you
choose another with `--seed N`. The exit code is 1 if the versions that you asked for don't exist,
and 2 for a bad file, a bad command line or a full disk.

A version keeps its number until you change the blanks or the formulas. The wording has no say in it,
so a copy with a hint has the same numbers, keys and batches as the handout.

**Some files are renumbered this once,** by the change of January 2027. It can happen if the wording
hides a blank, or has only digits and `/` between a `let` and the next value, as in `{p}1/1{q}`. Every
file now has the numbers that it had under a wording that only lists its blanks. So if you printed a
handout from such a file before then, print it again along with its key.

## The exercise's file
Lines may come in any order. `#` starts a comment, except in the wording or a mistake's name.

| Line | Meaning |
|-|-|
| `wording: TEXT` | A line of the exercise. `{name}` shows a blank or a `let`, and so does a term such as `{+name x}`. Each blank must be shown, or be behind a `let` that is. Write `{{` or `}}` for a plain brace. |
| `blank NAME: VALUES` | Such as `1..20`, `0.25..4.00 by 0.05`, `1/4, 1/3, 1/2` or `-9..-1, 1..9`. Ranges include both ends, and may not overlap. |
| `let NAME: FORMULA` | A value that's worked out from blanks and other lets, but not from `answer` or itself. It prints as a whole number, or a fraction in lowest terms. |
| `let NAME to 2 places: FORMULA` | The same, printed with exactly that many decimal places, from 0 to 10. It's never rounded to fit. |
| `answer: FORMULA` | The right answer. Mistakes and conditions can call it `answer`. |
| `mistake NAME: FORMULA` | A common wrong answer. The name is optional. |
| `require: CONDITION` | Something that must be true, such as `whole(answer)`, or `whole(100 * answer)` for whole cents. |

- **Formulas** have `+ - * / ^`, brackets, `sqrt`, `abs`, `floor`, `ceil` and `round`, and `min`,
  `max`, `gcd`, `lcm` and `mod` of two numbers. They work in exact fractions of any size.
- **Conditions** have `= != < <= > >=`, chains such as `1 < a < b`, `whole(…)`, `and`, `or` and `not`.
  A chain may have only one `!=`. For three different numbers, write `a != b and a != c and b != c`.
- **A printed value gets brackets** if it's negative or has a `/`, and `^`, `⁻` or a superscript digit
  comes next, as in `(-3)^2` or `(-3)⁴`. One that has a `/` also gets them after `^` or `√`, or beside `/`,
  as in `8^(2/3)` or `√(1/4)`. Only the nearest character on each side in its line counts, apart from
  spaces, so `({a})^2` gets no second pair. A term gets none of these brackets.

A version is rejected if a mistake gives the right answer, a condition is false, the answer isn't a
fraction, a `let` fails, or any formula has no value, as when it divides by zero.

### Square roots
A square root such as `sqrt(2)` or `2^(1/2)` has its exact, irrational value. That may be:
- joined with a fraction, on either side, by `+ - * /`;
- compared with a fraction;
- negated, or given to `abs`, `floor`, `ceil`, `round` or `whole`.

Each result is exact, and may be used again in these ways. `0 * sqrt(2)` is the ordinary 0.

**Any other use has no value, and rejects the version:** two irrational values meeting, even in
`sqrt(2) * sqrt(2)` or `sqrt(2) < sqrt(3)`, or one in a power, a root, `min`, `max`, `gcd`, `lcm` or
`mod`. So do the square root of a negative number, and any other power that isn't a fraction.

The key prints an irrational mistake to three places, as in `about 5.831`. That rounding never decides
whether a version is usable.

## How large it can be
Blanks that nothing links are counted apart, as in examples/shopping.txt, so the
count can have any size. Linked blanks are tried in every combination, and 100 million of those take
about ten seconds and 20 MB on four cores. If the answer's blanks, and those linked to them, have
over a million usable combinations, the commonest answer is estimated from a sample, and the report
says so. If its share of the sample is within about one percentage point of half, the report warns
that it *may* dominate. The counts and costs are always exact.

The answer links only blanks that together could keep it from being a fraction, such as those in a
divisor or a root. If a root can be irrational, it's also linked to a factor that might be 0, and to
another root under the same rounding.

A plain `let` links blanks as the answer does, so `a + b` links nothing. A `let` with places links all
the blanks behind it.

The wording links nothing. But if a shown `let` depends on a hidden blank, other than through another
shown `let`, then the groups behind it are searched together for repeats, though the report lists them
apart. That takes about as long as counting them would if they were linked, and can take 650 MB if the
hidden blanks alone have tens of millions of combinations. Beyond that, they're gone through once for
every 33 million of those, so a billion are very slow.

`{a x^2} {+b x} {+c}` is counted at once, however wide its blanks are. But if terms could be mistaken
for each other, as like terms can if each is sometimes 0, then their blanks are searched together for
repeats. A repeat among their values nearest to 0 is found at once. Otherwise every combination is
tried: 64 million take about 20 seconds and 650 MB, and a billion are very slow.

To find out whether a line is `needed`, the report counts and searches again without it, but only the
groups where it could let in a repeat. **It spends at most five million combinations on that, for all
the lines together,** which takes a second or two. A combination counts once for the count and once for
each search, and each try costs 100 more. If the lines with formulas have over 200 characters in all,
the limit is lower in proportion, and there a power also counts for its digits when the blanks are at
their largest. It first tries each line on the 1,000 combinations nearest to 0, which finds most needed
lines however wide the blanks are. Then it tries them in full, with the smallest jobs first. Any line
that's left keeps its figure and may be advised, and the report names it:

    Line 7 wasn't checked for repeats, so the file may be refused if you drop it.

## What's proved, and what's tested
**Proved,** for every exercise once it has been read:
- **The count is exact.** The numbers from 1 to the count pair off, one to one, with the combinations
  of the blanks' values that the whole exercise accepts. So no usable version is left out, and two
  numbers always differ in some blank's value. This covers splitting the blanks into groups, trying
  them on several cores, and finding a version by its number.
- **A combination is accepted** exactly when each `let` is a fraction that fits its places, the answer
  is a fraction, each listed mistake has a different value, and each condition is true.
- **No usable version divides by zero** anywhere in its lets, its answer, its mistakes or its
  conditions, whether by `/`, `mod` or a negative power of 0.
- **Arithmetic is exact.** Every operator, function and comparison gives what its definition on
  fractions does, and a root is found whenever it's a fraction. Each fraction has one form, so a
  mistake can't pass by giving the right answer in another.
- **Irrational roots are exact too.** A value that's treated as irrational equals no fraction, so it's
  never the right answer or 0. It's compared with a fraction by exact squares, and `floor`, `ceil` and
  `round` are settled by such comparisons. `+ - * /` follow the school formulas for a + b√r. That those
  formulas were written down correctly is only tested.
- **A batch never repeats a version,** has as many as were asked for, and is refused exactly when too
  few exist. `show` picks the versions that have your numbers, and is refused exactly when one of those
  isn't from 1 to the count.
- **Each answer key is right for its version's values:** it has what your formulas for the answer and the
  mistakes come to. The question and the key are made from the same blanks and lets, and each `let` is
  what its formula gives. Every question gets a key, unless you ask for `--no-answers`, when none does.
- **A term's coefficient is worth exactly its value,** as when -1 becomes a minus with no number. Only
  a `{+…}` term that's 0, and isn't taken to be part of something more, has none. The rest of "a printed
  term is worth its value times its tail" is only tested: writing the `+` or `-`, the number and the
  brackets, telling whether it's part of something more, and refusing a tail that's a sum.

**Where the proofs stop**
- They start from the blanks and formulas as they were read, and end at the count and the values that
  are handed over to be printed. So they don't show that a question, as it's worded, asks for what your
  answer's formula works out.
- They're about work that finishes. They don't show that it ends, that it never crashes, or when it
  stops at a limit, such as a power that's too large.
- They rely on the claims of Stet's own libraries, and on the definitions in src/rational.stet,
  src/radical.stet, src/meaning.stet, `Let.meaning`, `lets.values_of`, `Exercise.accepts` and
  `Coefficient.worth`. The tests check the same results against a model that doesn't use those definitions.

**Checked at run time:** the lets have been put in an order in which each uses only blanks and earlier
lets, and the answer uses only blanks and lets. The proofs about the count and the lets need that.
Each version is also checked against the whole exercise once more, as its answers are worked out. A
file is refused for a repeat only after both questions have been written out and compared.

**Only tested**
- Reading the file and the command line, including which values a range stands for.
- Each line's cost, the commonest answer, and the warning about it. For this, long answers are told
  apart by their SHA-256 digests.
- Which lines are `needed`, and that dropping any other line that was checked leaves an accepted file
  with as many more versions as the report says.
- The printed text: putting each value in its place in the wording, its terms, its brackets and "about".
- That no two versions of an accepted file read the same: the search for repeats misses none.
- Which blanks are linked, and so which number each version gets, and that the wording has no say in it.
- That a batch is evenly drawn, and follows its seed.

The versions, their answers, the costs, the repeats and the commonest answer are compared with a
separate model (src/model.tests), which tries every combination of hundreds of random exercise files.
Those have every operator, function and comparison, chains, steps, lists, fractions, decimals,
irrational roots, lets, hidden blanks and terms.
