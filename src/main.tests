// These tests run the real main on a simulated machine. They're grouped by subject, after the
// helpers and the samples.
import server/scenarios { CommandResult, run_command }

// ---- Helpers ----

// Runs a test's commands on a machine that has this exercise in the file "in".
fn with_exercise(text: Str, scene: fn()) {
  scenarios.run(main, autostart: false, files: [("in", text)], scene)
}

fn expect_output(command: Str, exercise: Str, stdout: Str) {
  with_exercise(exercise, () => { expect run_command(command) == CommandResult { stdout } })
}

fn failure(exit_code: u8, message: Str) -> CommandResult {
  CommandResult { exit_code, stderr: "variants: {message}\n" }
}

// An exercise that asks for the sum of this many blanks, which each have these values.
fn sum_of_blanks(count: Size, values: Str) -> Text {
  names = List.filled_by(count, at => "x{at}")
  blanks = names.map(name => "blank {name}: {values}\nwording: \{{name}}\n")
  "{blanks.join("")}answer: {names.join(" + ")}\n"
}

// ---- Sample exercises ----

const readme: Str = embed "../README.md"
const ladder: Str = embed "../examples/ladder.txt"
const roots: Str = embed "../examples/roots.txt"
const shopping: Str = embed "../examples/shopping.txt"
const terms: Str = embed "../examples/terms.txt"

const speed = """
  wording: A cyclist rides \{d} km in \{t} hours. Find the speed.
  blank d: 0..12 by 2
  blank t: 0..4
  answer: d / t
  mistake subtracted: d - t
  mistake: t / d
  require: whole(answer)
  """

const sweets = """
  wording: Share \{n} sweets among \{k} children.
  blank n: 6..12
  blank k: 2..4
  answer: n / k
  mistake subtracted: n - k
  require: whole(answer)
  """

const quadratic = """
  wording: Find the larger root of x^2 - \{b}x + \{c} = 0.
  blank r: 1..3
  blank s: 1..3
  let b: r + s
  let c: r * s
  answer: max(r, s)
  mistake constant: c
  """

const pens = """
  wording: Pens cost $\{a} each, and pads $\{b}. Some pens cost $\{c}. What do they cost with a pad each?
  blank a: 2..9
  blank b: 2..9
  blank n: 2..9
  let c: a * n
  answer: c + b * n
  """

// ---- The files in examples/ ----

test "the ladder and shopping examples are read and counted" with scenarios {
  scenarios.run(main, autostart: false, files: [("ladder", ladder), ("shopping", shopping)], () => {
    expect run_command("count ladder").stdout == "9\n"
    expect run_command("count shopping").stdout == "{276 * 374}\n"
  })
}

test "the README's first example runs as it's shown" with scenarios {
  shown = readme.lines().map(line => line.trim_prefix("    ")).join("\n")
  expect shown.contains(ladder)
  scenarios.run(main, autostart: false, files: [("examples/ladder.txt", ladder)], () => {
    for command in ["report examples/ladder.txt", "show examples/ladder.txt 4"] {
      printed = run_command(command).stdout
      expect not printed.is_empty() and shown.contains("$ tmp/variants {command}\n{printed}\n")
    }
  })
}

test "the backwards example has a version for each pair of roots from 2 to 9" with scenarios {
  expect_output("count in", roots, "28\n")
}

test "the example of terms prints its signs and leaves out its zeros" with scenarios {
  expect_output("show in 33 34 115 --no-answers", terms, """
    Version 33
    Find the larger root of x^2 + x - 56 = 0.

    Version 34
    Find the larger root of x^2 - 64 = 0.

    Version 115
    Find the larger root of x^2 - 6x - 16 = 0.

    """)
}

// ---- Counting ----

test "count prints the number of usable versions" with scenarios {
  // t = 1 has six, t = 2 has four (d = 6 to 12), t = 3 has two (6, 12) and t = 4 has two (8, 12).
  with_exercise(speed, () => {
    expect run_command("count in") == CommandResult { stdout: "14\n" }
  })
}

test "independent blanks are counted without trying them together" with scenarios {
  with_exercise(sum_of_blanks(30, "1..20") + "require: x0 < x1 and x2 > 10", () => {
    expect run_command("count in").stdout == "{190 * 10 * 2.pow(27)}{"0".repeat(27)}\n"
  })
}

test "wide factors that are never 0 are counted apart from a root" with scenarios {
  exercise = """
    wording: \{a} \{b} \{c}
    blank a: 1..100
    blank b: -1000000000..-1, 1..1000000000
    blank c: -999999999..999999999 by 2
    answer: b * sqrt(a) * c
    """
  expect_output("count in", exercise, "20000000000000000000\n")
}

test "independent problems stay apart, though each hides blanks" with scenarios {
  exercise = """
    wording: Two numbers have the sum \{b} and the product \{c}. Two others have the sum \{d} and the difference \{e}.
    wording: Also, \{m} + \{n} = \{k}. Add the larger of each pair to that.
    blank r: 1..200
    blank s: 1..200
    blank t: 1..200
    blank u: 1..200
    blank m: 1..100000
    blank n: 1..100000
    let b: r + s
    let c: r * s
    let d: t + u
    let e: u - t
    let k: m + n
    answer: s + u + k
    require: r < s
    require: t < u
    """
  expect_output("count in", exercise, "3960100000000000000\n")
}

test "a quadratic with three wide terms is counted at once" with scenarios {
  exercise = """
    wording: Find \{a x^2} \{+b x} \{+c} when x = 2.
    blank a: 1..1000000
    blank b: -1000000..1000000
    blank c: -1000000..1000000
    answer: 4 * a + 2 * b + c
    """
  expect_output("count in", exercise, "4000004000001000000\n")
}

// ---- Showing versions by number ----

test "show prints versions by number" with scenarios {
  with_exercise(speed, () => {
    expect run_command("show in 14 1") == CommandResult {
      stdout: """
        Version 14
        A cyclist rides 12 km in 4 hours. Find the speed.
          Answer: 3
          Mistake (subtracted): 8
          Mistake (t / d): 1/3

        Version 1
        A cyclist rides 2 km in 1 hours. Find the speed.
          Answer: 2
          Mistake (subtracted): 1
          Mistake (t / d): 1/2 = 0.5

        """,
    }

    expect run_command("show in 2 --no-answers").stdout
      == "Version 2\nA cyclist rides 4 km in 1 hours. Find the speed.\n"
  })
}

test "show prints nothing if a number names no version" with scenarios {
  number = each(0, 15, -1)
  with_exercise(speed, () => {
    expect run_command("show in 1 {number}")
      == failure(1, "there's no version {number}: the exercise has 14 usable versions")
  })
}

test "a version's number may have any size" with scenarios {
  with_exercise(sum_of_blanks(25, "0..9"), () => {
    digits = "1234567890123456789012345".char_list().map(digit => "{digit}\n").join("")
    expect run_command("show in 1234567890123456789012346").stdout
      == "Version 1234567890123456789012346\n{digits}  Answer: 105\n"
  })
}

test "show takes a number of over 5,000 digits, if a batch printed it" with scenarios {
  with_exercise(sum_of_blanks(280, "1..1000000000000000000"), () => {
    printed = run_command("batch in 1").stdout
    number = printed.cut('\n').0.trim_prefix("Version ")
    expect number.size > 5000
    expect run_command("show in {number}") == CommandResult { stdout: printed }
    expect run_command("show in 1.5") == failure(2, "NUMBERS must be a whole number (see --help)")
  })
}

test "a hint that shows a hidden blank renumbers nothing" with scenarios {
  handout = """
    Version 2
    Pens cost $2 each, and pads $2. Some pens cost $6. What do they cost with a pad each?
      Answer: 12

    Version 197
    Pens cost $5 each, and pads $2. Some pens cost $30. What do they cost with a pad each?
      Answer: 42

    Version 234
    Pens cost $5 each, and pads $7. Some pens cost $15. What do they cost with a pad each?
      Answer: 36

    """
  hinted = pens + "\nwording: Hint: there are \{n} pens."
  scenarios.run(main, autostart: false, files: [("plain", pens), ("hinted", hinted)], () => {
    expect run_command("show plain 2 197 234") == CommandResult { stdout: handout }
    for command in ["show FILE 2 197 234", "batch FILE 20 --seed 7"] {
      with_hints = run_command(command.replace("FILE", "hinted")).stdout
      expect with_hints.lines().filter(line => not line.starts_with("Hint"))
        == run_command(command.replace("FILE", "plain")).stdout.lines()
    }
  })
}

// ---- Batches ----

test "a batch prints different exercises, each as show would" with scenarios {
  with_exercise(speed, () => {
    printed = run_command("batch in 14").stdout
    numbers = printed.lines().filter_map(line => line.strip_prefix("Version "))
    expect Set.of(printed.lines().filter(line => line.starts_with("A cyclist"))).size == 14
    expect run_command("show in {numbers.join(" ")}").stdout == printed
    expect run_command("batch in 14 --seed 1").stdout == printed
    expect run_command("batch in 14 --seed 2").stdout != printed
    expect not run_command("batch in 14 --no-answers").stdout.contains("Answer")
  })
}

test "a seed draws the same batch from one release to the next" with scenarios {
  expect_output("batch in 7 --seed 3", sweets, """
    Version 1
    Share 6 sweets among 2 children.
      Answer: 3
      Mistake (subtracted): 4

    Version 3
    Share 8 sweets among 2 children.
      Answer: 4
      Mistake (subtracted): 6

    Version 6
    Share 10 sweets among 2 children.
      Answer: 5
      Mistake (subtracted): 8

    Version 9
    Share 12 sweets among 4 children.
      Answer: 3
      Mistake (subtracted): 8

    Version 4
    Share 8 sweets among 4 children.
      Answer: 2
      Mistake (subtracted): 4

    Version 8
    Share 12 sweets among 3 children.
      Answer: 4
      Mistake (subtracted): 9

    Version 5
    Share 9 sweets among 3 children.
      Answer: 3
      Mistake (subtracted): 6

    """)
}

test "a batch is refused if too few versions exist" with scenarios {
  size = each("15", "100000000000000000000")
  with_exercise(speed, () => {
    expect run_command("batch in {size}")
      == failure(1, "can't make a batch of {size}: the exercise has 14 usable versions")
    expect run_command("batch in 0").exit_code == 2
  })
}

test "a refusal for too few versions says how many there are" with scenarios {
  with_exercise(sweets, () => {
    expect run_command("batch in 10")
      == failure(1, "can't make a batch of 10: the exercise has 9 usable versions")
    expect run_command("show in 1 10")
      == failure(1, "there's no version 10: the exercise has 9 usable versions")
  })
}

// ---- The report ----

test "report shows what each line costs" with scenarios {
  with_exercise(speed, () => {
    expect run_command("report in") == CommandResult {
      stdout: """
        Usable versions: 14 of 35 (40.0%)

        Independent groups  Combinations  Usable
        d, t                          35      14

        Line  Rejects  Share  Back if dropped  Rule
           4        7  20.0%                -  answer: d / t (has no exact value)
           7        7  20.0%                7  require: whole(answer)
           6        6  17.1%                6  mistake: t / d
           5        1   2.9%                1  mistake subtracted: d - t

        Line 4 throws away the most: answer: d / t (has no exact value)
        Dropping line 7 would bring back the most: 7.

        No answer dominates. The commonest is 2, in 3 of the 14 versions (21.4%).

        """,
    }
  })
}

test "the report lists a let only if it rejects something" with scenarios {
  exercise = """
    wording: A right triangle has a leg of \{a} and a hypotenuse of \{c}. Find the other leg.
    blank a: 3..12
    blank b: 3..12
    let around: a + b + c
    let c: sqrt(a^2 + b^2)
    answer: b
    mistake subtracted: c - a
    require: b > a
    """
  expect_output("report in", exercise, """
    Usable versions: 4 of 100 (4.0%)

    Independent groups  Combinations  Usable
    a, b                         100       4

    Line  Rejects  Share  Back if dropped  Rule
       5       92  92.0%                -  let c: sqrt(a^2 + b^2) (has no exact value)
       8        4   4.0%                4  require: b > a
       7        0     0%                0  mistake subtracted: c - a

    Line 5 throws away the most: let c: sqrt(a^2 + b^2) (has no exact value)
    Dropping line 8 would bring back the most: 4.

    No answer dominates. The commonest is 12, in 2 of the 4 versions (50.0%).

    """)
}

test "the report charges each let and the answer, across independent groups" with scenarios {
  exercise = """
    wording: Use \{a}, \{b} and \{c}.
    blank a: 0..3
    blank b: 0..2
    blank c: 1..5
    let p: q / a
    let q: 6 / b
    require: a != 3
    answer: min(c, 3) * (c - 1) / (c - 1)
    """
  expect_output("report in", exercise, """
    Usable versions: 16 of 60 (26.7%)

    Independent groups  Combinations  Usable
    a                              4       2
    b                              3       2
    c                              5       4

    Line  Rejects  Share  Back if dropped  Rule
       6       20  33.3%                -  let q: 6 / b (has no exact value)
       5       10  16.7%                -  let p: q / a (has no exact value)
       7        8  13.3%                8  require: a != 3
       8        6  10.0%                -  answer: min(c, 3) * (c - 1) / (c - 1) (has no exact value)

    Line 6 throws away the most: let q: 6 / b (has no exact value)
    Dropping line 7 would bring back the most: 8.

    Warning: one answer dominates. It's 3 in 12 of the 16 versions (75.0%).

    """)
}

test "the report calls a line needed if it keeps hidden roots in order" with scenarios {
  expect_output("report in", roots, """
    Usable versions: 28 of 81 (34.6%)

    Independent groups  Combinations  Usable
    r, s                          81      28

    Line  Rejects  Share  Back if dropped  Rule
      11       45  55.6%           needed  require: r < s
      10       17  21.0%                8  mistake constant: c

    Line 11 throws away the most: require: r < s
    Dropping line 10 would bring back the most: 8.

    No answer dominates. The commonest is 9, in 7 of the 28 versions (25.0%).

    """)
}

test "the report calls a line needed if it keeps like terms apart" with scenarios {
  exercise = """
    wording: Simplify y \{+a x} \{+b x}.
    blank a: 0..2
    blank b: 0..1
    answer: a + b
    require: a != 0
    """
  expect_output("report in", exercise, """
    Usable versions: 4 of 6 (66.7%)

    Independent groups  Combinations  Usable
    a                              3       2
    b                              2       2

    Line  Rejects  Share  Back if dropped  Rule
       5        2  33.3%           needed  require: a != 0

    Line 5 throws away the most: require: a != 0
    Dropping any one mistake or condition would bring nothing back.

    No answer dominates. The commonest is 2, in 2 of the 4 versions (50.0%).

    """)
}

test "the report names a line that it couldn't check for repeats" with scenarios {
  exercise = """
    wording: Simplify y \{+a x} \{+b x}.
    blank a: 0, 100..199
    blank b: 0, 1000..100000998
    answer: a
    require: a != 0
    """
  expect_output("report in", exercise, """
    Usable versions: 10,000,000,000 of 10,100,000,000 (99.0%)

    Independent groups  Combinations       Usable
    a                            101          100
    b                    100,000,000  100,000,000

    Line      Rejects  Share  Back if dropped  Rule
       5  100,000,000   1.0%      100,000,000  require: a != 0

    Line 5 throws away the most: require: a != 0
    Dropping line 5 would bring back the most: 100,000,000.
    Line 5 wasn't checked for repeats, so the file may be refused if you drop it.

    No answer dominates. The commonest is 100, in 100,000,000 of the 10,000,000,000 versions (1.0%).

    """)
}

// ---- Printing values ----

test "a blank's values print in lowest terms, with no leading zeros" with scenarios {
  exercise = """
    wording: Take \{f} of \{m} minutes.
    blank m: 05..10 by 05
    blank f: 6/8, 2/4
    answer: f * m
    """
  expect_output("show in 1 2 3 4 --no-answers", exercise, """
    Version 1
    Take 1/2 of 5 minutes.

    Version 2
    Take 3/4 of 5 minutes.

    Version 3
    Take 1/2 of 10 minutes.

    Version 4
    Take 3/4 of 10 minutes.

    """)
}

test "a value gets brackets where ^, ² or / would change how it reads" with scenarios {
  powers = """
    wording: What is \{a}^2?
    wording: Compare (\{a})^2, \{a}², 8^\{a}, 6 / \{a}, \{a}/5 and 1 + \{a}.
    blank a: -3, -1/2, 2/3, 4
    answer: a^2
    """
  with_exercise(powers, () => {
    expect run_command("show in 1 2 3 4").stdout == """
      Version 1
      What is (-3)^2?
      Compare (-3)^2, (-3)², 8^-3, 6 / -3, -3/5 and 1 + -3.
        Answer: 9

      Version 2
      What is (-1/2)^2?
      Compare (-1/2)^2, (-1/2)², 8^(-1/2), 6 / (-1/2), (-1/2)/5 and 1 + -1/2.
        Answer: 1/4 = 0.25

      Version 3
      What is (2/3)^2?
      Compare (2/3)^2, (2/3)², 8^(2/3), 6 / (2/3), (2/3)/5 and 1 + 2/3.
        Answer: 4/9

      Version 4
      What is 4^2?
      Compare (4)^2, 4², 8^4, 6 / 4, 4/5 and 1 + 4.
        Answer: 16

      """
  })
}

test "a value gets brackets before any superscript, and a fraction after a root" with scenarios {
  exercise = """
    wording: Find \{a}⁴, and compare \{a}⁻¹, \{a}¹⁰, √\{a} and 6 ÷ \{a}.
    blank a: -3, 1/4, 2
    answer: a^4
    """
  expect_output("show in 1 2 3", exercise, """
    Version 1
    Find (-3)⁴, and compare (-3)⁻¹, (-3)¹⁰, √-3 and 6 ÷ -3.
      Answer: 81

    Version 2
    Find (1/4)⁴, and compare (1/4)⁻¹, (1/4)¹⁰, √(1/4) and 6 ÷ 1/4.
      Answer: 1/256 = 0.00390625

    Version 3
    Find 2⁴, and compare 2⁻¹, 2¹⁰, √2 and 6 ÷ 2.
      Answer: 16

    """)
}

test "lets are printed with their places and brackets" with scenarios {
  exercise = """
    wording: Teas at $\{price} came to $\{total}, before a tip of $\{tip}. How many were there?
    wording: Also simplify \{part}^2, \{down}^2 and \{top}/\{bottom}.
    let tip to 2 places: total / 10
    let total to 2 places: price * n
    blank price: 2.45
    blank n: 5..7
    let part: n / 4
    let down: -n
    let top: 2 * n
    let bottom: 3 * n
    answer: n
    mistake with the tip: (total + tip) / price
    """
  expect_output("batch in 1", exercise, """
    Version 1
    Teas at $2.45 came to $14.70, before a tip of $1.47. How many were there?
    Also simplify (3/2)^2, (-6)^2 and 12/18.
      Answer: 6
      Mistake (with the tip): 33/5 = 6.6

    """)
}

// ---- Square roots ----

test "a mistake with an irrational value costs no versions" with scenarios {
  exercise = """
    wording: A \{l} foot ladder stands \{f} feet from a wall. How high does it reach?
    blank l: 5..30
    blank f: 2..15
    answer: sqrt(l^2 - f^2)
    mistake added: sqrt(l^2 + f^2)
    """
  expect_output("count in", exercise, "25\n")
}

test "an irrational root can be rounded and compared" with scenarios {
  exercise = """
    wording: Round the square root of \{a} to a whole number.
    blank a: 2..99
    answer: round(sqrt(a))
    mistake rounded down: floor(sqrt(a))
    require: not whole(sqrt(a))
    require: sqrt(a) > 2.5
    """
  expect_output("count in", exercise, "44\n")
}

test "a root hides neither a right answer nor a division by zero" with scenarios {
  exercise = """
    wording: What is \{a} - 2?
    blank a: -1..7
    answer: a - 2
    mistake odd: (a - 2) * sqrt(a) / (a - 5)
    """
  expect_output("count in", exercise, "6\n")
}

test "two irrational values that meet have no value" with scenarios {
  exercise = """
    wording: What is the square root of \{a} times 2?
    blank a: 2, 8, 18
    answer: sqrt(a * 2)
    mistake split: sqrt(a) * sqrt(2)
    """
  expect_output("count in", exercise, "0\n")
}

test "the key gives an irrational mistake to three places" with scenarios {
  exercise = """
    wording: Find the larger root of x^2 + \{b}x + \{c} = 0.
    blank b: 5
    blank c: 1..6
    answer: (-b + sqrt(b^2 - 4 * c)) / 2
    mistake sign: (-b + sqrt(b^2 + 4 * c)) / 2
    mistake upside down: 2 / (-b - sqrt(b^2 + 4 * c))
    """
  expect_output("show in 1 2", exercise, """
    Version 1
    Find the larger root of x^2 + 5x + 4 = 0.
      Answer: -1
      Mistake (sign): about 0.702
      Mistake (upside down): about -0.175

    Version 2
    Find the larger root of x^2 + 5x + 6 = 0.
      Answer: -2
      Mistake (sign): 1
      Mistake (upside down): -1/6

    """)
}

test "a root is exact, however near a whole number it is" with scenarios {
  exercise = """
    wording: Round the square root of \{a} up.
    blank a: 10000000000000000000000000000000000000001
    answer: ceil(sqrt(a))
    mistake not rounded: sqrt(a)
    """
  expect_output("show in 1", exercise, """
    Version 1
    Round the square root of 10000000000000000000000000000000000000001 up.
      Answer: 100000000000000000001
      Mistake (not rounded): about 100000000000000000000.000

    """)
}

// ---- Lets and hidden blanks ----

test "an exercise is built backwards from hidden blanks" with scenarios {
  expect_output("show in 1 2 3", quadratic + "\nrequire: r <= s", """
    Version 1
    Find the larger root of x^2 - 4x + 4 = 0.
      Answer: 2
      Mistake (constant): 4

    Version 2
    Find the larger root of x^2 - 5x + 6 = 0.
      Answer: 3
      Mistake (constant): 6

    Version 3
    Find the larger root of x^2 - 6x + 9 = 0.
      Answer: 3
      Mistake (constant): 9

    """)
}

test "a blank can't hide behind a let that isn't shown" with scenarios {
  exercise = """
    wording: What is twice \{a}?
    blank a: 1..3
    blank extra: 1..3
    let p: a + extra
    answer: p
    require: a = extra
    """
  with_exercise(exercise, () => {
    expect run_command("count in")
      == failure(2, `the wording has no {extra}, so different versions would read the same`)
  })
}

test "lets that depend on each other are refused" with scenarios {
  exercise =
    "wording: What is \{a} + \{p}?\nblank a: 1..3\nlet p: q + a\nlet q: 2 * p\nanswer: a + p"
  with_exercise(exercise, () => {
    expect run_command("count in") == failure(2, "line 3: p depends on itself")
  })
}

// ---- Terms ----

test "a quadratic's terms print as a textbook's do" with scenarios {
  exercise = """
    wording: Find the larger root of x^2 \{+b x} \{+c} = 0.
    blank r: -2..0
    blank s: 1..2
    let b: -r - s
    let c: r * s
    answer: s
    """
  expect_output("show in 1 2 3 4 5 6", exercise, """
    Version 1
    Find the larger root of x^2 + x - 2 = 0.
      Answer: 1

    Version 2
    Find the larger root of x^2 - 4 = 0.
      Answer: 2

    Version 3
    Find the larger root of x^2 - 1 = 0.
      Answer: 1

    Version 4
    Find the larger root of x^2 - x - 2 = 0.
      Answer: 2

    Version 5
    Find the larger root of x^2 - x = 0.
      Answer: 1

    Version 6
    Find the larger root of x^2 - 2x = 0.
      Answer: 2

    """)
}

test "terms have signs, fractions and tails in any alphabet" with scenarios {
  exercise = """
    wording: Expand \{a θ} \{+a (θ - 2)} + |θ \{+a}|, where k = \{a}.
    blank a: -3, -1, -1/2, 0, 1, 3/2
    answer: a
    """
  expect_output("show in 1 2 3 4 5 6 --no-answers", exercise, """
    Version 1
    Expand -3θ - 3(θ - 2) + |θ - 3|, where k = -3.

    Version 2
    Expand -θ - (θ - 2) + |θ - 1|, where k = -1.

    Version 3
    Expand -(1/2)θ - (1/2)(θ - 2) + |θ - 1/2|, where k = -1/2.

    Version 4
    Expand 0θ + |θ|, where k = 0.

    Version 5
    Expand θ + (θ - 2) + |θ + 1|, where k = 1.

    Version 6
    Expand (3/2)θ + (3/2)(θ - 2) + |θ + 3/2|, where k = 3/2.

    """)
}

test "terms keep their decimal places" with scenarios {
  exercise = """
    wording: Find y = x²  \{+m x} \{+k}.
    wording: Take x = 2.
    blank m: -1.0..1.0 by 0.5
    let k to 2 places: -m
    answer: 4 + 2 * m + k
    """
  expect_output("show in 1 2 3 4 5", exercise, """
    Version 1
    Find y = x²  - x + 1.00.
    Take x = 2.
      Answer: 3

    Version 2
    Find y = x²  - 0.5x + 0.50.
    Take x = 2.
      Answer: 7/2 = 3.5

    Version 3
    Find y = x².
    Take x = 2.
      Answer: 4

    Version 4
    Find y = x²  + 0.5x - 0.50.
    Take x = 2.
      Answer: 9/2 = 4.5

    Version 5
    Find y = x²  + x - 1.00.
    Take x = 2.
      Answer: 5

    """)
}

test "each line of the wording can have terms" with scenarios {
  exercise = """
    wording: Solve for x:
    wording: \{a x} \{+b y} = \{e}
    wording: \{c x} \{+d y} = \{f}
    blank a: -1
    blank b: 0
    blank c: 12
    blank d: -11
    blank x: 3
    blank y: 4
    let e: a * x + b * y
    let f: c * x + d * y
    answer: x
    mistake sign: e
    """
  expect_output("batch in 1", exercise, """
    Version 1
    Solve for x:
    -x = -3
    12x - 11y = -8
      Answer: 3
      Mistake (sign): -3

    """)
}

test "a term that's 0 stays if the question would be garbled without it" with scenarios {
  exercise = """
    wording: Find y = 7 \{+a (x} \{+h})^2 when x = 1.
    wording: Compare x^2 \{+a} x - 4, y \{+a x} × 3, 5 \{+a}√4 and y \{+a} (x + 1).
    wording: Is x \{+a} a factor of |x \{+a}| \{+a P(A|B)} \{+a x|y - 1|} \{+a x⁻¹} when x = 1?
    blank a: 0..1
    blank h: 3
    answer: 7 + a * (1 + h)^2
    """
  expect_output("show in 1 2 --no-answers", exercise, """
    Version 1
    Find y = 7 + 0(x + 3)^2 when x = 1.
    Compare x^2 + 0 x - 4, y + 0x × 3, 5 + 0√4 and y + 0 (x + 1).
    Is x a factor of |x| when x = 1?

    Version 2
    Find y = 7 + (x + 3)^2 when x = 1.
    Compare x^2 + 1 x - 4, y + x × 3, 5 + 1√4 and y + 1 (x + 1).
    Is x + 1 a factor of |x + 1| + P(A|B) + x|y - 1| + x⁻¹ when x = 1?

    """)
}

test "a bad term is refused, with its line" with scenarios {
  outside = `all that belongs to a term goes inside its braces, as in {+b x^2}`
  bad_tail = `a term's tail comes after one space, and begins with a letter or (, as in {+b x}`
  (exercise, message) = each(
    ("blank b: 1..3\nwording: Factor x^2 \{+b}x.\nanswer: b\n", "line 2, column 25: {outside}"),
    (
      "blank b: 1..3\nanswer: b\nwording: Simplify y \{+b x} ^ 2.\n",
      "line 3, column 27: {outside}",
    ),
    ("wording: Simplify y \{+b 2x}.\nblank b: 1..3\nanswer: b\n", "line 1, column 21: {bad_tail}"),
  )
  with_exercise(exercise, () => { expect run_command("count in") == failure(2, message) })
}

test "a sum in a tail is refused, though it has a dash or a lone bar" with scenarios {
  (exercise, place) = each(
    (
      "blank a: 5\nwording: Find \{a x – 1} when x = 3.\nanswer: a * (3 - 1)\n",
      "line 2, column 15",
    ),
    ("blank a: 5\nanswer: a\nwording: Simplify \{a P(A|B) + P(A)}.\n", "line 3, column 19"),
    ("blank a: 5\nanswer: a\nwording: Simplify \{a P(A|B) + P(B|A)}.\n", "line 3, column 19"),
  )
  message = `a sum in a term's tail needs brackets, as in {+b (x + 1)}`
  with_exercise(exercise, () => {
    expect run_command("count in") == failure(2, "{place}: {message}")
  })
}

// ---- Versions that read the same ----

test "every command refuses a file in which two versions read the same" with scenarios {
  command = each("show in 1", "count in", "report in", "batch in 1")
  with_exercise(quadratic, () => {
    expect run_command(command) == failure(2, """
      two versions would read the same, one with r = 2, s = 3 and one with r = 3, s = 2:
      Find the larger root of x^2 - 5x + 6 = 0.
      """)
  })
}

test "hidden blanks that no rule links can still make a repeat" with scenarios {
  exercise = """
    wording: Two numbers add up to \{s}. Add \{b} to that.
    blank m: 1..2
    blank b: 1..3
    blank n: 1..2
    let s: m + n
    answer: s + b
    """
  with_exercise(exercise, () => {
    expect run_command("count in") == failure(2, """
      two versions would read the same, one with m = 1, b = 1, n = 2 and one with m = 2, b = 1, n = 1:
      Two numbers add up to 3. Add 1 to that.
      """)
  })
}

test "a let that nothing uses can reject the versions that would repeat" with scenarios {
  exercise = """
    wording: Solve \{a}x + \{b}y = \{e} and \{c}x + \{d}y = \{f} for x.
    blank a: 1..5
    blank b: 1..5
    blank c: 1..5
    blank d: 1..5
    blank x: -5..5
    blank y: -5..5
    let e: a * x + b * y
    let f: c * x + d * y
    let unused: 1 / (a * d - b * c)
    answer: x
    """
  expect_output("count in", exercise, "69696\n")
}

test "every command refuses like terms that read the same" with scenarios {
  command = each("show in 1", "count in", "report in", "batch in 1")
  with_exercise(
    "wording: Simplify y \{+a x} \{+b x}.\nblank a: 0..2\nblank b: 0, 2\nanswer: a",
    () => {
      expect run_command(command) == failure(2, """
        two versions would read the same, one with a = 0, b = 2 and one with a = 2, b = 0:
        Simplify y + 2x.
        """)
    },
  )
}

test "the refusal of like terms names the two versions that swap them" with scenarios {
  exercise = """
    wording: Simplify y \{+a x} \{+b x}.
    blank a: 0..3
    blank b: 0, 3
    answer: a + b
    """
  with_exercise(exercise, () => {
    expect run_command("count in") == failure(2, """
      two versions would read the same, one with a = 0, b = 3 and one with a = 3, b = 0:
      Simplify y + 3x.
      """)
  })
}

test "lets whose fractions blur into the same text are refused" with scenarios {
  exercise = """
    wording: Read \{p}1/1\{q} aloud.
    blank a: 1, 11/12
    blank b: 21/13, 3
    let p: a
    let q: b
    answer: a + b
    """
  with_exercise(exercise, () => {
    expect run_command("count in") == failure(2, """
      two versions would read the same, one with a = 11/12, b = 3 and one with a = 1, b = 21/13:
      Read 11/121/13 aloud.
      """)
  })
}

// ---- Bad files, and work that's too large ----

test "a bad exercise is refused" with scenarios {
  with_exercise("answer: x", () => {
    expect run_command("count in") == failure(2, "line 1, column 9: there's no blank named x")
    expect run_command("count other") == failure(2, "\"other\": no such file or folder")
  })
}

test "a chain with two != is refused" with scenarios {
  with_exercise(sum_of_blanks(3, "1..3") + "require: x0 != x1 != x2", () => {
    expect run_command("count in") == failure(
      2,
      "line 8, column 19: a chain may have only one !=, so compare each pair and join them with `and`, as in a != b and a != c and b != c",
    )
  })
}

test "a count that could never finish is refused" with scenarios {
  with_exercise(sum_of_blanks(3, "1..10000000") + "require: answer > 5", () => {
    expect run_command("count in")
      == failure(2, "x0, x1, x2 are linked, and have too many combinations to try")
  })
}

test "a search for repeats that could never finish is refused" with scenarios {
  blanks = ["x", "a", "y"].map(name => "blank {name}: 1..10000000\n").join("")
  with_exercise("wording: \{a} \{p}\n{blanks}let p: x + y + a\nanswer: p", () => {
    expect run_command("count in")
      == failure(2, "x, a, y are linked, and have too many combinations to try")
  })
}

test "a huge power stops the run" with scenarios {
  with_exercise(sum_of_blanks(1, "9") + "mistake: x0^x0^x0", () => {
    expect run_command("count in")
      == failure(2, "a power has over 300,000 digits: narrow the blanks in its exponent")
  })
}
