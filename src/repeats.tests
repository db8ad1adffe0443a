import ./helpers { catalog_of }
import ./model { Sample }

fn found(catalog: Catalog, effort: Effort = Effort {}) -> Repeat? {
  check(catalog, effort) catch Repeat(repeat) { return repeat }
  none
}

fn found_in(text: Str) -> Repeat? { found(catalog_of(text)) }

// This makes most hashes collide, and cuts the work as small as it goes.
const least_effort = Effort {
  first_look: :for_huge_power,
  combinations_per_piece: 3,
  combinations_per_round: 5,
  hashes_per_pass: 4,
  hash_mask: 7,
}

test "a file is refused exactly when the model has two versions that show the same values" {
  effort = each(Effort {}, least_effort)
  var refused = 0, accepted = 0
  for seed in 0..1000 {
    sample = Sample.with_hidden_blanks(seed)
    catalog = catalog_of(sample.file())
    questions = sample.usable().map(values => sample.shown_values(values))
    has_repeat = Set.of(questions).size < questions.size
    expect (sample.file(), found(catalog, effort) is not none) == (sample.file(), has_repeat)
    if questions.size > 1 and not catalog.exercise.clues().is_empty() {
      if has_repeat { refused += 1 } else { accepted += 1 }
    }
  }

  expect refused >= 100 and accepted >= 100
}

const squares =
  "wording: \{a} and \{c}\nblank x: -2..1\nblank a: 0.5..1.5 by 0.5\nlet c: x^2\nanswer: x\n"

test "a repeat is given in usable versions, and rejected ones don't count" {
  expect found_in(squares + "require: a > 1")
    == Repeat { question: "1.5 and 1", first: "x = -1, a = 1.5", second: "x = 1, a = 1.5" }
  expect found_in(squares + each("require: a > 2", "require: x < 1", "let no: 1 / 0")) is none
}

test "different values that print as the same text are a repeat" {
  expect found_in("""
    wording: \{p}1/1\{q}
    blank a: 1, 11/12
    blank b: 21/13, 3
    let p: a
    let q: b
    answer: 1
    """)?.question
    == "11/121/13"
}

test "whatever is between the values, a file is refused exactly when two texts are the same" {
  between = ["/", "/2", "2/", "2/2", "/2/", "2/2/", "2/-", "-", "."]
  wording = "\{p}{each(between)}\{q}{each(between)}\{r}"
  values = "-2, 2, 3, 22, 23, 32, 232, 3/2, 3/22, 3/23, 2/23, 32/23"
  lines = ["p", "q", "r"].map(name => "blank {name}0: {values}\nlet {name}: {name}0\n")
  catalog = catalog_of("wording: {wording}\nanswer: 1\n{lines.join("")}")
  texts = List.filled_by(
    12 * 12 * 12,
    at => catalog.exercise.question(catalog.version(Integer.from_int(at + 1))),
  )
  expect (found(catalog) is none) == (Set.of(texts).size == texts.size)
  if wording is `{p}2/{q}/2{r}` | `{p}2/2{q}.{r}` { expect found(catalog) is not none }
}

test "a file with terms is refused exactly when the model prints a question twice" {
  effort = each(Effort {}, least_effort)
  var refused = 0, accepted = 0
  for seed in 0..1500 {
    sample = Sample.with_terms(seed)
    catalog = catalog_of(sample.file())
    usable = sample.usable()
    has_repeat = Set.of(usable.map(values => sample.question(values))).size < usable.size
    expect (sample.file(), found(catalog, effort) is not none) == (sample.file(), has_repeat)

    values_differ = Set.of(usable.map(values => sample.shown_values(values))).size == usable.size
    if usable.size > 1 and values_differ and not tangles.find(catalog).is_empty() {
      if has_repeat { refused += 1 } else { accepted += 1 }
    }
  }

  expect refused >= 50 and accepted >= 50
}

test "like terms repeat only if a usable version can swap them" {
  like = "wording: y \{+a x} \{+b x}\nblank a: 0..3\nblank b: 0, 3..5\nanswer: a\n"
  expect found_in(like)
    == Repeat { question: "y + 3x", first: "a = 0, b = 3", second: "a = 3, b = 0" }
  expect found_in(like + each("require: b != 3", "require: a <= b", `wording: {a}`)) is none
}

test "a repeat is found that needs one value of a blank far from the terms" {
  expect found_in("""
    wording: y \{+a} \{+b}, \{c}, \{p}
    blank a: 0..1
    blank b: 0..1
    blank c: 1..9
    let p: a * (c - 7)
    answer: a
    """)?.question
    == "y + 1, 7, 0"
}

test "a tail can look like a term's fraction" {
  wording = `{a (1/2}){b (1/2}`
  expect found_in("wording: {wording}\nblank a: 1/2, 1\nblank b: 1/2, 1\nanswer: a")?.question
    == "(1/2)(1/2)(1/2"
}

test "a repeat is found among like terms that are too wide to go through" {
  range = each("-1000000000..1000000000", "-1000000000..0", "0..1000000000 by 0.25")
  blanks = ["a", "b", "c", "d"].map(name => "blank {name}: {range}\n").join("")
  expect found_in("wording: y \{+a x} \{+b} \{+c x} \{+d}\n{blanks}answer: a") is not none
}

test "a repeat is found far from 0 too" {
  expect found_in("wording: y \{+a} \{+b}\nblank a: 0..200\nblank b: 0, 200..400\nanswer: a")
    == Repeat { question: "y + 200", first: "a = 0, b = 200", second: "a = 200, b = 0" }
}
