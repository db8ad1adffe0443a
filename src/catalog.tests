import ./helpers { catalog_of }
import ./model { Sample }
import ./ratio { Ratio }
import ./sheet

fn versions(catalog: Catalog) -> List<Version> {
  count = catalog.count().to_int() else panic("the exercise is small")
  List.filled_by(count, at => catalog.version(Integer.from_int(at + 1)))
}

fn spaced(numbers: [Number]) -> Text { numbers.map(each => each.fraction_text()).join(" ") }

fn listed(catalog: Catalog) -> List<Text> {
  versions(catalog).map(version => spaced(version.values))
}

test "versions are numbered a group at a time, and the last changes fastest" {
  catalog = catalog_of("""
    wording: \{a} \{b} \{c}
    blank a: 1..3
    blank b: 0..2
    blank c: 1..3
    answer: a / b
    require: a < c
    """)
  expect listed(catalog) == ["1 1 2", "1 2 2", "1 1 3", "1 2 3", "2 1 3", "2 2 3"]
  expect catalog.has(Integer.from_int(each(1, 6)))
  expect not catalog.has(Integer.from_int(each(-1, 0, 7)))
}

// Compares each version's values, its answer and its wrong answers.
fn check_against_model(sample: Sample) {
  catalog = catalog_of(sample.file())
  found = versions(catalog).map(version => {
    wrong_answers =
      version.wrong_answers.map(wrong => " {sheet.value_text(wrong).cut_text(" = ").0}")
    spaced(version.values + [version.answer]) + wrong_answers.join("")
  })

  expected = sample.usable().map(values => {
    answer = sample.answer_to(values) else panic("a usable version has an answer")
    wrong_answers = sample.wrong_answers_to(values).map(wrong => wrong.written())
    ((values + [answer]).map(value => value.written()) + wrong_answers).join(" ")
  })

  expect (sample.file(), found.sorted()) == (sample.file(), expected.sorted())
  expect not catalog.has(Integer.from_int(0))
  expect not catalog.has(catalog.count().add_int(1))
}

test "the numbers name each of the model's usable versions once, and no other" {
  for seed in 0..1000 { check_against_model(Sample.new(seed)) }
}

test "exercises that are full of roots have the model's versions and keys" {
  for seed in 0..1000 { check_against_model(Sample.with_roots(seed)) }
}

test "exercises with lets have the model's versions and keys" {
  for seed in 0..1000 { check_against_model(Sample.with_lets(seed)) }
}

// Reads a printed value back, and returns it as a fraction.
fn read_back(printed: Str) -> Text {
  (whole, places) = printed.cut('.')
  digits = places else return printed
  top = Integer.parse_decimal(whole + digits, printed.size) else panic("it's a decimal")
  Ratio { top, bottom: Integer.from_int(1) }.times(Ratio.of(1, 10.pow(digits.size))).written()
}

test "with hidden blanks, each question shows the values that its answer was worked out from" {
  for seed in 0..500 {
    sample = Sample.with_hidden_blanks(seed)
    catalog = catalog_of(sample.file())
    found = versions(catalog).map(version => {
      question = catalog.exercise.question(version)
      (question.words().map(read_back).join(" "), version.answer.fraction_text())
    })

    expected = sample.usable().map(
      values => (
        sample.shown_values(values),
        sample.answer_to(values)?.written() else panic("it has an answer"),
      )
    )
    expect (sample.file(), found.sorted()) == (sample.file(), expected.sorted())
  }
}

test "each function and operator is counted as the model counts it" {
  for sample in model.small_samples() { check_against_model(sample) }
}

fn usable_values(values: Str, lines: Str) -> Text {
  listed(catalog_of("wording: \{a}\nblank a: {values}\n{lines}")).join(" ")
}

test "a power of 0 has no value if its base is 0" {
  expect usable_values("0..3", "answer: a^0") == "1 2 3"
}

test "a blank is seen inside a function of one number" {
  expect usable_values("-5..5", "answer: a\nrequire: abs(a) > 1") == "-5 -4 -3 -2 2 3 4 5"
}

test "the samples include empty, partly usable and split exercises" {
  catalogs = List.filled_by(1000, seed => catalog_of(Sample.new(seed).file()))
  thinned_groups = catalogs.map(
    catalog => catalog.parts.count(part => 0 < part.survey.usable.count < part.survey.usable.size)
  )
  expect catalogs.count(catalog => catalog.count().is_zero()) >= 50
  expect thinned_groups.count(groups => groups == 1) >= 250
  expect thinned_groups.count(groups => groups > 1) >= 25
}

test "roots that are always fractions link no blanks, so they leave the numbers alone" {
  answer = each(
    "sqrt(a) * c",
    "c / sqrt(a)",
    "c * 4^(1 / sqrt(a))",
    "c * sqrt(a^2 + 2 * a + 1)",
    "round(sqrt(a) + sqrt(c))",
    "max(c * sqrt(a), 1)",
  )
  catalog = catalog_of("""
    wording: \{a} \{b} \{c}
    blank a: 1, 4
    blank b: 1..2
    blank c: 0..1
    answer: {answer} + b
    """)
  expect listed(catalog) == ["1 1 0", "1 1 1", "1 2 0", "1 2 1", "4 1 0", "4 1 1", "4 2 0", "4 2 1"]
}

test "terms print as the model's do, and change no version's number or key" {
  for seed in 0..500 {
    sample = Sample.with_terms(seed)
    catalog = catalog_of(sample.file())
    found = versions(catalog)
    expect found == versions(catalog_of(sample.without_terms().file()))
    expect found.map(version => catalog.exercise.question(version)).sorted()
      == sample.usable().map(values => sample.question(values)).sorted()
  }
}

// A batch's numbers follow from the count and the seed alone, so the batches are the same too.
test "under any wording, each number has the values and the key that it has under a bare list" {
  has_terms = each(false, true)
  last_line = each("", `wording: {p}1/1{p}`)  // This one makes whole questions be compared.
  for seed in 0..500 {
    sample = if has_terms { Sample.with_terms(seed) } else { Sample.with_hidden_blanks(seed) }
    file = sample.file() + last_line
    expected = versions(catalog_of(sample.listed().file()))
    expect (file, versions(catalog_of(file)) == expected) == (file, true)
  }
}
