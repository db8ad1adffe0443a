import ./number { Number }
import ./sheet

const speed = """
  # Lines may come in any order.
  wording: A cyclist rides \{d} km in \{t} hours.
  wording:   How fast is that? #1
  answer: d / t  # in km/h
  mistake upside down: t / d
  mistake: d - t  # no name
  require: whole(answer)

  blank d: 0..100
  blank t: 0..9  # hours
  """

fn problem(text: Str) -> Text {
  _ = read(text) catch e { return e.text() }
  "none"
}

test "a whole exercise is read" {
  exercise = read(each(speed, "\u{feff}" + speed.replace("\n", "\r\n")))
  values = [Number.of(60), Number.of(4)]
  expect exercise.wording.filled(values, [])
    == "A cyclist rides 60 km in 4 hours.\n  How fast is that? #1"
  expect exercise.answer.source == Source { line: 4, text: "answer: d / t" }
  expect exercise.mistakes.map(mistake => mistake.name) == ["upside down", "d - t"]
  expect exercise.requirements[0].source == Source { line: 7, text: "require: whole(answer)" }
}

fn answers(d: Int, t: Int) -> Text {
  version = read(speed).version([Number.of(d), Number.of(t)]) else return "rejected"
  ([version.answer.fraction_text()] + version.wrong_answers.map(sheet.value_text)).join(" ")
}

test "each reason to reject a version" {
  expect answers(60, 4) == "15 1/15 56"
  expect answers(61, 4) == "rejected"  // The answer isn't whole.
  expect answers(4, 4) == "rejected"   // The first mistake gives the right answer.
  expect answers(4, 2) == "rejected"   // So does the second.
  expect answers(4, 0) == "rejected"   // The answer divides by zero.
  expect answers(0, 4) == "rejected"   // A mistake divides by zero.
}

test "a bad line is refused, with its place" {
  expect problem("\nanwser: 1")
    == "line 2, column 1: expected wording, blank, let, answer, mistake or require"
  expect problem("answer: 1\nanswer: 2") == "line 2, column 1: there's already an answer"
  expect problem("answer: answer") == "line 1, column 9: the answer can't refer to itself"
  expect problem("blank a: 1\nanswer: 2a")
    == "line 2, column 10: expected an operator or the end of the line (write * to multiply)"
  expect problem("blank a: 1\nblank a: 2") == "line 2, column 7: there's already a blank named a"
  expect problem("blank 2a: 1") == "line 1, column 7: expected the blank's name"
  name = each("answer", "and", "or", "not", "sqrt", "min")
  expect problem("blank {name}: 1") == "line 1, column 7: a blank can't be named {name}"
  expect problem("answer: " + "(".repeat(1000)) == "line 1: this is nested too deeply"
}

test "an incomplete exercise is refused" {
  expect problem("") == "the exercise has no wording"
  expect problem("wording: Why?") == "the exercise has no answer"
  expect problem("wording: Why?\nanswer: a\nblank a: 1..2")
    == `the wording has no {a}, so different versions would read the same`
}

test "a damaged file is read or refused, and never panics" (position: u16, new_byte: u8?) {
  var bytes = copy speed.bytes
  at = Int(position) % bytes.size
  if new_byte is some(byte) { bytes[at] = byte } else { bytes.truncate(at) }
  _ = problem(bytes.utf8_lossy())
}

test "each blank has to be in the wording" {
  (shown, hidden) = each(("a", "b"), ("b", "a"))
  expect problem("wording: \{{shown}}\nanswer: a\nblank a: 1..2\nblank b: 1..2")
    == "the wording has no \{{hidden}}, so different versions would read the same"
}

test "only the lines that have formulas have a limit on their length" {
  many = "+1".repeat(100_000)
  expect problem("{each("answer", "mistake", "require")}: 1{many}")
    == "line 1, column 1: this is longer than 200,000 characters"
  listed = List.filled_by(40_000, at => "{at}").join(", ")
  expect problem("wording: \{a}{many}\nblank a: {listed}\nanswer: a") == "none"
}

// The first version's question and key, where a is 3.
fn printed(lines: Str) -> Text {
  exercise = read("blank a: 3\n{lines}")
  version = exercise.version(exercise.smallest_values()) else return "rejected"
  "{exercise.question(version)}\n{sheet.answers(exercise, version)}"
}

test "any line may use a let, wherever it stands" {
  expect printed("""
    wording: \{a} \{p} \{q} \{to}
    answer: p
    mistake: q
    require: to = 6
    let p to 2 places: q + to  # 7.5
    let q: to / 4
    let to to 1 place: 2 * a
    """)
    == "3 7.50 3/2 6.0\n  Answer: 15/2 = 7.5\n  Mistake (q): 3/2 = 1.5\n"
}

test "a let rejects a version even if nothing uses it" {
  line = each("p: 1 / (a - 3)", "p: sqrt(a)", "p to 10 places: 1 / a", "p to 0 places: a / 2")
  expect printed("wording: \{a}\nanswer: a\nlet {line}") == "rejected"
}

test "a let is named as a blank is" {
  expect problem("let 2a: 1") == "line 1, column 5: expected the let's name"
  expect problem("blank a: 1\nlet a: 2") == "line 2, column 5: there's already a blank named a"
  expect problem("let a: 1\nblank a: 2") == "line 2, column 7: there's already a let named a"
  expect problem("let a: 1\nlet a: 2") == "line 2, column 5: there's already a let named a"
  name = each("answer", "and", "sqrt", "min")
  expect problem("let {name}: 1") == "line 1, column 5: a let can't be named {name}"
}

test "a let can't use the answer or itself" {
  expect problem("let p: answer") == "line 1, column 8: a let can't refer to the answer"
  expect problem("\nlet p: 0 * p") == "line 2: p depends on itself"
  expect problem("let p: s\nlet q: r\nlet r: s\nlet s: q") == "line 2: q depends on itself"
}

test "a bad let is refused, with its place" {
  expect problem("let p: x") == "line 1, column 8: there's no blank named x"
  expect problem("let p: 1{"+1".repeat(100_000)}")
    == "line 1, column 1: this is longer than 200,000 characters"
  places = each("11 places", "-1 places", "1.5 places", "two places", "2", "places", "2 digits")
  expect problem("let p to {places}: 1")
    == "line 1, column 10: expected 0 to 10 places, as in `to 2 places`"
}
