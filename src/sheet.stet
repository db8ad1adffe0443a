// How a version is printed.
import big { Integer }
import ./exercise { Exercise, Version }
import ./formula { Value }
import ./number { Number }

// A longer decimal is no easier to read than its fraction.
const most_places = 10

pub fn question(exercise: Exercise, number: Integer, version: Version) -> Text {
  "Version {number}\n{exercise.question(version)}\n"
}

pub fn answers(exercise: Exercise, version: Version) -> Text {
  var text = "  Answer: {answer_text(version.answer)}\n"
  for at, mistake in exercise.mistakes {
    text.add("  Mistake ({mistake.name}): {value_text(version.wrong_answers[at])}\n")
  }

  text
}

// An irrational value reads like "about 5.831".
pub fn value_text(value: Value) -> Text {
  match value {
    :fraction(x) => answer_text(x)
    :irrational(x) => {
      thousand = Number.of(1000)
      rounded = x.times(thousand).nearest().divided_by(thousand) else panic("1000 isn't zero")
      "about {rounded.decimal_text(3) else panic("thousandths have three places")}"
    }
  }
}

// Returns "7", "1/3" or "15/2 = 7.5".
pub fn answer_text(answer: Number) -> Text {
  fraction = answer.fraction_text()
  if answer.is_whole() { return fraction }
  decimal = answer.decimal_text(most_places) else return fraction
  "{fraction} = {decimal.without_trailing_zeros()}"
}

test "an answer is also given as a decimal, if that's exact and short" {
  fractions =
    [1, -2, 3, 1024, 2048].filter_map(bottom => Number.of(1).divided_by(Number.of(bottom)))
  expect fractions.map(answer_text)
    == ["1", "-1/2 = -0.5", "1/3", "1/1024 = 0.0009765625", "1/2048"]
}
