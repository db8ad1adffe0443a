fn parsed(text: Str) -> Blank {
  var input = scan.new(text)
  blank = read(edit input, "x")
  input.expect_end()
  blank
}

fn values(text: Str) -> Text {
  blank = parsed(text) catch e { return e.message }
  List.filled_by(blank.size, index => blank.text(blank.value(index))).join(" ")
}

test "ranges, steps and lists" {
  expect values("1..4") == "1 2 3 4"
  expect values("7..7") == "7"
  expect values("1..10 by 4") == "1 5 9"
  expect values("10, 1..2, -2..-1") == "-2 -1 1 2 10"
}

test "a blank's values are all printed in one style" {
  expect values("0.50..1 by 0.25") == "0.50 0.75 1.00"
  expect values("-0.1..0.1 by 0.1, 2") == "-0.1 0.0 0.1 2.0"
  expect values("1/3..1 by 1/3, 1.5") == "1/3 2/3 1 3/2"
  expect values("2/4, 05") == "1/2 5"
}

test "a narrowed blank has a stretch of the values, printed as they were" {
  blank = parsed("-1..0 by 0.5, 2, 7..9").narrowed(1, 4)
  expect List.filled_by(blank.size, at => blank.text(blank.value(at)))
    == ["-0.5", "0.0", "2.0", "7.0"]
}

test "a wide range isn't listed" {
  blank = parsed("1..9223372036854775807")
  expect blank.size == Int.max_value()
  expect blank.value(blank.size - 1) == Number.of(Int.max_value())
}

test "bad ranges are refused" {
  expect values(each("1..5, 5..9", "2, 2.0", "1/2, 0.5", "3, 1..9"))
    == "the values of x repeat or overlap"
  expect values("5..1") == "a range must go from low to high"
  expect values(each("1..5 by 0", "1..5 by -1")) == "a step must be more than 0"
  expect values("0.1..0.9") == "a range whose ends aren't whole needs a step, as in 0.1..0.9 by 0.1"
  expect values("1/0") == "this value divides by zero"
  expect values(each("", "1..", "1,", "1.", "a")) == "expected a number, such as 12, 0.5 or 2/3"
  expect values(each("0..9223372036854775807", "0, 1..9223372036854775807"))
    == "a blank must have fewer than 2^63 values"
}

test "a blank that's accepted has each written value once" (ranges: List<(i8, u8, u8)>) {
  var written = List<Text>(), expected = List<Int>()
  for (first, length, gap) in ranges.first_items(3) {
    (last, step) = (Int(first) + length % 8, Int(gap % 3) + 1)
    written.push("{first}..{last} by {step}")
    for value in Int(first)..=last by step { expected.push(value) }
  }

  if expected.is_empty() { return }
  got = values(written.join(", "))
  if got == "the values of x repeat or overlap" {
    expect written.size > 1
  } else {
    expect got == expected.sorted().map(value => "{value}").join(" ")
    expect Set.of(expected).size == expected.size
  }
}

test "a thousands separator isn't taken for a list" {
  expect values(each("1..1,000", "2,500")).starts_with("write 1000 with no comma")
  expect values("2,50, 500") == "2 50 500"
  expect values("2,5000") == "2 5000"
}

test "the longest decimal sets the places, wherever it's written" {
  expect values(each("0.25, 0.5", "0.5, 0.25")) == "0.25 0.50"
}

test "a range needs a step if either of its ends isn't whole" {
  expect values(each("0.5..3", "1..5/2")).starts_with("a range whose ends aren't whole")
}
