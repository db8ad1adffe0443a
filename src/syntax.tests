import ./formula { Scope }
import ./sheet

fn sample_names() -> Names {
  Names { blanks: Map.of_pairs([("a", 0), ("order", 1)]), site: :mistake_or_condition }
}

fn sample_scope() -> Scope {
  Scope { blanks: [Number.of(6), Number.of(0)], answer: Number.of(4) }
}

fn value_of(text: Str) -> Text {
  var input = scan.new(text)
  parsed = read_formula(edit input, sample_names()) catch scan.ParseError(e) {
    return "{e.column}: {e.message}"
  }

  input.expect_end()
  value = parsed.value(sample_scope()) else return "no value"
  if value is :fraction(x) { x.fraction_text() } else { sheet.value_text(value) }
}

fn is_met(text: Str) -> Bool {
  var input = scan.new(text)
  parsed = read_condition(edit input, sample_names())
  input.expect_end()
  parsed.is_met(sample_scope())
}

test "operators bind as they do in print" {
  expect value_of("1 + 2 * 3") == "7"
  expect value_of("(1 + 2) * 3") == "9"
  expect value_of("10 - 3 - 2") == "5"
  expect value_of("a / answer / 2") == "3/4"
  expect value_of("-2^2") == "-4"
  expect value_of("2^3^2") == "512"
  expect value_of("2^-2 * 3") == "3/4"
  expect value_of("1 - -a") == "7"
  expect value_of("0.1 + 0.2") == "3/10"
}

test "each function" {
  expect value_of("abs(-a)") == "6"
  expect value_of("sqrt(9/4)") == "3/2"
  expect value_of("floor(2.9)") == "2"
  expect value_of("ceil(2.1)") == "3"
  expect value_of("round(2.5) + round(2.4)") == "5"
  expect value_of("mod(-1, a)") == "5"
  expect value_of("gcd(a, 4)") == "2"
  expect value_of("lcm(a, 4)") == "12"
  expect value_of("min(a, 4)") == "4"
  expect value_of("max(a, 4)") == "6"
}

test "a formula has no value if any part of it has none" {
  expect value_of(each("0 * (a / order)", "mod(a, order)", "order^-1", "sqrt(-a)")) == "no value"
}

test "an irrational root may meet fractions" {
  expect value_of(each("sqrt(34)", "34^0.5", "34^(3 / a)", "34 / sqrt(34)", "abs(-sqrt(34))"))
    == "about 5.831"
  expect value_of(each("0 * sqrt(2)", "0 / sqrt(2)", "max(0 * sqrt(2) * sqrt(3), -1)")) == "0"
  expect value_of("-sqrt(2) / 10000") == "about 0.000"
  expect value_of("-sqrt(2) / 2000") == "about -0.001"
  expect is_met("sqrt(2) < 2 < sqrt(5) and sqrt(2) != 1.414 and not whole(sqrt(2))")
}

test "an irrational root that's used in any other way has no value" {
  expect value_of("sqrt(2) {each("+", "-", "*", "/")} sqrt(2)") == "no value"
  for name in ["min", "max", "gcd", "lcm", "mod"] {
    expect value_of("{name}(sqrt(2), 1)") == "no value"
      and value_of("{name}(0, sqrt(2))") == "no value"
  }

  for power in [
    "sqrt(2)^2", "sqrt(2)^1", "1^sqrt(2)", "sqrt(sqrt(2))", "2^-0.5", "2^1.5", "4^0.25",
  ] {
    expect value_of(power) == "no value"
  }

  expect not is_met("sqrt(2) < sqrt(3)") and not is_met("not sqrt(2) > sqrt(3)")
}

test "conditions" {
  expect is_met(each("a = 6", "a == 6", "a != 5", "a <= 6", "a >= 6", "a < 7", "a > 5"))
  expect not is_met(each("a = 5", "a != 6", "a <= 5", "a >= 7", "a < 6", "a > 6"))
  expect is_met("0 <= order < answer < a") and not is_met("0 < a < answer")
  expect is_met("whole(a / 3)") and not is_met("whole(a / answer)")
  expect is_met("a = 6 or a = 1 and a = 2") and not is_met("(a = 6 or a = 1) and a = 2")
  expect is_met("not a = 1") and not is_met("not a = 1 and a = 2")
}

test "a condition that divides by zero anywhere isn't met" {
  expect not is_met(each("order = 0 or a / order > 1", "not whole(a / order)"))
  expect not is_met("not (order != 0 and a / order > 1)")
}

test "a slip is reported with its column" {
  expect value_of("a + b") == "5: there's no blank named b"
  expect value_of("a *") == "4: expected a number, a blank or a bracket"
  expect value_of("1 + .5") == "5: expected a number, such as 12 or 0.5"
  expect value_of("gcd(a)") == "1: there's no function gcd of 1 number"
  expect value_of("(a > 1) + 1") == "12: expected a number before here, not a condition"
  expect is_met("a + 1") fails scan.ParseError { column: 6, .. }
  expect value_of("(".repeat(1000)) fails TooDeep {}
}

test "a chain is refused exactly when it has more than one !=, wherever it stands" {
  place = each("X", "not X", "a != 1 and X and a != 2", "a != 1 or (X)")
  var chains: List<Text> = ["a"]
  for _ in 0..4 {
    chains = chains.flat_map(
      chain => ["=", "!=", "<", "<=", ">", ">="].map(symbol => "{chain} {symbol} a")
    )
    for chain in chains {
      if chain.count("!=") > 1 {
        expect is_met(place.replace("X", chain)) fails scan.ParseError { .. }
      } else {
        expect is_met(place.replace("X", chain)) succeeds
      }
    }
  }
}
