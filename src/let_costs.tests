import ./helpers { catalog_of }

// Each let's cost, in the order of their lines.
fn costs_of(text: Str) -> List<Int?> {
  catalog = catalog_of(text)
  totals = rejected(catalog)
  List
    .filled_by(totals.size, at => at)
    .sorted_by(at => catalog.exercise.lets[at].source.line)
    .map(at => totals[at].to_int())
}

fn zero_or_one(name: Str) -> Text { "wording: \{{name}}\nblank {name}: 0..1\n" }

test "a failure in another group can pass the charge to a later line" {
  // p is charged when a = 0 and c = 1. Otherwise q is when b = 0, and otherwise r is when c = 0.
  blanks = ["a", "b", "c"].map(zero_or_one).join("")
  expect costs_of("let p: r + 1 / a\nlet q: 1 / b\nlet r: 1 / c\nanswer: 1\n{blanks}") == [2, 3, 2]
}

test "many independent lets are charged without going through every set of failures" {
  numbers = List.filled_by(30, n => n)
  lines = ["let total: 1 / z + {numbers.map(n => "q{n}").join(" + ")}\nanswer: 1\n"]
    + numbers.map(n => "let q{n}: p{n} / b{n}\n{zero_or_one("b{n}")}")
    + numbers.map(n => "let p{n}: 1 / a{n}\n{zero_or_one("a{n}")}")
  costs = costs_of(lines.join("") + zero_or_one("z"))
  expect costs[0] == 1
  for n in numbers {
    expect costs[1 + n] == 2 * 3.pow(n) * 4.pow(29 - n)
    expect costs[31 + n] == 4 * 3.pow(29 - n)
  }
}
