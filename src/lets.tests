import scan
import ./syntax { Names }

// The formula may use the blanks a and b, and the lets p, q and r.
fn let_of(text: Str, places: Places? = none) -> Let {
  var input = scan.new(text)
  formula = syntax.read_formula(edit input, Names {
    blanks: Map.of_pairs([("a", 0), ("b", 1)]),
    lets: Map.of_pairs([("p", 0), ("q", 1), ("r", 2)]),
    site: :let,
  })

  Let { name: "any", places, formula, source: Source { line: 1, text } }
}

fn printed(formula: Str, places: Places? = none) -> Text? {
  let = let_of(formula, places)
  let.style().text(try let.value(Scope { blanks: [] }))
}

test "a plain let is a whole number, or a fraction in lowest terms" {
  expect printed("12 / 4") == "3"
  expect printed("-1.5") == "-3/2"
  expect printed(each("1 / 0", "sqrt(2)")) is none
}

test "a let has exactly its places, and is never rounded to fit them" {
  expect printed("2.45 * 6", 2) == "14.70"
  expect printed("-1 / 1024", 10) == "-0.0009765625"
  expect printed("7", 0) == "7"
  expect printed("round(100 / 3) / 100", 2) == "0.33"
  expect printed(each("1 / 3", "1.005"), 2) is none
  expect printed("1 / 2", 0) is none
}

test "a let is worked out from those that it depends on, and no others" {
  lets = [let_of("1 / a"), let_of("b^b^b"), let_of("p + p")]
  var mentions = Mentions { lets: BitSet.of([2]) }
  add_dependencies(lets, edit mentions)
  expect mentions.lets.list() == [0, 2] and mentions.blanks.keys() == [0]

  var scope = Scope { blanks: [Number.of(2), Number.of(9)], lets: [none, none, none] }
  work_out(lets, mentions.lets, edit scope)
  expect scope.lets[2] == Number.of(1)

  scope.blanks[0] = Number.of(0)
  work_out(lets, mentions.lets, edit scope)
  expect scope.lets.all(value => value is none)
}
