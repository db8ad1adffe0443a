import ./costs
import ./helpers { catalog_of }
import ./model { Sample }

fn found_in(text: Str, effort: Effort = Effort {}) -> Drops {
  catalog = catalog_of(text)
  repeats.check(catalog)
  find(catalog, costs.of_rules(catalog), effort)
}

test "less effort leaves more lines unchecked, but changes no verdict" {
  effort = Effort { combinations: each(0, 300, 1000), combinations_near_zero: each(1, 9) }
  var unchecked = 0
  for seed in 0..300 {
    file = Sample.with_terms(seed).file() + "require: a * c != 0\nrequire: b < d\n"
    full = found_in(file) catch repeats.Repeat(_) { continue }
    less = found_in(file, effort)
    expect (file, less.needed.keys().sorted())
      == (file, full.needed.filter(line => not less.unchecked.has(line)).keys().sorted())
    unchecked += less.unchecked.size
  }

  expect unchecked > 0
}

test "a needed line is found among terms that are too wide to go through" {
  expect found_in("""
    wording: y \{+a x} \{+b x}
    blank a: -99..99
    blank b: -1000000000000..1000000000000
    answer: a
    require: a != 0
    require: a != 5
    """)
    == Drops { needed: Set.of([5]) }
}

const far_repeat = """
  wording: \{c} and \{z}
  blank x: 0..5000
  blank z: 1..100000
  let c: mod(x, 5000)
  answer: x
  require: x < 5000
  require: x != 7
  require: z != 7
  require: x >= 0
  """

test "only the groups at stake count toward the limit" {
  expect found_in(far_repeat, Effort { combinations: 30_000 }) == Drops { needed: Set.of([6]) }
  expect found_in(far_repeat, Effort { combinations: 20_000 })
    == Drops { needed: Set.of([6]), unchecked: [7] }
  expect found_in(far_repeat, Effort { combinations: 0 }) == Drops { unchecked: [6, 7] }
}

test "long formulas and long powers lower the limit" {
  line = each("mistake: -1{" - 1".repeat(100)}", "let big: 10^400")
  expect found_in("{far_repeat}\n{line}", Effort { combinations: 30_000 }).unchecked == [6, 7]
}

test "a line isn't called checked if the file couldn't be searched without it" {
  expect found_in("""
    wording: y \{+p x} \{+b x}, \{a}
    blank a: -9..9
    blank b: 0..1000000000000000000
    let p: 2 * a + 1
    answer: a
    require: p != 0
    """)
    == Drops { unchecked: [6] }
}

test "a huge power that only a dropped line would let in doesn't stop the report" {
  expect found_in("""
    wording: \{c}
    blank x: 1, 2, 1000000000000000000000000000000000000000000
    let c: x^10000
    answer: x
    require: x < 3
    """)
    == Drops { unchecked: [5] }
}

test "a huge power at the values nearest to 0 uses up none of the limit" {
  // Only line 6 lets in the power. Its search would fit the limit, but leave too little for the
  // rest.
  file = """
    wording: y \{+a x} \{+b x}, \{c}
    blank a: -9..9
    blank b: 0, 1000..1999
    let c: (1 + 10^42 * floor(1 / (1 + a^2)))^10000
    answer: a
    require: a != 0
    require: b != 1500
    require: b != 1600
    """
  expect found_in(file, Effort { combinations: 22_000 }) == Drops { unchecked: [6] }
}
