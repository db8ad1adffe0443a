// Named values that are worked out from the blanks, such as `let c: a * x + b`.
// In a list of lets, each comes after the ones that it uses, wherever their lines were.
import bitset { BitSet }
import ./exercise { Source }
import ./formula { Formula, Given, Mentions, Scope }
import ./number { Number }
import ./rational { Rational }

pub type Places = Int where 0 <= it <= 10

pub data Let { name: Text, places: Places?, formula: Formula, source: Source }

pub spec fn Let.meaning(self, given: Given) -> Rational? {
  x = try @formula.as_fraction(given)
  places = @places else return x
  if x.times(rational.whole(10.power(places))).is_whole() { x } else { none }
}

// Returns none if the formula doesn't come to a fraction, or the places can't hold it.
pub fn Let.value(self, scope: Scope) -> Number? {
  claim if succeeds { result?.exact() == @meaning(scope.exact()) }

  x = try @formula.fraction(scope)
  places = @places else return x
  if x.times(Number.of(10.pow(places))).is_whole() { x } else { none }
}

pub fn Let.text(self, value: Number) -> Text {
  places = @places else return value.fraction_text()
  value.decimal_text(places) else panic("a let's places hold its value")
}

// What each let comes to, when the blanks have these values.
pub spec fn values_of(lets: [Let], blanks: [Rational]) -> [Rational?] {
  claim result.size == lets.size

  last = lets.last() else return []
  earlier = values_of(lets[..lets.size - 1], blanks)
  earlier + [last.meaning(Given { blanks, lets: earlier })]
}

// Returns none if any let has no value.
pub fn all_values(lets: [Let], blanks: [Number]) -> List<Number>? {
  var scope = Scope { blanks }, values = List<Number>()
  for let in lets {
    value = try let.value(scope)
    scope.lets.push(value)
    values.push(value)
  }

  values
}

// Brings the wanted lets up to date with the blanks. The lets that they use must be wanted too.
pub fn work_out(lets: [Let], wanted: BitSet, edit scope: Scope) {
  for at, let in lets {
    if wanted.has(at) { scope.lets[at] = let.value(scope) }
  }
}

// Adds all that the mentioned lets depend on, directly or through others.
pub fn add_dependencies(lets: [Let], edit mentions: Mentions) {
  for at, let in reverse lets {
    if mentions.lets.has(at) { let.formula.add_mentions(edit mentions) }
  }
}
