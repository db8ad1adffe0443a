// Named values that are worked out from the blanks, such as `let c: a * x + b`.
// In a list of lets, each comes after the ones that it uses, wherever their lines were.
part proofs/let_values

import bitset { BitSet }
import ./exercise { Source }
import ./formula { Formula, Given, Mentions, Name, Scope }
import ./number { Number, all_exact }
import ./rational { Rational }
import ./style { Style }

pub type Places = Int where 0 <= it <= 10

pub data Let { name: Text, places: Places?, formula: Formula, source: Source }

pub spec fn Let.meaning(self, given: Given) -> Rational? {
  x = try @formula.as_fraction(given)
  places = @places else return x
  if x.times(rational.whole(10.power(places))).is_whole() { x } else { none }
}

// Returns none if the formula doesn't come to a fraction, or the places can't hold it.
pub fn Let.value(self, scope: Scope) -> Number? {
  claim if succeeds { result?.exact() == @meaning(scope.exact()) }

  x = try @formula.fraction(scope)
  places = @places else return x
  if x.times(Number.of(10.pow(places))).is_whole() { x } else { none }
}

pub fn Let.style(self) -> Style {
  if @places is some(places) { :places(places) } else { :fraction }
}

// Returns none if any let has no value.
pub fn all_values(lets: [Let], blanks: [Number]) -> List<Number>? {
  spec exact = values_of(lets, all_exact(blanks))
  claim if succeeds and result is none {
    any value in exact { value is none }
  }

  claim if succeeds and result is some(found) { exact == found.map(value => some(value.exact())) }

  var scope = Scope { blanks }, values = List<Number>()
  for at, let in lets {
    spec so_far = values_of(lets[..at], all_exact(blanks))

    invariant scope.exact() == Given { blanks: all_exact(blanks), lets: so_far }

    proof later_lets_change_nothing(lets, all_exact(blanks), at + 1)
    value = try let.value(scope)
    scope.lets.push(value)
    values.push(value)
  }

  values
}

// Brings the wanted lets up to date with the blanks. The lets that they use must be wanted too.
pub fn work_out(lets: [Let], wanted: BitSet, edit scope: Scope) {
  spec fresh = Given {
    blanks: all_exact((old scope).blanks),
    lets: values_of(lets, all_exact((old scope).blanks)),
  }

  spec has_enough = are_in_order(lets, (old scope).blanks.size) and is_complete(lets, wanted)
  claim scope.blanks == old scope.blanks and scope.lets.size == old scope.lets.size
  claim if succeeds and has_enough { agree_on(wanted, lets.size, scope.exact(), fresh) }

  for at, let in lets {
    invariant if has_enough { agree_on(wanted, at, scope.exact(), fresh) }

    proof if has_enough and wanted.has(at) {
      each_has_its_meaning(lets, fresh)
      let.formula.depends_only_on_mentions(scope.exact(), fresh)
    }

    if wanted.has(at) { scope.lets[at] = let.value(scope) }
  }
}

// Adds all that the mentioned lets depend on, directly or through others.
pub fn add_dependencies(lets: [Let], edit mentions: Mentions) {
  spec is_ordered = every at: Size, used: Size {
    if refers(lets, at, :let(used)) { used < at }
  }

  spec uses_answer = any let in lets { let.formula.mentions(:answer) }
  claim every name: Name {
    if (old mentions).has(name) { mentions.has(name) }
  }

  claim uses_answer or mentions.has(:answer) == (old mentions).has(:answer)
  claim if is_ordered { covers_from(0, lets, mentions) }

  for at, let in reverse lets {
    // One pass is enough, since a let adds only earlier ones.
    invariant if is_ordered { covers_from(at, lets, mentions) }

    if mentions.lets.has(at) { let.formula.add_mentions(edit mentions) }
  }
}
