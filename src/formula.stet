// Formulas and conditions over an exercise's blanks, and what they come to.
part meaning

import ./number { Number }
import ./rational { Rational }

pub type Unary = negate | abs | floor | ceil | round
pub type Binary = add | subtract | multiply | divide | power | mod | gcd | lcm | min | max
pub type Comparison = equal | unequal | less | at_most | greater | at_least

pub type Formula =
  | constant(Number)
  | blank(Size)  // The blank's position in the exercise.
  | answer
  | unary(Unary, Formula)
  | binary(Binary, Formula, Formula)

pub type Condition =
  | compare(Comparison, Formula, Formula)
  | whole(Formula)
  | has_value(Formula)
  | opposite(Condition)
  | both(Condition, Condition)
  | either(Condition, Condition)

// What the names in a formula stand for.
pub data Scope { blanks: List<Number>, answer: Number? = none }

// Returns none if any part divides by zero, or is a power or a root that isn't a fraction.
pub fn Formula.value(self, scope: Scope) -> Number? {
  claim if succeeds { result?.exact() == @meaning(scope.exact()) }

  match self {
    :constant(constant) => constant
    :blank(at) => scope.blanks[at]
    :answer => copy scope.answer
    :unary(operation, inner) => operation.apply(try inner.value(scope))
    :binary(operation, left, right) =>
      operation.apply(try left.value(scope), try right.value(scope))
  }
}

fn Unary.apply(self, x: Number) -> Number {
  claim result.exact() == @meaning(x.exact())

  match self {
    :negate => x.negated()
    :abs => x.abs()
    :floor => x.rounded(:floor)
    :ceil => x.rounded(:ceiling)
    :round => x.rounded(:half_up)
  }
}

fn Binary.apply(self, x: Number, y: Number) -> Number? {
  claim if succeeds { result?.exact() == @meaning(x.exact(), y.exact()) }

  match self {
    :add => x.plus(y)
    :subtract => x.minus(y)
    :multiply => x.times(y)
    :divide => x.divided_by(y)
    :power => x.power(y)
    :mod => x.modulo(y)
    :gcd => x.gcd(y)
    :lcm => x.lcm(y)
    :min => if x.compare(y) <= 0 { x } else { y }
    :max => if x.compare(y) >= 0 { x } else { y }
  }
}

fn Comparison.holds(self, x: Number, y: Number) -> Bool {
  claim result == @meaning(x.exact(), y.exact()) by { x.equals_by_value(y) }

  match self {
    :equal => x == y
    :unequal => x != y
    :less => x.compare(y) < 0
    :at_most => x.compare(y) <= 0
    :greater => x.compare(y) > 0
    :at_least => x.compare(y) >= 0
  }
}

// A condition isn't met if any formula in it has no value, even under `not` or beside a true `or`.
pub fn Condition.is_met(self, scope: Scope) -> Bool {
  claim if succeeds { result == @is_true(scope.exact()) }

  // A division by zero is never lost, however deep it is.
  claim if succeeds and @divides_by_zero(scope.exact()) { not result }

  @truth(scope) == true
}

fn Condition.truth(self, scope: Scope) -> Bool? {
  claim if succeeds { result == @meaning(scope.exact()) }

  match self {
    :compare(comparison, left, right) =>
      comparison.holds(try left.value(scope), try right.value(scope))
    :whole(inner) => (try inner.value(scope)).is_whole()
    :has_value(inner) => inner.value(scope).map(_ => true)
    :opposite(inner) => not (try inner.truth(scope))
    :both(left, right) => (try left.truth(scope)) & (try right.truth(scope))
    :either(left, right) => (try left.truth(scope)) | (try right.truth(scope))
  }
}

// The names that a formula or a condition mentions.
pub data Mentions { blanks: Set<Size> = Set(), answer: Bool = false }

pub fn Formula.add_mentions(self, edit mentions: Mentions) {
  claim every name: Name {
    mentions.has(name) == ((old mentions).has(name) or @mentions(name))
  }

  match self {
    :constant(_) => {}
    :blank(at) => mentions.blanks.add(at)
    :answer => mentions.answer = true
    :unary(_, inner) => inner.add_mentions(edit mentions)
    :binary(_, left, right) => {
      left.add_mentions(edit mentions)
      right.add_mentions(edit mentions)
    }
  }
}

pub fn Formula.mentions_only_blanks(self, blank_count: Size) -> Bool {
  claim if result {
    every name: Name {
      if @mentions(name) { name is :blank(at) and 0 <= at < blank_count }
    }
  }

  var mentions = Mentions {}
  @add_mentions(edit mentions)
  not mentions.answer and mentions.blanks.all(at => at < blank_count)
}

pub fn Condition.add_mentions(self, edit mentions: Mentions) {
  claim every name: Name {
    mentions.has(name) == ((old mentions).has(name) or @mentions(name))
  }

  match self {
    :whole(inner) | :has_value(inner) => inner.add_mentions(edit mentions)
    :opposite(inner) => inner.add_mentions(edit mentions)
    :compare(_, left, right) => {
      left.add_mentions(edit mentions)
      right.add_mentions(edit mentions)
    }
    :both(left, right) | :either(left, right) => {
      left.add_mentions(edit mentions)
      right.add_mentions(edit mentions)
    }
  }
}
