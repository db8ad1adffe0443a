// Formulas and conditions over an exercise's blanks, and what they come to.
part meaning

import bitset { BitSet }
import ./number { Number }
import ./radical { Radical }
import ./rational { Rational }
import ./surd { Surd }

pub type Unary = negate | abs | floor | ceil | round
pub type Binary = add | subtract | multiply | divide | power | mod | gcd | lcm | min | max
pub type Comparison = equal | unequal | less | at_most | greater | at_least

pub type Formula =
  | constant(Number)
  | blank(Size)  // The blank's position in the exercise.
  | let(Size)
  | answer
  | unary(Unary, Formula)
  | binary(Binary, Formula, Formula)

pub type Condition =
  | compare(Comparison, Formula, Formula)
  | whole(Formula)
  | has_value(Formula)
  | is_fraction(Formula)
  | opposite(Condition)
  | both(Condition, Condition)
  | either(Condition, Condition)

// What the names in a formula stand for. A let is none if it has no value, or wasn't needed.
pub data Scope { blanks: List<Number>, lets: List<Number?> = [], answer: Number? = none }

pub type Value = fraction(Number) | irrational(Box<Surd>)

fn irrational(take x: Surd) -> Value { :irrational(Box.of(x)) }

// Returns none if any part divides by zero, or isn't a fraction or a Surd.
pub fn Formula.value(self, scope: Scope) -> Value? {
  claim if succeeds { result?.exact() == @meaning(scope.exact()) }

  match self {
    :constant(constant) => :fraction(constant)
    :blank(at) => :fraction(scope.blanks[at])
    :let(at) => :fraction(try copy scope.lets[at])
    :answer => :fraction(try copy scope.answer)
    :unary(operation, inner) => operation.apply(try inner.value(scope))
    :binary(operation, left, right) =>
      operation.apply(try left.value(scope), try right.value(scope))
  }
}

// Returns none unless the value is a fraction, as the answer's has to be.
pub fn Formula.fraction(self, scope: Scope) -> Number? {
  claim if succeeds { result?.exact() == @as_fraction(scope.exact()) }

  some(:fraction(x)) = @value(scope) else return none
  x
}

fn Unary.apply(self, operand: Value) -> Value {
  claim result.exact() == @meaning(operand.exact())

  match operand {
    :fraction(x) => :fraction(@on_fraction(x))
    :irrational(x) => match self {
      :negate => irrational(x.negated())
      :abs => irrational(x.abs())
      :floor => :fraction(x.floor())
      :ceil => :fraction(x.ceiling())
      :round => :fraction(x.nearest())
    }
  }
}

fn Unary.on_fraction(self, x: Number) -> Number {
  claim result.exact() == @of_fraction(x.exact())

  match self {
    :negate => x.negated()
    :abs => x.abs()
    :floor => x.rounded(:floor)
    :ceil => x.rounded(:ceiling)
    :round => x.rounded(:half_up)
  }
}

fn Binary.apply(self, left: Value, right: Value) -> Value? {
  claim if succeeds { result?.exact() == @meaning(left.exact(), right.exact()) }

  match (left, right) {
    (:fraction(x), :fraction(y)) =>
      :fraction(@on_fractions(x, y) else return @irrational_root(x, y))
    (:irrational(x), :fraction(y)) => @on_irrational(x.value, y)
    (:fraction(x), :irrational(y)) => match self {
      :subtract => Binary.add.on_irrational(y.negated(), x)
      :divide => Binary.multiply.on_irrational(y.reciprocal(), x)
      else => @on_irrational(y.value, x)
    }
    (:irrational(_), :irrational(_)) => none
  }
}

// Of the results that aren't fractions, only a positive number's square root has a value.
fn Binary.irrational_root(self, x: Number, y: Number) -> Value? {
  proved require @of_fractions(x.exact(), y.exact()) is none
  claim result?.exact() == @meaning(:fraction(x.exact()), :fraction(y.exact()))

  if self is :power and y == number.half() and x.compare(Number.of(0)) > 0 {
    irrational(Surd.root_of(x))
  } else {
    none
  }
}

fn Binary.on_irrational(self, x: Surd, y: Number) -> Value? {
  claim result?.exact() == @meaning(:irrational(x.exact()), :fraction(y.exact()))

  match self {
    :add => irrational(x.plus(y))
    :subtract => irrational(x.plus(y.negated()))
    :multiply => if y.is_zero() { :fraction(y) } else { irrational(x.times(y)) }
    :divide => irrational(x.times(try Number.of(1).divided_by(y)))
    :power | :mod | :gcd | :lcm | :min | :max => none
  }
}

fn Binary.on_fractions(self, x: Number, y: Number) -> Number? {
  claim if succeeds { result?.exact() == @of_fractions(x.exact(), y.exact()) }

  match self {
    :add => x.plus(y)
    :subtract => x.minus(y)
    :multiply => x.times(y)
    :divide => x.divided_by(y)
    :power => x.power(y)
    :mod => x.modulo(y)
    :gcd => x.gcd(y)
    :lcm => x.lcm(y)
    :min => if x.compare(y) <= 0 { x } else { y }
    :max => if x.compare(y) >= 0 { x } else { y }
  }
}

inline fn Comparison.holds(self, left: Value, right: Value) -> Bool? {
  claim result == @meaning(left.exact(), right.exact())

  match (left, right) {
    (:fraction(x), :fraction(y)) => @on_fractions(x, y)
    (:irrational(x), :fraction(y)) | (:fraction(y), :irrational(x)) => {
      proof x.is_no_fraction(y.exact())
      match self {
        :equal => false
        :unequal => true
        :less | :at_most => x.is_below(y) == (left is :irrational(_))
        :greater | :at_least => x.is_below(y) == (right is :irrational(_))
      }
    }
    (:irrational(_), :irrational(_)) => none
  }
}

fn Comparison.on_fractions(self, x: Number, y: Number) -> Bool {
  claim result == @of_fractions(x.exact(), y.exact()) by { x.equals_by_value(y) }

  match self {
    :equal => x == y
    :unequal => x != y
    :less => x.compare(y) < 0
    :at_most => x.compare(y) <= 0
    :greater => x.compare(y) > 0
    :at_least => x.compare(y) >= 0
  }
}

// A condition isn't met if any formula in it has no value, even under `not` or beside a true `or`.
pub fn Condition.is_met(self, scope: Scope) -> Bool {
  claim if succeeds { result == @is_true(scope.exact()) }

  // A division by zero is never lost, however deep it is.
  claim if succeeds and @divides_by_zero(scope.exact()) { not result }

  @truth(scope) == true
}

pub fn Condition.truth(self, scope: Scope) -> Bool? {
  claim if succeeds { result == @meaning(scope.exact()) }

  match self {
    :compare(comparison, left, right) =>
      comparison.holds(try left.value(scope), try right.value(scope))
    :whole(inner) => (try inner.value(scope)) is :fraction(x) and x.is_whole()
    :has_value(inner) => inner.value(scope).map(_ => true)
    :is_fraction(inner) => (try inner.value(scope)) is :fraction(_)
    :opposite(inner) => not (try inner.truth(scope))
    :both(left, right) => (try left.truth(scope)) & (try right.truth(scope))
    :either(left, right) => (try left.truth(scope)) | (try right.truth(scope))
  }
}

// The names that a formula or a condition mentions.
pub data Mentions { blanks: Set<Size> = Set(), lets: BitSet = BitSet.new(), answer: Bool = false }

pub fn Formula.mentioned(self) -> Mentions {
  claim every name: Name { result.has(name) == @mentions(name) }

  var mentions = Mentions {}
  @add_mentions(edit mentions)
  mentions
}

pub fn Formula.add_mentions(self, edit mentions: Mentions) {
  claim every name: Name {
    mentions.has(name) == ((old mentions).has(name) or @mentions(name))
  }

  match self {
    :constant(_) => {}
    :blank(at) => mentions.blanks.add(at)
    :let(at) => mentions.lets.add(at)
    :answer => mentions.answer = true
    :unary(_, inner) => inner.add_mentions(edit mentions)
    :binary(_, left, right) => {
      left.add_mentions(edit mentions)
      right.add_mentions(edit mentions)
    }
  }
}

pub fn Formula.mentions_only(self, blank_count: Size, let_count: Size) -> Bool {
  claim if result { @stays_within(blank_count, let_count) }

  mentions = @mentioned()
  not mentions.answer
    and mentions.blanks.all(at => at < blank_count)
    and mentions.lets.first_from(let_count) is none
}

pub fn Condition.mentioned(self) -> Mentions {
  claim every name: Name { result.has(name) == @mentions(name) }

  var mentions = Mentions {}
  @add_mentions(edit mentions)
  mentions
}

fn Condition.add_mentions(self, edit mentions: Mentions) {
  claim every name: Name {
    mentions.has(name) == ((old mentions).has(name) or @mentions(name))
  }

  match self {
    :whole(inner) | :has_value(inner) | :is_fraction(inner) => inner.add_mentions(edit mentions)
    :opposite(inner) => inner.add_mentions(edit mentions)
    :compare(_, left, right) => {
      left.add_mentions(edit mentions)
      right.add_mentions(edit mentions)
    }
    :both(left, right) | :either(left, right) => {
      left.add_mentions(edit mentions)
      right.add_mentions(edit mentions)
    }
  }
}
