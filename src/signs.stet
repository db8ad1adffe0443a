// Which signs a formula could have, judging by its blanks' values, without trying any combination.
import ./blank { Blank }
import ./exercise { Exercise }
import ./formula { Amount, Binary, Formula, Given }
import ./lets
import ./number { Number }
import ./rational { Rational }

// A false field rules that sign out. They say nothing about irrational values.
pub data Signs { negative: Bool = true, zero: Bool = true, positive: Bool = true }

pub spec fn Signs.allow(self, x: Rational) -> Bool {
  if x.top < 0 { @negative } else if x.top == 0 { @zero } else { @positive }
}

pub data Known { blanks: List<Signs>, lets: List<Signs> }

pub spec fn Known.allow(self, given: Given) -> Bool {
  @blanks.size == given.blanks.size
    and (every at, signs in @blanks { signs.allow(given.blanks[at]) })
    and every at, signs in @lets {
      if given.get(:let(at)) is some(x) { signs.allow(x) }
    }
}

pub spec fn Known.holds_in(self, exercise: Exercise) -> Bool {
  every values: List<Rational> {
    if exercise.is_combination(values) { @allow(exercise.given(values)) }
  }
}

pub fn of_names(exercise: Exercise) -> Known {
  proved require exercise.is_in_order()
  claim result.holds_in(exercise)

  var known = Known { blanks: exercise.blanks.map(of_blank), lets: [] }
  for at, let in exercise.lets {
    invariant known.lets.size == at and known.holds_in(exercise)

    signs = of_formula(let.formula, known)
    prove every values: List<Rational> {
      if exercise.is_combination(values) and exercise.given(values).get(:let(at)) is some(x) {
        signs.allow(x)
      }
    } by {
      lets.each_has_its_meaning(exercise.lets, exercise.given(values))
    }

    known.lets.push(signs)
  }

  known
}

fn of_blank(blank: Blank) -> Signs {
  claim every index in 0..blank.size { result.allow(blank.exact(index)) }

  low = count_negatives(blank)
  zero = low < blank.size and blank.value(low).is_zero()
  signs = Signs { negative: low > 0, zero, positive: low + Int(zero) < blank.size }
  prove every index in 0..blank.size { signs.allow(blank.exact(index)) } by {
    if index < low - 1 { blank.values_rise(index, low - 1) }
    if index > low { blank.values_rise(low, index) }
  }

  signs
}

pub fn count_negatives(blank: Blank) -> Int {
  claim 0 <= result <= blank.size
  claim (result == 0 or blank.exact(result - 1).top < 0)
    and (result == blank.size or blank.exact(result).top >= 0)

  // Search for the first value that isn't negative.
  var low = 0, high = Int(blank.size)
  while low < high {
    invariant 0 <= low <= high <= blank.size
    invariant (low == 0 or blank.exact(low - 1).top < 0)
      and (high == blank.size or blank.exact(high).top >= 0)

    middle = low + (high - low) / 2
    if of_number(blank.value(middle)).negative { low = middle + 1 } else { high = middle }
  }

  low
}

fn of_number(x: Number) -> Signs {
  sign = x.compare(Number.of(0))
  Signs { negative: sign < 0, zero: sign == 0, positive: sign > 0 }
}

pub fn of_formula(formula: Formula, known: Known) -> Signs {
  claim every given: Given {
    if known.allow(given) and formula.as_fraction(given) is some(x) { result.allow(x) }
  }

  match formula {
    :constant(x) => of_number(x)
    :blank(at) => known.blanks[at]
    :let(at) => known.lets[at]
    :unary(:negate, inner) => of_formula(inner, known).negated()
    :answer | :unary(_, _) => Signs {}
    :binary(operation, left, right) =>
      of_operation(operation, of_formula(left, known), of_formula(right, known))
  }
}

fn of_operation(operation: Binary, x: Signs, y: Signs) -> Signs {
  claim every left: Amount, right: Amount {
    if x.cover(left) and y.cover(right) and operation.meaning(left, right) is some(amount) {
      result.cover(amount)
    }
  }

  match operation {
    :add => x.plus(y)
    :subtract => x.plus(y.negated())
    :multiply => x.times(y)
    :divide => x.times(Signs { ..y, zero: false })
    :power => Signs { ..x, positive: true }
    :mod | :gcd | :lcm | :min | :max => Signs {}
  }
}

spec fn Signs.cover(self, amount: Amount) -> Bool {
  if amount is :fraction(x) { @allow(x) } else { true }
}

fn Signs.negated(self) -> Signs {
  Signs { negative: @positive, zero: @zero, positive: @negative }
}

fn Signs.plus(self, other: Signs) -> Signs {
  Signs {
    negative: @negative or other.negative,
    zero: (@zero and other.zero) or @may_oppose(other),
    positive: @positive or other.positive,
  }
}

fn Signs.times(self, other: Signs) -> Signs {
  Signs {
    negative: @may_oppose(other),
    zero: @zero or other.zero,
    positive: @may_oppose(other.negated()),
  }
}

fn Signs.may_oppose(self, other: Signs) -> Bool {
  (@negative and other.positive) or (@positive and other.negative)
}
