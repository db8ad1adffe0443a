// What formulas and conditions mean, for claims. None of this runs.
part of formula

pub spec data Given { blanks: List<Rational>, answer: Rational? = none }

pub spec fn Scope.exact(self) -> Given {
  Given { blanks: number.all_exact(@blanks), answer: @answer?.exact() }
}

pub spec fn Formula.meaning(self, given: Given) -> Rational? {
  match self {
    :constant(constant) => constant.exact()
    :blank(at) => given.blanks.get(at)
    :answer => given.answer
    :unary(operation, inner) => operation.meaning(try inner.meaning(given))
    :binary(operation, left, right) =>
      operation.meaning(try left.meaning(given), try right.meaning(given))
  }
}

spec fn Unary.meaning(self, x: Rational) -> Rational {
  opaque

  match self {
    :negate => x.negated()
    :abs => x.abs()
    :floor => x.rounded(:floor)
    :ceil => x.rounded(:ceiling)
    :round => x.rounded(:half_up)
  }
}

spec fn Binary.meaning(self, x: Rational, y: Rational) -> Rational? {
  opaque

  match self {
    :add => x.plus(y)
    :subtract => x.minus(y)
    :multiply => x.times(y)
    :divide => x.over(y)
    :power => x.power(y)
    :mod => x.modulo(y)
    :gcd => x.gcd(y)
    :lcm => x.lcm(y)
    :min => if y.is_below(x) { y } else { x }
    :max => if x.is_below(y) { y } else { x }
  }
}

spec fn Comparison.meaning(self, x: Rational, y: Rational) -> Bool {
  match self {
    :equal => x.is_same_amount(y)
    :unequal => not x.is_same_amount(y)
    :less => x.is_below(y)
    :at_most => not y.is_below(x)
    :greater => y.is_below(x)
    :at_least => not x.is_below(y)
  }
}

spec fn Condition.meaning(self, given: Given) -> Bool? {
  match self {
    :compare(comparison, left, right) =>
      comparison.meaning(try left.meaning(given), try right.meaning(given))
    :whole(inner) => (try inner.meaning(given)).is_whole()
    :has_value(inner) => if inner.meaning(given) is none { none } else { true }
    :opposite(inner) => not (try inner.meaning(given))
    :both(left, right) => (try left.meaning(given)) & (try right.meaning(given))
    :either(left, right) => (try left.meaning(given)) | (try right.meaning(given))
  }
}

pub spec fn Condition.is_true(self, given: Given) -> Bool { @meaning(given) == true }

// Whether any part is x / 0, mod(x, 0) or a negative power of 0.
pub spec fn Formula.divides_by_zero(self, given: Given) -> Bool {
  claim if result { @meaning(given) is none }

  match self {
    :constant(_) | :blank(_) | :answer => false
    :unary(_, inner) => inner.divides_by_zero(given)
    :binary(operation, left, right) => {
      (x, y) = (left.meaning(given), right.meaning(given))
      left.divides_by_zero(given)
        or right.divides_by_zero(given)
        or (operation is :divide | :mod and y?.top == 0)
        or (operation is :power and x?.top == 0 and y is some(exponent) and exponent.top < 0)
    }
  }
}

pub spec fn Condition.divides_by_zero(self, given: Given) -> Bool {
  claim if result { @meaning(given) is none }

  match self {
    :compare(_, left, right) => left.divides_by_zero(given) or right.divides_by_zero(given)
    :whole(inner) | :has_value(inner) => inner.divides_by_zero(given)
    :opposite(inner) => inner.divides_by_zero(given)
    :both(left, right) | :either(left, right) =>
      left.divides_by_zero(given) or right.divides_by_zero(given)
  }
}
