// What formulas and conditions mean, for claims. None of this runs.
part of formula

pub spec data Given { blanks: List<Rational>, lets: List<Rational?> = [], answer: Rational? = none }

pub spec fn Scope.exact(self) -> Given {
  Given {
    blanks: number.all_exact(@blanks),
    lets: @lets.map(value => value?.exact()),
    answer: @answer?.exact(),
  }
}

pub spec type Amount = fraction(Rational) | irrational(Radical)

pub spec fn Value.exact(self) -> Amount {
  match self {
    :fraction(x) => :fraction(x.exact())
    :irrational(x) => :irrational(x.exact())
  }
}

pub spec fn Amount.is_same_amount(self, y: Rational) -> Bool {
  match self {
    :fraction(x) => x.is_same_amount(y)
    :irrational(x) => x.is_same_amount(y)
  }
}

// No irrational value is a fraction in another form.
pub proof fn Value.equals_by_value(self, y: Number) {
  claim (self == :fraction(y)) == @exact().is_same_amount(y.exact())

  match self {
    :fraction(x) => x.equals_by_value(y)
    :irrational(x) => x.is_no_fraction(y.exact())
  }
}

pub spec fn Formula.meaning(self, given: Given) -> Amount? {
  match self {
    :constant(constant) => :fraction(constant.exact())
    :blank(at) => :fraction(try given.blanks.get(at))
    :let(at) => :fraction(try given.get(:let(at)))
    :answer => :fraction(try given.answer)
    :unary(operation, inner) => operation.meaning(try inner.meaning(given))
    :binary(operation, left, right) =>
      operation.meaning(try left.meaning(given), try right.meaning(given))
  }
}

pub spec fn Formula.as_fraction(self, given: Given) -> Rational? {
  if @meaning(given) is some(:fraction(x)) { x } else { none }
}

spec fn Unary.meaning(self, operand: Amount) -> Amount {
  match operand {
    :fraction(x) => :fraction(@of_fraction(x))
    :irrational(x) => match self {
      :negate => :irrational(x.negated())
      :abs => :irrational(x.abs())
      :floor => :fraction(x.floor())
      :ceil => :fraction(x.ceiling())
      :round => :fraction(x.nearest())
    }
  }
}

spec fn Unary.of_fraction(self, x: Rational) -> Rational {
  opaque

  match self {
    :negate => x.negated()
    :abs => x.abs()
    :floor => x.rounded(:floor)
    :ceil => x.rounded(:ceiling)
    :round => x.rounded(:half_up)
  }
}

pub spec fn Binary.meaning(self, left: Amount, right: Amount) -> Amount? {
  opaque

  match (self, left, right) {
    (:power, :fraction(x), :fraction(y)) if y == rational.half() and x.has_irrational_root() =>
      :irrational(radical.root_of(x))
    (_, :fraction(x), :fraction(y)) => :fraction(try @of_fractions(x, y))
    (:add, :irrational(x), :fraction(y)) | (:add, :fraction(y), :irrational(x)) =>
      :irrational(x.plus(y))
    (:subtract, :irrational(x), :fraction(y)) => :irrational(x.plus(y.negated()))
    (:subtract, :fraction(x), :irrational(y)) => :irrational(y.negated().plus(x))
    (:multiply, :irrational(x), :fraction(y)) | (:multiply, :fraction(y), :irrational(x)) =>
      product(x, y)
    (:divide, :irrational(x), :fraction(y)) => :irrational(x.times(try rational.whole(1).over(y)))
    (:divide, :fraction(x), :irrational(y)) => product(y.reciprocal(), x)
    else => none
  }
}

spec fn product(x: Radical, y: Rational) -> Amount {
  if y.top == 0 { :fraction(y) } else { :irrational(x.times(y)) }
}

spec fn Binary.of_fractions(self, x: Rational, y: Rational) -> Rational? {
  opaque

  match self {
    :add => x.plus(y)
    :subtract => x.minus(y)
    :multiply => x.times(y)
    :divide => x.over(y)
    :power => x.power(y)
    :mod => x.modulo(y)
    :gcd => x.gcd(y)
    :lcm => x.lcm(y)
    :min => if y.is_below(x) { y } else { x }
    :max => if x.is_below(y) { y } else { x }
  }
}

spec fn Comparison.meaning(self, left: Amount, right: Amount) -> Bool? {
  zero = rational.whole(0)
  match (left, right) {
    (:fraction(x), :fraction(y)) => @of_fractions(x, y)
    (:irrational(x), :fraction(y)) => @of_fractions(side_of(x, y), zero)
    (:fraction(x), :irrational(y)) => @of_fractions(zero, side_of(y, x))
    (:irrational(_), :irrational(_)) => none
  }
}

// The sign of x - y.
spec fn side_of(x: Radical, y: Rational) -> Rational {
  rational.whole(if x.is_same_amount(y) { 0 } else if x.is_below(y) { -1 } else { 1 })
}

spec fn Comparison.of_fractions(self, x: Rational, y: Rational) -> Bool {
  match self {
    :equal => x.is_same_amount(y)
    :unequal => not x.is_same_amount(y)
    :less => x.is_below(y)
    :at_most => not y.is_below(x)
    :greater => y.is_below(x)
    :at_least => not x.is_below(y)
  }
}

pub spec fn Condition.meaning(self, given: Given) -> Bool? {
  match self {
    :compare(comparison, left, right) =>
      comparison.meaning(try left.meaning(given), try right.meaning(given))
    :whole(inner) => (try inner.meaning(given)) is :fraction(x) and x.is_whole()
    :has_value(inner) => if inner.meaning(given) is none { none } else { true }
    :is_fraction(inner) => (try inner.meaning(given)) is :fraction(_)
    :opposite(inner) => not (try inner.meaning(given))
    :both(left, right) => (try left.meaning(given)) & (try right.meaning(given))
    :either(left, right) => (try left.meaning(given)) | (try right.meaning(given))
  }
}

pub spec fn Condition.is_true(self, given: Given) -> Bool { @meaning(given) == true }

// Whether any part is x / 0, mod(x, 0) or a negative power of 0.
pub spec fn Formula.divides_by_zero(self, given: Given) -> Bool {
  claim if result { @meaning(given) is none }

  match self {
    :constant(_) | :blank(_) | :let(_) | :answer => false
    :unary(_, inner) => inner.divides_by_zero(given)
    :binary(operation, left, right) => {
      (x, y) = (left.as_fraction(given), right.as_fraction(given))
      left.divides_by_zero(given)
        or right.divides_by_zero(given)
        or (operation is :divide | :mod and y?.top == 0)
        or (operation is :power and x?.top == 0 and y is some(exponent) and exponent.top < 0)
    }
  }
}

pub spec fn Condition.divides_by_zero(self, given: Given) -> Bool {
  claim if result { @meaning(given) is none }

  match self {
    :compare(_, left, right) => left.divides_by_zero(given) or right.divides_by_zero(given)
    :whole(inner) | :has_value(inner) | :is_fraction(inner) => inner.divides_by_zero(given)
    :opposite(inner) => inner.divides_by_zero(given)
    :both(left, right) | :either(left, right) =>
      left.divides_by_zero(given) or right.divides_by_zero(given)
  }
}

pub spec type Name = blank(Int) | let(Size) | answer

pub spec fn Given.get(self, name: Name) -> Rational? {
  match name {
    :blank(at) => @blanks.get(at)
    :let(at) => try @lets.get(at)
    :answer => @answer
  }
}

pub spec fn Mentions.has(self, name: Name) -> Bool {
  match name {
    :blank(at) => @blanks.has(at)
    :let(at) => @lets.has(at)
    :answer => @answer
  }
}

pub spec fn Formula.mentions(self, name: Name) -> Bool {
  match self {
    :constant(_) => false
    :blank(at) => name == :blank(at)
    :let(at) => name == :let(at)
    :answer => name is :answer
    :unary(_, inner) => inner.mentions(name)
    :binary(_, left, right) => left.mentions(name) or right.mentions(name)
  }
}

pub spec fn Condition.mentions(self, name: Name) -> Bool {
  match self {
    :compare(_, left, right) => left.mentions(name) or right.mentions(name)
    :whole(inner) | :has_value(inner) | :is_fraction(inner) => inner.mentions(name)
    :opposite(inner) => inner.mentions(name)
    :both(left, right) | :either(left, right) => left.mentions(name) or right.mentions(name)
  }
}

// Whether it mentions only the first blanks and the first lets, and not the answer.
pub spec fn Formula.stays_within(self, blank_count: Int, let_count: Int) -> Bool {
  every name: Name {
    if @mentions(name) {
      match name {
        :blank(at) => 0 <= at < blank_count
        :let(at) => 0 <= at < let_count
        :answer => false
      }
    }
  }
}

pub spec fn Formula.has_its_names(self, given: Given) -> Bool {
  every name: Name {
    if @mentions(name) { given.get(name) is not none }
  }
}

pub proof fn Formula.parts_have_their_names(self, given: Given) {
  require @has_its_names(given)
  claim match self {
    :constant(_) | :blank(_) | :let(_) | :answer => @meaning(given) is not none
    :unary(_, inner) => inner.has_its_names(given)
    :binary(_, left, right) => left.has_its_names(given) and right.has_its_names(given)
  }

  if self is :blank(at) { prove @mentions(:blank(at)) }
  if self is :answer { prove @mentions(:answer) }
}

pub proof fn Formula.depends_only_on_mentions(self, a: Given, b: Given) {
  require every name: Name {
    if @mentions(name) { a.get(name) == b.get(name) }
  }

  claim @meaning(a) == @meaning(b)

  if self is :blank(at) { prove a.get(:blank(at)) == b.get(:blank(at)) }
  if self is :answer { prove a.get(:answer) == b.get(:answer) }
  if self is :unary(_, inner) { inner.depends_only_on_mentions(a, b) }
  if self is :binary(_, left, right) {
    left.depends_only_on_mentions(a, b)
    right.depends_only_on_mentions(a, b)
  }
}

pub proof fn Condition.depends_only_on_mentions(self, a: Given, b: Given) {
  require every name: Name {
    if @mentions(name) { a.get(name) == b.get(name) }
  }

  claim @meaning(a) == @meaning(b)

  if self is :whole(inner) | :has_value(inner) | :is_fraction(inner) {
    inner.depends_only_on_mentions(a, b)
  }

  if self is :opposite(inner) { inner.depends_only_on_mentions(a, b) }
  if self is :compare(_, left, right) {
    left.depends_only_on_mentions(a, b)
    right.depends_only_on_mentions(a, b)
  }

  if self is :both(left, right) | :either(left, right) {
    left.depends_only_on_mentions(a, b)
    right.depends_only_on_mentions(a, b)
  }
}
