// Exact irrational numbers that have one square root in them, such as (1 + sqrt(5)) / 2.
import ./number { Number }
import ./radical { Radical }
import ./rational { Rational }

// Stands for offset + factor * sqrt(radicand).
pub type Surd { offset: Number, factor: Number, radicand: Number }
  claim @factor.exact().top != 0 and @radicand.exact().has_irrational_root()

pub spec fn Surd.exact(self) -> Radical {
  Radical { offset: @offset.exact(), factor: @factor.exact(), radicand: @radicand.exact() }
}

pub fn Surd.root_of(take radicand: Number) -> Surd {
  proved require radicand.exact().has_irrational_root()
  claim result.exact() == radical.root_of(radicand.exact())

  Surd { offset: Number.of(0), factor: Number.of(1), radicand }
}

pub proof fn Surd.is_no_fraction(self, x: Rational) {
  claim not @exact().is_same_amount(x)

  gap = x.minus(@offset.exact())
  @is_no_square(gap, radical.signed_square(gap).abs())
}

// No fraction x has the same square as factor * sqrt(radicand).
proof fn Surd.is_no_square(self, x: Rational, its_square: Rational) {
  require its_square.is_same_amount(x.squared())

  (factor, square) = (@factor.exact(), @exact().square().abs())
  claim not square.is_same_amount(its_square)

  @radicand.has_no_root(x.top * factor.bottom, x.bottom * factor.top)
  if square.is_same_amount(its_square) {
    @exact().has_plain_square()

    // Then factor^2 * radicand would be x^2, and x / factor would be a root.
    rational.sameness_is_transitive(square, its_square, x.squared())
    rational.sameness_is_transitive(@exact().plain_square(), square, x.squared())
  }
}

fn signed_square(x: Number) -> Number {
  claim result.exact() == radical.signed_square(x.exact())

  x.times(x.abs())
}

fn Surd.square(self) -> Number {
  claim result.exact() == @exact().square()

  signed_square(@factor).times(@radicand)
}

pub fn Surd.is_below(self, x: Number) -> Bool {
  claim result == @exact().is_below(x.exact())

  @square().compare(signed_square(x.minus(@offset))) < 0
}

pub fn Surd.negated(self) -> Surd {
  claim result.exact() == @exact().negated()

  Surd { offset: @offset.negated(), factor: @factor.negated(), radicand: @radicand }
}

pub fn Surd.abs(self) -> Surd {
  claim result.exact() == @exact().abs()

  if @is_below(Number.of(0)) { @negated() } else { self }
}

pub fn Surd.plus(self, x: Number) -> Surd {
  claim result.exact() == @exact().plus(x.exact())

  Surd { ..self, offset: @offset.plus(x) }
}

pub fn Surd.times(self, x: Number) -> Surd {
  proved require x.exact().top != 0
  claim result.exact() == @exact().times(x.exact())

  Surd { offset: @offset.times(x), factor: @factor.times(x), radicand: @radicand }
}

pub fn Surd.reciprocal(self) -> Surd {
  claim result.exact() == @exact().reciprocal() and @exact().norm().top != 0

  norm = @offset.times(@offset).minus(@square().abs())

  // So the panic below can't happen.
  prove not norm.is_zero() by {
    @is_no_square(@offset.exact(), @offset.exact().times(@offset.exact()))
  }

  scale = Number.of(1).divided_by(norm) else panic("an irrational number's norm isn't 0")
  Surd { ..self, factor: @factor.negated() }.times(scale)
}

pub fn Surd.floor(self) -> Number {
  claim @exact().has_floor(result.exact().top)
  claim result.exact() == @exact().floor() by { @exact().is_the_floor(result.exact().top) }

  // The guess is within 1 of the floor, and only exact comparisons decide.
  one = Number.of(1)
  (offset, root) = (@offset.rounded(:floor), @square().rough_square_root())
  var floor = if @factor.compare(Number.of(0)) < 0 { offset.minus(root) } else { offset.plus(root) }
  proof rational.sum_is_whole(offset.exact(), root.exact())  // The guess is whole.
  loop {
    invariant floor.exact().bottom == 1  // It only tries whole numbers.

    proof rational.sum_is_whole(floor.exact(), one.exact())  // A step keeps it so.
    if @is_below(floor) {
      floor = floor.minus(one)
    } else if @is_below(floor.plus(one)) {
      return floor
    } else {
      floor = floor.plus(one)
    }
  }
}

pub fn Surd.ceiling(self) -> Number {
  claim result.exact() == @exact().ceiling()

  @negated().floor().negated()
}

// An irrational number is never halfway.
pub fn Surd.nearest(self) -> Number {
  claim result.exact() == @exact().nearest()

  @plus(number.half()).floor()
}
