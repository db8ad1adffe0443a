// What arithmetic on one square root means, for claims. None of this runs.
part proofs/squares

import ./rational { Rational, whole }

// Stands for offset + factor * sqrt(radicand).
pub spec data Radical { offset: Rational, factor: Rational, radicand: Rational }

pub spec fn root_of(radicand: Rational) -> Radical {
  Radical { offset: whole(0), factor: whole(1), radicand }
}

// Unlike the plain square, this keeps numbers in their order.
pub spec fn signed_square(x: Rational) -> Rational {
  claim result.abs().is_same_amount(x.squared())

  x.times(x.abs())
}

// The signed square of factor * sqrt(radicand).
pub spec fn Radical.square(self) -> Rational { signed_square(@factor).times(@radicand) }

pub spec fn Radical.is_below(self, x: Rational) -> Bool {
  opaque
  @square().is_below(signed_square(x.minus(@offset)))
}

pub spec fn Radical.is_same_amount(self, x: Rational) -> Bool {
  opaque
  @square().is_same_amount(signed_square(x.minus(@offset)))
}

pub spec fn Radical.negated(self) -> Radical {
  Radical { ..self, offset: @offset.negated(), factor: @factor.negated() }
}

pub spec fn Radical.abs(self) -> Radical {
  if @is_below(whole(0)) { @negated() } else { self }
}

pub spec fn Radical.plus(self, x: Rational) -> Radical {
  Radical { ..self, offset: @offset.plus(x) }
}

pub spec fn Radical.times(self, x: Rational) -> Radical {
  Radical { ..self, offset: @offset.times(x), factor: @factor.times(x) }
}

// The product of a + b sqrt(r) and a - b sqrt(r).
pub spec fn Radical.norm(self) -> Rational { @offset.times(@offset).minus(@square().abs()) }

// An irrational number's norm isn't 0, as `Surd.reciprocal` claims.
pub spec fn Radical.reciprocal(self) -> Radical {
  opaque
  Radical { ..self, factor: @factor.negated() }.times(whole(1).over(@norm()) else whole(0))
}

pub spec fn Radical.has_floor(self, n: Int) -> Bool {
  not @is_below(whole(n)) and @is_below(whole(n + 1))
}

// The number is nearer to 0 than this.
spec fn Radical.bound(self) -> Int { @offset.abs().top + @square().abs().top + 1 }

pub spec fn Radical.floor(self) -> Rational {
  opaque
  whole(range_list(-@bound(), @bound()).first_where(n => @has_floor(n)) else 0)
}

pub spec fn Radical.ceiling(self) -> Rational { @negated().floor().negated() }

pub spec fn Radical.nearest(self) -> Rational { @plus(rational.half()).floor() }
