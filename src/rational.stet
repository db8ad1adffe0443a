// What arithmetic on fractions means, for claims. None of this runs, and its numbers have no limit.
import big
import ./divisors { gcd_of }
import ./roots { root_of }

pub spec data Rational { top: Int, bottom: Int } where bottom > 0

// Returns top/bottom in lowest terms.
pub spec fn ratio(top: Int, bottom: Int) -> Rational {
  opaque

  require bottom != 0
  claim result.top * bottom == top * result.bottom and gcd_of(result.top, result.bottom) == 1

  divisors.divides_both(top, bottom)
  common = if bottom < 0 { -gcd_of(top, bottom) } else { gcd_of(top, bottom) }
  divisors.coprime_after_dividing(top, bottom, common, top / common, bottom / common)
  Rational { top: top / common, bottom: bottom / common }
}

pub proof fn ratio_is_unique(x: Rational, top: Int, bottom: Int) {
  require bottom != 0, x.top * bottom == top * x.bottom, gcd_of(x.top, x.bottom) == 1
  claim ratio(top, bottom) == x

  y = ratio(top, bottom)
  divisors.lowest_terms_are_unique(x.top, x.bottom, y.top, y.bottom)
}

pub spec fn whole(n: Int) -> Rational { Rational { top: n, bottom: 1 } }

pub spec fn half() -> Rational { Rational { top: 1, bottom: 2 } }

pub spec fn Rational.is_whole(self) -> Bool { @top % @bottom == 0 }

pub spec fn Rational.is_same_amount(self, other: Rational) -> Bool {
  @top * other.bottom == other.top * @bottom
}

pub spec fn Rational.is_below(self, other: Rational) -> Bool {
  @top * other.bottom < other.top * @bottom
}

pub spec fn Rational.negated(self) -> Rational { Rational { top: -@top, bottom: @bottom } }

pub spec fn Rational.abs(self) -> Rational { Rational { top: max(@top, -@top), bottom: @bottom } }

pub spec fn Rational.plus(self, other: Rational) -> Rational {
  opaque
  ratio(@top * other.bottom + other.top * @bottom, @bottom * other.bottom)
}

pub spec fn Rational.minus(self, other: Rational) -> Rational { @plus(other.negated()) }

pub spec fn Rational.times(self, other: Rational) -> Rational {
  opaque
  ratio(@top * other.top, @bottom * other.bottom)
}

pub spec fn Rational.over(self, other: Rational) -> Rational? {
  opaque

  claim (result is none) == (other.top == 0)

  if other.top == 0 { none } else { ratio(@top * other.bottom, @bottom * other.top) }
}

pub spec fn Rational.rounded(self, rounding: Round) -> Rational {
  opaque

  claim result.bottom == 1 and big.is_rounded_quotient(result.top, @top, @bottom, rounding)

  floor = @top / @bottom - Int(@top % @bottom < 0)
  whole(if big.is_rounded_quotient(floor, @top, @bottom, rounding) { floor } else { floor + 1 })
}

pub spec fn Rational.modulo(self, other: Rational) -> Rational? {
  @minus(other.times((try @over(other)).rounded(:floor)))
}

pub spec fn Rational.gcd(self, other: Rational) -> Rational {
  opaque
  ratio(gcd_of(@top * other.bottom, other.top * @bottom), @bottom * other.bottom)
}

pub spec fn Rational.lcm(self, other: Rational) -> Rational {
  opaque
  if @top == 0 { self } else { @times(other).abs().over(@gcd(other)) else whole(0) }
}

// x^(t/d) is the dth root of x, to the power t. It has no value unless that root is a fraction.
pub spec fn Rational.power(self, exponent: Rational) -> Rational? {
  opaque

  if @top == 0 {
    return if exponent.top > 0 { self } else { none }
  }

  if @top < 0 and exponent.bottom % 2 == 0 { return none }

  times = exponent.abs().top
  sign = if @top < 0 and times % 2 == 1 { -1 } else { 1 }
  a = big.power(try root_of(@abs().top, exponent.bottom), times)
  b = big.power(try root_of(@bottom, exponent.bottom), times)
  if exponent.top < 0 {
    Rational { top: sign * b, bottom: a }
  } else {
    Rational { top: sign * a, bottom: b }
  }
}

pub spec fn Rational.has_irrational_root(self) -> Bool { @top > 0 and @power(half()) is none }

pub proof fn whole_power(x: Rational, times: Int) {
  require times > 0, gcd_of(x.top, x.bottom) == 1
  claim x.power(whole(times)) == ratio(x.top.power(times), x.bottom.power(times))

  size = x.abs().top
  roots.is_the_root(size, 1, size)
  roots.is_the_root(x.bottom, 1, x.bottom)
  signed_power(x.bottom, times)
  divisors.signs_are_ignored(x.top, x.bottom)
  divisors.coprime_powers(size, x.bottom, 1, times)
  if x.power(whole(times)) is some(found) {
    ratio_is_unique(found, x.top.power(times), x.bottom.power(times))
  }
}

proof fn signed_power(n: Int, times: Int) {
  require times >= 0
  claim n.power(times)
    == (if n < 0 and times % 2 == 1 { -1 } else { 1 }) * big.power(max(n, -n), times)
  decreases times

  if times > 0 { signed_power(n, times - 1) }
}

pub proof fn sum_is_whole(x: Rational, y: Rational) {
  require x.bottom == 1, y.bottom == 1
  claim x.plus(y) == whole(x.top + y.top), x.minus(y) == whole(x.top - y.top)
}

// This isn't reduced.
pub spec fn Rational.squared(self) -> Rational {
  Rational { top: @top * @top, bottom: @bottom * @bottom }
}

pub proof fn same_amounts_have_same_squares(x: Rational, y: Rational) {
  require x.is_same_amount(y)
  claim x.squared().is_same_amount(y.squared())
}

pub proof fn sameness_is_transitive(x: Rational, y: Rational, z: Rational) {
  require x.is_same_amount(y), y.is_same_amount(z)
  claim x.is_same_amount(z)
}

pub proof fn order_is_transitive(x: Rational, y: Rational, z: Rational) {
  require x.is_below(y), not z.is_below(y)
  claim x.is_below(z)
}

// Reducing two fractions doesn't change which is smaller.
pub proof fn ratios_keep_order(a: Int, b: Int, c: Int, d: Int) {
  require b > 0, d > 0, a * d < c * b
  claim ratio(a, b).is_below(ratio(c, d))
}

pub proof fn sums_keep_order(x: Rational, low: Rational, high: Rational) {
  require low.is_below(high)
  claim x.plus(low).is_below(x.plus(high))

  ratios_keep_order(
    x.top * low.bottom + low.top * x.bottom,
    x.bottom * low.bottom,
    x.top * high.bottom + high.top * x.bottom,
    x.bottom * high.bottom,
  )
}
