// The model's own fractions. Each operation follows its definition, however slow that is, and none
// calls the program's code.
import big { Integer }

// It's in lowest terms, with a positive bottom.
pub data Ratio { top: Integer, bottom: Integer }

pub fn Ratio.of(top: Int, bottom: Int = 1) -> Ratio {
  reduced(Integer.from_int(top), Integer.from_int(bottom))
}

fn reduced(top: Integer, bottom: Integer) -> Ratio {
  common = top.magnitude.gcd(bottom.magnitude).to_integer().mul_int(bottom.sign())
  Ratio { top: floor_div(top, common), bottom: floor_div(bottom, common) }
}

fn floor_div(top: Integer, bottom: Integer) -> Integer {
  top.div_rem_floor(bottom)?.quotient else panic("the bottom isn't zero")
}

pub fn Ratio.is_whole(self) -> Bool { @bottom.to_int() == 1 }

pub fn Ratio.written(self) -> Text {
  if @is_whole() { "{@top}" } else { "{@top}/{@bottom}" }
}

pub fn Ratio.negated(self) -> Ratio { Ratio { top: @top.neg(), bottom: @bottom } }

pub fn Ratio.plus(self, other: Ratio) -> Ratio {
  reduced(@top.mul(other.bottom).add(other.top.mul(@bottom)), @bottom.mul(other.bottom))
}

pub fn Ratio.minus(self, other: Ratio) -> Ratio { @plus(other.negated()) }

pub fn Ratio.times(self, other: Ratio) -> Ratio {
  reduced(@top.mul(other.top), @bottom.mul(other.bottom))
}

pub fn Ratio.over(self, other: Ratio) -> Ratio? {
  if other.top.is_zero() { none } else { reduced(@top.mul(other.bottom), @bottom.mul(other.top)) }
}

pub fn Ratio.is_below(self, other: Ratio) -> Bool { @minus(other).top.negative }

pub fn Ratio.abs(self) -> Ratio { Ratio { top: @top.abs(), bottom: @bottom } }

pub fn Ratio.floor(self) -> Ratio { reduced(floor_div(@top, @bottom), Integer.from_int(1)) }

pub fn Ratio.nearest(self) -> Ratio {
  @abs().plus(Ratio.of(1, 2)).floor().times(Ratio.of(@top.sign()))
}

pub fn Ratio.remainder(self, other: Ratio) -> Ratio? {
  division = try @top.mul(other.bottom).div_rem_floor(other.top.mul(@bottom))
  reduced(division.remainder, @bottom.mul(other.bottom))
}

pub fn Ratio.gcd(self, other: Ratio) -> Ratio { other.gcd(@remainder(other) else return @abs()) }

// In lowest terms, self / other is p / q, so q of self is the first to be a multiple of other.
pub fn Ratio.lcm(self, other: Ratio) -> Ratio {
  share = @over(other) else return Ratio.of(0)
  reduced(@top.abs().mul(share.bottom), @bottom)
}

// The exponent has to be small.
pub fn Ratio.power(self, exponent: Ratio) -> Ratio? {
  (some(times), some(degree)) =
    (exponent.top.to_int(), exponent.bottom.to_int()) else panic("an exponent is small")
  if @top.is_zero() and times == 0 { return none }

  root = reduced(try whole_root(@top, degree), try whole_root(@bottom, degree))
  var product = Ratio.of(1)
  for _ in 0..times.abs() { product = product.times(root) }

  if times < 0 { Ratio.of(1).over(product) } else { product }
}

// Finds the root a bit at a time.
fn whole_root(n: Integer, degree: Int) -> Integer? {
  var root = Integer.from_int(0)
  for bit in reverse 0..=n.magnitude.bit_length() / degree {
    larger = root.add(Integer.from_int(1).shl(bit))
    if larger.pow(degree).compare(n.abs()) <= 0 { root = larger }
  }

  signed = root.mul_int(n.sign())
  if signed.pow(degree) == n { signed } else { none }
}
