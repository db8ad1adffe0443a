// The model's own fractions. Each operation follows its definition, however slow that is, and none
// calls the program's code.
import big { Integer }

// It's in lowest terms, with a positive bottom.
pub data Ratio { top: Integer, bottom: Integer }

pub fn Ratio.of(top: Int, bottom: Int = 1) -> Ratio {
  reduced(Integer.from_int(top), Integer.from_int(bottom))
}

fn reduced(top: Integer, bottom: Integer) -> Ratio {
  common = top.magnitude.gcd(bottom.magnitude).to_integer().mul_int(bottom.sign())
  Ratio { top: floor_div(top, common), bottom: floor_div(bottom, common) }
}

fn floor_div(top: Integer, bottom: Integer) -> Integer {
  top.div_rem_floor(bottom)?.quotient else panic("the bottom isn't zero")
}

pub fn Ratio.is_whole(self) -> Bool { @bottom.to_int() == 1 }

pub fn Ratio.written(self) -> Text {
  if @is_whole() { "{@top}" } else { "{@top}/{@bottom}" }
}

pub fn Ratio.negated(self) -> Ratio { Ratio { top: @top.neg(), bottom: @bottom } }

pub fn Ratio.plus(self, other: Ratio) -> Ratio {
  reduced(@top.mul(other.bottom).add(other.top.mul(@bottom)), @bottom.mul(other.bottom))
}

pub fn Ratio.minus(self, other: Ratio) -> Ratio { @plus(other.negated()) }

pub fn Ratio.times(self, other: Ratio) -> Ratio {
  reduced(@top.mul(other.top), @bottom.mul(other.bottom))
}

pub fn Ratio.over(self, other: Ratio) -> Ratio? {
  if other.top.is_zero() { none } else { reduced(@top.mul(other.bottom), @bottom.mul(other.top)) }
}

pub fn Ratio.is_below(self, other: Ratio) -> Bool { @minus(other).top.negative }
