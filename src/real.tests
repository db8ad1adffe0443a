// The model's own irrational numbers. One is kept as the steps that made it, and is compared with a
// fraction by undoing them. None of this calls the program's code.
import ./ratio { Ratio }

pub type Irrational =
  | root(Ratio)
  | shifted(Irrational, Ratio)
  | scaled(Irrational, Ratio)  // The factor isn't 0.
  | flipped(Irrational)

pub type Real = ratio(Ratio) | irrational(Irrational)

pub fn Irrational.negated(self) -> Irrational { :scaled(self, Ratio.of(-1)) }

pub fn Irrational.times(self, factor: Ratio) -> Real {
  if factor.top.is_zero() { :ratio(factor) } else { :irrational(:scaled(self, factor)) }
}

pub fn Irrational.is_below(self, limit: Ratio) -> Bool {
  match self {
    :root(square) => not limit.top.negative and square.is_below(limit.times(limit))
    :shifted(inner, shift) => inner.is_below(limit.minus(shift))
    :scaled(inner, factor) =>
      inner.is_below(limit.over(factor) else panic("the factor isn't 0")) != factor.top.negative
    :flipped(inner) => {
      is_negative = inner.is_below(Ratio.of(0))
      flipped_limit = Ratio.of(1).over(limit) else return is_negative
      if is_negative == limit.top.negative {
        not inner.is_below(flipped_limit)
      } else {
        is_negative
      }
    }
  }
}

// Widens a range until the number is in it, and then halves it.
pub fn Irrational.floor(self) -> Ratio {
  var width = Ratio.of(1)
  while @is_below(width.negated()) or not @is_below(width) { width = width.plus(width) }

  var low = width.negated()
  while width.is_whole() {
    if not @is_below(low.plus(width)) { low = low.plus(width) }
    width = width.times(Ratio.of(1, 2))
  }

  low
}

pub fn Irrational.nearest(self) -> Ratio {
  floor = @floor()
  if @is_below(floor.plus(Ratio.of(1, 2))) { floor } else { floor.plus(Ratio.of(1)) }
}

pub fn Real.written(self) -> Text {
  match self {
    :ratio(x) => x.written()
    :irrational(x) => {
      thousandths = Irrational.scaled(x, Ratio.of(1000)).nearest().top
      digits = thousandths.magnitude.decimal().pad_start(4, '0')
      sign = if thousandths.negative { "-" } else { "" }
      "about {sign}{digits[..digits.size - 3]}.{digits.last_bytes(3)}"
    }
  }
}
