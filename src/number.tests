fn ratio(top: Int, bottom: Int) -> Number {
  Number.of(top).divided_by(Number.of(bottom)) else panic("the bottom isn't zero")
}

// Whether `number` is top/bottom, by cross-multiplying, and is in the one form that it may have.
fn is_exactly(number: Number, top: Integer, bottom: Integer) -> Bool {
  got = number.fraction()
  fits = got.top.magnitude.bit_length() <= 31 and got.bottom.magnitude.bit_length() <= 31
  got.top.mul(bottom) == top.mul(got.bottom)
    and got.bottom.sign() == 1
    and got.top.magnitude.gcd(got.bottom.magnitude).to_u64() == 1
    and (number.form is :small(_, _)) == fits
}

fn check_arithmetic(x_top: Int, x_bottom: Int, y_top: Int, y_bottom: Int) {
  if x_bottom == 0 or y_bottom == 0 { return }
  (x, y) = (ratio(x_top, x_bottom), ratio(y_top, y_bottom))
  (a, b) = (Integer.from_int(x_top), Integer.from_int(x_bottom))
  (c, d) = (Integer.from_int(y_top), Integer.from_int(y_bottom))
  expect is_exactly(x.plus(y), a.mul(d).add(c.mul(b)), b.mul(d))
  expect is_exactly(x.minus(y), a.mul(d).sub(c.mul(b)), b.mul(d))
  expect is_exactly(x.times(y), a.mul(c), b.mul(d))
  expect x.compare(y) == a.mul(d).sub(c.mul(b)).sign() * b.sign() * d.sign()
  expect (x == y) == (a.mul(d) == c.mul(b))
  match x.divided_by(y) {
    some(divided) => expect y_top != 0 and is_exactly(divided, a.mul(d), b.mul(c))
    none => expect y_top == 0
  }
}

test "arithmetic agrees with school formulas on big integers" (a: Int, b: Int, c: Int, d: Int) {
  check_arithmetic(a, b, c, d)
}

test "arithmetic is exact on each side of the small form's limit" {
  edges = [0, 1, -2, max_small, -max_small, max_small + 1, Int.min_value()]
  for a in edges {
    for b in edges {
      for c in edges {
        for d in edges { check_arithmetic(a, b, c, d) }
      }
    }
  }
}

test "decimals are read exactly" {
  expect parse("0.10") == ratio(1, 10)
  expect parse("007") == Number.of(7)
  expect parse("123456789012345678901234567890.5")?.fraction_text()
    == "246913578024691357802469135781/2"
  expect parse(each("", ".5", "5.", "1.2.3", "-1", "1e3")) is none
}

test "numbers are written as fractions or with fixed places" {
  expect ratio(30, -4).fraction_text() == "-15/2"
  expect ratio(-1, 20).decimal_text(3) == "-0.050"
  expect ratio(12, 1).decimal_text(0) == "12"
  expect ratio(0, 1).decimal_text(1) == "0.0"
  expect ratio(1, 8).decimal_text(2) is none
}

test "rounding goes down, up or to the nearest, with halves away from zero" {
  // The second shift takes the numbers out of the small form.
  shift = Number.of(each(0, -10_000_000_000))
  expect ratio(-5, 2).plus(shift).rounded(:floor) == Number.of(-3).plus(shift)
  expect ratio(-5, 2).plus(shift).rounded(:ceiling) == Number.of(-2).plus(shift)
  expect ratio(-5, 2).plus(shift).rounded(:half_up) == Number.of(-3).plus(shift)
  expect ratio(7, 3).plus(shift).rounded(:half_up) == Number.of(2).plus(shift)
}

test "remainders, common divisors and common multiples" {
  unit = each(ratio(1, 1), ratio(1, 7), ratio(10_000_000_000, 3))
  (twelve, eighteen, zero) = (unit.times(ratio(12, 1)), unit.times(ratio(-18, 1)), ratio(0, 1))
  expect eighteen.modulo(twelve) == unit.times(Number.of(6))
  expect twelve.modulo(eighteen) == unit.times(Number.of(-6))
  expect twelve.modulo(zero) is none
  expect twelve.gcd(eighteen) == unit.times(Number.of(6))
  expect twelve.lcm(eighteen) == unit.times(Number.of(36))
  expect zero.gcd(eighteen) == eighteen.negated()
  expect zero.lcm(zero) == zero and twelve.lcm(zero) == zero
}

type Times = Int where 1 <= it <= 12

test "powers are repeated products, and roots undo them" (top: i32, bottom: i32, times: Times) {
  if top == 0 or bottom == 0 { return }
  base = ratio(top, bottom)
  var product = Number.of(1)
  for _ in 0..times { product = product.times(base) }
  expect base.power(Number.of(times)) == product
  expect base.power(Number.of(-times)) == Number.of(1).divided_by(product)
  expect product.power(ratio(1, times)) == if times % 2 == 0 { base.abs() } else { base }
}

test "a whole number has a root only if it's a perfect power" {
  degree = each(2..8)
  for n in 1..300 {
    root = List.filled_by(18, r => r).first_where(r => r.pow(degree) == n)
    expect Number.of(n).power(ratio(1, degree)) == root.map(r => Number.of(r))
  }
}

test "odd powers" {
  expect ratio(-8, 27).power(ratio(-2, 3)) == ratio(9, 4)
  expect ratio(-7, 2).power(Number.of(0)) == Number.of(1)
  expect Number.of(0).power(ratio(2, 3)) == Number.of(0)
  expect Number.of(0).power(Number.of(each(0, -1))) is none
  expect Number.of(-4).power(ratio(each(1, 3), 2)) is none
  expect Number.of(-2).power(Number.of(63)) == Number.of(Int.min_value())
  expect Number.of(-1).power(Number.of(Int.max_value())) == Number.of(-1)
  expect Number.of(2).power(ratio(1, Int.max_value())) is none
}

test "a power with too many digits fails, and isn't mistaken for one with no value" {
  expect Number.of(2).power(Number.of(1_000_000)) is not none
  expect Number.of(2).power(Number.of(each(1_000_001, Int.min_value()))) fails PowerTooLarge {}
}

test "a power of 300,000 digits works" {
  expect Number.of(1000).power(Number.of(100_000)) is not none
}

fn two_limbs(low: Int, high: Int) -> Number {
  Number.of(1 << 32).times(Number.of(1 << 32)).times(Number.of(high)).plus(Number.of(low))
}

test "different numbers have different fingerprints, even if their limbs are the same" {
  sizes = [
    two_limbs(1, 2).divided_by(Number.of(5)),
    Number.of(1).divided_by(two_limbs(2, 5)),
    two_limbs(1, 2),
    ratio(1, 2),
    ratio(1, 3),
  ].filter_map(size => size)

  numbers = sizes + sizes.map(size => size.negated())
  expect Set.of(numbers.map(each => each.fingerprint())).size == 10
}
