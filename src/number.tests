fn ratio(top: Int, bottom: Int) -> Number {
  Number.of(top).divided_by(Number.of(bottom)) else panic("the bottom isn't zero")
}

// Whether `number` is top/bottom, by cross-multiplying, and is in the one form that it may have.
fn is_exactly(number: Number, top: Integer, bottom: Integer) -> Bool {
  got = number.fraction()
  fits = got.top.magnitude.bit_length() <= 31 and got.bottom.magnitude.bit_length() <= 31
  got.top.mul(bottom) == top.mul(got.bottom)
    and got.bottom.sign() == 1
    and got.top.magnitude.gcd(got.bottom.magnitude).to_u64() == 1
    and (number.form is :small(_, _)) == fits
}

fn check_arithmetic(x_top: Int, x_bottom: Int, y_top: Int, y_bottom: Int) {
  if x_bottom == 0 or y_bottom == 0 { return }
  (x, y) = (ratio(x_top, x_bottom), ratio(y_top, y_bottom))
  (a, b) = (Integer.from_int(x_top), Integer.from_int(x_bottom))
  (c, d) = (Integer.from_int(y_top), Integer.from_int(y_bottom))
  expect is_exactly(x.plus(y), a.mul(d).add(c.mul(b)), b.mul(d))
  expect is_exactly(x.minus(y), a.mul(d).sub(c.mul(b)), b.mul(d))
  expect is_exactly(x.times(y), a.mul(c), b.mul(d))
  expect x.compare(y) == a.mul(d).sub(c.mul(b)).sign() * b.sign() * d.sign()
  expect (x == y) == (a.mul(d) == c.mul(b))
  match x.divided_by(y) {
    some(divided) => expect y_top != 0 and is_exactly(divided, a.mul(d), b.mul(c))
    none => expect y_top == 0
  }
}

test "arithmetic agrees with school formulas on big integers" (a: Int, b: Int, c: Int, d: Int) {
  check_arithmetic(a, b, c, d)
}

test "arithmetic is exact on each side of the small form's limit" {
  edges = [0, 1, -2, max_small, -max_small, max_small + 1, Int.min_value()]
  for a in edges {
    for b in edges {
      for c in edges {
        for d in edges { check_arithmetic(a, b, c, d) }
      }
    }
  }
}

test "decimals are read exactly" {
  expect parse("0.10") == ratio(1, 10)
  expect parse("007") == Number.of(7)
  expect parse("123456789012345678901234567890.5")?.fraction_text()
    == "246913578024691357802469135781/2"
  expect parse(each("", ".5", "5.", "1.2.3", "-1", "1e3")) is none
}

test "numbers are written as fractions or with fixed places" {
  expect ratio(30, -4).fraction_text() == "-15/2"
  expect ratio(-1, 20).decimal_text(3) == "-0.050"
  expect ratio(12, 1).decimal_text(0) == "12"
  expect ratio(0, 1).decimal_text(1) == "0.0"
  expect ratio(1, 8).decimal_text(2) is none
}
