// Lemmas about fractions in lowest terms.
part of divisors

proof fn coprime_by_weights(a: Int, b: Int, a_weight: Int, b_weight: Int) {
  require a_weight * a + b_weight * b == 1
  claim gcd_of(a, b) == 1, gcd_of(b, a) == 1

  gcd_is_unique(a, b, Euclid { gcd: 1, in_a: a, in_b: b, a_weight, b_weight })
  gcd_is_unique(b, a, Euclid { gcd: 1, in_a: b, in_b: a, a_weight: b_weight, b_weight: a_weight })
}

pub proof fn coprime_after_dividing(a: Int, b: Int, divisor: Int, in_a: Int, in_b: Int) {
  require divisor != 0, divisor == gcd_of(a, b) or divisor == -gcd_of(a, b)
  require a == in_a * divisor, b == in_b * divisor
  claim gcd_of(in_a, in_b) == 1

  found = euclid(a, b)
  sum = found.a_weight * in_a + found.b_weight * in_b
  prove sum * divisor == found.gcd
  if divisor > 0 {
    coprime_by_weights(in_a, in_b, found.a_weight, found.b_weight)
  } else {
    coprime_by_weights(in_a, in_b, -found.a_weight, -found.b_weight)
  }
}

// Each bottom is a multiple of the other.
pub proof fn lowest_terms_are_unique(a: Int, b: Int, c: Int, d: Int) {
  require gcd_of(a, b) == 1, gcd_of(c, d) == 1, b > 0, d > 0, a * d == c * b
  claim a == c and b == d

  lowest_bottom_is_least(a, b, c, d)
  lowest_bottom_is_least(c, d, a, b)
}

pub proof fn lowest_bottom_is_least(a: Int, b: Int, c: Int, d: Int) {
  require gcd_of(a, b) == 1, b > 0, d > 0, a * d == c * b
  claim b <= d

  found = euclid(a, b)
  is_at_most(b, d, found.a_weight * c + found.b_weight * d)
}

proof fn coprime_with_product(a: Int, b: Int, c: Int) {
  require gcd_of(a, b) == 1, gcd_of(a, c) == 1
  claim gcd_of(a, b * c) == 1, gcd_of(b * c, a) == 1

  (p, q) = (euclid(a, b), euclid(a, c))
  coprime_by_weights(a, b * c, p.a_weight + p.b_weight * b * q.a_weight, p.b_weight * q.b_weight)
}

proof fn coprime_with_power(a: Int, b: Int, times: Int) {
  require gcd_of(a, b) == 1, times >= 0
  claim gcd_of(a, big.power(b, times)) == 1, gcd_of(big.power(b, times), a) == 1
  decreases times

  if times > 0 {
    coprime_with_power(a, b, times - 1)
    coprime_with_product(a, b, big.power(b, times - 1))
  }
}

// If one power of a fraction is in lowest terms, so is any other.
pub proof fn coprime_powers(a: Int, b: Int, degree: Int, times: Int) {
  require degree > 0, times >= 0, gcd_of(big.power(a, degree), big.power(b, degree)) == 1
  claim gcd_of(big.power(a, times), big.power(b, times)) == 1
  claim gcd_of(big.power(b, times), big.power(a, times)) == 1

  found = euclid(big.power(a, degree), big.power(b, degree))
  (rest_of_a, rest_of_b) = (big.power(a, degree - 1), big.power(b, degree - 1))
  coprime_by_weights(a, b, found.a_weight * rest_of_a, found.b_weight * rest_of_b)
  coprime_with_power(a, b, times)
}

pub proof fn order_is_ignored(a: Int, b: Int) {
  require gcd_of(a, b) == 1
  claim gcd_of(b, a) == 1
}

proof fn factors_are_coprime(a: Int, rest_of_a: Int, b: Int, rest_of_b: Int) {
  require gcd_of(a * rest_of_a, b * rest_of_b) == 1
  claim gcd_of(a, b) == 1, gcd_of(b, a) == 1

  found = euclid(a * rest_of_a, b * rest_of_b)
  coprime_by_weights(a, b, found.a_weight * rest_of_a, found.b_weight * rest_of_b)
}

// (a*g)/(b*h) times (c*h)/(d*g) is in lowest terms once g and h are canceled.
pub proof fn product_is_in_lowest_terms(a: Int, b: Int, c: Int, d: Int, g: Int, h: Int) {
  require gcd_of(a * g, b * h) == 1, gcd_of(c * h, d * g) == 1, gcd_of(a, d) == 1, gcd_of(c, b) == 1
  claim gcd_of(a * c, d * b) == 1

  factors_are_coprime(a, g, b, h)
  factors_are_coprime(c, h, d, g)
  coprime_with_product(a, d, b)
  coprime_with_product(c, d, b)      // The same goes for the other top.
  coprime_with_product(d * b, a, c)  // Neither top shares a factor with the bottom.
}

// The top of a/(b*g) + c/(d*g) has no factor in common with b.
proof fn sum_is_coprime(a: Int, b: Int, c: Int, d: Int, g: Int) {
  require gcd_of(a, b * g) == 1, gcd_of(b, d) == 1
  claim gcd_of(a * d + c * b, b) == 1

  factors_are_coprime(a, 1, b, g)
  coprime_with_product(b, a, d)
  step_keeps_gcd(a * d + c * b, b, c, a * d)
}

// a/(b*g) + c/(d*g) is in lowest terms once its top is canceled with g, which leaves `top` and
// `rest`.
pub proof fn sum_is_in_lowest_terms(
  a: Int,
  b: Int,
  c: Int,
  d: Int,
  g: Int,
  top: Int,
  rest: Int,
  h: Int,
) {
  require gcd_of(a, b * g) == 1, gcd_of(c, d * g) == 1, gcd_of(b, d) == 1
  require top * h == a * d + c * b, gcd_of(top, rest) == 1
  claim gcd_of(top, b * d * rest) == 1

  order_is_ignored(b, d)
  sum_is_coprime(a, b, c, d, g)
  sum_is_coprime(c, d, a, b, g)
  factors_are_coprime(top, h, b, 1)
  factors_are_coprime(top, h, d, 1)
  coprime_with_product(top, b, d)  // The bottom is built up a factor at a time.
  coprime_with_product(top, b * d, rest)
}
