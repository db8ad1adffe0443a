// Greatest common divisors. `big` has its own, but that isn't proved, and lowest terms rest on it.
part proofs/coprime

import big { Integer, Nat, limbs_value, place_value }

// The greatest common divisor of a and b, and why it's that. It goes into each of them a whole
// number of times, and it's a weighted sum of them, so that every common divisor goes into it.
spec data Euclid { gcd: Int, in_a: Int, in_b: Int, a_weight: Int, b_weight: Int }

spec fn Euclid.fits(self, a: Int, b: Int) -> Bool {
  @gcd >= 0 and a == @in_a * @gcd and b == @in_b * @gcd and @gcd == @a_weight * a + @b_weight * b
}

spec fn euclid(a: Int, b: Int) -> Euclid {
  opaque

  claim result.fits(a, b)
  decreases max(b, -b)

  if b == 0 {
    sign = if a < 0 { -1 } else { 1 }
    return Euclid { gcd: sign * a, in_a: sign, in_b: 0, a_weight: sign, b_weight: 0 }
  }

  next = euclid(b, a % b)
  Euclid {
    gcd: next.gcd,
    in_a: a / b * next.in_a + next.in_b,
    in_b: next.in_a,
    a_weight: next.b_weight,
    b_weight: next.a_weight - a / b * next.b_weight,
  }
}

pub spec fn gcd_of(a: Int, b: Int) -> Int {
  opaque

  claim result >= 0

  euclid(a, b).gcd
}

proof fn gcd_is_unique(a: Int, b: Int, other: Euclid) {
  require other.fits(a, b)
  claim gcd_of(a, b) == other.gcd

  found = euclid(a, b)
  is_at_most(found.gcd, other.gcd, other.a_weight * found.in_a + other.b_weight * found.in_b)
  is_at_most(other.gcd, found.gcd, found.a_weight * other.in_a + found.b_weight * other.in_b)
}

proof fn is_at_most(divisor: Int, multiple: Int, times: Int) {
  require divisor >= 0, multiple >= 0, multiple == times * divisor
  claim multiple == 0 or 0 < divisor <= multiple
}

pub proof fn signs_are_ignored(a: Int, b: Int) {
  claim gcd_of(-a, b) == gcd_of(a, b), gcd_of(a, -b) == gcd_of(a, b), gcd_of(-a, -b) == gcd_of(a, b)

  Euclid { gcd, in_a, in_b, a_weight, b_weight } = euclid(a, b)
  flipped = Euclid { gcd, in_a: -in_a, in_b, a_weight: -a_weight, b_weight }
  gcd_is_unique(-a, b, flipped)
  gcd_is_unique(a, -b, Euclid { gcd, in_a, in_b: -in_b, a_weight, b_weight: -b_weight })
  gcd_is_unique(-a, -b, Euclid { ..flipped, in_b: -in_b, b_weight: -b_weight })
}

// A step of Euclid's algorithm keeps the gcd, even if its quotient is wrong.
proof fn step_keeps_gcd(a: Int, b: Int, quotient: Int, rest: Int) {
  require rest == a - quotient * b
  claim gcd_of(b, rest) == gcd_of(a, b)

  next = euclid(b, rest)
  gcd_is_unique(a, b, Euclid {
    gcd: next.gcd,
    in_a: quotient * next.in_a + next.in_b,
    in_b: next.in_a,
    a_weight: next.b_weight,
    b_weight: next.a_weight - quotient * next.b_weight,
  })
}

pub fn of_ints(a: Int, b: Int) -> Int {
  require a > Int.min_value(), b > Int.min_value()
  claim result == gcd_of(a, b)

  common = a.gcd(b)
  proof if common > 0 {
    found = euclid(a, b)
    divides_both(a, b)
    is_at_most(common, found.gcd, found.a_weight * (a / common) + found.b_weight * (b / common))
  }

  common
}

pub proof fn divides_both(a: Int, b: Int) {
  require a != 0 or b != 0
  claim gcd_of(a, b) > 0 and a % gcd_of(a, b) == 0 and b % gcd_of(a, b) == 0
}

pub fn of_integers(a: Integer, b: Integer) -> Nat {
  claim result.value() == gcd_of(a.value(), b.value())

  var x = copy a.magnitude, y = copy b.magnitude
  proof signs_are_ignored(a.value(), b.value())
  loop {
    invariant gcd_of(x.value(), y.value()) == gcd_of(a.value(), b.value())

    if as_int(x) is some(small_x) and as_int(y) is some(small_y) {
      return Nat.from_u64(u64(of_ints(small_x, small_y)))
    }

    if take_many_steps(edit x, edit y) { continue }
    division = x.div_rem(y) else return x
    proof step_keeps_gcd(
      x.value(),
      y.value(),
      division.quotient.value(),
      division.remainder.value(),
    )
    x = replace(edit y, division.remainder)
  }
}

fn as_int(n: Nat) -> Int? { Int.of(try n.to_u64()) }

// Lehmer's method: guesses some steps of Euclid's algorithm from the numbers' leading bits, and
// takes them all at once. Returns false if it had no good guess.
fn take_many_steps(edit x: Nat, edit y: Nat) -> Bool {
  claim gcd_of(x.value(), y.value()) == gcd_of(old x.value(), old y.value())

  shift = max(max(x.bit_length(), y.bit_length()) - 62, 0)
  var first = Blend { of_x: 1, of_y: 0, head: head(x, shift) }
  var second = Blend { of_x: 0, of_y: 1, head: head(y, shift) }
  if min(first.head, second.head) <= least_head { return false }

  while second.head > least_head {
    quotient = first.head / second.head
    rest = Blend {
      of_x: first.of_x - quotient * second.of_x,
      of_y: first.of_y - quotient * second.of_y,
      head: first.head - quotient * second.head,
    }

    proof step_keeps_gcd(first.value(x, y), second.value(x, y), quotient, rest.value(x, y))
    (first, second) = (second, rest)
  }

  next_x = first.apply(x, y) else return false
  y = second.apply(x, y) else return false
  x = next_x
  true
}

// Below this, the bits that were cut off could outweigh what's left of the leading ones.
const least_head = 1 << 32

// A weighted sum of two numbers, and the same sum of their leading bits.
data Blend { of_x: Int, of_y: Int, head: Int }

fn limb(n: Nat, at: Int) -> u64 { n.limbs.get(at) else 0 }

// Returns the bits from `shift` up, as `shr` would, but without allocating.
fn head(n: Nat, shift: Size) -> Int {
  (low, high, offset) = (limb(n, shift / 64), limb(n, shift / 64 + 1), shift % 64)
  Int(if offset == 0 { low } else { (low >> offset) | (high << (64 - offset)) })
}

spec fn Blend.value(self, x: Nat, y: Nat) -> Int { @of_x * x.value() + @of_y * y.value() }

spec fn value_below(n: Nat, end: Int) -> Int {
  limbs_value(n.limbs[..max(min(end, n.limbs.size), 0)])
}

proof fn next_limb(n: Nat, at: Size) {
  claim value_below(n, at + 1) == value_below(n, at) + limb(n, at) * place_value(2 * at)

  if at < n.limbs.size { big.prefix_value_step(n.limbs, at) }
}

// Returns none if the sum is negative, or is longer than both numbers.
fn Blend.apply(self, x: Nat, y: Nat) -> Nat? {
  claim if result is some(sum) { sum.value() == @value(x, y) }

  var limbs = List<u64>(), carry = i128(0)
  size = max(x.limbs.size, y.limbs.size)
  limbs.reserve(size)
  for at in 0..size {
    invariant limbs.size == at
    invariant limbs_value(limbs) + carry * place_value(2 * at)
      == @of_x * value_below(x, at) + @of_y * value_below(y, at)

    sum = carry + i128(@of_x) * limb(x, at) + i128(@of_y) * limb(y, at)
    proof big.value_after_push(limbs, u64.wrap(sum))
    proof next_limb(x, at)
    proof next_limb(y, at)
    prove place_value(2 * (at + 1)) == place_value(2 * at) * (1 << 64)
    limbs.push(u64.wrap(sum))
    carry = sum >> 64
  }

  if carry != 0 { return none }
  while limbs.last() == 0 {
    invariant limbs_value(limbs) == @value(x, y)

    _ = limbs.pop()
  }

  Nat { limbs }
}
