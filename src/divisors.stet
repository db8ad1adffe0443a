// Greatest common divisors. `big` has its own, but that isn't proved, and lowest terms rest on it.
part proofs/coprime

import big { Integer, Nat, limbs_value, place_value }

// The greatest common divisor of a and b, and why it's that. It goes into each of them a whole
// number of times, and it's a weighted sum of them, so that every common divisor goes into it.
spec data Euclid { gcd: Int, in_a: Int, in_b: Int, a_weight: Int, b_weight: Int }

spec fn Euclid.fits(self, a: Int, b: Int) -> Bool {
  @gcd >= 0 and a == @in_a * @gcd and b == @in_b * @gcd and @gcd == @a_weight * a + @b_weight * b
}

spec fn euclid(a: Int, b: Int) -> Euclid {
  opaque

  claim result.fits(a, b)
  decreases max(b, -b)

  if b == 0 {
    sign = if a < 0 { -1 } else { 1 }
    return Euclid { gcd: sign * a, in_a: sign, in_b: 0, a_weight: sign, b_weight: 0 }
  }

  next = euclid(b, a % b)
  Euclid {
    gcd: next.gcd,
    in_a: a / b * next.in_a + next.in_b,
    in_b: next.in_a,
    a_weight: next.b_weight,
    b_weight: next.a_weight - a / b * next.b_weight,
  }
}

pub spec fn gcd_of(a: Int, b: Int) -> Int {
  opaque

  claim result >= 0

  euclid(a, b).gcd
}

proof fn gcd_is_unique(a: Int, b: Int, other: Euclid) {
  require other.fits(a, b)
  claim gcd_of(a, b) == other.gcd

  found = euclid(a, b)
  is_at_most(found.gcd, other.gcd, other.a_weight * found.in_a + other.b_weight * found.in_b)
  is_at_most(other.gcd, found.gcd, found.a_weight * other.in_a + found.b_weight * other.in_b)
}

proof fn is_at_most(divisor: Int, multiple: Int, times: Int) {
  require divisor >= 0, multiple >= 0, multiple == times * divisor
  claim multiple == 0 or 0 < divisor <= multiple
}

pub proof fn signs_are_ignored(a: Int, b: Int) {
  claim gcd_of(-a, b) == gcd_of(a, b), gcd_of(a, -b) == gcd_of(a, b), gcd_of(-a, -b) == gcd_of(a, b)

  Euclid { gcd, in_a, in_b, a_weight, b_weight } = euclid(a, b)
  flipped = Euclid { gcd, in_a: -in_a, in_b, a_weight: -a_weight, b_weight }
  gcd_is_unique(-a, b, flipped)
  gcd_is_unique(a, -b, Euclid { gcd, in_a, in_b: -in_b, a_weight, b_weight: -b_weight })
  gcd_is_unique(-a, -b, Euclid { ..flipped, in_b: -in_b, b_weight: -b_weight })
}

// A step of Euclid's algorithm keeps the gcd, even if its quotient is wrong.
proof fn step_keeps_gcd(a: Int, b: Int, quotient: Int, rest: Int) {
  require rest == a - quotient * b
  claim gcd_of(b, rest) == gcd_of(a, b)

  next = euclid(b, rest)
  gcd_is_unique(a, b, Euclid {
    gcd: next.gcd,
    in_a: quotient * next.in_a + next.in_b,
    in_b: next.in_a,
    a_weight: next.b_weight,
    b_weight: next.a_weight - quotient * next.b_weight,
  })
}

pub fn of_ints(a: Int, b: Int) -> Int {
  require a > Int.min_value(), b > Int.min_value()
  claim result == gcd_of(a, b)

  common = a.gcd(b)
  proof if common > 0 {
    found = euclid(a, b)
    divides_both(a, b)
    is_at_most(common, found.gcd, found.a_weight * (a / common) + found.b_weight * (b / common))
  }

  common
}

pub proof fn divides_both(a: Int, b: Int) {
  require a != 0 or b != 0
  claim gcd_of(a, b) > 0 and a % gcd_of(a, b) == 0 and b % gcd_of(a, b) == 0
}

pub fn of_integers(a: Integer, b: Integer) -> Nat {
  claim result.value() == gcd_of(a.value(), b.value())

  var x = copy a.magnitude, y = copy b.magnitude
  proof signs_are_ignored(a.value(), b.value())
  loop {
    invariant gcd_of(x.value(), y.value()) == gcd_of(a.value(), b.value())

    if as_int(x) is some(small_x) and as_int(y) is some(small_y) {
      return Nat.from_u64(u64(of_ints(small_x, small_y)))
    }

    if take_many_steps(edit x, edit y) { continue }
    division = x.div_rem(y) else return x
    proof step_keeps_gcd(
      x.value(),
      y.value(),
      division.quotient.value(),
      division.remainder.value(),
    )
    x = replace(edit y, division.remainder)
  }
}

fn as_int(n: Nat) -> Int? { Int.of(try n.to_u64()) }

// Lehmer's method: guesses some steps of Euclid's algorithm from the numbers' leading bits, and
// takes them all at once. Returns false if it had no good guess.
fn take_many_steps(edit x: Nat, edit y: Nat) -> Bool {
  claim gcd_of(x.value(), y.value()) == gcd_of(old x.value(), old y.value())

  shift = max(max(x.bit_length(), y.bit_length()) - 62, 0)
  var first = Blend { of_x: 1, of_y: 0, head: head(x, shift) }
  var second = Blend { of_x: 0, of_y: 1, head: head(y, shift) }
  while second.head > least_head {
    quotient = first.head / second.head
    rest_head = first.head % second.head
    if rest_head <= least_head { break }

    rest = Blend {
      of_x: i32(first.of_x - quotient * second.of_x),
      of_y: i32(first.of_y - quotient * second.of_y),
      head: rest_head,
    }

    proof step_keeps_gcd(first.value(x, y), second.value(x, y), quotient, rest.value(x, y))
    (first, second) = (second, rest)
  }

  if second.of_x == 0 or second.of_y == 0 { return false }  // At most, they changed places.
  blend(edit x, edit y, first, second)
  true
}

// Below this, the bits that were cut off could outweigh what's left of the leading ones.
const least_head = 1 << 32

// A weighted sum of two numbers, and the same sum of their leading bits.
data Blend { of_x: i32, of_y: i32, head: Int }

fn limb(n: Nat, at: Int) -> u64 { n.limbs.get(at) else 0 }

// Returns the bits from `shift` up, as `shr` would, but without allocating.
fn head(n: Nat, shift: Size) -> Int {
  (low, high, offset) = (limb(n, shift / 64), limb(n, shift / 64 + 1), shift % 64)
  Int(if offset == 0 { low } else { (low >> offset) | (high << (64 - offset)) })
}

spec fn Blend.value(self, x: Nat, y: Nat) -> Int { @of_x * x.value() + @of_y * y.value() }

// Replaces x and y with two weighted sums of them, in one pass and in place.
fn blend(edit x: Nat, edit y: Nat, first: Blend, second: Blend) {
  claim x.value() == first.value(old x, old y) and y.value() == second.value(old x, old y)

  size = max(x.limbs.size, y.limbs.size)
  var xs = padded(replace(edit x, Nat.zero()), size), x_carry = 0
  var ys = padded(replace(edit y, Nat.zero()), size), y_carry = 0
  spec (old_xs, old_ys) = (xs, ys)
  for at in 0..size {
    spec low_x = limbs_value(old_xs[..at])
    spec low_y = limbs_value(old_ys[..at])

    invariant xs[at..] == old_xs[at..] and ys[at..] == old_ys[at..]
    invariant limbs_value(xs[..at]) + x_carry * place_value(2 * at)
      == first.of_x * low_x + first.of_y * low_y
    invariant limbs_value(ys[..at]) + y_carry * place_value(2 * at)
      == second.of_x * low_x + second.of_y * low_y

    (x_limb, y_limb) = (xs[at], ys[at])
    xs[at] = first.next_limb(x_limb, y_limb, edit x_carry)
    ys[at] = second.next_limb(x_limb, y_limb, edit y_carry)
    proof {
      big.prefix_value_step(old_xs, at)
      big.prefix_value_step(old_ys, at)
      big.prefix_value_step(xs, at)
      big.prefix_value_step(ys, at)
    }
  }

  if x_carry != 0 or y_carry != 0 {
    panic("each sum is positive, and no longer than the numbers")
  }

  (x, y) = (trimmed(xs), trimmed(ys))
}

fn Blend.next_limb(self, x: u64, y: u64, edit carry: Int) -> u64 {
  claim result + carry * (1 << 64) == old carry + @of_x * Int(x) + @of_y * Int(y)

  sum = i128(@of_x) * x + i128(@of_y) * y + carry
  carry = Int(sum >> 64)
  u64.wrap(sum)
}

fn padded(take n: Nat, size: Size) -> List<u64> {
  proved require n.limbs.size <= size
  claim result.size == size and limbs_value(result) == n.value()

  var limbs = n.limbs
  while limbs.size < size {
    proof big.value_after_push(limbs, 0)
    limbs.push(0)
  }

  limbs
}

fn trimmed(take limbs: List<u64>) -> Nat {
  claim result.value() == limbs_value(limbs)

  while limbs.last() == 0 {
    _ = limbs.pop()
    proof big.value_after_push(limbs, 0)
  }

  Nat { limbs }
}
