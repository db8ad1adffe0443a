fn check_gcd(a: Integer, b: Integer) { expect of_integers(a, b) == a.magnitude.gcd(b.magnitude) }

// The proof doesn't say that the loop ends, or that its weights never overflow.
test "the gcd is found for numbers of any size and sign" (
  a: List<u64>,
  b: List<u64>,
  both: List<u64>,
) {
  factor = Nat.from_limbs(both).to_integer().add_int(1)
  (x, y) = (Nat.from_limbs(a).to_integer(), Nat.from_limbs(b).to_integer())
  check_gcd(x.mul(factor), y.mul(factor).neg())
}

test "the gcd is found next to each power of two where the method changes" {
  edges = [0, 31, 32, 33, 61, 62, 63, 64, 93, 94, 95, 128].flat_map(bits => {
    power = Integer.from_int(1).shl(bits)
    [power.sub_int(1), power, power.add_int(1), power.neg()]
  })

  for a in edges {
    for b in edges { check_gcd(a, b) }
  }
}

test "the gcd is found for Fibonacci numbers, which take the most steps" {
  var a = Integer.from_int(0), b = Integer.from_int(6)
  for _ in 0..500 {
    check_gcd(a, b)
    (a, b) = (b, a.add(b))
  }
}
