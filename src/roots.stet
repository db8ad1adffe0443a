// Whole roots of whole numbers.
part proofs/powers

import big { Nat, power }

// The whole number whose power of this degree is `n`, if there is one.
pub spec fn root_of(n: Int, degree: Int) -> Int? {
  opaque

  claim if result is some(root) { root >= 0 and power(root, degree) == n }
  claim if result is some(root) and n > 0 and degree > 0 { root > 0 }

  range_list(0, n + 1).find_where(root => power(root, degree) == n)
}

pub fn exact_square_root(n: Int) -> Int? {
  require n >= 0
  claim result == root_of(n, 2)

  root = n.isqrt()
  proof if root * root == n { is_the_root(n, 2, root) }
  if root * root == n { root } else { none }
}

pub fn exact_root(n: Nat, degree: Nat) -> Nat? {
  proved require n.value() > 0 and degree.value() > 0
  claim result?.value() == root_of(n.value(), degree.value())

  bits = n.bit_length()
  if bits <= 1 or degree.to_u64() == 1 {
    proof power_of_one(degree.value())
    proof is_the_root(n.value(), degree.value(), n.value())
    return n
  }

  spec wanted = root_of(n.value(), degree.value())
  proof if wanted is some(exact) { degree_is_below_bits(exact, degree.value(), bits) }
  k = try degree.to_integer().to_int()
  if k >= bits { return none }  // The root is between 1 and 2.

  // Newton's method, from above, comes down to the root's whole part and then stops falling.
  var root = Nat.from_u64(1).shl(bits.ceil_div(k))
  proof if wanted is some(exact) { first_guess_is_above(exact, k, bits, bits.ceil_div(k)) }
  loop {
    invariant if wanted is some(exact) { exact <= root.value() }

    share = whole_quotient(n, root.pow(k - 1))
    next = whole_quotient(root.mul(Nat.from_u64(u64(k - 1))).add(share), degree)
    proof if wanted is some(exact) {
      newton_step(exact, k, root.value(), share.value(), next.value())
    }

    if next.compare(root) >= 0 {
      if root.pow(k).compare(n) != 0 { return none }
      proof is_the_root(n.value(), k, root.value())
      return root
    }

    root = next
  }
}

fn whole_quotient(top: Nat, bottom: Nat) -> Nat {
  top.div_rem(bottom)?.quotient else panic("the divisor isn't zero")
}
