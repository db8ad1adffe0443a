// Lemmas about powers, which show that Newton's method never misses a root.
part of roots

pub proof fn power_of_one(times: Int) { claim power(1, times) == 1 }

proof fn powers_rise(a: Int, b: Int, times: Int) {
  require 0 <= a < b, times > 0
  claim 0 <= power(a, times) < power(b, times)
  decreases times

  if times > 1 { powers_rise(a, b, times - 1) }
}

pub proof fn is_the_root(n: Int, degree: Int, root: Int) {
  require root >= 0, degree > 0, power(root, degree) == n
  claim root_of(n, degree) == root

  prove range_list(0, n + 1)[root] == root

  if root_of(n, degree) is some(other) and other != root {
    powers_rise(min(root, other), max(root, other), degree)
  }
}

proof fn degree_is_below_bits(root: Int, degree: Int, bits: Int) {
  require root > 0, degree > 0, 1 < power(root, degree) < power(2, bits)
  claim degree < bits

  power_of_one(degree)
}

proof fn power_of_power(a: Int, m: Int, n: Int) {
  require m >= 0, n >= 0
  claim power(power(a, m), n) == power(a, m * n)
  decreases n

  if n > 0 {
    power_of_power(a, m, n - 1)
    big.exponents_add(a, m, m * (n - 1))
  }
}

proof fn first_guess_is_above(root: Int, degree: Int, bits: Int, guess_bits: Int) {
  require degree > 0,
    guess_bits >= 0,
    power(root, degree) < power(2, bits),
    bits <= guess_bits * degree
  claim root <= power(2, guess_bits)

  power_of_power(2, guess_bits, degree)
  big.power_of_two_is_monotonic(bits, guess_bits * degree)
  if root > power(2, guess_bits) { powers_rise(power(2, guess_bits), root, degree) }
}

// A power's curve never goes below its tangent at `guess`.
proof fn above_tangent(root: Int, degree: Int, guess: Int) {
  require root > 0, guess > 0, degree > 0
  claim power(root, degree) >= (degree * root - (degree - 1) * guess) * power(guess, degree - 1)
  decreases degree

  if degree > 1 {
    above_tangent(root, degree - 1, guess)
    lower = power(guess, degree - 2)
    tangent = (degree - 1) * root - (degree - 2) * guess
    prove power(root, degree) >= root * tangent * lower
  }
}

// From above the root, a step gets closer to it, and doesn't pass it.
proof fn newton_step(root: Int, degree: Int, guess: Int, share: Int, next: Int) {
  require 0 < root <= guess, degree > 0
  require share == power(root, degree) / power(guess, degree - 1)
  require next == (guess * (degree - 1) + share) / degree
  claim root <= next and (next < guess or guess == root)

  above_tangent(root, degree, guess)
  if root < guess { powers_rise(root, guess, degree) }
}
