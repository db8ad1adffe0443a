// Numbers whose digits each have their own base, as hours, minutes and seconds do.
import big { Integer }

pub spec fn product_of(bases: [Int]) -> Int {
  claim if every base in bases { base > 0 } { result > 0 }

  base = bases.last() else return 1
  product_of(bases[..bases.size - 1]) * base
}

pub spec fn are_digits(digits: [Int], bases: [Int]) -> Bool {
  digits.size == bases.size and every at in 0..bases.size { 0 <= digits[at] < bases[at] }
}

// The number that these digits spell.
pub spec fn value_of(digits: [Int], bases: [Int]) -> Int {
  digit = digits.last() else return 0
  base = bases.last() else return 0
  value_of(digits[..digits.size - 1], bases[..bases.size - 1]) * base + digit
}

pub fn product(bases: [Int]) -> Integer {
  claim result.value() == product_of(bases)

  var total = Integer.from_int(1)
  for base in bases { total = total.mul_int(base) }

  total
}

// Returns a digit for each base, with the most significant first.
pub fn digits(number: Integer, bases: [Int]) -> List<Int> {
  require bases.all(base => base > 0)
  claim are_digits(result, bases)

  // So no two numbers below the product have the same digits.
  claim if 0 <= number.value() < product_of(bases) { value_of(result, bases) == number.value() }

  base = bases.last() else return []
  division = number.div_rem_floor(Integer.from_int(base)) else panic("a base isn't zero")
  var found = digits(division.quotient, bases[..bases.size - 1])
  found.push(division.remainder.to_int() else panic("a digit is less than its base"))
  found
}

// Every choice of digits spells a number below the product...
pub proof fn digits_have_a_number(choice: [Int], bases: [Int]) {
  require are_digits(choice, bases)
  claim 0 <= value_of(choice, bases) < product_of(bases)

  if bases.size > 0 {
    digits_have_a_number(choice[..choice.size - 1], bases[..bases.size - 1])
  }
}

// ...and no other choice spells that number.
pub proof fn digits_are_unique(a: [Int], b: [Int], bases: [Int]) {
  require are_digits(a, bases), are_digits(b, bases), value_of(a, bases) == value_of(b, bases)
  claim a == b

  if bases.size > 0 {
    last = bases.size - 1
    digits_are_unique(a[..last], b[..last], bases[..last])
  }
}

// An odometer adds one by turning the wheel at `turned`, and resetting the full ones after it.
pub proof fn carry_adds_one(before: [Int], after: [Int], bases: [Int], turned: Int) {
  require before.size == bases.size, after.size == bases.size, 0 <= turned < bases.size
  require after[..turned] == before[..turned], after[turned] == before[turned] + 1
  require every at in turned + 1..bases.size { before[at] == bases[at] - 1 and after[at] == 0 }
  claim value_of(after, bases) == value_of(before, bases) + 1

  last = bases.size - 1
  if turned < last {
    carry_adds_one(before[..last], after[..last], bases[..last], turned)
  }
}

pub proof fn full_wheels_are_last(choice: [Int], bases: [Int]) {
  require choice.size == bases.size, every at in 0..bases.size { choice[at] == bases[at] - 1 }
  claim value_of(choice, bases) == product_of(bases) - 1

  if bases.size > 0 {
    full_wheels_are_last(choice[..bases.size - 1], bases[..bases.size - 1])
  }
}

expect product([24, 60, 60]) == Integer.from_int(86_400)
expect digits(Integer.from_int(3725), [24, 1, 60, 60]) == [1, 0, 2, 5]
