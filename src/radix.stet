// Numbers whose digits each have their own base, as hours, minutes and seconds do.
import big { Integer }

pub fn product(bases: [Int]) -> Integer {
  var total = Integer.from_int(1)
  for base in bases { total = total.mul_int(base) }
  total
}

// Returns a digit for each base, with the most significant first.
pub fn digits(number: Integer, bases: [Int]) -> List<Int> {
  require bases.all(base => base > 0)

  base = bases.last() else return []
  division = number.div_rem_floor(Integer.from_int(base)) else panic("a base isn't zero")
  var found = digits(division.quotient, bases[..bases.size - 1])
  found.push(division.remainder.to_int() else panic("a digit is less than its base"))
  found
}

expect product([24, 60, 60]) == Integer.from_int(86_400)
expect digits(Integer.from_int(3725), [24, 1, 60, 60]) == [1, 0, 2, 5]
