fn drawn(available: Int, wanted: Int, seed: Int) -> List<Int>? {
  numbers = try draw(Integer.from_int(available), Integer.from_int(wanted), seed)
  numbers.map(number => number.to_int() else panic("it's at most `available`"))
}

test "a batch of all the versions has each once, and one more is refused" (
  available: u8,
  seed: Int,
) {
  expect drawn(available, Int(available) + 1, seed) is none
  if available == 0 { return }
  expect drawn(available, available, seed)?.sorted() == List.filled_by(available, at => at + 1)
}

test "a larger batch begins with the smaller one" (seed: Int) {
  larger = drawn(100, 30, seed) else panic("there are enough")
  expect drawn(100, 10, seed) == copy larger[..10]
}

test "each version is about as likely as another" {
  firsts = List.filled_by(3000, seed => drawn(5, 1, seed))
  for number in 1..=5 { expect 520 < firsts.count(first => first == [number]) < 680 }
}

test "a batch reaches the top of a huge range" {
  available = Integer.from_int(10).pow(40)
  numbers = draw(available, Integer.from_int(50), 1) else panic("there are enough")
  expect numbers.any(number => number.mul_int(2).compare(available) > 0)
}
