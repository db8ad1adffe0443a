// Chooses the versions of a batch.
import big { Integer, Nat }
import random { Rng }

// Returns `wanted` different numbers from 1 to `available`, or none if there are too few. With the
// same seed, a larger batch begins with a smaller one.
pub fn draw(available: Integer, wanted: Integer, seed: Int) -> List<Integer>? {
  require wanted.sign() > 0
  claim (result is none) == (wanted.value() > available.value())
  claim if result is some(batch) {
    batch.size == wanted.value()
      and every number in batch { 1 <= number.value() <= available.value() }
  }

  // No version is in the batch twice.
  claim if result is some(batch) {
    every i in 0..batch.size {
      every j in 0..i { batch[i].value() != batch[j].value() }
    }
  }

  if wanted.compare(available) > 0 { return none }

  // Drawing again after a repeat takes about n log n draws, even for all n of the versions.
  var rng = random.new(seed), drawn = Set<Integer>()
  while Integer.from_int(drawn.size).compare(wanted) < 0 {
    number = random_bits(edit rng, available.magnitude.bit_length())
    if number.sign() > 0 and number.compare(available) <= 0 { drawn.add(number) }
  }

  numbers = drawn.keys()
  prove every i in 0..numbers.size {
    every j in 0..i { numbers[i].value() != numbers[j].value() }
  } by {
    numbers[i].equals_by_value(numbers[j])
  }

  numbers
}

fn random_bits(edit rng: Rng, bits: Size) -> Integer {
  limbs = List.filled_by(bits.ceil_div(64), _ => rng.next())
  Nat.from_limbs(limbs).low_bits(bits).to_integer()
}
