// Chooses the versions of a batch.
import big { Integer, Nat }
import random { Rng }

// Returns `wanted` different numbers from 1 to `available`, or none if there are too few. With the
// same seed, a larger batch begins with a smaller one.
pub fn draw(available: Integer, wanted: Integer, seed: Int) -> List<Integer>? {
  require wanted.sign() > 0

  if wanted.compare(available) > 0 { return none }

  // Drawing again after a repeat takes about n log n draws, even for all n of the versions.
  var rng = random.new(seed), drawn = Set<Integer>()
  while Integer.from_int(drawn.size).compare(wanted) < 0 {
    number = random_bits(edit rng, available.magnitude.bit_length())
    if number.sign() > 0 and number.compare(available) <= 0 { drawn.add(number) }
  }

  drawn.keys()
}

fn random_bits(edit rng: Rng, bits: Size) -> Integer {
  limbs = List.filled_by(bits.ceil_div(64), _ => rng.next())
  Nat.from_limbs(limbs).low_bits(bits).to_integer()
}
