// Goes through the combinations of some of an exercise's blanks, as an odometer does.
//
// `blanks` lists them by their places in the exercise, and each is a *wheel*. Their combinations
// have *positions* from 0, and the last blank changes fastest.
import big { Integer }
import ./exercise { Exercise }
import ./number { Number, all_exact }
import ./radix
import ./rational { Rational }

// Each is one of the exercise's blanks, and none is there twice.
pub spec fn are_wheels(blanks: [Size], exercise: Exercise) -> Bool {
  (every blank in blanks { blank < exercise.blanks.size })
    and every j in 0..blanks.size, i in 0..j { blanks[i] != blanks[j] }
}

pub spec fn bases(blanks: [Size], exercise: Exercise) -> [Int] {
  blanks.map(at => Int(exercise.blanks.get(at)?.size else 1))
}

pub spec fn size(blanks: [Size], exercise: Exercise) -> Int {
  radix.product_of(bases(blanks, exercise))
}

pub spec fn indexes_of(blanks: [Size], values: [Rational], exercise: Exercise) -> [Int] {
  claim radix.are_digits(result, bases(blanks, exercise))

  blanks.map(at => exercise.index_of(values, at))
}

pub spec fn position_of(blanks: [Size], values: [Rational], exercise: Exercise) -> Int {
  claim 0 <= result < size(blanks, exercise)

  radix.digits_have_a_number(indexes_of(blanks, values, exercise), bases(blanks, exercise))
  radix.value_of(indexes_of(blanks, values, exercise), bases(blanks, exercise))
}

pub fn sizes(blanks: [Size], exercise: Exercise) -> List<Int> {
  claim result == bases(blanks, exercise)

  blanks.map(at => Int(exercise.blanks[at].size))
}

// Returns which of its values each blank has, in the combination at this position.
pub fn indexes_at(blanks: [Size], exercise: Exercise, position: Int) -> List<Int> {
  radix.digits(Integer.from_int(position), sizes(blanks, exercise))
}

// Sets the blanks to the combination at this position.
pub fn fill(blanks: [Size], edit values: [Number], exercise: Exercise, position: Int) {
  proved require are_wheels(blanks, exercise) and exercise.is_combination(all_exact(values))
  claim exercise.is_combination(all_exact(values))
  claim indexes_of(blanks, all_exact(values), exercise) == indexes_at(blanks, exercise, position)
  claim if 0 <= position < size(blanks, exercise) {
    position_of(blanks, all_exact(values), exercise) == position
  }

  claim every at in 0..values.size { blanks.has(at) or values[at] == (old values)[at] }

  indexes = indexes_at(blanks, exercise, position)
  for wheel, index in indexes {
    invariant exercise.is_combination(all_exact(values))
    invariant every done in 0..wheel {
      exercise.index_of(all_exact(values), blanks[done]) == indexes[done]
    }

    invariant every other in 0..values.size {
      blanks.has(other) or values[other] == (old values)[other]
    }

    at = blanks[wheel]
    values[at] = exercise.blanks[at].value(index)
  }

  prove indexes_of(blanks, all_exact(values), exercise) == indexes
}

// Moves on to the next combination.
pub fn advance(blanks: [Size], edit indexes: [Int], edit values: [Number], exercise: Exercise) {
  spec next = position_of(blanks, all_exact(old values), exercise) + 1
  proved require are_wheels(blanks, exercise) and exercise.is_combination(all_exact(values))
  proved require indexes == indexes_of(blanks, all_exact(values), exercise)
  claim exercise.is_combination(all_exact(values))
  claim indexes == indexes_of(blanks, all_exact(values), exercise)
  claim if next < size(blanks, exercise) {
    position_of(blanks, all_exact(values), exercise) == next
  }

  spec limits = bases(blanks, exercise)
  for wheel, at in reverse blanks {
    invariant exercise.is_combination(all_exact(values))
    invariant indexes == indexes_of(blanks, all_exact(values), exercise)
    invariant every left in 0..wheel { indexes[left] == (old indexes)[left] }
    invariant every done in wheel..limits.size {
      indexes[done] == 0 and (old indexes)[done] == limits[done] - 1
    }

    blank = exercise.blanks[at]
    indexes[wheel] = if indexes[wheel] + 1 == blank.size { 0 } else { indexes[wheel] + 1 }
    values[at] = blank.value(indexes[wheel])
    if indexes[wheel] != 0 {
      proof radix.carry_adds_one(old indexes, indexes, limits, wheel)
      return
    }
  }

  proof radix.full_wheels_are_last(old indexes, limits)
}
