// A group's combinations have positions from 0, and the last blank changes fastest.
part of split

pub spec fn Group.bases(self, exercise: Exercise) -> [Int] {
  @blanks.map(at => Int(exercise.blanks.get(at)?.size else 1))
}

pub spec fn Group.size(self, exercise: Exercise) -> Int { radix.product_of(@bases(exercise)) }

pub spec fn Group.indexes_of(self, values: [Rational], exercise: Exercise) -> [Int] {
  claim radix.are_digits(result, @bases(exercise))

  @blanks.map(at => exercise.index_of(values, at))
}

pub spec fn Group.position_of(self, values: [Rational], exercise: Exercise) -> Int {
  claim 0 <= result < @size(exercise)

  radix.digits_have_a_number(@indexes_of(values, exercise), @bases(exercise))
  radix.value_of(@indexes_of(values, exercise), @bases(exercise))
}

pub spec fn Group.passes(self, values: [Rational], exercise: Exercise) -> Bool? {
  verdict(@checks, exercise.given(values))
}

// A position settles the values of the group's blanks, and so whether its checks pass.
pub proof fn Group.position_settles(self, a: [Rational], b: [Rational], exercise: Exercise) {
  require @stands_alone(exercise), exercise.is_combination(a), exercise.is_combination(b)
  require @position_of(a, exercise) == @position_of(b, exercise)
  claim every at in @blanks { a[at] == b[at] }
  claim @passes(a, exercise) == @passes(b, exercise)

  (a_indexes, b_indexes) = (@indexes_of(a, exercise), @indexes_of(b, exercise))
  radix.digits_are_unique(a_indexes, b_indexes, @bases(exercise))

  @blanks_settle_lets(a, b, exercise, exercise.lets.size)
  exercise.answer.formula.depends_only_on_mentions(exercise.given(a), exercise.before_answer(a))
  @ignores_stale_values(exercise.given(a), b, exercise)
}

proof fn Group.blanks_settle_lets(
  self,
  a: [Rational],
  b: [Rational],
  exercise: Exercise,
  count: Size,
) {
  require @stands_alone(exercise), a.size == exercise.blanks.size, b.size == a.size
  require count <= exercise.lets.size, every at in @blanks { a.get(at) == b.get(at) }
  claim lets.agree_on(@lets, count, exercise.given(a), exercise.given(b))
  decreases count

  if count > 0 {
    last = count - 1
    @blanks_settle_lets(a, b, exercise, last)
    if @has(:let(last), exercise) {
      lets.each_has_its_meaning(exercise.lets, exercise.given(a))
      lets.each_has_its_meaning(exercise.lets, exercise.given(b))
      prove every name: Name {
        if exercise.refers(:let(last), name) { @has(name, exercise) }
      }

      exercise.lets[last].formula.depends_only_on_mentions(exercise.given(a), exercise.given(b))
    }
  }
}

pub proof fn Group.ignores_other_blanks(self, a: [Rational], b: [Rational], exercise: Exercise) {
  require a.size == b.size, every at in @blanks { a.get(at) == b.get(at) }
  claim @position_of(a, exercise) == @position_of(b, exercise)
}

// It does no harm if the names that the group doesn't have are left over from another combination.
pub proof fn Group.ignores_stale_values(
  self,
  stale: Given,
  values: [Rational],
  exercise: Exercise,
) {
  fresh = exercise.given(values)

  require @stands_alone(exercise), values.size == exercise.blanks.size
  require stale.blanks.size == values.size, stale.lets.size == exercise.lets.size
  require every at in @blanks { stale.blanks.get(at) == values.get(at) }
  require lets.agree_on(@lets, exercise.lets.size, stale, fresh)

  claim if @uses_answer { exercise.answer.formula.as_fraction(stale) == fresh.answer }
  claim if stale.answer == fresh.answer or not @uses_answer {
    verdict(@checks, stale) == @passes(values, exercise)
  }

  if @has(:answer, exercise) {
    exercise.answer.formula.depends_only_on_mentions(stale, exercise.before_answer(values))
  }

  if stale.answer == fresh.answer or not @uses_answer {
    prove every check in @checks {
      check.condition.meaning(stale) == check.condition.meaning(fresh)
    } by {
      check.condition.depends_only_on_mentions(stale, fresh)
    }
  }
}

pub fn Group.sizes(self, exercise: Exercise) -> List<Int> {
  claim result == @bases(exercise)

  @blanks.map(at => Int(exercise.blanks[at].size))
}

// Returns which of its values each blank has, in the combination at this position.
pub fn Group.indexes(self, exercise: Exercise, position: Int) -> List<Int> {
  radix.digits(Integer.from_int(position), @sizes(exercise))
}

// Sets the group's blanks to the combination at this position.
pub fn Group.fill(self, edit values: [Number], exercise: Exercise, position: Int) {
  proved require @has_blanks_of(exercise) and exercise.is_combination(all_exact(values))
  claim exercise.is_combination(all_exact(values))
  claim @indexes_of(all_exact(values), exercise) == @indexes(exercise, position)
  claim if 0 <= position < @size(exercise) { @position_of(all_exact(values), exercise) == position }
  claim every at in 0..values.size { @blanks.has(at) or values[at] == (old values)[at] }

  indexes = @indexes(exercise, position)
  for wheel, index in indexes {
    invariant exercise.is_combination(all_exact(values))
    invariant every done in 0..wheel {
      exercise.index_of(all_exact(values), @blanks[done]) == indexes[done]
    }

    invariant every other in 0..values.size {
      @blanks.has(other) or values[other] == (old values)[other]
    }

    at = @blanks[wheel]
    values[at] = exercise.blanks[at].value(index)
  }

  prove @indexes_of(all_exact(values), exercise) == indexes
}

// Moves on to the next combination, as an odometer does.
pub fn Group.advance(self, edit indexes: [Int], edit values: [Number], exercise: Exercise) {
  spec next = @position_of(all_exact(old values), exercise) + 1
  proved require @has_blanks_of(exercise) and exercise.is_combination(all_exact(values))
  proved require indexes == @indexes_of(all_exact(values), exercise)
  claim exercise.is_combination(all_exact(values))
  claim indexes == @indexes_of(all_exact(values), exercise)
  claim if next < @size(exercise) { @position_of(all_exact(values), exercise) == next }

  spec bases = @bases(exercise)
  for wheel, at in reverse @blanks {
    invariant exercise.is_combination(all_exact(values))
    invariant indexes == @indexes_of(all_exact(values), exercise)
    invariant every left in 0..wheel { indexes[left] == (old indexes)[left] }
    invariant every done in wheel..bases.size {
      indexes[done] == 0 and (old indexes)[done] == bases[done] - 1
    }

    blank = exercise.blanks[at]
    indexes[wheel] = if indexes[wheel] + 1 == blank.size { 0 } else { indexes[wheel] + 1 }
    values[at] = blank.value(indexes[wheel])
    if indexes[wheel] != 0 {
      proof radix.carry_adds_one(old indexes, indexes, bases, wheel)
      return
    }
  }

  proof radix.full_wheels_are_last(old indexes, bases)
}
