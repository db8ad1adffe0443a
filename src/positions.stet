// What a combination's position in a group says about the group's checks.
part of split

pub spec fn Group.size(self, exercise: Exercise) -> Int { odometer.size(@blanks, exercise) }

pub spec fn Group.position_of(self, values: [Rational], exercise: Exercise) -> Int {
  odometer.position_of(@blanks, values, exercise)
}

pub spec fn Group.passes(self, values: [Rational], exercise: Exercise) -> Bool? {
  verdict(@checks, exercise.given(values))
}

// A position settles the values of the group's blanks, and so whether its checks pass.
pub proof fn Group.position_settles(self, a: [Rational], b: [Rational], exercise: Exercise) {
  require @stands_alone(exercise), exercise.is_combination(a), exercise.is_combination(b)
  require @position_of(a, exercise) == @position_of(b, exercise)
  claim every at in @blanks { a[at] == b[at] }
  claim @passes(a, exercise) == @passes(b, exercise)

  a_indexes = odometer.indexes_of(@blanks, a, exercise)
  b_indexes = odometer.indexes_of(@blanks, b, exercise)
  radix.digits_are_unique(a_indexes, b_indexes, odometer.bases(@blanks, exercise))

  @blanks_settle_lets(a, b, exercise, exercise.lets.size)
  exercise.answer.formula.depends_only_on_mentions(exercise.given(a), exercise.before_answer(a))
  @ignores_stale_values(exercise.given(a), b, exercise)
}

proof fn Group.blanks_settle_lets(
  self,
  a: [Rational],
  b: [Rational],
  exercise: Exercise,
  count: Size,
) {
  require @stands_alone(exercise), a.size == exercise.blanks.size, b.size == a.size
  require count <= exercise.lets.size, every at in @blanks { a.get(at) == b.get(at) }
  claim lets.agree_on(@lets, count, exercise.given(a), exercise.given(b))
  decreases count

  if count > 0 {
    last = count - 1
    @blanks_settle_lets(a, b, exercise, last)
    if @has(:let(last), exercise) {
      lets.each_has_its_meaning(exercise.lets, exercise.given(a))
      lets.each_has_its_meaning(exercise.lets, exercise.given(b))
      prove every name: Name {
        if exercise.refers(:let(last), name) { @has(name, exercise) }
      }

      exercise.lets[last].formula.depends_only_on_mentions(exercise.given(a), exercise.given(b))
    }
  }
}

pub proof fn Group.ignores_other_blanks(self, a: [Rational], b: [Rational], exercise: Exercise) {
  require a.size == b.size, every at in @blanks { a.get(at) == b.get(at) }
  claim @position_of(a, exercise) == @position_of(b, exercise)
}

// It does no harm if the names that the group doesn't have are left over from another combination.
pub proof fn Group.ignores_stale_values(
  self,
  stale: Given,
  values: [Rational],
  exercise: Exercise,
) {
  fresh = exercise.given(values)

  require @stands_alone(exercise), values.size == exercise.blanks.size
  require stale.blanks.size == values.size, stale.lets.size == exercise.lets.size
  require every at in @blanks { stale.blanks.get(at) == values.get(at) }
  require lets.agree_on(@lets, exercise.lets.size, stale, fresh)

  claim if @uses_answer { exercise.answer.formula.as_fraction(stale) == fresh.answer }
  claim if stale.answer == fresh.answer or not @uses_answer {
    verdict(@checks, stale) == @passes(values, exercise)
  }

  if @has(:answer, exercise) {
    exercise.answer.formula.depends_only_on_mentions(stale, exercise.before_answer(values))
  }

  if stale.answer == fresh.answer or not @uses_answer {
    prove every check in @checks {
      check.condition.meaning(stale) == check.condition.meaning(fresh)
    } by {
      check.condition.depends_only_on_mentions(stale, fresh)
    }
  }
}
