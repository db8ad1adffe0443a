// All the usable versions of an exercise. A version is one usable combination from each group.
import big { Integer }
import ./exercise { Exercise, Version }
import ./number { Number, all_exact }
import ./odometer
import ./radix
import ./rational { Rational }
import ./split { Group, Roots }
import ./survey { Survey }
import ./survivors

pub data Part { group: Group, survey: Survey }

pub type Catalog { pub readonly exercise: Exercise, pub readonly parts: List<Part> }
  claim split.is_split_of(@parts.map(part => part.group), @exercise)
  claim every part in @parts {
    survey.are_marks_of(part.survey.usable, part.group, @exercise)
  }

// `announce` gets each group and its size before any is tried, and again after a second split.
pub fn Catalog.new<E>(
  exercise: Exercise,
  announce: fn(Group, Int) fails E = say_nothing,
) -> Catalog {
  claim if succeeds { result.exercise == exercise }

  surveyed(exercise, :assume_fractions, announce) catch survey.WrongAssumption(_) {
    surveyed(exercise, :link_blanks, announce) catch survey.WrongAssumption(_) {
      panic("nothing was assumed")
    }
  }
}

pub fn say_nothing(_group: Group, _combinations: Int) {}

fn surveyed<E>(exercise: Exercise, roots: Roots, announce: fn(Group, Int) fails E) -> Catalog {
  claim if succeeds { result.exercise == exercise }

  groups = split.split(exercise, roots)
  for group in groups { announce(group, survey.combinations(exercise, group.blanks)) }

  // A wrong assumption wastes all the work before it, so the groups that make one go first.
  early = groups.map(group => {
    is_assuming = group.checks.any(check => check.is_assumed)
    if is_assuming { some(survey.survey(exercise, group)) } else { none }
  })

  prove every at, group in groups {
    if early[at] is some(found) { survey.are_marks_of(found.usable, group, exercise) }
  }

  parts = List.filled_by(groups.size, at => Part {
    group: groups[at],
    survey: early[at] else survey.survey(exercise, groups[at]),
  })

  prove parts.map(part => part.group) == groups
  Catalog { exercise, parts }
}

fn Catalog.usable_counts(self) -> List<Int> { @parts.map(part => part.survey.usable.count) }

pub spec fn Catalog.size(self) -> Int {
  radix.product_of(@parts.map(part => part.survey.usable.count))
}

pub fn Catalog.count(self) -> Integer {
  claim result.value() == @size()

  radix.product(@usable_counts())
}

// Versions are numbered from 1 to the count.
pub fn Catalog.has(self, number: Integer) -> Bool {
  claim result == (1 <= number.value() <= @count().value())

  number.sign() > 0 and number.compare(@count()) <= 0
}

// Returns the position of the version's combination in each group. Each digit of the number is a
// rank among one group's usable combinations.
fn Catalog.positions(self, number: Integer) -> List<Int> {
  require @has(number)

  // The number can be worked out from the result, so no two numbers have the same one.
  claim @is_usable(result) and @number_of(result) == number.value()

  ranks = radix.digits(number.sub_int(1), @usable_counts())
  found = List.filled_by(@parts.size, at => @parts[at].survey.usable.position(ranks[at]))
  prove @ranks_of(found) == ranks
  found
}

// Returns what's in the blanks of the version with this number.
fn Catalog.values(self, number: Integer) -> List<Number> {
  require @has(number)
  claim @exercise.is_usable(all_exact(result))
    and @version_number(all_exact(result)) == number.value()

  positions = @positions(number)
  var values = @exercise.smallest_values()
  for at, position in positions {
    invariant @exercise.is_combination(all_exact(values))
    invariant every done in 0..at {
      @parts[done].group.position_of(all_exact(values), @exercise) == positions[done]
    }

    spec before = all_exact(values)
    odometer.fill(@parts[at].group.blanks, edit values, @exercise, position)
    prove every done in 0..at {
      @parts[done].group.position_of(all_exact(values), @exercise) == positions[done]
    } by {
      @parts[done].group.ignores_other_blanks(before, all_exact(values), @exercise)
    }
  }

  prove @positions_of(all_exact(values)) == positions
  proof marks_agree_with_the_rules(self, all_exact(values))
  values
}

pub fn Catalog.version(self, number: Integer) -> Version {
  require @has(number)

  // The number can be worked out from the blanks' values.
  claim if succeeds {
    values = all_exact(result.values)
    @exercise.is_usable(values) and @version_number(values) == number.value()
  }

  claim if succeeds { @exercise.has_right_key(result) }

  @exercise.version(@values(number))
    else panic("a version that passes every group's checks is usable")
}

spec fn Catalog.positions_of(self, values: [Rational]) -> [Int] {
  @parts.map(part => part.group.position_of(values, @exercise))
}

pub spec fn Catalog.version_number(self, values: [Rational]) -> Int {
  @number_of(@positions_of(values))
}

// No usable version is left out: each has its own number from 1 to the count. Each of those numbers
// also names one, as `Catalog.version` claims, so the count is exact.
pub proof fn each_version_has_its_own_number(catalog: Catalog, a: [Rational], b: [Rational]) {
  require catalog.exercise.is_usable(a), catalog.exercise.is_usable(b)
  claim 1 <= catalog.version_number(a) <= catalog.count().value()
  claim if catalog.version_number(a) == catalog.version_number(b) { a == b }

  marks_agree_with_the_rules(catalog, a)
  marks_agree_with_the_rules(catalog, b)
  (a_positions, b_positions) = (catalog.positions_of(a), catalog.positions_of(b))
  each_choice_has_its_own_number(catalog, a_positions, b_positions)
  if a_positions == b_positions {
    prove every at, part in catalog.parts {
      every blank in part.group.blanks { a.get(blank) == b.get(blank) }
    } by {
      part.group.position_settles(a, b, catalog.exercise)
    }
  }
}

// Versions with different numbers have different amounts in some blank.
pub proof fn versions_differ_in_a_blank(catalog: Catalog, a: [Number], b: [Number]) {
  require catalog.exercise.is_usable(all_exact(a)), catalog.exercise.is_usable(all_exact(b))
  require catalog.version_number(all_exact(a)) != catalog.version_number(all_exact(b))
  claim any at, value in a { not value.exact().is_same_amount(b[at].exact()) }

  prove every at, value in a {
    value == b[at] or not value.exact().is_same_amount(b[at].exact())
  } by {
    value.equals_by_value(b[at])
  }
}

proof fn marks_agree_with_the_rules(catalog: Catalog, values: [Rational]) {
  require catalog.exercise.is_combination(values)
  claim catalog.is_usable(catalog.positions_of(values)) == catalog.exercise.accepts(values)
}

// Whether these are the positions of one usable combination in each group.
spec fn Catalog.is_usable(self, positions: [Int]) -> Bool {
  positions.size == @parts.size and every at, part in @parts {
    0 <= positions[at] < part.survey.usable.size
      and not part.survey.usable.rejected.has(positions[at])
  }
}

spec fn Catalog.ranks_of(self, positions: [Int]) -> [Int] {
  range_list(0, min(positions.size, @parts.size))
    .map(at => @parts[at].survey.usable.rank_of(positions[at]))
}

spec fn Catalog.number_of(self, positions: [Int]) -> Int {
  radix.value_of(@ranks_of(positions), @parts.map(part => part.survey.usable.count)) + 1
}

// Each choice of usable combinations has a number from 1 to the count, and no other choice has it.
proof fn each_choice_has_its_own_number(catalog: Catalog, a: [Int], b: [Int]) {
  require catalog.is_usable(a), catalog.is_usable(b)
  claim 1 <= catalog.number_of(a) <= catalog.count().value()
  claim if catalog.number_of(a) == catalog.number_of(b) { a == b }

  counts = catalog.parts.map(part => part.survey.usable.count)
  (a_ranks, b_ranks) = (catalog.ranks_of(a), catalog.ranks_of(b))
  prove every at in 0..a.size {
    a_ranks[at] < counts[at]
      and b_ranks[at] < counts[at]
      and (a_ranks[at] != b_ranks[at] or a[at] == b[at])
  } by {
    usable = catalog.parts[at].survey.usable
    survivors.ranks_rise(usable.rejected, a[at], usable.size)
    survivors.ranks_rise(usable.rejected, b[at], usable.size)
    survivors.ranks_rise(usable.rejected, a[at], b[at])
    survivors.ranks_rise(usable.rejected, b[at], a[at])
  }

  radix.digits_have_a_number(a_ranks, counts)
  if catalog.number_of(a) == catalog.number_of(b) {
    radix.digits_are_unique(a_ranks, b_ranks, counts)
  }
}
