// All the usable versions of an exercise. A version is one usable combination from each group.
import big { Integer }
import ./exercise { Exercise, Source, Version }
import ./radix
import ./split { Group }
import ./survey { Survey }
import ./survivors

pub data Part { group: Group, survey: Survey }

pub type Catalog {
  pub readonly exercise: Exercise,
  pub readonly rules: List<Source>,
  pub readonly parts: List<Part>,
}
  claim split.is_split_of(@parts.map(part => part.group), @exercise)

pub fn Catalog.new(take exercise: Exercise) -> Catalog {
  plan = split.split(exercise)
  parts = plan.groups.map(group => Part {
    group,
    survey: survey.survey(exercise, group, plan.rules.size),
  })

  Catalog { exercise, rules: plan.rules, parts }
}

fn Catalog.usable_counts(self) -> List<Int> { @parts.map(part => part.survey.usable.count) }

pub fn Catalog.count(self) -> Integer { radix.product(@usable_counts()) }

// Versions are numbered from 1 to the count.
pub fn Catalog.has(self, number: Integer) -> Bool {
  claim result == (1 <= number.value() <= @count().value())

  number.sign() > 0 and number.compare(@count()) <= 0
}

// Returns the position of the version's combination in each group. Each digit of the number is a
// rank among one group's usable combinations.
fn Catalog.positions(self, number: Integer) -> List<Int> {
  require @has(number)

  // The number can be worked out from the result, so no two numbers have the same one.
  claim @is_usable(result) and @number_of(result) == number.value()

  ranks = radix.digits(number.sub_int(1), @usable_counts())
  found = List.filled_by(@parts.size, at => @parts[at].survey.usable.position(ranks[at]))
  prove @ranks_of(found) == ranks
  found
}

pub fn Catalog.version(self, number: Integer) -> Version {
  require @has(number)

  var values = @exercise.smallest_values()
  for at, position in @positions(number) { @parts[at].group.fill(edit values, @exercise, position) }

  // The whole exercise is checked again, so a bug in splitting it can't print a bad version.
  @exercise.version(values) else panic("a version that passes every group's checks is usable")
}

// Whether these are the positions of one usable combination in each group.
spec fn Catalog.is_usable(self, positions: [Int]) -> Bool {
  positions.size == @parts.size and every at, part in @parts {
    0 <= positions[at] < part.survey.usable.size
      and not part.survey.usable.rejected.has(positions[at])
  }
}

spec fn Catalog.ranks_of(self, positions: [Int]) -> [Int] {
  range_list(0, min(positions.size, @parts.size))
    .map(at => survivors.kept_before(@parts[at].survey.usable.rejected, positions[at]))
}

spec fn Catalog.number_of(self, positions: [Int]) -> Int {
  radix.value_of(@ranks_of(positions), @parts.map(part => part.survey.usable.count)) + 1
}

// Each choice of usable combinations has a number from 1 to the count, and no other choice has it.
pub proof fn each_version_has_its_own_number(catalog: Catalog, a: [Int], b: [Int]) {
  require catalog.is_usable(a), catalog.is_usable(b)
  claim 1 <= catalog.number_of(a) <= catalog.count().value()
  claim if catalog.number_of(a) == catalog.number_of(b) { a == b }

  counts = catalog.parts.map(part => part.survey.usable.count)
  (a_ranks, b_ranks) = (catalog.ranks_of(a), catalog.ranks_of(b))
  prove every at in 0..a.size {
    a_ranks[at] < counts[at]
      and b_ranks[at] < counts[at]
      and (a_ranks[at] != b_ranks[at] or a[at] == b[at])
  } by {
    usable = catalog.parts[at].survey.usable
    survivors.ranks_rise(usable.rejected, a[at], usable.size)
    survivors.ranks_rise(usable.rejected, b[at], usable.size)
    survivors.ranks_rise(usable.rejected, a[at], b[at])
    survivors.ranks_rise(usable.rejected, b[at], a[at])
  }

  radix.digits_have_a_number(a_ranks, counts)
  if catalog.number_of(a) == catalog.number_of(b) {
    radix.digits_are_unique(a_ranks, b_ranks, counts)
  }
}
