// All the usable versions of an exercise. A version is one usable combination from each group.
import big { Integer }
import ./exercise { Exercise, Source, Version }
import ./number { Number }
import ./radix
import ./split { Group }
import ./survey { Survey }

pub data Part { group: Group, survey: Survey }

pub type Catalog {
  pub readonly exercise: Exercise,
  pub readonly rules: List<Source>,
  pub readonly parts: List<Part>,
}

pub fn Catalog.new(take exercise: Exercise) -> Catalog {
  plan = split.split(exercise)
  parts = plan.groups.map(group => Part {
    group,
    survey: survey.survey(exercise, group, plan.rules.size),
  })

  Catalog { exercise, rules: plan.rules, parts }
}

fn Catalog.usable_counts(self) -> List<Int> { @parts.map(part => part.survey.usable.count) }

pub fn Catalog.count(self) -> Integer { radix.product(@usable_counts()) }

// Versions are numbered from 1 to the count.
pub fn Catalog.has(self, number: Integer) -> Bool {
  number.sign() > 0 and number.compare(@count()) <= 0
}

// Each digit of the number chooses a combination from one group.
pub fn Catalog.version(self, number: Integer) -> Version {
  require @has(number)

  var values = @exercise.smallest_values()
  for at, rank in radix.digits(number.sub_int(1), @usable_counts()) {
    @parts[at].fill(edit values, @exercise, rank)
  }

  // The whole exercise is checked again, so a bug in splitting it can't print a bad version.
  @exercise.version(values) else panic("a version that passes every group's checks is usable")
}

// Sets the group's blanks to the usable combination that has `rank` others before it.
pub fn Part.fill(self, edit values: [Number], exercise: Exercise, rank: Int) {
  @group.fill(edit values, exercise, @survey.usable.position(rank))
}
