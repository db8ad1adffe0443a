// All the usable versions of an exercise. A version is one usable combination from each group.
import big { Integer }
import ./exercise { Exercise, Source }
import ./split { Group }
import ./survey { Survey }

pub data Part { group: Group, survey: Survey }

pub type Catalog {
  pub readonly exercise: Exercise,
  pub readonly rules: List<Source>,
  pub readonly parts: List<Part>,
}

pub fn Catalog.new(take exercise: Exercise) -> Catalog {
  plan = split.split(exercise)
  parts = plan.groups.map(group => Part {
    group,
    survey: survey.survey(exercise, group, plan.rules.size),
  })

  Catalog { exercise, rules: plan.rules, parts }
}

pub fn Catalog.count(self) -> Integer {
  var product = Integer.from_int(1)
  for part in @parts { product = product.mul_int(part.survey.usable()) }
  product
}
