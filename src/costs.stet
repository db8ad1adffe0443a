// What each rule costs. The groups are independent, so the combinations that pass a test are the
// product of those that pass it in each group.
import big { Integer }
import ./catalog { Catalog }
import ./exercise { Source }
import ./radix
import ./split
import ./survey { Survey }

pub data Cost {
  source: Source,
  rejected: Integer,
  // How many more versions there would be without this rule. The answer and the lets can't be
  // dropped.
  regained: Integer?,
}

fn product(catalog: Catalog, in_group: fn(Survey) -> Int) -> Integer {
  radix.product(catalog.parts.map(part => in_group(part.survey)))
}

// The combinations that have a value for each of the first rules.
fn with_values(survey: Survey, rules: Size) -> Int {
  survey.usable.size - survey.tally.breaking[..rules].sum()
}

pub fn combinations(catalog: Catalog) -> Integer { product(catalog, survey => survey.usable.size) }

// Returns a cost for each of the catalog's rules, in their order.
pub fn of_rules(catalog: Catalog) -> List<Cost> {
  answer_rule = split.answer_rule(catalog.exercise)
  answered = product(catalog, survey => with_values(survey, answer_rule + 1))
  List.filled_by(catalog.rules.size, rule => {
    source = catalog.rules[rule]
    if rule <= answer_rule {
      before = product(catalog, survey => with_values(survey, rule))
      after = product(catalog, survey => with_values(survey, rule + 1))
      return Cost { source, rejected: before.sub(after), regained: none }
    }

    passing =
      product(catalog, survey => with_values(survey, answer_rule + 1) - survey.tally.breaking[rule])
    without = product(catalog, survey => survey.usable.count + survey.tally.breaking_only[rule])
    Cost { source, rejected: answered.sub(passing), regained: without.sub(catalog.count()) }
  })
}
