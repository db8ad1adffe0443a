// What each rule costs. The groups are independent, so the combinations that pass a test are the
// product of those that pass it in each group.
import big { Integer }
import ./catalog { Catalog }
import ./exercise { Source }
import ./radix
import ./split { answer_rule }
import ./survey { Survey }

pub data Cost {
  source: Source,
  rejected: Integer,
  // How many more versions there would be without this rule. The answer can't be dropped.
  regained: Integer?,
}

fn product(catalog: Catalog, in_group: fn(Survey) -> Int) -> Integer {
  radix.product(catalog.parts.map(part => in_group(part.survey)))
}

fn with_answers(survey: Survey) -> Int { survey.usable.size - survey.tally.breaking[answer_rule] }

pub fn combinations(catalog: Catalog) -> Integer { product(catalog, survey => survey.usable.size) }

// Returns a cost for each of the catalog's rules, in their order.
pub fn of_rules(catalog: Catalog) -> List<Cost> {
  answered = product(catalog, with_answers)
  List.filled_by(catalog.rules.size, rule => {
    source = catalog.rules[rule]
    if rule == answer_rule {
      return Cost { source, rejected: combinations(catalog).sub(answered), regained: none }
    }

    passing = product(catalog, survey => with_answers(survey) - survey.tally.breaking[rule])
    without = product(catalog, survey => survey.usable.count + survey.tally.breaking_only[rule])
    Cost { source, rejected: answered.sub(passing), regained: without.sub(catalog.count()) }
  })
}
