// What each rule costs. The groups are independent, so the combinations that pass a test are the
// product of those that pass it in each group.
import big { Integer }
import ./catalog { Catalog }
import ./exercise { Source }
import ./let_costs
import ./radix
import ./split
import ./survey { Survey }

pub data Cost {
  source: Source,
  rejected: Integer,
  // How many more versions there would be without this rule. A let or the answer can't be dropped.
  regained: Integer?,
}

fn product(catalog: Catalog, in_group: fn(Survey) -> Int) -> Integer {
  radix.product(catalog.parts.map(part => in_group(part.survey)))
}

fn with_answers(survey: Survey, answer_rule: Size) -> Int {
  survey.with_lets() - survey.tally.breaking[answer_rule]
}

pub fn combinations(catalog: Catalog) -> Integer { product(catalog, survey => survey.usable.size) }

// Returns a cost for each of the catalog's rules, in their order.
pub fn of_rules(catalog: Catalog) -> List<Cost> {
  answer_rule = split.answer_rule(catalog.exercise)
  by_lets = let_costs.rejected(catalog)
  answered = product(catalog, survey => with_answers(survey, answer_rule))
  List.filled_by(catalog.rules.size, rule => {
    source = catalog.rules[rule]
    if rule < answer_rule {
      return Cost { source, rejected: by_lets[rule], regained: none }
    }

    if rule == answer_rule {
      with_lets = product(catalog, survey => survey.with_lets())
      return Cost { source, rejected: with_lets.sub(answered), regained: none }
    }

    passing =
      product(catalog, survey => with_answers(survey, answer_rule) - survey.tally.breaking[rule])
    without = product(catalog, survey => survey.usable.count + survey.tally.breaking_only[rule])
    Cost { source, rejected: answered.sub(passing), regained: without.sub(catalog.count()) }
  })
}
