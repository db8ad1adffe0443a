// What each rule costs. The groups are independent, so the combinations that pass a test are the
// product of those that pass it in each group.
import big { Integer }
import ./catalog { Catalog }
import ./exercise { Rule, Source }
import ./let_costs
import ./radix
import ./survey { Survey }

pub data Cost {
  rule: Rule,
  source: Source,
  rejected: Integer,
  // How many more versions there would be without this rule, if it can be dropped.
  regained: Integer?,
}

fn product(catalog: Catalog, in_group: fn(Survey) -> Int) -> Integer {
  radix.product(catalog.parts.map(part => in_group(part.survey)))
}

pub fn combinations(catalog: Catalog) -> Integer { product(catalog, survey => survey.usable.size) }

// Returns a cost for each of `Exercise.rules`, in their order.
pub fn of_rules(catalog: Catalog) -> List<Cost> {
  by_lets = let_costs.rejected(catalog)
  answered = product(catalog, survey => survey.with_answers())
  catalog.exercise.rules().map(rule => Cost {
    rule,
    source: catalog.exercise.source(rule),
    rejected: match rule {
      :let(at) => by_lets[at]
      :answer => product(catalog, survey => survey.with_lets()).sub(answered)
      :mistake(_) | :requirement(_) => answered.sub(count_passing(catalog, rule))
    },
    regained: if rule.can_be_dropped() {
      count_without(catalog, rule).sub(catalog.count())
    } else {
      none
    },
  })
}

// How many of the combinations that have an answer obey this rule.
fn count_passing(catalog: Catalog, rule: Rule) -> Integer {
  product(catalog, survey => survey.with_answers() - survey.breaches(rule).all)
}

// How many versions there would be without this rule.
fn count_without(catalog: Catalog, rule: Rule) -> Integer {
  product(catalog, survey => survey.usable.count + survey.breaches(rule).alone)
}
