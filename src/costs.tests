import ./helpers { catalog_of }
import ./model { Sample }

fn check_against_model(sample: Sample) {
  catalog = catalog_of(sample.file())
  (all, lets, costs) = (sample.combinations(), catalog.exercise.lets, of_rules(catalog))
  expect combinations(catalog).to_int() == all.size

  charged = all.filter_map(values => sample.charged_let(values))
  for at, let in lets {
    expect costs[at].rule == :let(at) and costs[at].source == let.source
    expect costs[at].rejected.to_int() == charged.count(name => name == let.name)
    expect costs[at].regained is none
  }

  broken = all.filter_map(
    values => sample.answer_to(values).map(answer => sample.broken_rules(values, answer))
  )
  of_answer = costs.first_where(cost => cost.rule is :answer) else panic("the answer is a rule")
  expect of_answer.rejected.to_int() == all.size - charged.size - broken.size
  expect of_answer.regained is none

  droppable = costs.filter(cost => cost.rule.can_be_dropped())
  expect costs == costs[..lets.size] + [of_answer] + droppable
  for at, cost in droppable {
    expect cost.rejected.to_int() == broken.count(rules => rules.has(at))
    expect cost.regained?.to_int() == broken.count(rules => rules == [at])
  }
}

test "each rule's cost is what the model finds by trying every combination" {
  has_many_roots = each(false, true)
  for seed in 0..400 {
    check_against_model(if has_many_roots { Sample.with_roots(seed) } else { Sample.new(seed) })
  }
}

test "with lets, each rule's cost is the model's too" {
  for seed in 0..1000 { check_against_model(Sample.with_lets(seed)) }
}

test "dropping a line brings back as many versions as its cost said" {
  for seed in 0..100 {
    text = Sample.new(seed).file()
    catalog = catalog_of(text)
    for cost in of_rules(catalog)[1..] {
      var lines = text.lines()
      _ = lines.remove(cost.source.line - 1)
      without = catalog_of(lines.join("\n"))
      expect cost.regained == without.count().sub(catalog.count())
    }
  }
}
