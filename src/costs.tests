import ./helpers { catalog_of }
import ./model { Sample }

test "each rule's cost is what the model finds by trying every combination" {
  has_many_roots = each(false, true)
  for seed in 0..400 {
    sample = if has_many_roots { Sample.with_roots(seed) } else { Sample.new(seed) }
    catalog = catalog_of(sample.file())
    all = sample.combinations()
    broken = all.filter_map(
      values => sample.answer_to(values).map(answer => sample.broken_rules(values, answer))
    )
    costs = of_rules(catalog)
    expect combinations(catalog).to_int() == all.size
    expect costs[0].rejected.to_int() == all.size - broken.size and costs[0].regained is none
    for rule, cost in costs[1..] {
      expect cost.rejected.to_int() == broken.count(rules => rules.has(rule))
      expect cost.regained?.to_int() == broken.count(rules => rules == [rule])
    }
  }
}

test "dropping a line brings back as many versions as its cost said" {
  for seed in 0..100 {
    text = Sample.new(seed).file()
    catalog = catalog_of(text)
    for cost in of_rules(catalog)[1..] {
      var lines = text.lines()
      _ = lines.remove(cost.source.line - 1)
      without = catalog_of(lines.join("\n"))
      expect cost.regained == without.count().sub(catalog.count())
    }
  }
}

test "with lets, each rule's cost is the model's too" {
  for seed in 0..1000 {
    sample = Sample.with_lets(seed)
    catalog = catalog_of(sample.file())
    (all, lets, costs) = (sample.combinations(), catalog.exercise.lets, of_rules(catalog))
    charged = all.filter_map(values => sample.charged_let(values))
    for at, let in lets {
      expect costs[at].source == let.source and costs[at].regained is none
      expect costs[at].rejected.to_int() == charged.count(name => name == let.name)
    }

    broken = all.filter_map(
      values => sample.answer_to(values).map(answer => sample.broken_rules(values, answer))
    )
    expect costs[lets.size].rejected.to_int() == all.size - charged.size - broken.size
    for rule, cost in costs[lets.size + 1..] {
      expect cost.rejected.to_int() == broken.count(rules => rules.has(rule))
      expect cost.regained?.to_int() == broken.count(rules => rules == [rule])
    }
  }
}
