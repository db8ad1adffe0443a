import ./exercise_file
import ./model { Sample }

test "each rule's cost is what the model finds by trying every combination" {
  has_many_roots = each(false, true)
  for seed in 0..400 {
    sample = if has_many_roots { Sample.with_roots(seed) } else { Sample.new(seed) }
    catalog = Catalog.new(exercise_file.read(sample.file()))
    all = sample.combinations()
    broken = all.filter_map(
      values => sample.answer_to(values).map(answer => sample.broken_rules(values, answer))
    )
    costs = of_rules(catalog)
    expect combinations(catalog).to_int() == all.size
    expect costs[0].rejected.to_int() == all.size - broken.size and costs[0].regained is none
    for rule, cost in costs[1..] {
      expect cost.rejected.to_int() == broken.count(rules => rules.has(rule))
      expect cost.regained?.to_int() == broken.count(rules => rules == [rule])
    }
  }
}

test "dropping a line brings back as many versions as its cost said" {
  for seed in 0..100 {
    text = Sample.new(seed).file()
    catalog = Catalog.new(exercise_file.read(text))
    for cost in of_rules(catalog)[1..] {
      var lines = text.lines()
      _ = lines.remove(cost.source.line - 1)
      without = Catalog.new(exercise_file.read(lines.join("\n")))
      expect cost.regained == without.count().sub(catalog.count())
    }
  }
}
