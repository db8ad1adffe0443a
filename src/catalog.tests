import ./exercise_file
import ./model { Sample }

fn listed(catalog: Catalog) -> List<Text> {
  count = catalog.count().to_int() else panic("the exercise is small")
  List.filled_by(count, at => {
    version = catalog.version(Integer.from_int(at + 1))
    version.values.map(value => value.fraction_text()).join(" ")
  })
}

test "versions are numbered a group at a time, and the last changes fastest" {
  catalog = Catalog.new(exercise_file.read("""
    wording: \{a} \{b} \{c}
    blank a: 1..3
    blank b: 0..2
    blank c: 1..3
    answer: a / b
    require: a < c
    """))
  expect listed(catalog) == ["1 1 2", "1 2 2", "1 1 3", "1 2 3", "2 1 3", "2 2 3"]
  expect catalog.has(Integer.from_int(each(1, 6)))
  expect not catalog.has(Integer.from_int(each(-1, 0, 7)))
}

test "the numbers name each of the model's usable versions once, and no other" {
  for seed in 0..400 {
    sample = Sample.new(seed)
    catalog = Catalog.new(exercise_file.read(sample.file()))
    usable = sample.usable().map(values => values.map(value => value.written()).join(" "))
    expect listed(catalog).sorted() == usable.sorted()
    expect not catalog.has(Integer.from_int(0))
    expect not catalog.has(catalog.count().add_int(1))
  }
}

test "the samples include empty, partly usable and split exercises" {
  catalogs = List.filled_by(400, seed => Catalog.new(exercise_file.read(Sample.new(seed).file())))
  thinned_groups = catalogs.map(
    catalog => catalog.parts.count(part => 0 < part.survey.usable.count < part.survey.usable.size)
  )
  expect catalogs.count(catalog => catalog.count().is_zero()) >= 20
  expect thinned_groups.count(groups => groups == 1) >= 100
  expect thinned_groups.count(groups => groups > 1) >= 10
}
