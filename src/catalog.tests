import ./exercise_file

fn listed(catalog: Catalog) -> List<List<Int>> {
  count = catalog.count().to_int() else panic("the exercise is small")
  List.filled_by(count, at => {
    version = catalog.version(Integer.from_int(at + 1)) else panic("the number is in range")
    version.values.map(value => value.to_int() else panic("the blanks are whole"))
  })
}

test "versions are numbered a group at a time, and the last changes fastest" {
  catalog = Catalog.new(exercise_file.read("""
    wording: \{a} \{b} \{c}
    blank a: 1..3
    blank b: 0..2
    blank c: 1..3
    answer: a / b
    require: a < c
    """))
  expect listed(catalog) == [[1, 1, 2], [1, 2, 2], [1, 1, 3], [1, 2, 3], [2, 1, 3], [2, 2, 3]]
  expect catalog.version(Integer.from_int(each(-1, 0, 7))) is none
}
