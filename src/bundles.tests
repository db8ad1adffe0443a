import ./helpers { catalog_of }

test "a shown let bundles its blanks if it tells more about a hidden one" {
  catalog = catalog_of("""
    wording: \{a} \{p} \{q} \{total}00/\{b}
    {["a", "b", "x", "y", "z"].map(name => "blank {name}: 1..9").join("\n")}
    let p: a + twice
    let twice: 2 * x
    let q: y * z
    let total: p + q + b
    let unseen: x + y
    answer: unseen
    """)
  exercise = catalog.exercise
  expect catalog.parts.map(part => exercise.names_of(part.group.blanks))
    == ["a", "b", "x", "y", "z"]
  expect of_clues(catalog).map(bundle => exercise.names_of(bundle.blanks(catalog)))
    == ["a, x", "y, z"]
}
