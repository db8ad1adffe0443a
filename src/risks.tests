import ./helpers { catalog_of }
import ./tangles

// Each risk's cause and blanks. The let p is worked out from r and s, which are hidden.
fn risks_of(wording: Str) -> List<Text> {
  blanks = ["a", "b", "r", "s"].map(name => "blank {name}: 0..3\n").join("")
  catalog = catalog_of("wording: {wording}\n{blanks}let p: r + s\nanswer: 1")
  var found = List<Text>()
  for_each(
    catalog,
    () => tangles.find(catalog),
    risk => {
      found.push("{risk.cause.name}: {catalog.exercise.names_of(risk.bundle.blanks(catalog))}")
    },
  )

  found
}

test "clues come before tangles, and a blur takes the place of both" {
  expect risks_of(`{a} {b} {r} {s} {p}`) == []
  expect risks_of(`y {+a x} {+b x} = {p}`) == ["clues: r, s", "tangle: a, b"]
  expect risks_of(`y {+a x} {+b x} = {p}1/1{p}`) == ["blur: a, b, r, s"]
}
