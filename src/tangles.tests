import ./helpers { catalog_of }

// The blanks in each tangle. Any of a to f that's shown, and isn't in `lines`, is from -9 to 9.
fn tangled(wording: Str, lines: Str = "") -> List<Text> {
  var file = "wording: {wording}\nanswer: 1\n{lines}\n"
  for name in ["a", "b", "c", "d", "e", "f"] {
    is_shown = wording.contains("\{{name}") or wording.contains("\{+{name}")
    if is_shown and not lines.contains(" {name}:") { file.add("blank {name}: -9..9\n") }
  }

  catalog = catalog_of(file)
  find(catalog).map(tangle => {
    names = tangle.parts.list().map(at => catalog.exercise.names_of(catalog.parts[at].group.blanks))
    names.sorted().join(", ")
  })
}

test "terms that can be told apart aren't tangled" {
  wording = each(
    `{a x^2} {+b x} {+c} = 0`,
    `y {+a x^12} {+b x^2} {+c x^1} {+d x} {+e}`,
    `{a x²} {+b xy} {+c y²} {+d x} {+e y} {+f}`,
    `(x {+a})(x {+b})`,
    `{a x} {+b} = {c x} {+d}`,
    `y {+a (x + 1)} {+b (x - 1)}`,
    `x {+a} + {b} - {c}/{d}`,
    "x \{+a}\nwording: \{+b}",
  )
  expect tangled(wording) == []
}

test "like terms are tangled, but separate sums stay apart" {
  expect tangled(`{a x} {+b x} {+c x} {+d}`) == ["b, c"]
  expect tangled(`{a x} {+b} {+c x} {+d}`) == ["b, c, d"]
  expect tangled(`x {+a} {+b} = y {+c} {+d}`) == ["a, b", "c, d"]
  expect tangled(`x {+a} {+b} = y {+c} {+d} = z {+b} {+c}`) == ["a, b, c, d"]
}

test "signs can tell like terms apart" {
  expect tangled(`{a x} {+b} {+c x} {+d}`, "blank c: -9..-1, 1..9") == []
  expect tangled(`x {+a} {+b}`, "blank a: 1..9") == []
  expect tangled(`x {+a} {+b}`, "blank a: 0..9\nblank b: -9..0") == []
}

test "a shown let that depends on a tangled term brings its blanks in" {
  lines = "let p: a * c\nlet q: p + 1"
  expect tangled(`x {+a} {+b}, {c}, {d}, {q}`, lines) == ["a, b, c"]
  expect tangled(`x {+a} {+b}, {c}, {d}`, lines) == ["a, b"]
  expect tangled(`x {+q} {+b}, {a}, {c}, {d}`, lines) == ["a, b, c"]
}

test "terms aren't tangled if the rules keep one from being 0" {
  rule = each("require: a != 0", "require: a * c > 3", "mistake: a + 1", "let p: 1 / a")
  expect tangled(`x {+a} {+b}, {c}`, rule) == []
  expect tangled(`x {+a} {+b}, {c}`, "require: a != 1") == ["a, b"]
}

test "a let that's never 0 in a usable version isn't tangled" {
  lines = "blank r: -9..9\nlet p: 2 * r - 6\n"
  expect tangled(`x {+p} {+b}`, lines + "require: r != 3") == []
  expect tangled(`x {+p} {+b}`, lines + "require: r != 0") == ["b, r"]
}

test "a clue's blanks go together, though no rule links them" {
  lines = "blank r: -9..9\nblank s: -9..9\nblank t: 1..9\nlet q: s * t\n"
  expect tangled(`x {+p} {+b}, {q}`, lines + "let p: 2 * r + 2 * s + 1") == []
  expect tangled(`x {+p} {+b}, {q}`, lines + "let p: 2 * r + 2 * s") == ["b, r, s, t"]
}

test "terms aren't tangled if all but one can be read elsewhere" {
  expect tangled(`x {+a} {+b}, where k = {a}`) == []
  expect tangled(`x {+a} {+b} {+c}, where k = {a}`) == ["a, b, c"]
}
