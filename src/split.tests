import ./exercise_file

// Returns each group's blanks, as in "ab c d".
fn groups_of(lines: Str) -> Text {
  blanks = ["a", "b", "c", "d"].map(name => "blank {name}: 1..9\nwording: \{{name}}\n").join("")
  exercise = exercise_file.read(blanks + lines)
  names = split(exercise, :link_blanks)
    .map(group => group.blanks.map(at => exercise.blanks[at].name).join(""))
  names.filter(name => not name.is_empty()).join(" ")
}

test "an answer links only the blanks that could leave it without a value" {
  expect groups_of("answer: a/b + (c + d)^2") == "a b c d"
  expect groups_of("answer: -(a / (b - d)) + c") == "a bd c"
  expect groups_of("answer: mod(a, b - c)") == "a bc d"
  expect groups_of("answer: sqrt(a + b) + c^d") == "ab cd"
}

test "a root links a factor only if that could be 0, and another root only under a rounding" {
  expect groups_of("answer: sqrt(a) * (b - 5) + c / sqrt(d)") == "ab c d"
  expect groups_of("answer: (a - b) / sqrt(c) * d") == "abc d"
  expect groups_of("answer: -(a + 2 * b^2) * sqrt(c) * sqrt(d)") == "a b c d"
  expect groups_of("answer: round(sqrt(a) * (b - 5)) * (c - d)") == "a b c d"
  expect groups_of("answer: round(sqrt(a) + sqrt(c) + b) + sqrt(d)") == "ac b d"
}

test "conditions link blanks, but not across an `and`" {
  expect groups_of("answer: a\nrequire: a < c and b < d") == "ac bd"
  expect groups_of("answer: a\nrequire: a < 5 < b") == "a b c d"
  expect groups_of("answer: a\nrequire: a < 5 or d < 5") == "ad b c"
  expect groups_of("answer: a\nrequire: not (a < 5 and d < 5)") == "ad b c"
  expect groups_of("answer: a\nrequire: c < d\nrequire: a < b\nrequire: b < d") == "abcd"
}

test "a mistake, or a condition on the answer, is linked to the answer's blanks" {
  expect groups_of("answer: a + b\nmistake: d") == "abd c"
  expect groups_of("answer: a + c\nrequire: whole(answer)") == "ac b d"
}

test "a let links only the blanks that could make it fail" {
  expect groups_of("let p: a + b\nlet q: p * c / d\nanswer: p + q\nwording: \{q}") == "a b c d"
  expect groups_of("let p: a - b\nlet q: c / p\nanswer: d") == "ab c d"
  expect groups_of("let p to 2 places: a / d\nanswer: 1") == "ad b c"
  expect groups_of("let p: a + b\nanswer: p * sqrt(c)") == "a b c d"
  expect groups_of("let p: a - b\nanswer: p * sqrt(c)") == "abc d"
}

test "to mention a let is to mention the blanks behind it" {
  expect groups_of("let p: a + q\nlet q: d\nanswer: 1\nrequire: p > 3") == "ad b c"
  expect groups_of("let p: a + b\nanswer: p\nmistake: d") == "abd c"
}
