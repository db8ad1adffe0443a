// What goes before the tail for -5, -1, -1/2, 0, 1, 3/2 and 11.
fn heads(term: Term, write: fn(Number) -> Text) -> Text {
  values = [-10, -2, -1, 0, 2, 3, 22].map(halves => Number.of(halves).times(number.half()))
  values.map(value => term.head(value, write) else "gone").join("|")
}

test "each kind of term has its sign, its number and its brackets" {
  (term, expected) = each(
    (Term { is_signed: true, tail: "x" }, "- 5|- |- (1/2)|gone|+ |+ (3/2)|+ 11"),
    (Term { is_signed: true, tail: "" }, "- 5|- 1|- 1/2|gone|+ 1|+ 3/2|+ 11"),
    (
      Term { is_signed: true, tail: "x", is_part_of_more: true },
      "- 5|- |- (1/2)|+ 0|+ |+ (3/2)|+ 11",
    ),
    (Term { is_signed: false, tail: "x" }, "-5|-|-(1/2)|0||(3/2)|11"),
  )
  expect heads(term, size => size.fraction_text()) == expected
}

test "a number keeps its places, unless it's worth 1 before a tail" {
  (term, expected) = each(
    (Term { is_signed: true, tail: "" }, "- 5.0|- 1.0|- 0.5|gone|+ 1.0|+ 1.5|+ 11.0"),
    (Term { is_signed: false, tail: "x" }, "-5.0|-|-0.5|0.0||1.5|11.0"),
  )
  expect heads(term, size => size.decimal_text(1) else panic("halves have one place")) == expected
}

test "brackets pair up only with their own kind, and in order" {
  for tail in ["x", "(x)(y)", "x[(n)]", "x|y"] { expect has_paired_brackets(tail) }
  for tail in ["(x", "x]", "x)(y", "(0, 1]", "([x)]"] { expect not has_paired_brackets(tail) }
}

test "a tail may hold a sum only in brackets" {
  for tail in ["x + 1", "x-y", "(x + 1) - 2", "x|y| − 1", "x^2 ± y", "x[n]+1", "x^-1-y"] {
    expect tail_problem(tail) == `a sum in a term's tail needs brackets, as in {+b (x + 1)}`
  }

  for tail in [
    "(x + 1)(x - 1)", "((x) - 1)", "x^-1", "e ^ -x", "x/-y", "ln|x - 1|", "x[n-1]", "(x + 1",
  ] {
    expect tail_problem(tail) is none
  }
}
