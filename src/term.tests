import random { Rng }

// What goes before the tail for -5, -1, -1/2, 0, 1, 3/2 and 11.
fn heads(term: Term, style: Style) -> Text {
  values = [-10, -2, -1, 0, 2, 3, 22].map(halves => Number.of(halves).times(number.half()))
  values.map(value => term.head(value, style) else "gone").join("|")
}

test "each kind of term has its sign, its number and its brackets" {
  (term, expected) = each(
    (Term { is_signed: true, tail: "x" }, "- 5|- |- (1/2)|gone|+ |+ (3/2)|+ 11"),
    (Term { is_signed: true, tail: "" }, "- 5|- 1|- 1/2|gone|+ 1|+ 3/2|+ 11"),
    (
      Term { is_signed: true, tail: "x", is_part_of_more: true },
      "- 5|- |- (1/2)|+ 0|+ |+ (3/2)|+ 11",
    ),
    (Term { is_signed: false, tail: "x" }, "-5|-|-(1/2)|0||(3/2)|11"),
  )
  expect heads(term, :fraction) == expected
}

test "a number keeps its places, unless it's worth 1 before a tail" {
  (term, expected) = each(
    (Term { is_signed: true, tail: "" }, "- 5.0|- 1.0|- 0.5|gone|+ 1.0|+ 1.5|+ 11.0"),
    (Term { is_signed: false, tail: "x" }, "-5.0|-|-0.5|0.0||1.5|11.0"),
  )
  expect heads(term, :places(1)) == expected
}

test "brackets pair up only with their own kind, and in order" {
  for tail in ["x", "(x)(y)", "x[(n)]", "x|y"] { expect has_paired_brackets(tail) }
  for tail in ["(x", "x]", "x)(y", "(0, 1]", "([x)]"] { expect not has_paired_brackets(tail) }
}

test "a tail may hold a sum only in brackets" {
  for tail in ["x + 1", "x-y", "(x + 1) - 2", "x|y| − 1", "x^2 ± y", "x[n]+1", "x^-1-y"] {
    expect tail_problem(tail) == `a sum in a term's tail needs brackets, as in {+b (x + 1)}`
  }

  for tail in [
    "(x + 1)(x - 1)", "((x) - 1)", "x^-1", "e ^ -x", "x/-y", "ln|x - 1|", "x[n-1]", "(x + 1",
  ] {
    expect tail_problem(tail) is none
  }
}

// The usual signs, and each of Unicode's dashes.
fn all_signs() -> List<Text> {
  var signs: List<Text> = ["+", "−", "±", "∓"]
  for code in 0..0x11000 {
    if Char.of(u32(code)) is some(c) and unicode.category(c).label == "Pd" { signs.push("{c}") }
  }

  signs
}

// A few factors, with a sign between two of them if it's to be a sum. A lone bar may stand between
// factors, as in P(A|B). That's only after any pairs, so that it's plain which bar has no partner.
fn random_math(edit rng: Rng, signs: [Text], depth: Int, is_sum: Bool, has_bars: Bool) -> Text {
  count = 2 + rng.below(3)
  (sign_at, lone_bar_at) = (1 + rng.below(count - 1), rng.below(2 * count))
  var text = ""
  for at in 0..count {
    sign = signs[rng.below(signs.size)]
    if has_bars and at == lone_bar_at { text.add("|y") }
    if is_sum and at == sign_at { text.add(" {sign} ") }
    kind = if depth == 0 { rng.below(2) } else { rng.below(5) }
    is_barred = kind == 4 and has_bars and at < lone_bar_at
    if kind < 2 {
      text.add(if kind == 0 { "x" } else { "x^{sign}1" })
      continue
    }

    has_sum = rng.chance(0.5)
    inner = random_math(edit rng, signs, depth - 1, has_sum, not is_barred)
    text.add(if is_barred { "|{inner}|" } else if kind == 2 { "[{inner}]" } else { "({inner})" })
  }

  text
}

test "a tail that's built as a sum is refused, and one that's built as a product isn't" {
  (signs, is_sum) = (all_signs(), each(false, true))
  var rng = random.new(1)
  for _ in 0..3000 {
    tail = "P{random_math(edit rng, signs, 2, is_sum, has_bars: true)}"
    expect (tail, tail_problem(tail) is not none) == (tail, is_sum)
  }
}

test "a bar has no partner beyond a bracket that the tail leaves unpaired" {
  expect tail_problem(each("x|a + b)(c|", "x|a + (b|", "x|a + b)|")) is not none
  expect tail_problem(each("x)|a + b|", "x|a + b|(c|", "x)|(a + b)|")) is none
}
