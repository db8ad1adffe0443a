// Reads formulas and conditions. From loosest to tightest, the operators are `or`, `and`, `not`,
// the comparisons, + and -, * and /, a leading minus, and ^.
import scan { Scanner }
import ./formula { Binary, Comparison, Condition, Formula, Unary }
import ./number { Number }

const name_bytes = ascii_set_where(c => c is 'a'..='z' | 'A'..='Z' | '0'..='9' | '_')
const number_bytes = ascii_set("0123456789.")

// The kind of line that a formula is in, which settles whether it may use `answer`.
pub type Site = let | answer | mistake_or_condition

// The names that a formula may use.
pub data Names { blanks: Map<Text, Size>, lets: Map<Text, Size> = Map(), site: Site }

// A bracket may hold either kind, so the kind is checked where it's used.
type Parsed = formula(Formula) | condition(Condition)

// Returns an empty text if no name comes next.
pub fn read_name(edit input: Scanner) -> Text { input.eat_word(name_bytes) }

// A blank that had a function's name would hide the function.
pub fn is_reserved(name: Str) -> Bool {
  name is "answer" | "and" | "or" | "not"
    or call(name, [:answer]) is not none
    or call(name, [:answer, :answer]) is not none
}

pub fn read_formula(edit input: Scanner, names: Names) -> Formula {
  parsed = read_or(edit input, names)
  parsed.into_formula(input)
}

pub fn read_condition(edit input: Scanner, names: Names) -> Condition {
  parsed = read_or(edit input, names)
  parsed.into_condition(input)
}

fn Parsed.into_formula(take self, input: Scanner) -> Formula {
  :formula(inner) =
    take self else fail input.error("expected a number before here, not a condition")
  inner
}

fn Parsed.into_condition(take self, input: Scanner) -> Condition {
  :condition(inner) =
    take self else fail input.error("expected a condition before here, such as x > 0 or whole(x)")

  inner
}

fn read_or(edit input: Scanner, names: Names) -> Parsed {
  var parsed = read_and(edit input, names)
  while input.eat_keyword("or", name_bytes) {
    left = parsed.into_condition(input)
    right = read_and(edit input, names)
    parsed = :condition(:either(left, right.into_condition(input)))
  }

  parsed
}

fn read_and(edit input: Scanner, names: Names) -> Parsed {
  var parsed = read_not(edit input, names)
  while input.eat_keyword("and", name_bytes) {
    left = parsed.into_condition(input)
    right = read_not(edit input, names)
    parsed = :condition(:both(left, right.into_condition(input)))
  }

  parsed
}

fn read_not(edit input: Scanner, names: Names) -> Parsed {
  max_depth 500

  if not input.eat_keyword("not", name_bytes) { return read_comparisons(edit input, names) }
  inner = read_not(edit input, names)
  :condition(:opposite(inner.into_condition(input)))
}

// `a < b < c` means `a < b and b < c`. `a != b != c` is refused, since it would let a equal c.
fn read_comparisons(edit input: Scanner, names: Names) -> Parsed {
  first = read_sum(edit input, names)
  comparison = eat_comparison(edit input) else return first
  left = first.into_formula(input)
  var last = read_operand(edit input, names)
  var chain = Condition.compare(comparison, left, last)
  var has_unequal = comparison is :unequal
  while eat_comparison(edit input) is some(next) {
    if next is :unequal {
      if has_unequal {
        fail input.error_at(
          input.offset() - "!=".size,
          "a chain may have only one !=, so compare each pair and join them with `and`, as in a != b and a != c and b != c",
        )
      }

      has_unequal = true
    }

    right = read_operand(edit input, names)
    chain = :both(chain, :compare(next, last, right))
    last = right
  }

  :condition(chain)
}

fn read_operand(edit input: Scanner, names: Names) -> Formula {
  parsed = read_sum(edit input, names)
  parsed.into_formula(input)
}

fn eat_comparison(edit input: Scanner) -> Comparison? {
  if input.eat_token("==") or input.eat_token("=") { return :equal }
  if input.eat_token("!=") { return :unequal }
  if input.eat_token("<=") { return :at_most }
  if input.eat_token(">=") { return :at_least }
  if input.eat_token("<") { return :less }
  if input.eat_token(">") { return :greater }
  none
}

fn joined(operation: Binary, take left: Parsed, take right: Parsed, input: Scanner) -> Parsed {
  :formula(:binary(operation, left.into_formula(input), right.into_formula(input)))
}

fn read_sum(edit input: Scanner, names: Names) -> Parsed {
  var parsed = read_product(edit input, names)
  loop {
    operation: Binary = if input.eat_token("+") {
      :add
    } else if input.eat_token("-") {
      :subtract
    } else {
      return parsed
    }

    right = read_product(edit input, names)
    parsed = joined(operation, parsed, right, input)
  }
}

fn read_product(edit input: Scanner, names: Names) -> Parsed {
  var parsed = read_power(edit input, names)
  loop {
    operation: Binary = if input.eat_token("*") {
      :multiply
    } else if input.eat_token("/") {
      :divide
    } else {
      return parsed
    }

    right = read_power(edit input, names)
    parsed = joined(operation, parsed, right, input)
  }
}

// As in print, -2^2 is -4, and 2^3^2 is 2^9.
fn read_power(edit input: Scanner, names: Names) -> Parsed {
  max_depth 500

  if input.eat_token("-") {
    inner = read_power(edit input, names)
    return :formula(:unary(:negate, inner.into_formula(input)))
  }

  base = read_atom(edit input, names)
  if not input.eat_token("^") { return base }
  exponent = read_power(edit input, names)
  joined(:power, base, exponent, input)
}

fn read_atom(edit input: Scanner, names: Names) -> Parsed {
  if input.eat_token("(") {
    inner = read_or(edit input, names)
    input.expect_token(")")
    return inner
  }

  start = input.offset()
  if input.peek_byte() is some('0'..='9' | '.') {
    return :formula(:constant(read_number(edit input)))
  }

  name = read_name(edit input)
  if name.is_empty() { fail input.error("expected a number, a blank or a bracket") }
  if names.blanks.get(name) is some(at) { return :formula(:blank(at)) }
  if names.lets.get(name) is some(at) { return :formula(:let(at)) }
  if name == "answer" {
    match names.site {
      :let => fail input.error_at(start, "a let can't refer to the answer")
      :answer => fail input.error_at(start, "the answer can't refer to itself")
      :mistake_or_condition => return :formula(:answer)
    }
  }

  if not input.eat_token("(") { fail input.error_at(start, "there's no blank named {name}") }
  var arguments: List<Formula> = [read_formula(edit input, names)]
  while input.eat_token(",") { arguments.push(read_formula(edit input, names)) }
  input.expect_token(")")
  call(name, arguments) else fail input.error_at(
    start,
    "there's no function {name} of {arguments.size.with_noun("number", "numbers")}",
  )
}

fn read_number(edit input: Scanner) -> Number {
  _ = input.skip_to_token()
  start = input.offset()
  number.parse(input.eat_while(number_bytes))
    else fail input.error_at(start, "expected a number, such as 12 or 0.5")
}

fn call(name: Str, arguments: [Formula]) -> Parsed? {
  match (name, arguments) {
    ("whole", [x]) => :condition(:whole(x))
    ("sqrt", [x]) => :formula(:binary(:power, x, :constant(number.half())))
    ("abs" | "floor" | "ceil" | "round", [x]) => :formula(:unary(try Unary.from_name(name), x))
    ("mod" | "gcd" | "lcm" | "min" | "max", [x, y]) =>
      :formula(:binary(try Binary.from_name(name), x, y))
    else => none
  }
}
