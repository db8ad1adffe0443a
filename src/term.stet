// A value that's printed as a textbook would print a term, such as `- 5x` for {+b x}.
import unicode
import ./neighbors { begins_exponent, without_spaces }
import ./number { Number }
import ./rational { Rational }
import ./style { Style }

// A term that isn't signed is a first term. One that's part of more than its braces hold can't be
// left out.
pub data Term { is_signed: Bool, tail: Text, is_part_of_more: Bool = false }

// `after` is the rest of the term's line, as it was written.
pub fn Term.new(is_signed: Bool, tail: Str, after: Str) -> Term {
  Term {
    is_signed,
    tail,
    is_part_of_more: not has_paired_brackets(tail) or continues_product(after),
  }
}

// Whether this text goes on with the product of a term that it follows. A word is taken for prose.
fn continues_product(text: Str) -> Bool {
  var visible = without_spaces(text)
  next = visible.next_char() else return false
  if next is '(' | '×' | '·' | '÷' | '√' { return true }
  begins_word = visible.next_char() is some(second) and unicode.is_letter(second)
  unicode.is_letter(next) and next != 'a' and not begins_word
}

fn has_paired_brackets(tail: Str) -> Bool {
  var awaited = List<Char>()
  for c in tail.chars {
    match c {
      '(' => awaited.push(')')
      '[' => awaited.push(']')
      ')' | ']' => if awaited.pop() != c { return false }
      else => {}
    }
  }

  awaited.is_empty()
}

// Says what's wrong, if a term can't be followed by this text.
pub fn problem_after(text: Str) -> Text? {
  if not continues_term(text) { return none }
  `all that belongs to a term goes inside its braces, as in {+b x^2}`
}

// Whether a reader would take the start of this text for more of a term that it follows.
fn continues_term(text: Str) -> Bool {
  var rest = text, visible = without_spaces(text)
  next = rest.next_char() else return false
  unicode.is_letter(next)
    or unicode.is_digit(next)
    or next == '('
    or (next == '{' and not rest.starts_with(`{`))
    or (visible.next_char() is some(c) and (c is '*' | '/' or begins_exponent(c)))
}

pub fn tail_problem(tail: Str) -> Text? {
  var rest = tail
  if not (rest.next_char() is some(first) and (first == '(' or unicode.is_letter(first))) {
    return `a term's tail comes after one space, and begins with a letter or (, as in {+b x}`
  }

  if is_sum(tail) { `a sum in a term's tail needs brackets, as in {+b (x + 1)}` } else { none }
}

// A | that's waiting for a partner inside the same brackets.
data Bar { depth: Int, signs_before: Int }

// Whether a number before this would multiply only a part of it, as in 5x + 1.
fn is_sum(tail: Str) -> Bool {
  var depth = 0, bare_signs = 0, bars = List<Bar>(), follows_operator = false
  for c in tail.chars {
    has_open_bar = bars.last()?.depth == depth
    match c {
      '(' | '[' => depth += 1
      ')' | ']' => {
        if has_open_bar { _ = bars.pop() }
        depth -= 1
      }
      '|' if has_open_bar => bare_signs = bars.remove(bars.size - 1).signs_before
      '|' => bars.push(Bar { depth, signs_before: bare_signs })
      else => if is_sign(c) and depth <= 0 and not follows_operator { bare_signs += 1 }
    }

    if not c.is_space() { follows_operator = c is '^' | '*' | '/' }
  }

  bare_signs > 0
}

fn is_sign(c: Char) -> Bool {
  c is '+' | '−' | '±' | '∓' or unicode.category(c) is :dash_punctuation
}

table Sign | symbol: Str | is_negative: Bool {
  implied  | ""          | false
  negative | "-"         | true
  plus     | "+ "        | false
  minus    | "- "        | true
}

// What's printed before the tail.
data Coefficient { sign: Sign, number: Number? }

// What a reader multiplies the tail by.
spec fn Coefficient.worth(self) -> Rational {
  size = @number?.exact() else rational.whole(1)
  if @sign.is_negative { size.negated() } else { size }
}

// Returns none if the whole term is left out.
fn Term.coefficient(self, value: Number) -> Coefficient? {
  claim (result is none) == (@is_signed and not @is_part_of_more and value.exact().top == 0)
  claim if result is some(printed) { printed.worth().is_same_amount(value.exact()) }

  // A sign is never followed by another, or by nothing.
  claim if result is some(printed) {
    if printed.number is some(size) { size.exact().top >= 0 } else { not @tail.is_empty() }
  }

  if @is_signed and not @is_part_of_more and value.is_zero() { return none }
  sign: Sign = match (@is_signed, value.compare(Number.of(0)) < 0) {
    (false, false) => :implied
    (false, true) => :negative
    (true, false) => :plus
    (true, true) => :minus
  }

  size = value.abs()
  Coefficient {
    sign,
    number: if size == Number.of(1) and not @tail.is_empty() { none } else { size },
  }
}

// Returns what goes before the tail, or none if the whole term is left out.
pub fn Term.head(self, value: Number, style: Style) -> Text? {
  coefficient = try @coefficient(value)
  digits = coefficient.number.map(size => style.text(size)) else ""
  has_brackets = digits.has('/') and not @tail.is_empty()
  "{coefficient.sign.symbol}{if has_brackets { "({digits})" } else { digits }}"
}
