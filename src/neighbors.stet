// What stands beside a printed value, and whether it calls for brackets.
import unicode

// Whether a value would be misread between these two texts, as in -3^2 or 8^2/3.
pub fn needs_brackets(before: Str, value: Str, after: Str) -> Bool {
  if not value.has('/') and not value.starts_with("-") { return false }
  var left = without_spaces(before), right = without_spaces(after)
  (previous, next) = (left.next_back(), right.next_char())
  is_raised = next is some(c) and begins_exponent(c)
  is_raised or (value.has('/') and (next is some('/') or previous is some('^' | '√' | '/')))
}

pub fn begins_exponent(c: Char) -> Bool { c is '^' | '⁻' | '⁰' | '¹' | '²' | '³' | '⁴'..='⁹' }

pub fn without_spaces(text: Str) -> Str { unicode.trim_where(text, is_space) }

// A line break isn't one, since nothing on another line is a neighbor.
pub fn is_space(c: Char) -> Bool { c.is_space() and c != '\n' }
