// A blank and the values that it can take, such as `-9..-1, 1..9` or `0.50..3 by 0.25`.
part proofs/runs

import scan { Scanner }
import ./number { Number }
import ./rational { Rational }
import ./style { Style }

const digits = ascii_set("0123456789")

pub type Count = Int where it >= 1

// Evenly spaced values. They aren't listed, so a wide range costs no memory.
type Run { first: Number, step: Number, size: Count }
  claim @step.exact().top > 0

// The runs rise and don't overlap, so no value appears twice.
pub type Blank {
  pub readonly name: Text,
  pub readonly size: Count,
  runs: List<Run>,
  // It's :fraction if any number was written as one, and otherwise the most places that any had.
  // How a value was spelled isn't kept, so 2/4 prints as 1/2, and 05 as 5.
  pub readonly style: Style,
}
  claim @size == @runs.sum(run => run.size) and are_rising(@runs)

spec fn are_rising(runs: [Run]) -> Bool {
  every at in 1..runs.size {
    runs[at - 1].exact(runs[at - 1].size - 1).is_below(runs[at].first.exact())
  }
}

spec fn Run.exact(self, index: Int) -> Rational {
  opaque
  @first.exact().plus(@step.exact().times(rational.whole(index)))
}

spec fn value_in(runs: [Run], index: Int) -> Rational {
  run = runs.first() else return rational.whole(0)
  if index < run.size { run.exact(index) } else { value_in(runs[1..], index - run.size) }
}

// The blank's values are `exact(0)` to `exact(size - 1)`.
pub spec fn Blank.exact(self, index: Int) -> Rational {
  opaque
  value_in(@runs, index)
}

// No value appears twice.
pub proof fn Blank.values_rise(self, low: Int, high: Int) {
  require 0 <= low < high < @size
  claim @exact(low).is_below(@exact(high))

  runs_rise(@runs, low, high)
}

pub spec fn Blank.has(self, value: Rational) -> Bool {
  any index in 0..@size { @exact(index) == value }
}

pub spec fn Blank.index_of(self, value: Rational) -> Int {
  opaque

  claim 0 <= result < @size and (@exact(result) == value) == @has(value)

  range_list(0, @size).find_where(index => @exact(index) == value) else 0
}

fn Run.value(self, index: Int) -> Number {
  claim result.exact() == @exact(index)

  @first.plus(@step.times(Number.of(index)))
}

// Returns the value at this position, counting from 0 for the smallest.
pub fn Blank.value(self, index: Int) -> Number {
  require 0 <= index < @size
  claim result.exact() == @exact(index)
  claim @index_of(result.exact()) == index by {
    found = @index_of(result.exact())
    if found != index { @values_rise(min(found, index), max(found, index)) }
  }

  var rest = index
  for at, run in @runs {
    invariant value_in(@runs[at..], rest) == value_in(@runs, index)

    if rest < run.size { return run.value(rest) }
    rest -= run.size
  }

  panic("a blank's size is the sum of its runs' sizes")
}

// The same blank with just `size` of its values, from the one at `first`.
pub fn Blank.narrowed(self, first: Int, size: Count) -> Blank {
  require 0 <= first <= @size - size

  if size == @size { return self }
  runs = List.filled_by(size, at => Run { first: @value(first + at), step: Number.of(1), size: 1 })
  prove every at in 1..size { runs[at - 1].exact(0).is_below(runs[at].first.exact()) } by {
    @values_rise(first + at - 1, first + at)
    run_starts_at_first(runs[at - 1])
  }

  Blank { name: @name, size, runs, style: @style }
}

pub fn Blank.text(self, value: Number) -> Text { @style.text(value) }

pub fn read(edit input: Scanner, name: Str) -> Blank {
  start = input.offset()
  var style = Style.places(0)
  var runs: List<Run> = [read_run(edit input, edit style)]
  while input.eat_token(",") {
    // Otherwise 1..1,000 would quietly mean the values 1 and 0.
    if input.rest.skip(0, digits) == 3 {
      fail input.error("write 1000 with no comma, and put a space after a comma between values")
    }

    runs.push(read_run(edit input, edit style))
  }

  runs.sort_with((a, b) => a.first.compare(b.first) < 0)

  var size = runs[0].size
  for at in 1..runs.size {
    invariant size == runs[..at].sum(run => run.size) and are_rising(runs[..at])

    (earlier, run) = (runs[at - 1], runs[at])
    if earlier.value(earlier.size - 1).compare(run.first) >= 0 {
      fail input.error_at(start, "the values of {name} repeat or overlap")
    }

    size = size.checked_add(run.size) else fail too_many_values(input)
  }

  Blank { name, size, runs, style }
}

fn too_many_values(input: Scanner) -> scan.ParseError {
  input.error("a blank must have fewer than 2^63 values")
}

fn read_run(edit input: Scanner, edit style: Style) -> Run {
  first = read_value(edit input, edit style)
  var step = Number.of(1)
  if not input.eat_token("..") { return Run { first, step, size: 1 } }

  last = read_value(edit input, edit style)
  if last.compare(first) < 0 { fail input.error("a range must go from low to high") }
  if input.eat_token("by") {
    step = read_value(edit input, edit style)
  } else if not first.is_whole() or not last.is_whole() {
    fail input.error("a range whose ends aren't whole needs a step, as in 0.1..0.9 by 0.1")
  }

  if step.compare(Number.of(0)) <= 0 { fail input.error("a step must be more than 0") }
  steps = last.minus(first).divided_by(step) else panic("the step isn't zero")
  size = steps.rounded(:floor).plus(Number.of(1)).to_int() else fail too_many_values(input)
  Run { first, step, size }
}

// Reads a value such as 3, -0.25 or 2/3, and widens `style` so that it can show it.
fn read_value(edit input: Scanner, edit style: Style) -> Number {
  is_negative = input.eat_token("-")
  var value = read_decimal(edit input, edit style)
  if input.eat_token("/") {
    bottom = read_decimal(edit input, edit style)
    value = value.divided_by(bottom) else fail input.error("this value divides by zero")
    style = :fraction
  }

  if is_negative { value.negated() } else { value }
}

fn read_decimal(edit input: Scanner, edit style: Style) -> Number {
  _ = input.skip_to_token()
  start = input.offset()
  input.skip_while(digits)
  if not input.rest.starts_with("..") and input.eat(".") {
    places = input.eat_while(digits).size
    if style is :places(so_far) { style = :places(max(so_far, places)) }
  }

  number.parse(input.text_since(start))
    else fail input.error_at(start, "expected a number, such as 12, 0.5 or 2/3")
}
