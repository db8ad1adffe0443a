// The text of an exercise, with a {name} or a term wherever a blank or a let goes.
import scan { Scanner }
import unicode
import ./ambiguity { Form, Piece }
import ./blank { Blank }
import ./formula { Mentions }
import ./lets { Let }
import ./neighbors { is_space, needs_brackets }
import ./number { Number }
import ./signs { Known }
import ./style { Style }
import ./term { Term }

const braces = ascii_set(`{}`)
const digits = ascii_set("0123456789")

type Filling = blank(Size) | let(Size)
data Gap { text_before: Text, filling: Filling, style: Style, term: Term? }

pub type Wording { gaps: List<Gap>, ending: Text }

pub fn Wording.new() -> Wording { Wording { gaps: [], ending: "" } }

// Adds the rest of the input as a line. A doubled brace stands for a plain one.
pub fn Wording.read_line(edit self, edit input: Scanner, blanks: [Blank], lets: [Let]) {
  if not @is_empty() { @ending.add("\n") }
  loop {
    @ending.add(input.eat_until_one_of(braces))
    if input.is_at_end() { return }
    if input.eat(`{{`) {
      @ending.add(`{`)
    } else if input.eat(`}}`) {
      @ending.add(`}`)
    } else {
      @read_gap(edit input, blanks, lets)
    }
  }
}

fn Wording.read_gap(edit self, edit input: Scanner, blanks: [Blank], lets: [Let]) {
  start = input.offset()
  is_opened = input.eat(`{`)
  is_signed = input.eat("+")
  inside = copy input.eat_until_one_of(braces)
  if not is_opened or not input.eat(`}`) {
    fail input.error_at(start, `this brace has no partner: write {{ or }} for a plain one`)
  }

  (name, tail) = inside.cut(' ')
  if tail is some(written) and term.tail_problem(written) is some(problem) {
    fail input.error_at(start, problem)
  }

  (filling, style) =
    look_up(name, blanks, lets) else fail input.error_at(start, "there's no blank named {name}")

  // In "{a}{b}", 1 and 11 would read the same as 11 and 1, so a batch would seem to repeat.
  if not is_signed and @gaps.last() is some(previous) and previous.could_run_into(@ending) {
    earlier = match previous.filling {
      :blank(at) => blanks[at].name
      :let(at) => lets[at].name
    }

    fail input.error_at(start, "a reader couldn't tell where {earlier} ends and {name} begins")
  }

  is_term = is_signed or tail is not none
  if is_term and term.problem_after(input.rest) is some(problem) { fail input.error(problem) }
  @gaps.push(Gap {
    text_before: replace(edit @ending, ""),
    filling,
    style,
    term: if is_term { Term.new(is_signed, tail else "", input.rest) } else { none },
  })
}

fn look_up(name: Str, blanks: [Blank], lets: [Let]) -> (Filling, Style)? {
  if blanks.find_where(blank => blank.name == name) is some(at) {
    return (Filling.blank(at), blanks[at].style)
  }

  lets.find_where(let => let.name == name).map(at => (Filling.let(at), lets[at].style()))
}

// Whether a reader could take all of this text for more of the gap's value. A / after a let is
// allowed, and is left to `may_blur`.
fn Gap.could_run_into(self, text: Str) -> Bool {
  takes_slash = @filling is :blank(_) and @style is :fraction
  text.bytes.all(byte => byte.is_digit() or (takes_slash and byte == '/'))
}

fn Gap.is_signed(self) -> Bool { @term?.is_signed == true }

fn Gap.tail(self) -> Str {
  if @term is some(term) { term.tail } else { "" }
}

pub fn Wording.is_empty(self) -> Bool { @gaps.is_empty() and @ending.is_empty() }

pub fn Wording.shown(self) -> Mentions { names_in(@gaps) }

fn names_in(gaps: [Gap]) -> Mentions {
  var shown = Mentions {}
  for gap in gaps {
    match gap.filling {
      :blank(at) => shown.blanks.add(at)
      :let(at) => shown.lets.add(at)
    }
  }

  shown
}

// Whether different values might print as the same text. A plain let can be a fraction, and then a
// later / that doesn't give it brackets could be taken for its own. In "{p}1/1{q}", 1 and 21/13
// read the same as 11/12 and 3.
pub fn Wording.may_blur(self) -> Bool {
  for at in 0..@gaps.size - 1 {
    if @gaps[at].filling is :blank(_) { continue }
    if @gaps[at + 1].is_signed() { continue }
    (between, next) = (@text_after(at), @text_after(at + 1))
    if @gaps[at].style is :places(_) or between.starts_with("/") { continue }
    if not between.bytes.all(byte => byte.is_digit() or byte == '/') { continue }

    // In "{p}0/{q}", the last / is always the wording's, unless another follows.
    if not between.ends_with("/") or next.get(next.skip(0, digits)) == '/' { return true }
  }

  false
}

pub fn Wording.has_terms(self) -> Bool { @gaps.any(gap => gap.term is not none) }

// Returns the names in each stretch of the wording where different values might print the same.
pub fn Wording.doubts(self, known: Known) -> List<Mentions> {
  // Each gap has two pieces: the text that's always before it, and the rest.
  var pieces = List<Piece>()
  for at, gap in @gaps {
    pieces.push([Form { before: gap.split_before().0 }])
    pieces.push(gap.samples(known).flat_map(value => gap.forms(gap.head(value), @text_after(at))))
  }

  pieces.push([Form { before: @ending }])
  stretches = ambiguity.doubtful_stretches(pieces).map(each => (each.start / 2, each.end / 2))

  // A name that's also shown outside the stretches can be read there, and it takes two to swap.
  var outside = copy @gaps
  for (start, end) in reverse stretches { outside.remove_range(start, end) }
  legible = Set.of(outside.map(gap => gap.filling))
  stretches
    .filter(((start, end)) => @gaps[start..end].count(gap => not legible.has(gap.filling)) > 1)
    .map(((start, end)) => names_in(@gaps[start..end]))
}

// Returns a value of each kind that prints in its own way.
fn Gap.samples(self, known: Known) -> List<Number> {
  signs = match @filling {
    :blank(at) => known.blanks[at]
    :let(at) => known.lets[at]
  }

  var sizes: List<Number> = [Number.of(1), Number.of(2)], samples = List<Number>()
  if @style is :fraction { sizes.push(number.half()) }
  if signs.negative { samples.append(sizes.map(size => size.negated())) }
  if signs.zero { samples.push(Number.of(0)) }
  if signs.positive { samples.append(sizes) }
  samples
}

// Returns each way that `Wording.filled` might print this head, from the spaces before it on.
fn Gap.forms(self, head: Text?, text_after: Str) -> List<Form> {
  sample = head else return [Form {}]
  (fixed, spaces) = @split_before()
  bare = Form { before: spaces, sample, after: @tail() }
  if @term is not none { return [bare] }
  bracketed = Form { ..bare, sample: "({sample})" }
  if needs_brackets(fixed, sample, text_after) { return [bracketed] }

  // With only spaces before it, its neighbor depends on the gaps before it.
  if fixed.is_empty() { [bare, bracketed] } else { [bare] }
}

// Cuts the text before the gap where the spaces at its end begin.
fn Gap.split_before(self) -> (Str, Str) { unicode.split_suffix_where(@text_before, is_space) }

fn Wording.text_after(self, gap: Size) -> Str {
  if gap + 1 < @gaps.size { @gaps[gap + 1].text_before } else { @ending }
}

pub fn Wording.filled(self, blank_values: [Number], let_values: [Number]) -> Text {
  var text = ""
  for at, gap in @gaps {
    value = match gap.filling {
      :blank(which) => blank_values[which]
      :let(which) => let_values[which]
    }

    if gap.term is none {
      plain = gap.style.text(value)
      text.add(gap.text_before)
      text.add(if needs_brackets(text, plain, @text_after(at)) { "({plain})" } else { plain })
    } else if gap.head(value) is some(head) {
      text.add("{gap.text_before}{head}{gap.tail()}")
    } else {
      text.add(gap.split_before().0)
    }
  }

  text + @ending
}

// Returns what's printed for the value, up to any tail, or none for a term that's left out.
fn Gap.head(self, value: Number) -> Text? {
  term = @term else return @style.text(value)
  term.head(value, @style)
}
