// Reads the lines of an exercise's wording, and refuses one that a student could misread.
import scan { Scanner }
import ./blank { Blank }
import ./lets { Let }
import ./style { Style }
import ./term { Term }
import ./wording { Filling, Gap, Wording }

const braces = ascii_set(`{}`)

// The blanks and the lets that the wording may show.
pub data Reader { blanks: [Blank], lets: [Let] }

// Adds the rest of the input as a line. A doubled brace stands for a plain one.
pub fn Reader.add_line(self, edit wording: Wording, edit input: Scanner) {
  if not wording.is_empty() { wording.add_text("\n") }
  loop {
    wording.add_text(input.eat_until_one_of(braces))
    if input.is_at_end() { return }
    if input.eat(`{{`) {
      wording.add_text(`{`)
    } else if input.eat(`}}`) {
      wording.add_text(`}`)
    } else {
      @add_gap(edit wording, edit input)
    }
  }
}

fn Reader.add_gap(self, edit wording: Wording, edit input: Scanner) {
  start = input.offset()
  is_opened = input.eat(`{`)
  is_signed = input.eat("+")
  inside = copy input.eat_until_one_of(braces)
  if not is_opened or not input.eat(`}`) {
    fail input.error_at(start, `this brace has no partner: write {{ or }} for a plain one`)
  }

  (name, tail) = inside.cut(' ')
  if tail is some(written) and term.tail_problem(written) is some(problem) {
    fail input.error_at(start, problem)
  }

  filling = @find(name) else fail input.error_at(start, "there's no blank named {name}")

  // In "{a}{b}", 1 and 11 would read the same as 11 and 1, so a batch would seem to repeat.
  if not is_signed and wording.gaps.last() is some(previous) and runs_on(previous, wording.ending) {
    earlier = @name_of(previous.filling)
    fail input.error_at(start, "a reader couldn't tell where {earlier} ends and {name} begins")
  }

  if not is_signed and tail is none { return wording.add_gap(filling, @style_of(filling), none) }
  if term.problem_after(input.rest) is some(problem) { fail input.error(problem) }
  wording.add_gap(filling, @style_of(filling), Term.new(is_signed, tail else "", input.rest))
}

// Whether a student could take all of this text for more of the gap's value. A / after a let is
// allowed, and is left to `doubts.may_blur`.
fn runs_on(gap: Gap, text: Str) -> Bool {
  takes_slash = gap.filling is :blank(_) and gap.style is :fraction
  text.bytes.all(byte => byte.is_digit() or (takes_slash and byte == '/'))
}

fn Reader.find(self, name: Str) -> Filling? {
  @blanks.find_where(blank => blank.name == name).map(at => Filling.blank(at))
    else @lets.find_where(let => let.name == name).map(at => Filling.let(at))
}

fn Reader.name_of(self, filling: Filling) -> Text {
  match filling {
    :blank(at) => @blanks[at].name
    :let(at) => @lets[at].name
  }
}

fn Reader.style_of(self, filling: Filling) -> Style {
  match filling {
    :blank(at) => @blanks[at].style
    :let(at) => @lets[at].style()
  }
}
