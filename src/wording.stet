// The text of an exercise, with a {name} or a term wherever a blank or a let goes, and how it's
// printed. wording_reader.stet reads it, and doubts.stet finds where it's ambiguous.
import unicode
import ./formula { Mentions }
import ./neighbors { is_space, needs_brackets }
import ./number { Number }
import ./style { Style }
import ./term { Term }

pub type Filling = blank(Size) | let(Size)
pub data Gap { text_before: Text, filling: Filling, style: Style, term: Term? }

pub type Wording { pub readonly gaps: List<Gap>, pub readonly ending: Text }

pub fn Wording.new() -> Wording { Wording { gaps: [], ending: "" } }

pub fn Wording.add_text(edit self, text: Str) { @ending.add(text) }

pub fn Wording.add_gap(edit self, filling: Filling, style: Style, take term: Term?) {
  @gaps.push(Gap { text_before: replace(edit @ending, ""), filling, style, term })
}

pub fn Gap.tail(self) -> Str {
  if @term is some(term) { term.tail } else { "" }
}

pub fn Wording.is_empty(self) -> Bool { @gaps.is_empty() and @ending.is_empty() }

pub fn Wording.shown(self) -> Mentions { names_in(@gaps) }

pub fn names_in(gaps: [Gap]) -> Mentions {
  var shown = Mentions {}
  for gap in gaps {
    match gap.filling {
      :blank(at) => shown.blanks.add(at)
      :let(at) => shown.lets.add(at)
    }
  }

  shown
}

pub fn Wording.has_terms(self) -> Bool { @gaps.any(gap => gap.term is not none) }

// Cuts the text before the gap where the spaces at its end begin.
pub fn Gap.split_before(self) -> (Str, Str) { unicode.split_suffix_where(@text_before, is_space) }

pub fn Wording.text_after(self, gap: Size) -> Str {
  if gap + 1 < @gaps.size { @gaps[gap + 1].text_before } else { @ending }
}

pub fn Wording.filled(self, blank_values: [Number], let_values: [Number]) -> Text {
  var text = ""
  for at, gap in @gaps {
    value = match gap.filling {
      :blank(which) => blank_values[which]
      :let(which) => let_values[which]
    }

    if gap.term is none {
      plain = gap.style.text(value)
      text.add(gap.text_before)
      text.add(if needs_brackets(text, plain, @text_after(at)) { "({plain})" } else { plain })
    } else if gap.head(value) is some(head) {
      text.add("{gap.text_before}{head}{gap.tail()}")
    } else {
      text.add(gap.split_before().0)
    }
  }

  text + @ending
}

// Returns what's printed for the value, up to any tail, or none for a term that's left out.
pub fn Gap.head(self, value: Number) -> Text? {
  term = @term else return @style.text(value)
  term.head(value, @style)
}
