// Finds where a wording could print different values as the same text.
import ./ambiguity { Form, Piece }
import ./formula { Mentions }
import ./neighbors { needs_brackets }
import ./number { Number }
import ./signs { Known }
import ./wording { Gap, Wording, names_in }

const digits = ascii_set("0123456789")

// Whether different values might print as the same text. A plain let can be a fraction, and then a
// later / that doesn't give it brackets could be taken for its own. In "{p}1/1{q}", 1 and 21/13
// read the same as 11/12 and 3.
pub fn may_blur(wording: Wording) -> Bool {
  for at in 0..wording.gaps.size - 1 {
    if wording.gaps[at].filling is :blank(_) { continue }
    if wording.gaps[at + 1].term?.is_signed == true { continue }
    (between, next) = (wording.text_after(at), wording.text_after(at + 1))
    if wording.gaps[at].style is :places(_) or between.starts_with("/") { continue }
    if not between.bytes.all(byte => byte.is_digit() or byte == '/') { continue }

    // In "{p}0/{q}", the last / is always the wording's, unless another follows.
    if not between.ends_with("/") or next.get(next.skip(0, digits)) == '/' { return true }
  }

  false
}

// Returns the names in each stretch of the wording where different values might print the same.
pub fn of_terms(wording: Wording, known: Known) -> List<Mentions> {
  // Each gap has two pieces: the text that's always before it, and the rest.
  var pieces = List<Piece>()
  for at, gap in wording.gaps {
    pieces.push([Form { before: gap.split_before().0 }])
    pieces.push(
      samples_for(gap, known).flat_map(value => forms_of(gap, value, wording.text_after(at)))
    )
  }

  pieces.push([Form { before: wording.ending }])
  stretches = ambiguity.doubtful_stretches(pieces).map(each => (each.start / 2, each.end / 2))

  // A name that's also shown outside the stretches can be read there, and it takes two to swap.
  var outside = copy wording.gaps
  for (start, end) in reverse stretches { outside.remove_range(start, end) }
  legible = Set.of(outside.map(gap => gap.filling))
  stretches
    .filter(
      ((start, end)) => wording.gaps[start..end].count(gap => not legible.has(gap.filling)) > 1
    )
    .map(((start, end)) => names_in(wording.gaps[start..end]))
}

// Returns a value of each kind that prints in its own way.
fn samples_for(gap: Gap, known: Known) -> List<Number> {
  signs = match gap.filling {
    :blank(at) => known.blanks[at]
    :let(at) => known.lets[at]
  }

  var sizes: List<Number> = [Number.of(1), Number.of(2)], samples = List<Number>()
  if gap.style is :fraction { sizes.push(number.half()) }
  if signs.negative { samples.append(sizes.map(size => size.negated())) }
  if signs.zero { samples.push(Number.of(0)) }
  if signs.positive { samples.append(sizes) }
  samples
}

// Returns each way that `Wording.filled` might print this value, from the spaces before it on.
fn forms_of(gap: Gap, value: Number, text_after: Str) -> List<Form> {
  sample = gap.head(value) else return [Form {}]
  (fixed, spaces) = gap.split_before()
  bare = Form { before: spaces, sample, after: gap.tail() }
  if gap.term is not none { return [bare] }
  bracketed = Form { ..bare, sample: "({sample})" }
  if needs_brackets(fixed, sample, text_after) { return [bracketed] }

  // With only spaces before it, its neighbor depends on the gaps before it.
  if fixed.is_empty() { [bare, bracketed] } else { [bare] }
}
