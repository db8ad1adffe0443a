// Finds the groups whose terms could be mistaken for each other.
//
// In "{+a x} {+b x}", 3 and 0 read the same as 0 and 3. Linking a and b would change the versions'
// numbers, so their groups stay apart, and are only searched together for repeats, as a *tangle*.
import bitset { BitSet }
import ./catalog { Catalog, Part }
import ./exercise { Exercise }
import ./formula { Mentions }
import ./lets
import ./signs { Known }

// Returns the positions of each tangle's parts. No part is in two.
pub fn find(catalog: Catalog) -> List<BitSet> {
  var tangles = List<BitSet>()
  for doubted in doubts(catalog) {
    blanks = blanks_involved(catalog.exercise, doubted)
    var parts = BitSet.new()
    for at, part in catalog.parts {
      if part.group.blanks.any(blank => blanks.has(blank)) { parts.add(at) }
    }

    for other in tangles {
      if other.has_any(parts) { parts.add_all(other) }
    }

    tangles.retain(other => not other.has_any(parts))
    if not parts.is_empty() { tangles.push(parts) }
  }

  tangles
}

// A group is only gone through if its blanks' ranges leave one of its names in doubt.
fn doubts(catalog: Catalog) -> List<Mentions> {
  require catalog.exercise.has_sound_names()

  exercise = catalog.exercise
  var known = signs.of_names(exercise)
  by_ranges = exercise.wording.doubts(exercise.blanks, exercise.lets, known)
  if by_ranges.is_empty() { return [] }
  for part in catalog.parts {
    is_doubted = by_ranges.any(doubted => {
      part.group.blanks.any(at => doubted.blanks.has(at)) or part.group.lets.has_any(doubted.lets)
    })

    if is_doubted and not part.group.checks.is_empty() { find_zeros(edit known, part, exercise) }
  }

  exercise.wording.doubts(exercise.blanks, exercise.lets, known)
}

// Records which of the part's blanks and lets are 0 in some usable combination.
fn find_zeros(edit known: Known, part: Part, exercise: Exercise) {
  proved require part.group.has_blanks_of(exercise)

  (group, usable) = (part.group, part.survey.usable)
  own_lets = group.lets.list()
  for at in group.blanks { known.blanks[at].zero = false }
  for at in own_lets { known.lets[at].zero = false }

  var scope = exercise.first_scope(), indexes = group.indexes(exercise, 0)
  group.fill(edit scope.blanks, exercise, 0)
  for position in 0..usable.size {
    if not usable.rejected.has(position) {
      lets.work_out(exercise.lets, group.lets, edit scope)
      for at in group.blanks {
        if scope.blanks[at].is_zero() { known.blanks[at].zero = true }
      }

      for at in own_lets {
        if scope.lets[at] is some(value) and value.is_zero() { known.lets[at].zero = true }
      }
    }

    group.advance(edit indexes, edit scope.blanks, exercise)
  }
}

// The blanks behind the doubted names, and behind any shown let that might settle the doubt.
fn blanks_involved(exercise: Exercise, doubted: Mentions) -> Set<Size> {
  shown = exercise.wording.shown()
  var affected = copy doubted, involved = copy doubted
  for at, let in exercise.lets {
    var used = Mentions {}
    let.formula.add_mentions(edit used)
    if not affected.blanks.has_any(used.blanks) and not affected.lets.has_any(used.lets) {
      continue
    }

    affected.lets.add(at)
    if shown.lets.has(at) { involved.lets.add(at) }
  }

  exercise.add_dependencies(edit involved)
  involved.blanks
}
