// Finds the groups whose terms could be mistaken for each other.
//
// In "{+a x} {+b x}", 3 and 0 read the same as 0 and 3. Linking a and b would change the versions'
// numbers, so their groups stay apart, and are only searched together for repeats, as a *tangle*.
import bitset { BitSet }
import ./catalog { Catalog }
import ./exercise { Exercise }
import ./formula { Mentions }
import ./signs

// Returns the positions of each tangle's parts. No part is in two.
pub fn find(catalog: Catalog) -> List<BitSet> {
  require catalog.exercise.has_sound_names()

  exercise = catalog.exercise
  var tangles = List<BitSet>()
  known = signs.of_names(exercise)
  for doubted in exercise.wording.doubts(exercise.blanks, exercise.lets, known) {
    blanks = blanks_involved(exercise, doubted)
    var parts = BitSet.new()
    for at, part in catalog.parts {
      if part.group.blanks.any(blank => blanks.has(blank)) { parts.add(at) }
    }

    for other in tangles {
      if other.has_any(parts) { parts.add_all(other) }
    }

    tangles.retain(other => not other.has_any(parts))
    if not parts.is_empty() { tangles.push(parts) }
  }

  tangles
}

// The blanks behind the doubted names, and behind any shown let that might settle the doubt.
fn blanks_involved(exercise: Exercise, doubted: Mentions) -> Set<Size> {
  shown = exercise.wording.shown()
  var affected = copy doubted, involved = copy doubted
  for at, let in exercise.lets {
    var used = Mentions {}
    let.formula.add_mentions(edit used)
    if not affected.blanks.has_any(used.blanks) and not affected.lets.has_any(used.lets) {
      continue
    }

    affected.lets.add(at)
    if shown.lets.has(at) { involved.lets.add(at) }
  }

  exercise.add_dependencies(edit involved)
  involved.blanks
}
