// Finds the groups whose terms could be mistaken for each other.
//
// In "{+a x} {+b x}", 3 and 0 read the same as 0 and 3. Linking a and b would change the versions'
// numbers, so their groups stay apart, and are only searched together for repeats, as a *tangle*.
import bitset { BitSet }
import ./bundles { Bundle, Sieve }
import ./catalog { Catalog }
import ./doubts
import ./exercise { Exercise }
import ./formula { Mentions }
import ./lets
import ./odometer
import ./signs { Known }
import ./survey

// No part is in two, and a clue's bundle is all in one or in none.
pub fn find(catalog: Catalog) -> List<Bundle> { tangles_of(catalog, doubts_under_rules(catalog)) }

// The tangles that there could be under any mistakes and conditions.
pub fn possible(catalog: Catalog) -> List<Bundle> {
  tangles_of(catalog, doubts_by_ranges(catalog.exercise))
}

fn tangles_of(catalog: Catalog, in_doubt: [Mentions]) -> List<Bundle> {
  of_clues = bundles.of_clues(catalog)
  var tangles = List<Bundle>()
  for doubted in in_doubt {
    var tangle = Bundle.of_blanks(catalog, blanks_involved(catalog.exercise, doubted))
    tangle.absorb(of_clues)
    bundles.merge(edit tangles, tangle)
  }

  tangles
}

fn doubts_by_ranges(exercise: Exercise) -> List<Mentions> {
  require exercise.has_sound_names()

  if not exercise.wording.has_terms() { return [] }
  doubts.of_terms(exercise.wording, signs.of_names(exercise))
}

// A bundle is only gone through if its blanks' ranges leave one of its names in doubt, and a clue
// or a check has it gone through anyway.
fn doubts_under_rules(catalog: Catalog) -> List<Mentions> {
  require catalog.exercise.has_sound_names()

  exercise = catalog.exercise
  by_ranges = doubts_by_ranges(exercise)
  if by_ranges.is_empty() { return [] }
  var known = signs.of_names(exercise), tried = bundles.of_clues(catalog)
  for at, part in catalog.parts {
    if part.group.checks.is_empty() { continue }
    bundles.merge(edit tried, Bundle { parts: BitSet.of([at]) })
  }

  for bundle in tried {
    (blanks, own_lets) = (bundle.blanks(catalog), bundle.all_lets(catalog))
    is_doubted = by_ranges.any(doubted => {
      blanks.any(at => doubted.blanks.has(at)) or own_lets.has_any(doubted.lets)
    })

    if is_doubted { find_zeros(edit known, catalog, bundle) }
  }

  doubts.of_terms(exercise.wording, known)
}

// Records which of the bundle's blanks and lets are 0 in some usable combination.
fn find_zeros(edit known: Known, catalog: Catalog, bundle: Bundle) {
  (exercise, blanks, wanted) = (catalog.exercise, bundle.blanks(catalog), bundle.all_lets(catalog))
  sieve = Sieve.new(catalog, bundle, blanks)
  own_lets = wanted.list()
  for at in blanks { known.blanks[at].zero = false }
  for at in own_lets { known.lets[at].zero = false }

  var scope = exercise.first_scope(), indexes = odometer.indexes_at(blanks, exercise, 0)
  odometer.fill(blanks, edit scope.blanks, exercise, 0)
  for _ in 0..survey.combinations(exercise, blanks) {
    may_have_zero = not own_lets.is_empty() or blanks.any(at => scope.blanks[at].is_zero())
    if may_have_zero and sieve.is_usable(indexes) {
      lets.work_out(exercise.lets, wanted, edit scope)
      for at in blanks {
        if scope.blanks[at].is_zero() { known.blanks[at].zero = true }
      }

      for at in own_lets {
        if scope.lets[at] is some(value) and value.is_zero() { known.lets[at].zero = true }
      }
    }

    odometer.advance(blanks, edit indexes, edit scope.blanks, exercise)
  }
}

// The blanks behind the doubted names, and behind any shown let that might settle the doubt.
fn blanks_involved(exercise: Exercise, doubted: Mentions) -> Set<Size> {
  shown = exercise.wording.shown()
  var affected = copy doubted, involved = copy doubted
  for at, let in exercise.lets {
    used = let.formula.mentioned()
    if not affected.blanks.has_any(used.blanks) and not affected.lets.has_any(used.lets) {
      continue
    }

    affected.lets.add(at)
    if shown.lets.has(at) { involved.lets.add(at) }
  }

  exercise.add_dependencies(edit involved)
  involved.blanks
}
