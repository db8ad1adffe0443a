// Where two versions that read the same can come from. The search for repeats and the report's
// trials both go by this.
//
// Two questions are the same exactly when their shown blanks and their clues are, unless terms
// could be mistaken for each other, or values could blur into the text between them.
import ./bundles { Bundle }
import ./catalog { Catalog }
import ./doubts

pub type Cause =
  | blur    // Different values might print as the same text.
  | clues   // Hidden blanks might differ while the lets that are shown don't.
  | tangle  // Terms might swap their values.

pub data Risk { cause: Cause, bundle: Bundle }

// If there's a repeat, then there's one whose versions differ only within one of these bundles.
// Finding the tangles can mean going through the clues' bundles, so it waits until those have been
// visited.
pub fn for_each<E>(
  catalog: Catalog,
  find_tangles: fn() -> List<Bundle> fails E,
  visit: fn(Risk) fails E,
) {
  if doubts.may_blur(catalog.exercise.wording) {
    return visit(Risk { cause: :blur, bundle: Bundle.of_all(catalog) })
  }

  for bundle in bundles.of_clues(catalog) { visit(Risk { cause: :clues, bundle }) }
  for bundle in find_tangles() { visit(Risk { cause: :tangle, bundle }) }
}
