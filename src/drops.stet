// Finds the mistakes and conditions without which two versions would read the same.
//
// A line is tried by loading the exercise without it. Only some groups are *at stake*, so the other
// groups' blanks are held to one usable combination.
import ./bundles { Bundle }
import ./catalog { Catalog }
import ./costs { Cost }
import ./exercise { Exercise }
import ./repeats
import ./tangles

// The numbers of the lines.
pub data Drops { needed: Set<Int> = Set() }

// `costs` has one for each of the catalog's rules, in their order.
pub fn find(catalog: Catalog, costs: [Cost]) -> Drops {
  var drops = Drops {}
  for trial in trials(catalog, costs) {
    repeats.check(Catalog.new(trial.exercise(catalog))) catch repeats.Repeat(_) {
      drops.needed.add(trial.line)
    }
  }

  drops
}

data Trial { line: Int, stake: Bundle }

// Leaves out the lines that have nothing at stake.
fn trials(catalog: Catalog, costs: [Cost]) -> List<Trial> {
  of_terms = tangles.possible(catalog)
  var at_risk = bundles.of_clues(catalog)
  for tangle in of_terms { bundles.merge(edit at_risk, tangle) }
  if catalog.exercise.wording.may_blur(catalog.exercise.lets) { at_risk = [Bundle.of_all(catalog)] }

  var found = List<Trial>()
  for rule, cost in costs {
    regained = cost.regained else continue
    if regained.is_zero() and not may_untangle(catalog, rule, of_terms) { continue }

    // With no usable version, nothing has been searched yet.
    changed = if catalog.count().is_zero() {
      Bundle.of_all(catalog)
    } else {
      parts_with(catalog, rule)
    }

    var stake = Bundle {}
    for bundle in at_risk {
      if bundle.meets(changed) { stake.parts.add_all(bundle.parts) }
    }

    if not stake.parts.is_empty() { found.push(Trial { line: cost.source.line, stake }) }
  }

  found
}

// Dropping a rule that brings nothing back makes no repeat. But the rule may be what shows that a
// term's let is never 0, and without it the file could be refused as too large to search.
fn may_untangle(catalog: Catalog, rule: Size, of_terms: [Bundle]) -> Bool {
  changed = parts_with(catalog, rule)
  of_terms.any(tangle => tangle.meets(changed))
    and not changed.joined(catalog).lets.is_empty()
    and not catalog.count().is_zero()
}

fn parts_with(catalog: Catalog, rule: Size) -> Bundle {
  var bundle = Bundle {}
  for at, part in catalog.parts {
    if part.group.checks.any(check => check.rule == rule) { bundle.parts.add(at) }
  }

  bundle
}

fn Trial.exercise(self, catalog: Catalog) -> Exercise {
  var exercise = copy catalog.exercise
  exercise.mistakes.retain(mistake => mistake.source.line != @line)
  exercise.requirements.retain(requirement => requirement.source.line != @line)
  for at, part in catalog.parts {
    if @stake.parts.has(at) or part.survey.usable.count == 0 { continue }
    for wheel, index in part.group.indexes(catalog.exercise, part.survey.usable.position(0)) {
      edit blank = exercise.blanks[part.group.blanks[wheel]]
      blank = blank.narrowed(index, 1)
    }
  }

  exercise
}
