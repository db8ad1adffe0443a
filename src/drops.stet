// Finds the mistakes and conditions without which two versions would read the same.
//
// A line is tried by loading the exercise without it. Only some groups are *at stake*, so the other
// groups' blanks are held to one usable combination.
import big { Integer }
import ./blank { Count }
import ./bundles { Bundle }
import ./catalog { Catalog }
import ./costs { Cost }
import ./exercise { Exercise, Rule }
import ./lengths
import ./number { PowerTooLarge }
import ./odometer
import ./radix
import ./repeats
import ./risks
import ./survey
import ./tangles
import ./window { Window }

// The numbers of the lines. Those that weren't checked are in rising order.
pub data Drops { needed: Set<Int> = Set(), unchecked: List<Int> = [] }

// All the trials together go through at most `combinations`, which takes about a second. If the
// formulas are longer than `formula_length`, each takes longer, so it's fewer in proportion.
pub data Effort {
  combinations: Int = 5_000_000,
  formula_length: Count = 200,
  combinations_near_zero: Count = 1000,
}

// Loading an exercise takes about as long as this many combinations, however few it has.
const cost_of_loading = 100

pub fn find(catalog: Catalog, costs: [Cost], effort: Effort = Effort {}) -> Drops {
  var drops = Drops {}, pending = trials(catalog, costs)
  if pending.is_empty() { return drops }

  // The smallest go first, and then those that the advice is likeliest to name.
  pending.sort_with((a, b) => a.regained.compare(b.regained) > 0)
  pending.sort_with((a, b) => a.size.compare(b.size) < 0)
  length = max(lengths.of_formulas(catalog.exercise), effort.formula_length)
  var budget = Budget { left: effort.combinations * effort.formula_length / length }

  // A line that's needed nearly always shows it among the values nearest to 0, so every line gets
  // that cheap look before any is tried in full.
  var unsettled = List<Trial>()
  for trial in pending {
    match trial.run_near_zero(catalog, effort.combinations_near_zero, edit budget) {
      :repeat => drops.needed.add(trial.line)
      :no_repeat => {}
      :unsettled => unsettled.push(trial)
    }
  }

  for trial in unsettled {
    match trial.run_in_full(catalog, edit budget) {
      :repeat => drops.needed.add(trial.line)
      :no_repeat => {}
      :unsettled => drops.unchecked.push(trial.line)
    }
  }

  drops.unchecked.sort()
  drops
}

type Budget { left: Int }
type OverBudget {}

fn Budget.spend(edit self, combinations: Int) {
  if combinations > @left { fail OverBudget {} }
  @left -= combinations
}

// `size` is how many combinations the groups at stake have together.
data Trial { line: Int, regained: Integer, stake: Bundle, size: Integer }

// Leaves out the lines that have nothing at stake.
fn trials(catalog: Catalog, costs: [Cost]) -> List<Trial> {
  of_terms = tangles.possible(catalog)
  var at_risk = List<Bundle>()
  risks.for_each(catalog, () => of_terms, risk => bundles.merge(edit at_risk, risk.bundle))

  var found = List<Trial>()
  for cost in costs {
    regained = cost.regained else continue
    if regained.is_zero() and not may_untangle(catalog, cost.rule, of_terms) { continue }

    // With no usable version, nothing has been searched yet.
    changed = if catalog.count().is_zero() {
      Bundle.of_all(catalog)
    } else {
      parts_with(catalog, cost.rule)
    }

    var stake = Bundle {}
    for bundle in at_risk {
      if bundle.meets(changed) { stake.parts.add_all(bundle.parts) }
    }

    if stake.parts.is_empty() { continue }
    size = radix.product(odometer.sizes(stake.blanks(catalog), catalog.exercise))
    found.push(Trial { line: cost.source.line, regained, stake, size })
  }

  found
}

// Dropping a rule that brings nothing back makes no repeat. But the rule may be what shows that a
// term's let is never 0, and without it the file could be refused as too large to search.
fn may_untangle(catalog: Catalog, rule: Rule, of_terms: [Bundle]) -> Bool {
  changed = parts_with(catalog, rule)
  of_terms.any(tangle => tangle.meets(changed))
    and not changed.all_lets(catalog).is_empty()
    and not catalog.count().is_zero()
}

fn parts_with(catalog: Catalog, rule: Rule) -> Bundle {
  var bundle = Bundle {}
  for at, part in catalog.parts {
    if part.group.checks.any(check => check.rule == rule) { bundle.parts.add(at) }
  }

  bundle
}

type Outcome = repeat | no_repeat | unsettled

fn Trial.run_in_full(self, catalog: Catalog, edit budget: Budget) -> Outcome {
  search(edit budget, () => @exercise(catalog))
}

// Tries at most `limit` combinations. Finding no repeat settles nothing, unless that's all of them.
fn Trial.run_near_zero(self, catalog: Catalog, limit: Count, edit budget: Budget) -> Outcome {
  if @size.compare(Integer.from_int(limit)) <= 0 { return @run_in_full(catalog, edit budget) }
  outcome = search(edit budget, () => @exercise_near_zero(catalog, limit))
  if outcome is :repeat { :repeat } else { :unsettled }
}

// The exercise without the line, and with one usable combination for each group not at stake.
fn Trial.exercise(self, catalog: Catalog) -> Exercise {
  var exercise = copy catalog.exercise
  exercise.mistakes.retain(mistake => mistake.source.line != @line)
  exercise.requirements.retain(requirement => requirement.source.line != @line)
  for at, part in catalog.parts {
    if @stake.parts.has(at) or part.survey.usable.count == 0 { continue }
    first_usable = part.survey.usable.position(0)
    for wheel, index in odometer.indexes_at(part.group.blanks, catalog.exercise, first_usable) {
      edit blank = exercise.blanks[part.group.blanks[wheel]]
      blank = blank.narrowed(index, 1)
    }
  }

  exercise
}

fn Trial.exercise_near_zero(self, catalog: Catalog, limit: Count) -> Exercise {
  var exercise = @exercise(catalog)
  free = @stake.blanks(catalog)
  window = Window.near_zero(free.map(at => catalog.exercise.blanks[at]), limit)
  for wheel, at in free {
    exercise.blanks[at] = exercise.blanks[at].narrowed(window.firsts[wheel], window.widths[wheel])
  }

  exercise
}

// Builds an exercise, counts it and looks for a repeat, paying for each step before it's taken.
fn search(edit budget: Budget, build: fn() -> Exercise) -> Outcome {
  {
    budget.spend(cost_of_loading)
    catalog = Catalog.new(build(), (group, size) => {
      if not group.checks.is_empty() { budget.spend(size) }
    })

    // A first look isn't announced, so comparing questions there would be outside the budget.
    effort = repeats.Effort { first_look: :for_huge_power }
    repeats.check(catalog, effort, (_, size) => budget.spend(size))
    Outcome.no_repeat
  } catch e {
    match e {
      repeats.Repeat(_) => :repeat
      OverBudget(_) | survey.TooManyCombinations(_) | PowerTooLarge(_) => :unsettled
    }
  }
}
