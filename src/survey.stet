// Tries every combination of one group's blanks. They're numbered from 0, and the last blank
// changes fastest.
import bitset { BitSet }
import ./exercise { Exercise }
import ./formula { Scope }
import ./split { Group, answer_rule }

pub data Survey {
  combinations: Int,
  // How many combinations break each rule. One with no answer counts against that rule alone.
  breaking: List<Int>,
  // How many break that rule and no other.
  breaking_only: List<Int>,
  rejected: BitSet = BitSet.new(),
}

pub data TooManyCombinations { blanks: Text }

pub fn combinations(exercise: Exercise, group: Group) -> Int {
  var product = 1
  for at in group.blanks {
    product = product.checked_mul(exercise.blanks[at].size)
      else fail TooManyCombinations { blanks: group.names(exercise) }
  }

  product
}

pub fn survey(exercise: Exercise, group: Group, rule_count: Size) -> Survey {
  zeros = List.filled(rule_count, 0)
  var found = Survey {
    combinations: combinations(exercise, group),
    breaking: zeros,
    breaking_only: zeros,
  }

  if group.checks.is_empty() { return found }

  var scope = Scope { blanks: exercise.blanks.map(blank => blank.value(0)) }
  var indexes = List.filled(group.blanks.size, 0)
  for position in 0..found.combinations {
    if group.uses_answer { scope.answer = exercise.answer.formula.value(scope) }
    if found.count_broken_rules(group, scope) > 0 { found.rejected.add(position) }
    advance(edit indexes, edit scope, exercise, group)
  }

  found
}

// Adds one combination to the totals, and returns how many rules it counts against.
fn Survey.count_broken_rules(edit self, group: Group, scope: Scope) -> Int {
  var broken = 0, last_broken = -1
  for check in group.checks {
    if check.rule == last_broken or check.condition.is_met(scope) { continue }
    broken += 1
    last_broken = check.rule
    @breaking[check.rule] += 1
    if check.rule == answer_rule { break }
  }

  if broken == 1 { @breaking_only[last_broken] += 1 }
  broken
}

// Moves on to the next combination, as an odometer does.
fn advance(edit indexes: [Int], edit scope: Scope, exercise: Exercise, group: Group) {
  for wheel, at in reverse group.blanks {
    blank = exercise.blanks[at]
    indexes[wheel] = if indexes[wheel] + 1 == blank.size { 0 } else { indexes[wheel] + 1 }
    scope.blanks[at] = blank.value(indexes[wheel])
    if indexes[wheel] != 0 { return }
  }
}

pub fn Survey.usable(self) -> Int { @combinations - @rejected.count() }
