// Tries every combination of one group's blanks. They're numbered from 0, and the last blank
// changes fastest.
import bitset { BitSet }
import ./exercise { Exercise }
import ./formula { Scope }
import ./radix
import ./split { Group, answer_rule }
import ./survivors { Survivors }

pub data Survey { usable: Survivors, tally: Tally }

pub data Tally {
  // How many combinations break each rule. One with no answer counts against that rule alone.
  breaking: List<Int>,
  // How many break that rule and no other.
  breaking_only: List<Int>,
}

pub data TooManyCombinations { blanks: Text }

pub fn combinations(exercise: Exercise, group: Group) -> Int {
  radix.product(group.sizes(exercise)).to_int()
    else fail TooManyCombinations { blanks: group.names(exercise) }
}

pub fn survey(exercise: Exercise, group: Group, rule_count: Size) -> Survey {
  size = combinations(exercise, group)
  zeros = List.filled(rule_count, 0)
  var tally = Tally { breaking: zeros, breaking_only: zeros }, rejected = BitSet.new()
  if group.checks.is_empty() {
    return Survey { usable: Survivors.new(size, rejected), tally }
  }

  var scope = Scope { blanks: exercise.smallest_values() }
  var indexes = List.filled(group.blanks.size, 0)
  for position in 0..size {
    if group.uses_answer { scope.answer = exercise.answer.formula.value(scope) }
    if tally.count_broken_rules(group, scope) > 0 { rejected.add(position) }
    advance(edit indexes, edit scope, exercise, group)
  }

  Survey { usable: Survivors.new(size, rejected), tally }
}

// Adds one combination to the totals, and returns how many rules it counts against.
fn Tally.count_broken_rules(edit self, group: Group, scope: Scope) -> Int {
  var broken = 0, last_broken = -1
  for check in group.checks {
    if check.rule == last_broken or check.condition.is_met(scope) { continue }
    broken += 1
    last_broken = check.rule
    @breaking[check.rule] += 1
    if check.rule == answer_rule { break }
  }

  if broken == 1 { @breaking_only[last_broken] += 1 }
  broken
}

// Moves on to the next combination, as an odometer does.
fn advance(edit indexes: [Int], edit scope: Scope, exercise: Exercise, group: Group) {
  for wheel, at in reverse group.blanks {
    blank = exercise.blanks[at]
    indexes[wheel] = if indexes[wheel] + 1 == blank.size { 0 } else { indexes[wheel] + 1 }
    scope.blanks[at] = blank.value(indexes[wheel])
    if indexes[wheel] != 0 { return }
  }
}
