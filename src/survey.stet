// Tries every combination of one group's blanks.
import bitset { BitSet }
import parallel
import ./exercise { Exercise }
import ./formula { Scope }
import ./number { all_exact }
import ./radix
import ./split { Group, answer_rule }
import ./survivors { Survivors }

pub data Survey { usable: Survivors, tally: Tally }

pub data Tally {
  // How many combinations break each rule. One with no answer counts against that rule alone.
  breaking: List<Int>,
  // How many break that rule and no other.
  breaking_only: List<Int>,
}

pub data TooManyCombinations { blanks: Text }

pub fn combinations(exercise: Exercise, group: Group) -> Int {
  radix.product(group.sizes(exercise)).to_int()
    else fail TooManyCombinations { blanks: group.names(exercise) }
}

// The cores share a round's pieces. Working in rounds keeps few results in memory at once.
pub data Sharing { words_per_piece: Int = 64, pieces_per_round: Int = 1024 }

// A piece's tally, and a bit for each of its combinations, which is set if it's rejected.
data Piece { tally: Tally, rejected: List<u64> }

pub fn survey(
  exercise: Exercise,
  group: Group,
  rule_count: Size,
  sharing: Sharing = Sharing {},
) -> Survey {
  proved require group.stands_alone(exercise)

  size = combinations(exercise, group)
  piece_size = 64 * sharing.words_per_piece
  piece_count = if group.checks.is_empty() { 0 } else { size.ceil_div(piece_size) }
  var tally = Tally.new(rule_count), rejected = List<u64>()
  for first in 0..piece_count by sharing.pieces_per_round {
    pieces = parallel.filled_by(min(sharing.pieces_per_round, piece_count - first), at => {
      start = (first + at) * piece_size
      try_piece(exercise, group, rule_count, start, min(piece_size, size - start))
    })

    for piece in pieces {
      tally.add(piece.tally)
      rejected.extend(piece.rejected)
    }
  }

  Survey { usable: Survivors.new(size, BitSet.of_words(rejected)), tally }
}

fn try_piece(exercise: Exercise, group: Group, rule_count: Size, start: Int, size: Int) -> Piece {
  proved require group.stands_alone(exercise)

  var tally = Tally.new(rule_count), rejected = List.filled(size.ceil_div(64), u64(0))
  var indexes = group.indexes(exercise, start)
  var scope = Scope { blanks: exercise.smallest_values() }
  group.fill(edit scope.blanks, exercise, start)
  for offset in 0..size {
    spec values = all_exact(scope.blanks)

    invariant exercise.is_combination(values) and indexes == group.indexes_of(values, exercise)

    if group.uses_answer { scope.answer = exercise.answer.formula.value(scope) }
    if tally.count_broken_rules(group, scope) > 0 {
      rejected[offset / 64] |= u64(1) << (offset % 64)
    }

    group.advance(edit indexes, edit scope.blanks, exercise)
  }

  Piece { tally, rejected }
}

fn Tally.new(rule_count: Size) -> Tally {
  Tally { breaking: List.filled(rule_count, 0), breaking_only: List.filled(rule_count, 0) }
}

fn Tally.add(edit self, other: Tally) {
  for rule, count in other.breaking { @breaking[rule] += count }
  for rule, count in other.breaking_only { @breaking_only[rule] += count }
}

// Adds one combination to the totals, and returns how many rules it counts against.
fn Tally.count_broken_rules(edit self, group: Group, scope: Scope) -> Int {
  var broken = 0, last_broken = -1
  for check in group.checks {
    if check.rule == last_broken or check.condition.is_met(scope) { continue }
    broken += 1
    last_broken = check.rule
    @breaking[check.rule] += 1
    if check.rule == answer_rule { break }
  }

  if broken == 1 { @breaking_only[last_broken] += 1 }
  broken
}
