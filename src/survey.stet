// Tries every combination of one group's blanks.
import bitset { BitSet }
import parallel
import ./blank { Count }
import ./exercise { Exercise, Rule }
import ./formula { Scope }
import ./lets
import ./number { all_exact }
import ./odometer
import ./radix
import ./rational { Rational }
import ./split { Check, Group }
import ./survivors { Survivors }

// A combination in which a let fails counts against no other kind of rule, and nor does one that
// has no answer.
pub data Survey {
  usable: Survivors,
  // How many combinations make just these lets fail.
  failing_lets: Map<List<Size>, Int>,
  by_rule: Map<Rule, Breaches>,
}

// How many combinations break a rule, and how many of those break no other.
pub data Breaches { all: Int = 0, alone: Int = 0 }

// A rule that has no check in the group is never broken there.
pub fn Survey.breaches(self, rule: Rule) -> Breaches {
  require rule is not :let(_)  // Those are in `failing_lets`.

  @by_rule.get(rule) else Breaches {}
}

// How many of the combinations give every let a value, as far as this group can tell.
pub fn Survey.with_lets(self) -> Int { @usable.size - @failing_lets.values().sum() }

// How many of those have an answer too.
pub fn Survey.with_answers(self) -> Int { @with_lets() - @breaches(:answer).all }

// A survey's counts so far. A broken rule is counted at the first of its checks that fails, since a
// check's position is quicker to look up than its rule.
data Tally { failing_lets: Map<List<Size>, Int> = Map(), by_check: List<Breaches> }

pub data TooManyCombinations { blanks: Text }

// A root that was assumed to be a fraction isn't one.
pub type WrongAssumption {}

pub fn combinations(exercise: Exercise, blanks: [Size]) -> Int {
  claim if succeeds { result == odometer.size(blanks, exercise) and result > 0 }

  radix.product(odometer.sizes(blanks, exercise)).to_int()
    else fail TooManyCombinations { blanks: exercise.names_of(blanks) }
}

// The cores share a round's pieces. Working in rounds keeps few results in memory at once.
pub data Sharing { words_per_piece: Count = 64, pieces_per_round: Count = 1024 }

// A piece's tally, and a bit for each of its combinations, which is set if it's rejected.
data Piece { tally: Tally, rejected: List<u64> }

// There's a mark for each of the group's combinations, which is set if one of its checks rejects
// it, and is clear if they all pass.
pub spec fn are_marks_of(usable: Survivors, group: Group, exercise: Exercise) -> Bool {
  usable.size == group.size(exercise) and every values: List<Rational> {
    if exercise.is_combination(values) {
      group.passes(values, exercise)
        == (not usable.rejected.has(group.position_of(values, exercise)))
    }
  }
}

pub fn survey(exercise: Exercise, group: Group, sharing: Sharing = Sharing {}) -> Survey {
  proved require group.stands_alone(exercise)
  claim if succeeds { are_marks_of(result.usable, group, exercise) }

  size = combinations(exercise, group.blanks)
  piece_size = 64 * sharing.words_per_piece
  piece_count = if group.checks.is_empty() { 0 } else { size.ceil_div(piece_size) }
  var tally = Tally.new(group), rejected = List<u64>(), first = 0
  while first < piece_count {
    invariant are_marks(rejected, 0, min(first * piece_size, size), group, exercise)

    pieces = parallel.filled_by(min(sharing.pieces_per_round, piece_count - first), at => {
      start = (first + at) * piece_size
      try_piece(exercise, group, start, min(piece_size, size - start))
    })

    prove every at, piece in pieces {
      start = (first + at) * piece_size
      are_marks(piece.rejected, start, min(piece_size, size - start), group, exercise)
    }

    for at, piece in pieces {
      spec start = (first + at) * piece_size

      // The marks so far end where this piece's begin.
      invariant are_marks(rejected, 0, min(start, size), group, exercise)

      prove are_marks(piece.rejected, start, min(piece_size, size - start), group, exercise)
      proof marks_join(
        rejected,
        piece.rejected,
        start,
        min(piece_size, size - start),
        group,
        exercise,
      )
      tally.add(piece.tally)
      rejected.extend(piece.rejected)
    }

    first += pieces.size
  }

  Survey {
    usable: Survivors.new(size, as_set(rejected)),
    failing_lets: tally.failing_lets,
    by_rule: tally.by_rule(group),
  }
}

spec fn has_bit(words: [u64], at: Int) -> Bool {
  at >= 0 and words.get(at / 64) is some(word) and ((word >> (at % 64)) & 1) == 1
}

// Whether the words have the right bit for each of `size` combinations, from the one at `start`.
spec fn are_marks(words: [u64], start: Int, size: Int, group: Group, exercise: Exercise) -> Bool {
  opaque
  words.size == (size + 63) / 64 and begins_with_marks(words, start, size, group, exercise)
}

spec fn begins_with_marks(
  words: [u64],
  start: Int,
  size: Int,
  group: Group,
  exercise: Exercise,
) -> Bool {
  every values: List<Rational> {
    offset = group.position_of(values, exercise) - start
    if exercise.is_combination(values) and 0 <= offset < size {
      group.passes(values, exercise) == (not has_bit(words, offset))
    }
  }
}

proof fn marks_join(
  done: [u64],
  next: [u64],
  start: Int,
  size: Int,
  group: Group,
  exercise: Exercise,
) {
  require start >= 0, start % 64 == 0, size >= 0
  require are_marks(done, 0, start, group, exercise), are_marks(next, start, size, group, exercise)
  claim are_marks(done + next, 0, start + size, group, exercise)
}

fn as_set(take words: List<u64>) -> BitSet {
  claim every at: Int { result.has(at) == has_bit(words, at) }

  BitSet.of_words(words)
}

fn set_bit(edit words: [u64], at: Size) {
  claim every other: Int {
    has_bit(words, other) == (other == at or has_bit(old words, other))
  }

  words[at / 64] |= u64(1) << (at % 64)
}

fn try_piece(exercise: Exercise, group: Group, start: Int, size: Int) -> Piece {
  proved require group.stands_alone(exercise) and 0 <= start < start + size <= group.size(exercise)
  claim if succeeds { are_marks(result.rejected, start, size, group, exercise) }

  var tally = Tally.new(group), rejected = List.filled(size.ceil_div(64), u64(0))
  uses_lets = group.lets.first_from(0) is not none
  var indexes = odometer.indexes_at(group.blanks, exercise, start)
  var scope = exercise.first_scope()
  odometer.fill(group.blanks, edit scope.blanks, exercise, start)
  proof radix.digits_are_unique(
    indexes,
    odometer.indexes_of(group.blanks, all_exact(scope.blanks), exercise),
    odometer.bases(group.blanks, exercise),
  )
  prove every at: Size, used: Size {
    if group.has(:let(at), exercise) and exercise.refers(:let(at), :let(used)) {
      group.has(:let(used), exercise)
    }
  }

  prove lets.is_complete(exercise.lets, group.lets)
  for offset in 0..size {
    spec values = all_exact(scope.blanks)

    // The odometer shows the combination at `start + offset`.
    invariant exercise.is_combination(values)
      and indexes == odometer.indexes_of(group.blanks, values, exercise)
    invariant if offset < size { group.position_of(values, exercise) == start + offset }

    invariant scope.lets.size == exercise.lets.size

    // The combinations so far have their marks, and the rest have none.
    invariant begins_with_marks(rejected, start, offset, group, exercise)
    invariant every later in offset..size { not has_bit(rejected, later) }

    if uses_lets { lets.work_out(exercise.lets, group.lets, edit scope) }
    spec stale = scope.exact()
    if group.uses_answer { scope.answer = exercise.answer.formula.fraction(scope) }
    proof group.ignores_stale_values(stale, values, exercise)
    proof group.ignores_stale_values(scope.exact(), values, exercise)
    prove every other: List<Rational> {
      if exercise.is_combination(other) and group.position_of(other, exercise) == start + offset {
        group.passes(other, exercise) == group.passes(values, exercise)
      }
    } by {
      group.position_settles(other, values, exercise)
    }

    if tally.count_broken_rules(group, scope) > 0 { set_bit(edit rejected, offset) }

    odometer.advance(group.blanks, edit indexes, edit scope.blanks, exercise)
  }

  Piece { tally, rejected }
}

fn Tally.new(group: Group) -> Tally {
  Tally { by_check: List.filled(group.checks.size, Breaches {}) }
}

fn Tally.add(edit self, other: Tally) {
  for failing, count in other.failing_lets { @failing_lets.get_or_insert(failing, 0) += count }
  for at, breaches in other.by_check { @by_check[at].add(breaches) }
}

fn Tally.by_rule(self, group: Group) -> Map<Rule, Breaches> {
  var totals = Map<Rule, Breaches>()
  for at, check in group.checks {
    totals.get_or_insert(check.rule, Breaches {}).add(@by_check[at])
  }

  totals
}

fn Breaches.add(edit self, other: Breaches) {
  @all += other.all
  @alone += other.alone
}

// Adds one combination to the totals, and returns how many rules it counts against.
fn Tally.count_broken_rules(edit self, group: Group, scope: Scope) -> Int {
  claim if succeeds { split.verdict(group.checks, scope.exact()) == (result <= 0) }

  var broken = 0, last_failed = 0
  for at, check in group.checks {
    invariant (broken > 0) != split.all_pass(group.checks[..at], scope.exact())

    is_counted = broken > 0 and check.rule == group.checks[last_failed].rule
    if is_counted or passes(check, scope) { continue }
    if check.rule is :let(first) {
      @failing_lets.increment(failing_lets(first, group.checks[at..], scope))
      return 1
    }

    broken += 1
    last_failed = at
    @by_check[at].all += 1
    if check.rule is :answer { break }
  }

  if broken == 1 { @by_check[last_failed].alone += 1 }
  broken
}

// The first let is known to fail, and no earlier one has any of these checks.
fn failing_lets(first: Size, checks: [Check], scope: Scope) -> List<Size> {
  var failing: List<Size> = [first]
  for check in checks {
    :let(at) = check.rule else break
    if at != failing.last() and not passes(check, scope) { failing.push(at) }
  }

  failing
}

inline fn passes(check: Check, scope: Scope) -> Bool {
  if check.condition.is_met(scope) { return true }
  if check.is_assumed and check.condition.truth(scope) == false { fail WrongAssumption {} }
  false
}
