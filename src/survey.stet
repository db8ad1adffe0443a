// Tries every combination of one group's blanks.
import bitset { BitSet }
import parallel
import ./blank { Count }
import ./exercise { Exercise, Rule }
import ./formula { Scope }
import ./lets
import ./number { all_exact }
import ./odometer
import ./radix
import ./rational { Rational }
import ./split { Check, Group }
import ./survivors { Survivors }

pub data Survey { usable: Survivors, tally: Tally }

// How many of the combinations give every let a value, as far as this group can tell.
pub fn Survey.with_lets(self) -> Int { @usable.size - @tally.failing_lets.values().sum() }

// How many of the combinations have an answer too, as far as this group can tell.
pub fn Survey.with_answers(self) -> Int { @with_lets() - @tally.of_answer.all }

// A combination in which a let fails counts against no other kind of rule, and nor does one that
// has no answer.
pub data Tally {
  // How many combinations make just these lets fail.
  failing_lets: Map<List<Size>, Int> = Map(),
  of_answer: Breaches = Breaches {},
  of_mistakes: List<Breaches>,
  of_requirements: List<Breaches>,
}

// How many combinations break a rule, and how many of those break no other.
pub data Breaches { all: Int = 0, alone: Int = 0 }

pub fn Tally.breaches(self, rule: Rule) -> edit Breaches {
  match rule {
    :let(_) => panic("the lets that fail are tallied together")
    :answer => @of_answer
    :mistake(at) => @of_mistakes[at]
    :requirement(at) => @of_requirements[at]
  }
}

pub data TooManyCombinations { blanks: Text }

// A root that was assumed to be a fraction isn't one.
pub type WrongAssumption {}

pub fn combinations(exercise: Exercise, blanks: [Size]) -> Int {
  claim if succeeds { result == odometer.size(blanks, exercise) and result > 0 }

  radix.product(odometer.sizes(blanks, exercise)).to_int()
    else fail TooManyCombinations { blanks: exercise.names_of(blanks) }
}

// The cores share a round's pieces. Working in rounds keeps few results in memory at once.
pub data Sharing { words_per_piece: Count = 64, pieces_per_round: Count = 1024 }

// A piece's tally, and a bit for each of its combinations, which is set if it's rejected.
data Piece { tally: Tally, rejected: List<u64> }

// There's a mark for each of the group's combinations, which is set if one of its checks rejects
// it, and is clear if they all pass.
pub spec fn are_marks_of(usable: Survivors, group: Group, exercise: Exercise) -> Bool {
  usable.size == group.size(exercise) and every values: List<Rational> {
    if exercise.is_combination(values) {
      group.passes(values, exercise)
        == (not usable.rejected.has(group.position_of(values, exercise)))
    }
  }
}

pub fn survey(exercise: Exercise, group: Group, sharing: Sharing = Sharing {}) -> Survey {
  proved require group.stands_alone(exercise)
  claim if succeeds { are_marks_of(result.usable, group, exercise) }

  size = combinations(exercise, group.blanks)
  piece_size = 64 * sharing.words_per_piece
  piece_count = if group.checks.is_empty() { 0 } else { size.ceil_div(piece_size) }
  var tally = Tally.new(exercise), rejected = List<u64>(), first = 0
  while first < piece_count {
    invariant are_marks(rejected, 0, min(first * piece_size, size), group, exercise)

    pieces = parallel.filled_by(min(sharing.pieces_per_round, piece_count - first), at => {
      start = (first + at) * piece_size
      try_piece(exercise, group, start, min(piece_size, size - start))
    })

    prove every at, piece in pieces {
      start = (first + at) * piece_size
      are_marks(piece.rejected, start, min(piece_size, size - start), group, exercise)
    }

    for at, piece in pieces {
      spec start = (first + at) * piece_size

      // The marks so far end where this piece's begin.
      invariant are_marks(rejected, 0, min(start, size), group, exercise)

      prove are_marks(piece.rejected, start, min(piece_size, size - start), group, exercise)
      proof marks_join(
        rejected,
        piece.rejected,
        start,
        min(piece_size, size - start),
        group,
        exercise,
      )
      tally.add(piece.tally)
      rejected.extend(piece.rejected)
    }

    first += pieces.size
  }

  Survey { usable: Survivors.new(size, as_set(rejected)), tally }
}

spec fn has_bit(words: [u64], at: Int) -> Bool {
  at >= 0 and words.get(at / 64) is some(word) and ((word >> (at % 64)) & 1) == 1
}

// Whether the words have the right bit for each of `size` combinations, from the one at `start`.
spec fn are_marks(words: [u64], start: Int, size: Int, group: Group, exercise: Exercise) -> Bool {
  opaque
  words.size == (size + 63) / 64 and begins_with_marks(words, start, size, group, exercise)
}

spec fn begins_with_marks(
  words: [u64],
  start: Int,
  size: Int,
  group: Group,
  exercise: Exercise,
) -> Bool {
  every values: List<Rational> {
    offset = group.position_of(values, exercise) - start
    if exercise.is_combination(values) and 0 <= offset < size {
      group.passes(values, exercise) == (not has_bit(words, offset))
    }
  }
}

proof fn marks_join(
  done: [u64],
  next: [u64],
  start: Int,
  size: Int,
  group: Group,
  exercise: Exercise,
) {
  require start >= 0, start % 64 == 0, size >= 0
  require are_marks(done, 0, start, group, exercise), are_marks(next, start, size, group, exercise)
  claim are_marks(done + next, 0, start + size, group, exercise)
}

fn as_set(take words: List<u64>) -> BitSet {
  claim every at: Int { result.has(at) == has_bit(words, at) }

  BitSet.of_words(words)
}

fn set_bit(edit words: [u64], at: Size) {
  claim every other: Int {
    has_bit(words, other) == (other == at or has_bit(old words, other))
  }

  words[at / 64] |= u64(1) << (at % 64)
}

fn try_piece(exercise: Exercise, group: Group, start: Int, size: Int) -> Piece {
  proved require group.stands_alone(exercise) and 0 <= start < start + size <= group.size(exercise)
  claim if succeeds { are_marks(result.rejected, start, size, group, exercise) }

  var tally = Tally.new(exercise), rejected = List.filled(size.ceil_div(64), u64(0))
  uses_lets = group.lets.first_from(0) is not none
  var indexes = odometer.indexes_at(group.blanks, exercise, start)
  var scope = exercise.first_scope()
  odometer.fill(group.blanks, edit scope.blanks, exercise, start)
  proof radix.digits_are_unique(
    indexes,
    odometer.indexes_of(group.blanks, all_exact(scope.blanks), exercise),
    odometer.bases(group.blanks, exercise),
  )
  prove every at: Size, used: Size {
    if group.has(:let(at), exercise) and exercise.refers(:let(at), :let(used)) {
      group.has(:let(used), exercise)
    }
  }

  prove lets.is_complete(exercise.lets, group.lets)
  for offset in 0..size {
    spec values = all_exact(scope.blanks)

    // The odometer shows the combination at `start + offset`.
    invariant exercise.is_combination(values)
      and indexes == odometer.indexes_of(group.blanks, values, exercise)
    invariant if offset < size { group.position_of(values, exercise) == start + offset }

    invariant scope.lets.size == exercise.lets.size

    // The combinations so far have their marks, and the rest have none.
    invariant begins_with_marks(rejected, start, offset, group, exercise)
    invariant every later in offset..size { not has_bit(rejected, later) }

    if uses_lets { lets.work_out(exercise.lets, group.lets, edit scope) }
    spec stale = scope.exact()
    if group.uses_answer { scope.answer = exercise.answer.formula.fraction(scope) }
    proof group.ignores_stale_values(stale, values, exercise)
    proof group.ignores_stale_values(scope.exact(), values, exercise)
    prove every other: List<Rational> {
      if exercise.is_combination(other) and group.position_of(other, exercise) == start + offset {
        group.passes(other, exercise) == group.passes(values, exercise)
      }
    } by {
      group.position_settles(other, values, exercise)
    }

    if tally.count_broken_rules(group, scope) > 0 { set_bit(edit rejected, offset) }

    odometer.advance(group.blanks, edit indexes, edit scope.blanks, exercise)
  }

  Piece { tally, rejected }
}

fn Tally.new(exercise: Exercise) -> Tally {
  Tally {
    of_mistakes: List.filled(exercise.mistakes.size, Breaches {}),
    of_requirements: List.filled(exercise.requirements.size, Breaches {}),
  }
}

fn Tally.add(edit self, other: Tally) {
  for failing, count in other.failing_lets { @failing_lets.get_or_insert(failing, 0) += count }
  @of_answer.add(other.of_answer)
  for at, breaches in other.of_mistakes { @of_mistakes[at].add(breaches) }
  for at, breaches in other.of_requirements { @of_requirements[at].add(breaches) }
}

fn Breaches.add(edit self, other: Breaches) {
  @all += other.all
  @alone += other.alone
}

// Adds one combination to the totals, and returns how many rules it counts against.
fn Tally.count_broken_rules(edit self, group: Group, scope: Scope) -> Int {
  claim if succeeds { split.verdict(group.checks, scope.exact()) == (result <= 0) }

  var broken = 0, last_broken: Rule? = none
  for at, check in group.checks {
    invariant broken >= 0 and (broken > 0 or last_broken is none)
    invariant (broken > 0) != split.all_pass(group.checks[..at], scope.exact())

    if check.rule == last_broken or passes(check, scope) { continue }
    if check.rule is :let(first) {
      @failing_lets.increment(failing_lets(first, group.checks[at..], scope))
      return 1
    }

    broken += 1
    last_broken = check.rule
    @breaches(check.rule).all += 1
    if check.rule is :answer { break }
  }

  if broken == 1 and last_broken is some(rule) { @breaches(rule).alone += 1 }
  broken
}

// The first let is known to fail, and no earlier one has any of these checks.
fn failing_lets(first: Size, checks: [Check], scope: Scope) -> List<Size> {
  var failing: List<Size> = [first]
  for check in checks {
    :let(at) = check.rule else break
    if at != failing.last() and not passes(check, scope) { failing.push(at) }
  }

  failing
}

inline fn passes(check: Check, scope: Scope) -> Bool {
  if check.condition.is_met(scope) { return true }
  if check.is_assumed and check.condition.truth(scope) == false { fail WrongAssumption {} }
  false
}
