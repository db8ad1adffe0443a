// Finds two versions that read the same, as they can when the wording hides a blank or a term.
//
// Each risk's bundle is searched apart. Hashes only say which questions to compare.
import big { Integer }
import bitset { BitSet }
import parallel
import splitmix
import xxh
import ./blank { Count }
import ./bundles { Bundle, Sieve }
import ./catalog { Catalog }
import ./exercise { Exercise }
import ./formula { Scope }
import ./lets
import ./number { Number, PowerTooLarge, all_exact }
import ./odometer
import ./radix
import ./risks { Risk }
import ./survey
import ./tangles
import ./window { Window }

// The question, and what's in the blanks of each of the two versions.
pub data Repeat { question: Text, first: Text, second: Text }

Repeat is Shown {
  fn text(self) -> Text {
    "two versions would read the same, one with {@first} and one with {@second}:\n{@question}"
  }
}

// What's looked for among a tangle's values nearest to 0, before its search is announced.
pub type FirstLook =
  // Like terms nearly always repeat there, if they do at all. So this many combinations are
  // compared, in case the tangle is too wide to go through.
  | for_repeat(Count)
  // Nothing is compared. Only the nearest question is written, in case it can't be worked out.
  | for_huge_power

// These change the time and the memory that a search takes, but not whether it finds a repeat.
pub data Effort {
  first_look: FirstLook = :for_repeat(10_000),
  combinations_per_piece: Count = 4096,
  combinations_per_round: Count = 1 << 19,
  hashes_per_pass: Count = 1 << 25,
  hash_mask: u64 = u64.max_value(),
}

// Fails with a Repeat if there is one. `announce` gets each bundle's blanks and its size before
// it's searched.
pub fn check<E>(
  catalog: Catalog,
  effort: Effort = Effort {},
  announce: fn([Size], Int) fails E = say_nothing,
) {
  if catalog.count().is_zero() { return }
  all_clues = catalog.exercise.clues()
  risks.for_each(
    catalog,
    () => tangles.find(catalog),
    risk => {
      search = Search.new(catalog, risk.bundle, Hashed.of(risk, all_clues), effort)
      if risk.cause is :tangle { search.look_near_zero() }
      search.run(announce)
    },
  )
}

pub fn say_nothing(_blanks: [Size], _combinations: Int) {}

// What tells two combinations apart: their whole questions, or the values of these lets.
type Hashed = text | clues(List<Size>)

fn Hashed.of(risk: Risk, all_clues: BitSet) -> Hashed {
  match risk.cause {
    :blur | :tangle => :text
    :clues => :clues(risk.bundle.clue_lets.list().filter(let => all_clues.has(let)))
  }
}

// A search of a bundle. It goes through the combinations with the hidden blanks changing fastest,
// so that those which could read the same are in one *block*. A *step* is a position in that order.
type Search {
  exercise: read Exercise,
  sieve: Sieve,
  effort: Effort,
  hashed: Hashed,
  order: List<Size>,
  hidden: List<Size>,
  // The sieve has the checks' verdicts already, so only the clues' lets need working out.
  clue_lets: BitSet,
  // The other groups' blanks keep these values.
  usable_values: List<Number>,
}
  claim odometer.are_wheels(@order, @exercise)
    and @exercise.is_combination(all_exact(@usable_values))

fn Search.new(catalog: Catalog, bundle: Bundle, take hashed: Hashed, effort: Effort) -> Search {
  exercise = catalog.exercise
  legible = if hashed is :text { Set<Size>() } else { exercise.wording.shown().blanks }
  order = hidden_last(bundle.blanks(catalog), legible)
  Search {
    exercise: catalog.exercise,
    sieve: Sieve.new(catalog, bundle, order),
    effort,
    hashed,
    hidden: order.filter(at => not legible.has(at)),
    clue_lets: bundle.clue_lets,
    order,
    usable_values: catalog.version(Integer.from_int(1)).values,
  }
}

fn hidden_last(blanks: [Size], legible: Set<Size>) -> List<Size> {
  claim every exercise: Exercise {
    if odometer.are_wheels(blanks, exercise) { odometer.are_wheels(result, exercise) }
  }

  blanks.filter(at => legible.has(at)) + blanks.filter(at => not legible.has(at))
}

fn Search.look_near_zero(self) {
  match @effort.first_look {
    :for_repeat(limit) => {
      var seen = Map<Text, List<Number>>()
      @for_each_near_zero(limit, (question, values) => {
        if seen.get(question) is some(earlier) { fail @repeat(earlier, values) }
        seen[question] = values
      })
    }
    :for_huge_power => @for_each_near_zero(1, (_, _) => {})
  }
}

// Of the combinations nearest to 0, visits each usable one, with its question and its values.
fn Search.for_each_near_zero(
  self,
  limit: Count,
  visit: fn(Text, List<Number>) fails PowerTooLarge | Repeat,
) {
  blanks = @order.map(at => @exercise.blanks[at])
  Window { firsts, widths, count } = Window.near_zero(blanks, limit)
  var values = copy @usable_values
  for step in 0..count {
    var indexes = radix.digits(Integer.from_int(step), widths)
    for wheel, first in firsts { indexes[wheel] += first }
    if not @sieve.is_usable(indexes) { continue }
    for wheel, at in @order { values[at] = blanks[wheel].value(indexes[wheel]) }
    visit(@question(values), values)
  }
}

// The combinations from step `start` up to `end` whose hashes leave this remainder.
data Pass { start: Int, end: Int, block_size: Int, divisor: Int, remainder: Int }

// A round has whole blocks. One that's too large to keep all its hashes takes several passes.
fn Search.run<E>(self, announce: fn([Size], Int) fails E) {
  as_written = @order.sorted()
  size = survey.combinations(@exercise, as_written)
  announce(as_written, size)
  block_size = survey.combinations(@exercise, @hidden)
  round_size = max(@effort.combinations_per_round / block_size, 1) * block_size
  divisor = min(round_size, @sieve.count(size)).ceil_div(@effort.hashes_per_pass)
  for round in 0..size.ceil_div(round_size) {
    start = round * round_size
    end = start + min(round_size, size - start)
    for remainder in 0..divisor {
      @run_pass(Pass { start, end, block_size, divisor, remainder })
    }
  }
}

fn Search.run_pass(self, pass: Pass) {
  repeated = @repeated_hashes(pass)
  if repeated.is_empty() { return }
  @for_each(pass, (step, hash, values) => {
    if repeated.get(repeated.partition_point(other => other < hash)) != hash { return }
    question = @question(values)
    @for_each(Pass { ..pass, start: step + 1 }, (_, later_hash, later) => {
      if later_hash == hash and @question(later) == question { fail @repeat(values, later) }
    })
  })
}

// Each piece takes some memory, even if it finds nothing.
const most_pieces = 1 << 18

// They're in rising order.
fn Search.repeated_hashes(self, pass: Pass) -> List<Int> {
  piece_size = max(@effort.combinations_per_piece, (pass.end - pass.start).ceil_div(most_pieces))
  var hashes = parallel
    .filled_by((pass.end - pass.start).ceil_div(piece_size), piece => {
      start = pass.start + piece * piece_size
      end = start + min(piece_size, pass.end - start)
      var found = List<Int>()
      @for_each(Pass { ..pass, start, end }, (_, hash, _) => found.push(hash))
      found
    })
    .flatten()

  parallel.sort_by_int(edit hashes, hash => hash)
  var repeated = List<Int>()
  for at in 1..hashes.size {
    if hashes[at] == hashes[at - 1] { repeated.push(hashes[at]) }
  }

  repeated
}

// Visits each usable combination of the pass, with its step, its hash and the blanks' values.
fn Search.for_each(
  self,
  pass: Pass,
  visit: fn(Int, Int, List<Number>) fails PowerTooLarge | Repeat,
) {
  var scope = Scope { ..@exercise.first_scope(), blanks: @usable_values }
  var indexes = odometer.indexes_at(@order, @exercise, pass.start)
  odometer.fill(@order, edit scope.blanks, @exercise, pass.start)
  for step in pass.start..pass.end {
    if @sieve.is_usable(indexes) {
      hash = Int.wrap(@hash(edit scope, step / pass.block_size) & @effort.hash_mask)
      if hash.floor_mod(pass.divisor) == pass.remainder { visit(step, hash, scope.blanks) }
    }

    odometer.advance(@order, edit indexes, edit scope.blanks, @exercise)
  }
}

// Combinations that read the same have the same hash. The block stands for the shown blanks.
inline fn Search.hash(self, edit scope: Scope, block: Int) -> u64 {
  :clues(clues) = @hashed else return xxh.xxh64(@question(scope.blanks))
  lets.work_out(@exercise.lets, @clue_lets, edit scope)
  var hash = splitmix.mix(u64(block))
  for at in clues {
    value = scope.lets[at] else panic("a usable combination gives each let a value")
    hash = splitmix.mix(hash ^ value.hash())
  }

  hash
}

fn Search.question(self, values: List<Number>) -> Text {
  let_values = lets.all_values(@exercise.lets, values) else panic("the combination is usable")
  @exercise.wording.filled(values, let_values)
}

fn Search.repeat(self, first: List<Number>, second: [Number]) -> Repeat {
  Repeat { question: @question(first), first: @listed(first), second: @listed(second) }
}

fn Search.listed(self, values: [Number]) -> Text {
  blanks = @exercise.blanks
  List.filled_by(blanks.size, at => "{blanks[at].name} = {blanks[at].text(values[at])}").join(", ")
}
