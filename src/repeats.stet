// Finds two versions that read the same, as they can when the wording hides a blank.
//
// Two questions are the same exactly when their shown blanks and their clues are. Each of those
// belongs to one group, so the groups are searched apart. Hashes only say which questions to
// compare.
import big { Integer }
import parallel
import splitmix
import xxh
import ./blank { Count }
import ./catalog { Catalog, Part }
import ./exercise { Exercise }
import ./formula { Scope }
import ./lets
import ./number { Number, PowerTooLarge, all_exact }
import ./split { Group }

// The question, and what's in the blanks of each of the two versions.
pub data Repeat { question: Text, first: Text, second: Text }

Repeat is Shown {
  fn text(self) -> Text {
    "two versions would read the same, one with {@first} and one with {@second}:\n{@question}"
  }
}

// These change the time and the memory that a search takes, but not whether it finds a repeat.
pub data Effort {
  combinations_per_piece: Count = 4096,
  combinations_per_round: Count = 1 << 19,
  hashes_per_pass: Count = 1 << 25,
  hash_mask: u64 = u64.max_value(),
}

// Fails with a Repeat if there is one.
pub fn check(catalog: Catalog, effort: Effort = Effort {}) {
  if catalog.count().is_zero() { return }
  exercise = catalog.exercise
  all_clues = exercise.clues()
  for part in catalog.parts {
    clues = part.group.lets.list().filter(at => all_clues.has(at))
    if clues.is_empty() and not exercise.wording.may_blur(exercise.lets) { continue }
    Search.new(catalog, part, clues, effort).run()
  }
}

// A search of one group. It goes through the combinations with the hidden blanks changing fastest,
// so that those which could read the same are in one *block*. A *step* is a position in that order.
type Search {
  exercise: read Exercise,
  part: read Part,
  effort: Effort,
  clues: List<Size>,
  hashes_text: Bool,
  order: Group,
  block_size: Int,
  // How far each blank's next value moves a combination's position in the survey.
  strides: List<Int>,
  // The other groups' blanks keep these values.
  usable_values: List<Number>,
}
  claim @order.has_blanks_of(@exercise) and @exercise.is_combination(all_exact(@usable_values))

fn Search.new(catalog: Catalog, part: Part, take clues: List<Size>, effort: Effort) -> Search {
  proved require part.group.has_blanks_of(catalog.exercise)

  (exercise, blanks) = (catalog.exercise, part.group.blanks)
  hashes_text = exercise.wording.may_blur(exercise.lets)
  legible = if hashes_text { Set<Size>() } else { exercise.wording.shown().blanks }
  var strides = Map<Size, Int>(), stride = 1, block_size = 1
  for at in reverse blanks {
    strides[at] = stride
    stride *= exercise.blanks[at].size
    if not legible.has(at) { block_size *= exercise.blanks[at].size }
  }

  order = hidden_last(part.group, legible)
  Search {
    exercise: catalog.exercise,
    part,
    effort,
    clues,
    hashes_text,
    strides: order.blanks.map(at => strides[at]),
    order,
    block_size,
    usable_values: catalog.version(Integer.from_int(1)).values,
  }
}

fn hidden_last(group: Group, legible: Set<Size>) -> Group {
  claim every exercise: Exercise {
    if group.has_blanks_of(exercise) { result.has_blanks_of(exercise) }
  }

  Group {
    blanks: group.blanks.filter(at => legible.has(at))
      + group.blanks.filter(at => not legible.has(at)),
  }
}

// The combinations from step `start` up to `end` whose hashes leave this remainder.
data Pass { start: Int, end: Int, divisor: Int, remainder: Int }

// A round has whole blocks. One that's too large to keep all its hashes takes several passes.
fn Search.run(self) {
  usable = @part.survey.usable
  round_size = max(@effort.combinations_per_round / @block_size, 1) * @block_size
  divisor = min(round_size, usable.count).ceil_div(@effort.hashes_per_pass)
  for round in 0..usable.size.ceil_div(round_size) {
    start = round * round_size
    end = start + min(round_size, usable.size - start)
    for remainder in 0..divisor { @run_pass(Pass { start, end, divisor, remainder }) }
  }
}

fn Search.run_pass(self, pass: Pass) {
  repeated = @repeated_hashes(pass)
  if repeated.is_empty() { return }
  @for_each(pass, (step, hash, values) => {
    if repeated.get(repeated.partition_point(other => other < hash)) != hash { return }
    question = @question(values)
    @for_each(Pass { ..pass, start: step + 1 }, (_, later_hash, later) => {
      if later_hash == hash and @question(later) == question {
        fail Repeat { question, first: @listed(values), second: @listed(later) }
      }
    })
  })
}

// They're in rising order.
fn Search.repeated_hashes(self, pass: Pass) -> List<Int> {
  piece_size = @effort.combinations_per_piece
  var hashes = parallel
    .filled_by((pass.end - pass.start).ceil_div(piece_size), piece => {
      start = pass.start + piece * piece_size
      end = start + min(piece_size, pass.end - start)
      var found = List<Int>()
      @for_each(Pass { ..pass, start, end }, (_, hash, _) => found.push(hash))
      found
    })
    .flatten()

  parallel.sort_by_int(edit hashes, hash => hash)
  var repeated = List<Int>()
  for at in 1..hashes.size {
    if hashes[at] == hashes[at - 1] { repeated.push(hashes[at]) }
  }

  repeated
}

// Visits each usable combination of the pass, with its step, its hash and the blanks' values.
fn Search.for_each(
  self,
  pass: Pass,
  visit: fn(Int, Int, List<Number>) fails PowerTooLarge | Repeat,
) {
  var scope = Scope { ..@exercise.first_scope(), blanks: @usable_values }
  var indexes = @order.indexes(@exercise, pass.start)
  @order.fill(edit scope.blanks, @exercise, pass.start)
  for step in pass.start..pass.end {
    var position = 0
    for wheel, index in indexes { position += index * @strides[wheel] }
    if not @part.survey.usable.rejected.has(position) {
      hash = Int.wrap(@hash(edit scope, step) & @effort.hash_mask)
      if hash.floor_mod(pass.divisor) == pass.remainder { visit(step, hash, scope.blanks) }
    }

    @order.advance(edit indexes, edit scope.blanks, @exercise)
  }
}

// Combinations that read the same have the same hash. The block stands for the shown blanks.
fn Search.hash(self, edit scope: Scope, step: Int) -> u64 {
  if @hashes_text { return xxh.xxh64(@question(scope.blanks)) }
  lets.work_out(@exercise.lets, @part.group.lets, edit scope)
  var hash = splitmix.mix(u64(step / @block_size))
  for at in @clues {
    value = scope.lets[at] else panic("a usable combination gives each let a value")
    hash = splitmix.mix(hash ^ value.hash())
  }

  hash
}

fn Search.question(self, values: List<Number>) -> Text {
  @exercise.question(@exercise.version(values) else panic("the combination is usable"))
}

fn Search.listed(self, values: [Number]) -> Text {
  blanks = @exercise.blanks
  List.filled_by(blanks.size, at => "{blanks[at].name} = {blanks[at].text(values[at])}").join(", ")
}
