// Finds the answer that the most versions share.
import big { Integer }
import random
import ./bundles { Bundle }
import ./catalog { Catalog }
import ./formula { Mentions }
import ./lets
import ./number { Fingerprint, Number }
import ./odometer
import ./radix

// The answer can depend on many groups, whose combinations are too many to go through together.
// Beyond `exact_up_to` of them, a random sample is taken.
pub data Effort { exact_up_to: Int = 1_000_000, sample_size: Int = 100_000 }

// `hits` of the `tried` combinations have this answer. Each stands for equally many versions.
pub data Commonest { answer: Number, hits: Int, tried: Int, is_estimate: Bool }

pub type Verdict = dominates | too_close_to_call | does_not_dominate

// Whether over half of the versions have the answer.
pub fn Commonest.verdict(self) -> Verdict {
  lead = @hits - (@tried - @hits)

  // Chance moves a sample's lead this far less than once in ten million samples.
  if @is_estimate and lead.abs() <= 6 * @tried.isqrt() { return :too_close_to_call }
  if lead > 0 { :dominates } else { :does_not_dominate }
}

data Seen { hits: Int, first_turn: Int }

fn Seen.beats(self, other: Seen) -> Bool { (@hits, other.first_turn) > (other.hits, @first_turn) }

// Returns none if there are fewer than two versions. Of tied answers, it returns the first found.
pub fn find(catalog: Catalog, effort: Effort = Effort {}) -> Commonest? {
  if not catalog.has(Integer.from_int(2)) { return none }

  exercise = catalog.exercise
  var needed = Mentions { answer: true }
  exercise.add_dependencies(edit needed)

  // The other parts multiply every answer's count alike.
  parts = Bundle.of_blanks(catalog, needed.blanks).parts.list()
  counts = parts.map(at => catalog.parts[at].survey.usable.count)
  exact_size = if radix.product(counts).to_int() is some(size) and size <= effort.exact_up_to {
    some(size)
  } else {
    none
  }

  tried = exact_size else effort.sample_size

  var scope = exercise.first_scope()
  var rng = random.new(0)

  // An answer can have thousands of digits, so only the one that's in the lead is kept.
  var answers = Map<Fingerprint, Seen>()
  var leader = Number.of(0), best = Seen { hits: 0, first_turn: 0 }
  for turn in 0..tried {
    ranks = if exact_size is none {
      counts.map(count => rng.below(count))
    } else {
      radix.digits(Integer.from_int(turn), counts)
    }

    for at, rank in ranks {
      part = catalog.parts[parts[at]]
      odometer.fill(
        part.group.blanks,
        edit scope.blanks,
        exercise,
        part.survey.usable.position(rank),
      )
    }

    lets.work_out(exercise.lets, needed.lets, edit scope)
    answer = exercise.answer.formula.fraction(scope) else panic("a usable version has an answer")
    edit seen = answers.get_or_insert(answer.fingerprint(), Seen { hits: 0, first_turn: turn })
    seen.hits += 1
    if seen.beats(best) { (leader, best) = (answer, seen) }
  }

  Commonest { answer: leader, hits: best.hits, tried, is_estimate: exact_size is none }
}
