// An exercise as its writer gave it, and the rule for which of its versions are usable.
import ./blank { Blank }
import ./formula { Condition, Formula, Scope }
import ./number { Number }
import ./wording { Wording }

// A line of the exercise's file, for reports.
pub data Source { line: Int, text: Text }

pub data Answer { formula: Formula, source: Source }
pub data Mistake { name: Text, formula: Formula, source: Source }
pub data Requirement { condition: Condition, source: Source }

pub data Exercise {
  wording: Wording,
  blanks: List<Blank>,
  answer: Answer,
  mistakes: List<Mistake>,
  requirements: List<Requirement>,
}

// The blanks' values, the right answer, and the answer that each mistake gives.
pub data Version { values: List<Number>, answer: Number, wrong_answers: List<Number> }

pub fn Exercise.smallest_values(self) -> List<Number> { @blanks.map(blank => blank.value(0)) }

// Returns the version that has these values in its blanks, or none if it's rejected.
pub fn Exercise.version(self, values: List<Number>) -> Version? {
  answer = try @answer.formula.value(Scope { blanks: values })
  scope = Scope { blanks: values, answer }
  if not @requirements.all(requirement => requirement.condition.is_met(scope)) { return none }

  var wrong_answers = List<Number>()
  for mistake in @mistakes {
    wrong_answer = try mistake.formula.value(scope)
    if wrong_answer == answer { return none }
    wrong_answers.push(wrong_answer)
  }

  Version { values, answer, wrong_answers }
}
