// An exercise as its writer gave it, and the rule for which of its versions are usable.
import ./blank { Blank }
import ./formula { Condition, Formula, Scope }
import ./number { Number }
import ./wording { Wording }

// A line of the exercise's file, for reports.
pub data Source { line: Int, text: Text }

pub data Answer { formula: Formula, source: Source }
pub data Mistake { name: Text, formula: Formula, source: Source }
pub data Requirement { condition: Condition, source: Source }

pub data Exercise {
  wording: Wording,
  blanks: List<Blank>,
  answer: Answer,
  mistakes: List<Mistake>,
  requirements: List<Requirement>,
}

// The blanks' values, the right answer, and the answer that each mistake gives.
pub data Version { values: List<Number>, answer: Number, wrong_answers: List<Number> }

pub fn Exercise.smallest_values(self) -> List<Number> { @blanks.map(blank => blank.value(0)) }

// Returns the version that has these values in its blanks, or none if it's rejected.
pub fn Exercise.version(self, values: List<Number>) -> Version? {
  // A student who makes a listed mistake never gets the right answer.
  claim if succeeds and result is some(version) {
    version.wrong_answers.size == @mistakes.size and not version.wrong_answers.has(version.answer)
  }

  // Nor is any wrong answer the right one in another form.
  claim if succeeds and result is some(version) {
    every wrong in version.wrong_answers {
      not wrong.exact().is_same_amount(version.answer.exact())
    }
  }

  // What's printed is what the formulas give, and every condition is met.
  claim if succeeds and result is some(version) {
    scope = Scope { blanks: values, answer: version.answer }
    version.values == values
      and @answer.formula.value(Scope { blanks: values }) == version.answer
      and every at, mistake in @mistakes {
        mistake.formula.value(scope) == version.wrong_answers[at]
      }
      and every requirement in @requirements { requirement.condition.is_met(scope) }
  }

  // Nothing is rejected without a reason.
  claim if succeeds
      and result is none
      and @answer.formula.value(Scope { blanks: values }) is some(right) {
    scope = Scope { blanks: values, answer: right }
    (any mistake in @mistakes {
      mistake.formula.value(scope) succeeds
        and (mistake.formula.value(scope) is none or mistake.formula.value(scope) == right)
    })
      or any requirement in @requirements {
        requirement.condition.is_met(scope) succeeds and not requirement.condition.is_met(scope)
      }
  }

  answer = try @answer.formula.value(Scope { blanks: values })
  scope = Scope { blanks: values, answer }
  if not @requirements.all(requirement => requirement.condition.is_met(scope)) { return none }

  var wrong_answers = List<Number>()
  for mistake in @mistakes {
    wrong_answer = try mistake.formula.value(scope)
    if wrong_answer == answer { return none }
    proof wrong_answer.equals_by_value(answer)
    wrong_answers.push(wrong_answer)
  }

  Version { values, answer, wrong_answers }
}
