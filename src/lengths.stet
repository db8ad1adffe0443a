// How long an exercise's formulas are, as a rough guide to the time that one combination takes.
import ./exercise { Exercise }
import ./formula { Condition, Formula, Scope }
import ./number { PowerTooLarge }

// The characters in the formulas' lines, and in each power's value when the blanks are largest.
pub fn of_formulas(exercise: Exercise) -> Int {
  var scope = Scope { blanks: exercise.blanks.map(blank => blank.value(blank.size - 1)) }
  for let in exercise.lets {
    scope.lets.push(let.value(scope) catch PowerTooLarge(_) { none })
  }

  scope.answer = exercise.answer.formula.fraction(scope) catch PowerTooLarge(_) { none }
  exercise.rules().sum(rule => exercise.source(rule).text.char_count())
    + exercise.lets.sum(let => of_powers(let.formula, scope))
    + of_powers(exercise.answer.formula, scope)
    + exercise.mistakes.sum(mistake => of_powers(mistake.formula, scope))
    + exercise.requirements.sum(each => of_powers_in(each.condition, scope))
}

// A power that's too large to work out has at least this many digits.
const longest_power = 300_000

fn of_powers(formula: Formula, scope: Scope) -> Int {
  match formula {
    :constant(_) | :blank(_) | :let(_) | :answer => 0
    :unary(_, inner) => of_powers(inner, scope)
    :binary(operation, left, right) => {
      own = if operation is :power { of_value(formula, scope) } else { 0 }
      own + of_powers(left, scope) + of_powers(right, scope)
    }
  }
}

fn of_value(formula: Formula, scope: Scope) -> Int {
  value = formula.fraction(scope) catch PowerTooLarge(_) { return longest_power }
  value?.fraction_text().size else 0
}

fn of_powers_in(condition: Condition, scope: Scope) -> Int {
  match condition {
    :whole(inner) | :has_value(inner) | :is_fraction(inner) => of_powers(inner, scope)
    :compare(_, left, right) => of_powers(left, scope) + of_powers(right, scope)
    :opposite(inner) => of_powers_in(inner, scope)
    :both(left, right) | :either(left, right) =>
      of_powers_in(left, scope) + of_powers_in(right, scope)
  }
}
