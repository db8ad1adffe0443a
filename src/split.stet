// Splits an exercise's blanks into groups that can be tried apart.
//
// The answer, each mistake and each requirement is a *rule*. A rule is cut into *checks*, which all
// pass exactly when the rule holds. Two blanks are in one group if a check links them.
import big { Integer }
import graph
import ./exercise { Exercise, Mistake, Requirement, Source }
import ./formula { Condition, Formula, Given, Mentions, Name }
import ./number { Number }
import ./radix
import ./rational { Rational }

// The rule that the answer must have a value.
pub const answer_rule = 0

pub data Check { rule: Size, condition: Condition }

pub spec fn all_pass(checks: [Check], given: Given) -> Bool {
  every check in checks { check.condition.is_true(given) }
}

pub data Group {
  blanks: List<Size> = [],
  checks: List<Check> = [],  // In the order of their rules.
  uses_answer: Bool = false,
}

pub fn Group.names(self, exercise: Exercise) -> Text {
  @blanks.map(at => exercise.blanks[at].name).join(", ")
}

pub fn Group.sizes(self, exercise: Exercise) -> List<Int> {
  @blanks.map(at => Int(exercise.blanks[at].size))
}

// Returns which of its values each blank has, in the combination at this position.
pub fn Group.indexes(self, exercise: Exercise, position: Int) -> List<Int> {
  radix.digits(Integer.from_int(position), @sizes(exercise))
}

// Sets the group's blanks to the combination at this position.
pub fn Group.fill(self, edit values: [Number], exercise: Exercise, position: Int) {
  for wheel, index in @indexes(exercise, position) {
    at = @blanks[wheel]
    values[at] = exercise.blanks[at].value(index)
  }
}

// `rules` says where each rule was written. Checks that mention no blank have a group with none.
pub data Split { rules: List<Source>, groups: List<Group> }

pub fn split(exercise: Exercise) -> Split {
  rules = [exercise.answer.source]
    + exercise.mistakes.map(mistake => mistake.source)
    + exercise.requirements.map(requirement => requirement.source)

  Split { rules, groups: grouped(exercise, checks_of(exercise)) }
}

fn checks_of(exercise: Exercise) -> List<Check> {
  require exercise.answer.formula.mentions_only_blanks(exercise.blanks.size)
  claim every values: List<Rational> {
    if values.size == exercise.blanks.size {
      all_pass(result, exercise.given(values)) == exercise.accepts(values)
    }
  } by {
    exercise.answer.formula.depends_only_on_mentions(exercise.given(values), Given {
      blanks: values,
    })

    prove exercise.answer.formula.has_its_names(exercise.given(values))
  }

  var checks = List<Check>()
  add_value_checks(edit checks, exercise.answer.formula)
  checks
    + mistake_checks(exercise.mistakes, answer_rule + 1)
    + requirement_checks(exercise.requirements, answer_rule + 1 + exercise.mistakes.size)
}

fn mistake_checks(mistakes: [Mistake], first_rule: Size) -> List<Check> {
  claim every given: Given {
    if given.answer is some(right) {
      all_pass(result, given) == every mistake in mistakes { mistake.is_wrong(given, right) }
    }
  }

  var checks = List<Check>()
  for at, mistake in mistakes {
    invariant every given: Given {
      if given.answer is some(right) {
        all_pass(checks, given) == every done in mistakes[..at] { done.is_wrong(given, right) }
      }
    }

    condition = Condition.compare(:unequal, mistake.formula, :answer)
    checks.push(Check { rule: first_rule + at, condition })
  }

  checks
}

fn requirement_checks(requirements: [Requirement], first_rule: Size) -> List<Check> {
  claim every given: Given {
    all_pass(result, given) == every each in requirements { each.condition.is_true(given) }
  }

  var checks = List<Check>()
  for at, requirement in requirements {
    invariant every given: Given {
      all_pass(checks, given) == every done in requirements[..at] { done.condition.is_true(given) }
    }

    add_parts(edit checks, first_rule + at, requirement.condition)
  }

  checks
}

// `a/b + c/d` has a value if b isn't 0 and d isn't 0, which links none of the four.
fn add_value_checks(edit checks: List<Check>, formula: Formula) {
  claim every given: Given {
    if formula.has_its_names(given) {
      all_pass(checks, given)
        == (all_pass(old checks, given) and formula.meaning(given) is not none)
    }
  } by {
    formula.parts_have_their_names(given)
  }

  match formula {
    :constant(_) | :blank(_) | :answer => {}
    :unary(_, inner) => add_value_checks(edit checks, inner)
    :binary(:divide | :mod, left, right) => {
      add_value_checks(edit checks, left)
      condition = Condition.compare(:unequal, right, :constant(Number.of(0)))
      checks.push(Check { rule: answer_rule, condition })
    }
    :binary(:power, base, :constant(times)) if times.to_int() is some(n) and n > 0 =>
      add_value_checks(edit checks, base)
    :binary(:power, _, _) =>
      checks.push(Check { rule: answer_rule, condition: :has_value(formula) })
    :binary(:add | :subtract | :multiply | :gcd | :lcm | :min | :max, left, right) => {
      add_value_checks(edit checks, left)
      add_value_checks(edit checks, right)
    }
  }
}

fn add_parts(edit checks: List<Check>, rule: Size, condition: Condition) {
  claim every given: Given {
    all_pass(checks, given) == (all_pass(old checks, given) and condition.is_true(given))
  }

  if condition is :both(left, right) {
    add_parts(edit checks, rule, left)
    add_parts(edit checks, rule, right)
  } else {
    checks.push(Check { rule, condition })
  }
}

// To mention the answer is to mention all of its blanks.
fn Check.mentions(self, answer: Formula) -> Mentions {
  var mentions = Mentions {}
  @condition.add_mentions(edit mentions)
  if mentions.answer { answer.add_mentions(edit mentions) }
  mentions
}

// Groups come in the order of their first blanks.
fn grouped(exercise: Exercise, checks: [Check]) -> List<Group> {
  mentions = checks.map(check => check.mentions(exercise.answer.formula))
  var links = graph.UnionFind.new()
  for each in mentions {
    blanks = each.blanks.keys()
    for at in 1..blanks.size { _ = links.union(blanks[0], blanks[at]) }
  }

  labels = links.labels(exercise.blanks.size)
  var groups = Map<Size?, Group>()
  for blank, label in labels { groups.get_or_insert(label, Group {}).blanks.push(blank) }
  for at, check in checks {
    label = mentions[at].blanks.keys().first().map(blank => labels[blank])
    edit group = groups.get_or_insert(label, Group {})
    group.checks.push(check)
    if mentions[at].answer { group.uses_answer = true }
  }

  groups.values()
}
