// Splits an exercise's blanks into groups that can be tried apart.
//
// Each let, the answer, each mistake and each requirement is a *rule*. A rule is cut into *checks*,
// which all pass exactly when the rule holds. Two blanks are in one group if a check links them.
// The groups give the versions their numbers, so nothing here may depend on the wording.
//
// An irrational root can link blanks that are otherwise independent: if a is 2, `sqrt(a) * b` is a
// fraction only when b is 0. Links change the versions' numbers and multiply the work, so a first
// split *assumes* that such roots are fractions, and is given up if one turns out not to be.
part positions, value_checks

import bitset { BitSet }
import graph
import ./exercise { Exercise, Mistake, Requirement, Rule }
import ./formula { Binary, Condition, Formula, Given, Name }
import ./lets
import ./number { Number }
import ./odometer
import ./radix
import ./rational { Rational }
import ./signs { Known }

// If an assumed condition is false, that doesn't show whether the combination is usable.
pub data Check { rule: Rule, condition: Condition, is_assumed: Bool = false }

// What to do about a root that would link blanks if it were irrational.
pub type Roots = assume_fractions | link_blanks

pub spec fn Check.rejects(self, given: Given) -> Bool {
  truth = @condition.meaning(given)
  truth is none or (truth == false and not @is_assumed)
}

pub spec fn none_rejects(checks: [Check], given: Given) -> Bool {
  every check in checks { not check.rejects(given) }
}

pub spec fn all_pass(checks: [Check], given: Given) -> Bool {
  every check in checks { check.condition.is_true(given) }
}

// This is none if only assumptions fail.
pub spec fn verdict(checks: [Check], given: Given) -> Bool? {
  if all_pass(checks, given) { true } else if none_rejects(checks, given) { none } else { false }
}

pub data Group {
  blanks: List<Size> = [],
  checks: List<Check> = [],     // In the order of `Exercise.rules`.
  lets: BitSet = BitSet.new(),  // Those that the checks depend on.
  uses_answer: Bool = false,
}

// Each blank is in one group. A version is usable if it passes in every group, and isn't if any
// group rejects it.
pub spec fn is_split_of(groups: [Group], exercise: Exercise) -> Bool {
  (every group in groups { group.stands_alone(exercise) })
    and share_out(groups, exercise.blanks.size)
    and every values: List<Rational> {
      if exercise.is_combination(values) {
        if exercise.accepts(values) {
          every group in groups { none_rejects(group.checks, exercise.given(values)) }
        } else {
          any group in groups { not all_pass(group.checks, exercise.given(values)) }
        }
      }
    }
}

pub spec fn share_out(groups: [Group], blank_count: Int) -> Bool {
  (every blank in 0..blank_count {
    any group in groups { group.blanks.has(blank) }
  })
    and every j in 0..groups.size, i in 0..j, blank in groups[i].blanks {
      not groups[j].blanks.has(blank)
    }
}

// The group has all that its checks need, and no blank twice.
pub spec fn Group.stands_alone(self, exercise: Exercise) -> Bool {
  odometer.are_wheels(@blanks, exercise)
    and exercise.is_in_order()
    and (every check in @checks, name: Name {
      if check.condition.mentions(name) { @has(name, exercise) }
    })
    and every name: Name, used: Name {
      if @has(name, exercise) and exercise.refers(name, used) { @has(used, exercise) }
    }
}

// No group lacks a blank that doesn't exist.
pub spec fn Group.has(self, name: Name, exercise: Exercise) -> Bool {
  match name {
    :blank(at) => not (0 <= at < exercise.blanks.size) or @blanks.has(at)
    :let(at) => @lets.has(at)
    :answer => @uses_answer
  }
}

// Checks that mention no blank have a group with none.
pub fn split(exercise: Exercise, roots: Roots) -> List<Group> {
  require exercise.has_sound_names()
  claim is_split_of(result, exercise)

  groups = grouped(exercise, checks_of(exercise, roots, BitSet.new()))
  whole = worked_out_anyway(groups)
  if whole.is_empty() { return groups }
  grouped(exercise, checks_of(exercise, roots, whole))
}

// The lets that a group both checks in parts and works out. It's quicker to check those whole, and
// links nothing more. But an assumption has to stay, or it would never be found wrong.
fn worked_out_anyway(groups: [Group]) -> BitSet {
  var found = BitSet.new(), assumed = BitSet.new()
  for group in groups {
    for check in group.checks {
      :let(at) = check.rule else continue
      if group.lets.has(at) { found.add(at) }
      if check.is_assumed { assumed.add(at) }
    }
  }

  found.remove_all(assumed)
  found
}

// Whether the checks are right about this, as far as they go.
spec fn agree(checks: [Check], given: Given, is_usable: Bool) -> Bool {
  if is_usable { none_rejects(checks, given) } else { not all_pass(checks, given) }
}

fn checks_of(exercise: Exercise, roots: Roots, whole_lets: BitSet) -> List<Check> {
  proved require exercise.is_in_order()
  claim every values: List<Rational> {
    if exercise.is_combination(values) {
      agree(result, exercise.given(values), exercise.accepts(values))
    }
  } by {
    exercise.answer.formula.depends_only_on_mentions(
      exercise.given(values),
      exercise.before_answer(values),
    )
  }

  plan = Plan { rule: :answer, roots, known: signs.of_names(exercise) }
  var checks = let_checks(exercise, whole_lets, plan)
  answer = exercise.answer.formula
  add_value_checks(edit checks, answer, Wanted.fraction.fraction_from(answer), plan)
  checks + mistake_checks(exercise.mistakes) + requirement_checks(exercise.requirements)
}

spec fn have_values(given: Given, let_count: Size) -> Bool {
  every at in 0..let_count { given.get(:let(at)) is not none }
}

fn let_checks(exercise: Exercise, whole_lets: BitSet, take plan: Plan) -> List<Check> {
  proved require exercise.is_in_order() and plan.known.holds_in(exercise)
  claim are_let_checks(result, exercise, exercise.lets.size)

  var checks = List<Check>()
  for at in 0..exercise.lets.size {
    plan.rule = :let(at)
    add_let_checks(edit checks, exercise, at, whole_lets.has(at), plan)
  }

  checks
}

// Whether the checks are right about which combinations give the first lets their values.
spec fn are_let_checks(checks: [Check], exercise: Exercise, let_count: Size) -> Bool {
  every values: List<Rational> {
    given = exercise.given(values)
    if exercise.is_combination(values) { agree(checks, given, have_values(given, let_count)) }
  }
}

// Only a let's whole value shows whether its places can hold it.
fn add_let_checks(
  edit checks: List<Check>,
  exercise: Exercise,
  at: Size,
  is_whole: Bool,
  plan: Plan,
) {
  proved require exercise.is_in_order() and plan.known.holds_in(exercise)
  proved require at < exercise.lets.size and are_let_checks(checks, exercise, at)
  claim are_let_checks(checks, exercise, at + 1)

  let = exercise.lets[at]
  prove every values: List<Rational> {
    given = exercise.given(values)
    if exercise.is_combination(values) {
      given.get(:let(at)) == let.meaning(given)
        and (let.formula.has_its_names(given) or not have_values(given, at))
    }
  } by {
    if exercise.is_combination(values) {
      lets.each_has_its_meaning(exercise.lets, exercise.given(values))
    }
  }

  if let.places is none and not is_whole {
    add_value_checks(edit checks, let.formula, Wanted.fraction.fraction_from(let.formula), plan)
  } else {
    checks.push(Check { rule: plan.rule, condition: :has_value(:let(at)) })
  }
}

fn mistake_checks(mistakes: [Mistake]) -> List<Check> {
  claim every check in result { not check.is_assumed }
  claim every given: Given {
    if given.answer is some(right) {
      all_pass(result, given) == every mistake in mistakes { mistake.is_wrong(given, right) }
    }
  }

  var checks = List<Check>()
  for at, mistake in mistakes {
    condition = Condition.compare(:unequal, mistake.formula, :answer)
    checks.push(Check { rule: :mistake(at), condition })
  }

  checks
}

fn requirement_checks(requirements: [Requirement]) -> List<Check> {
  claim every check in result { not check.is_assumed }
  claim every given: Given {
    all_pass(result, given) == every each in requirements { each.condition.is_true(given) }
  }

  var checks = List<Check>()
  for at, requirement in requirements {
    add_parts(edit checks, :requirement(at), requirement.condition)
  }

  checks
}

fn add_parts(edit checks: List<Check>, rule: Rule, condition: Condition) {
  claim if (old checks).all(check => not check.is_assumed) {
    checks.all(check => not check.is_assumed)
  }

  claim every given: Given {
    all_pass(checks, given) == (all_pass(old checks, given) and condition.is_true(given))
  }

  if condition is :both(left, right) {
    add_parts(edit checks, rule, left)
    add_parts(edit checks, rule, right)
  } else {
    checks.push(Check { rule, condition })
  }
}

// A check, and the names that it depends on.
data Needs { check: Check, blanks: List<Size>, lets: BitSet, answer: Bool }

spec fn Needs.has(self, name: Name) -> Bool {
  match name {
    :blank(at) => any blank in @blanks { blank == at }
    :let(at) => @lets.has(at)
    :answer => @answer
  }
}

// To mention a let or the answer is to mention all that it's worked out from.
spec fn Needs.are_complete(self, exercise: Exercise) -> Bool {
  (every name: Name {
    if @check.condition.mentions(name) { @has(name) }
  })
    and every name: Name, used: Name {
      if @has(name) and exercise.refers(name, used) { @has(used) }
    }
}

fn Check.needs(self, exercise: Exercise) -> Needs {
  proved require exercise.is_in_order()
  claim result.check == self and result.are_complete(exercise)

  var mentions = @condition.mentioned()
  exercise.add_dependencies(edit mentions)
  Needs {
    check: self,
    blanks: mentions.blanks.keys(),
    lets: mentions.lets,
    answer: mentions.answer,
  }
}

// Returns a label for each blank, which is the same for blanks that are linked.
fn linked_labels(needs: [Needs], blank_count: Size) -> List<Size> {
  claim result.size == blank_count
  claim every each in needs, blank in each.blanks {
    if blank < blank_count and each.blanks[0] < blank_count {
      result[blank] == result[each.blanks[0]]
    }
  }

  var links = graph.UnionFind.new()
  for done, each in needs {
    for at in 1..each.blanks.size {
      invariant every earlier in needs[..done] { are_linked(links, earlier.blanks) }
      invariant are_linked(links, each.blanks.first_items(at))

      _ = links.union(each.blanks[0], each.blanks[at])
    }
  }

  links.labels(blank_count)
}

spec fn are_linked(links: graph.UnionFind, blanks: [Size]) -> Bool {
  every blank in blanks {
    links.smallest_in_set(blank) == links.smallest_in_set(blanks[0])
  }
}

// Groups come in the order of their first blanks.
fn grouped(exercise: Exercise, checks: [Check]) -> List<Group> {
  proved require exercise.is_in_order()
  claim every group in result { group.stands_alone(exercise) }
  claim share_out(result, exercise.blanks.size)
  claim every check in checks {
    any group in result { group.checks.has(check) }
  }

  claim every group in result, check in group.checks { checks.has(check) }

  needs = checks.map(check => check.needs(exercise))
  labels = linked_labels(needs, exercise.blanks.size)
  var groups = Map<Size?, Group>()
  for blank, label in labels {
    invariant are_labeled(groups, labels[..blank])
    invariant every _, group in groups {
      odometer.are_wheels(group.blanks, exercise) and group.checks.is_empty()
    }

    groups.get_or_insert(label, Group {}).blanks.push(blank)
  }

  for at, each in needs {
    invariant are_labeled(groups, labels)
    invariant every _, group in groups { group.stands_alone(exercise) }
    invariant every _, group in groups, check in group.checks { checks.has(check) }
    invariant every done in needs[..at] {
      groups.get(done.label(labels)) is some(group) and group.checks.has(done.check)
    }

    edit group = groups.get_or_insert(each.blanks.first().map(blank => labels[blank]), Group {})
    group.add_check(each, exercise)
  }

  groups.values()
}

fn Group.add_check(edit self, needs: Needs, exercise: Exercise) {
  proved require @stands_alone(exercise) and needs.are_complete(exercise)
  proved require every blank in needs.blanks { @has(:blank(blank), exercise) }
  claim @stands_alone(exercise)
  claim @blanks == old @blanks and @checks == old @checks + [needs.check]

  @checks.push(needs.check)
  @lets.add_all(needs.lets)
  if needs.answer { @uses_answer = true }
}

spec fn Needs.label(self, labels: [Size]) -> Size? { labels.get(try @blanks.first()) }

// Each label's group has just the blanks with that label.
spec fn are_labeled(groups: Map<Size?, Group>, labels: [Size]) -> Bool {
  (every label, group in groups, blank in group.blanks {
    blank < labels.size and label == labels[blank]
  })
    and every blank, label in labels {
      groups.get(label) is some(group) and group.blanks.has(blank)
    }
}
