// Random exercises, and a slow model of them that tries every combination. It's written from the
// spec, with its own fractions, and calls none of the program's code.
import random { Rng }

// The bottom is positive, and the fraction needn't be in lowest terms.
pub data Ratio { top: Int, bottom: Int }

pub fn Ratio.equals(self, other: Ratio) -> Bool { @top * other.bottom == other.top * @bottom }

type Operator = plus | minus | times | over
type Term = fixed(Int) | letter(Size) | the_answer | applied(Operator, Term, Term)
type Test = less(Term, Term) | whole(Term) | both(Test, Test) | either(Test, Test) | untrue(Test)
type Rule = mistake(Term) | wanted(Test)

pub type Sample { ranges: List<(Int, Int)>, answer: Term, rules: List<Rule> }

const letters = ["a", "b", "c", "d"]

// Each formula draws on a few names, since blanks would seldom be independent otherwise.
fn random_names(edit rng: Rng) -> List<Term> {
  match rng.below(7) {
    0..=2 => [:letter(0), :letter(2)]
    3..=5 => [:letter(1), :letter(3)]
    else => [:letter(0), :letter(1), :letter(2), :letter(3)]
  }
}

fn random_term(edit rng: Rng, depth: Int, names: [Term]) -> Term {
  if depth == 0 or rng.chance(0.2) {
    return if rng.chance(0.25) { :fixed(rng.between(0, 3)) } else { names[rng.below(names.size)] }
  }

  operator = Operator.all[rng.below(4)]
  left = random_term(edit rng, depth - 1, names)
  :applied(operator, left, random_term(edit rng, depth - 1, names))
}

fn random_test(edit rng: Rng, depth: Int) -> Test {
  var names = random_names(edit rng)
  if rng.chance(0.2) { names.push(:the_answer) }
  match rng.below(if depth == 0 { 2 } else { 5 }) {
    0 => :less(random_term(edit rng, 1, names), random_term(edit rng, 1, names))
    1 => :whole(random_term(edit rng, 2, names))
    2 => :both(random_test(edit rng, depth - 1), random_test(edit rng, depth - 1))
    3 => :either(random_test(edit rng, depth - 1), random_test(edit rng, depth - 1))
    else => :untrue(random_test(edit rng, depth - 1))
  }
}

pub fn Sample.new(seed: Int) -> Sample {
  var rng = random.new(seed), ranges = List<(Int, Int)>(), rules = List<Rule>()
  for _ in letters {
    low = rng.between(-2, 1)
    ranges.push((low, low + rng.below(6)))
  }

  names = random_names(edit rng)
  answer = random_term(edit rng, 2, names)
  for _ in 0..rng.below(3) {
    rules.push(:mistake(random_term(edit rng, 2, names + [:the_answer])))
  }

  for _ in 0..rng.below(3) { rules.push(:wanted(random_test(edit rng, 1))) }
  Sample { ranges, answer, rules }
}

fn Term.written(self) -> Text {
  match self {
    :fixed(n) => "{n}"
    :letter(at) => letters[at]
    :the_answer => "answer"
    :applied(operator, left, right) =>
      "({left.written()} {["+", "-", "*", "/"][Int(operator)]} {right.written()})"
  }
}

fn Test.written(self) -> Text {
  match self {
    :less(left, right) => "{left.written()} < {right.written()}"
    :whole(term) => "whole({term.written()})"
    :both(left, right) => "({left.written()} and {right.written()})"
    :either(left, right) => "({left.written()} or {right.written()})"
    :untrue(inner) => "(not {inner.written()})"
  }
}

pub fn Sample.file(self) -> Text {
  var text = "wording: \{a} \{b} \{c} \{d}\nanswer: {@answer.written()}\n"
  for at, (low, high) in @ranges { text.add("blank {letters[at]}: {low}..{high}\n") }
  for rule in @rules {
    text.add(match rule {
      :mistake(term) => "mistake: {term.written()}\n"
      :wanted(wanted) => "require: {wanted.written()}\n"
    })
  }

  text
}

// Returns none after a division by zero.
fn Sample.value(self, term: Term, values: [Int]) -> Ratio? {
  match term {
    :fixed(n) => Ratio { top: n, bottom: 1 }
    :letter(at) => Ratio { top: values[at], bottom: 1 }
    :the_answer => @value(@answer, values)
    :applied(operator, left, right) => {
      (x, y) = (try @value(left, values), try @value(right, values))
      (top, bottom) = match operator {
        :plus => (x.top * y.bottom + y.top * x.bottom, x.bottom * y.bottom)
        :minus => (x.top * y.bottom - y.top * x.bottom, x.bottom * y.bottom)
        :times => (x.top * y.top, x.bottom * y.bottom)
        :over => (x.top * y.bottom, x.bottom * y.top)
      }

      if bottom == 0 { none } else { Ratio { top: top * bottom.sign(), bottom: bottom.abs() } }
    }
  }
}

fn Sample.truth(self, wanted: Test, values: [Int]) -> Bool? {
  match wanted {
    :less(left, right) => {
      (x, y) = (try @value(left, values), try @value(right, values))
      x.top * y.bottom < y.top * x.bottom
    }
    :whole(term) => @value(term, values).map(x => x.top % x.bottom == 0)
    :both(left, right) => [try @truth(left, values), try @truth(right, values)].all(it => it)
    :either(left, right) => [try @truth(left, values), try @truth(right, values)].any(it => it)
    :untrue(inner) => @truth(inner, values).map(it => not it)
  }
}

pub fn Sample.answer_to(self, values: [Int]) -> Ratio? { @value(@answer, values) }

// Returns the positions of the mistakes and requirements that reject these values.
pub fn Sample.broken_rules(self, values: [Int], answer: Ratio) -> List<Int> {
  var broken = List<Int>()
  for at, rule in @rules {
    holds = match rule {
      :mistake(term) => @value(term, values) is some(wrong) and not wrong.equals(answer)
      :wanted(wanted) => @truth(wanted, values) == true
    }

    if not holds { broken.push(at) }
  }

  broken
}

pub fn Sample.combinations(self) -> List<List<Int>> {
  var found: List<List<Int>> = [[]]
  for (low, high) in @ranges {
    found = found.flat_map(start => List.filled_by(high - low + 1, at => start + [low + at]))
  }

  found
}

pub fn Sample.usable(self) -> List<List<Int>> {
  @combinations().filter(
    values => @answer_to(values) is some(answer) and @broken_rules(values, answer).is_empty()
  )
}
