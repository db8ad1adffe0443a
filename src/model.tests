// Random exercises, and a slow model of them that tries every combination. It's written from the
// spec, with its own fractions, and calls none of the program's code.
import random { Rng }
import ./ratio { Ratio }

type Operator = plus | minus | times | over
type Term = fixed(Int) | letter(Size) | the_answer | applied(Operator, Term, Term)
type Test = less(Term, Term) | whole(Term) | both(Test, Test) | either(Test, Test) | untrue(Test)
type Rule = mistake(Term) | wanted(Test)

// A blank's values, and how the file gives them.
data Choices { values: List<Ratio>, written: Text }

pub type Sample { blanks: List<Choices>, answer: Term, rules: List<Rule> }

const letters = ["a", "b", "c", "d"]

// Each formula draws on a few names, since blanks would seldom be independent otherwise.
fn random_names(edit rng: Rng) -> List<Term> {
  match rng.below(7) {
    0..=2 => [:letter(0), :letter(2)]
    3..=5 => [:letter(1), :letter(3)]
    else => [:letter(0), :letter(1), :letter(2), :letter(3)]
  }
}

fn random_term(edit rng: Rng, depth: Int, names: [Term]) -> Term {
  if depth == 0 or rng.chance(0.2) {
    return if rng.chance(0.25) { :fixed(rng.between(0, 3)) } else { names[rng.below(names.size)] }
  }

  operator = Operator.all[rng.below(4)]
  left = random_term(edit rng, depth - 1, names)
  :applied(operator, left, random_term(edit rng, depth - 1, names))
}

fn random_test(edit rng: Rng, depth: Int) -> Test {
  var names = random_names(edit rng)
  if rng.chance(0.2) { names.push(:the_answer) }
  match rng.below(if depth == 0 { 2 } else { 5 }) {
    0 => :less(random_term(edit rng, 1, names), random_term(edit rng, 1, names))
    1 => :whole(random_term(edit rng, 2, names))
    2 => :both(random_test(edit rng, depth - 1), random_test(edit rng, depth - 1))
    3 => :either(random_test(edit rng, depth - 1), random_test(edit rng, depth - 1))
    else => :untrue(random_test(edit rng, depth - 1))
  }
}

// Returns single values and ranges, in any order. They're whole numbers, fractions or decimals.
fn random_choices(edit rng: Rng) -> Choices {
  bottom = [1, 1, 1, 2, 3, 10][rng.below(6)]
  var values = List<Ratio>(), ranges = List<Text>(), first = rng.between(-3, 1)
  range_count = [1, 1, 2, 3][rng.below(4)]
  for _ in 0..range_count {
    step = [1, 1, 2, 5][rng.below(4)]
    last = first + rng.below(step * (5 / range_count))  // The steps may miss it.
    for top in first..=last by step { values.push(Ratio.of(top, bottom)) }

    var range = value_text(first, bottom)
    if last > first {
      range.add("..{value_text(last, bottom)}")
      if step != 1 or bottom != 1 { range.add(" by {value_text(step, bottom)}") }
    }

    ranges.push(range)
    first = last + rng.between(1, 2)
  }

  rng.shuffle(edit ranges)
  Choices { values, written: ranges.join(", ") }
}

fn value_text(top: Int, bottom: Int) -> Text {
  match bottom {
    1 => "{top}"
    10 => "{if top < 0 { "-" } else { "" }}{top.abs() / 10}.{top.abs() % 10}"
    else => "{top}/{bottom}"
  }
}

pub fn Sample.new(seed: Int) -> Sample {
  var rng = random.new(seed), rules = List<Rule>()
  blanks = letters.map(_ => random_choices(edit rng))
  names = random_names(edit rng)
  answer = random_term(edit rng, 2, names)
  for _ in 0..rng.below(3) {
    rules.push(:mistake(random_term(edit rng, 2, names + [:the_answer])))
  }

  for _ in 0..rng.below(3) { rules.push(:wanted(random_test(edit rng, 1))) }
  Sample { blanks, answer, rules }
}

fn Term.written(self) -> Text {
  match self {
    :fixed(n) => "{n}"
    :letter(at) => letters[at]
    :the_answer => "answer"
    :applied(operator, left, right) =>
      "({left.written()} {["+", "-", "*", "/"][Int(operator)]} {right.written()})"
  }
}

fn Test.written(self) -> Text {
  match self {
    :less(left, right) => "{left.written()} < {right.written()}"
    :whole(term) => "whole({term.written()})"
    :both(left, right) => "({left.written()} and {right.written()})"
    :either(left, right) => "({left.written()} or {right.written()})"
    :untrue(inner) => "(not {inner.written()})"
  }
}

pub fn Sample.file(self) -> Text {
  var text = "wording: \{a} \{b} \{c} \{d}\nanswer: {@answer.written()}\n"
  for at, blank in @blanks { text.add("blank {letters[at]}: {blank.written}\n") }
  for rule in @rules {
    text.add(match rule {
      :mistake(term) => "mistake: {term.written()}\n"
      :wanted(wanted) => "require: {wanted.written()}\n"
    })
  }

  text
}

// Returns none after a division by zero.
fn Sample.value(self, term: Term, values: [Ratio]) -> Ratio? {
  match term {
    :fixed(n) => Ratio.of(n)
    :letter(at) => values[at]
    :the_answer => @value(@answer, values)
    :applied(operator, left, right) => {
      (x, y) = (try @value(left, values), try @value(right, values))
      match operator {
        :plus => x.plus(y)
        :minus => x.minus(y)
        :times => x.times(y)
        :over => x.over(y)
      }
    }
  }
}

fn Sample.truth(self, wanted: Test, values: [Ratio]) -> Bool? {
  match wanted {
    :less(left, right) => {
      (x, y) = (try @value(left, values), try @value(right, values))
      x.is_below(y)
    }
    :whole(term) => @value(term, values).map(x => x.is_whole())
    :both(left, right) => [try @truth(left, values), try @truth(right, values)].all(it => it)
    :either(left, right) => [try @truth(left, values), try @truth(right, values)].any(it => it)
    :untrue(inner) => @truth(inner, values).map(it => not it)
  }
}

pub fn Sample.answer_to(self, values: [Ratio]) -> Ratio? { @value(@answer, values) }

// Returns the positions of the mistakes and requirements that reject these values.
pub fn Sample.broken_rules(self, values: [Ratio], answer: Ratio) -> List<Int> {
  var broken = List<Int>()
  for at, rule in @rules {
    holds = match rule {
      :mistake(term) => @value(term, values) is some(wrong) and wrong != answer
      :wanted(wanted) => @truth(wanted, values) == true
    }

    if not holds { broken.push(at) }
  }

  broken
}

pub fn Sample.combinations(self) -> List<List<Ratio>> {
  var found: List<List<Ratio>> = [[]]
  for blank in @blanks {
    found = found.flat_map(start => blank.values.map(value => start + [value]))
  }

  found
}

pub fn Sample.usable(self) -> List<List<Ratio>> {
  @combinations().filter(
    values => @answer_to(values) is some(answer) and @broken_rules(values, answer).is_empty()
  )
}
