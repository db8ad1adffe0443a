// Random exercises, and a slow model of them that tries every combination. It's written from the
// spec, with its own fractions, and calls none of the program's code.
import random { Rng }
import ./ratio { Ratio }
import ./real { Irrational, Real }

type Function = negative | sqrt | abs | floor | ceil | round

// An operator with no symbol is written as a function.
table Operator | symbol: Str? {
  plus         | "+"
  minus        | "-"
  times        | "*"
  over         | "/"
  power        | "^"
  mod          | none
  gcd          | none
  lcm          | none
  min          | none
  max          | none
}

table Relation | symbol: Str | if_below: Bool | if_same: Bool | if_above: Bool {
  equal        | "="         | false          | true          | false
  unequal      | "!="        | true           | false         | true
  less         | "<"         | true           | false         | false
  at_most      | "<="        | true           | true          | false
  greater      | ">"         | false          | false         | true
  at_least     | ">="        | false          | true          | true
}

type Expression =
  | halves(Int)
  | letter(Size)
  | named(Size)
  | the_answer
  | function(Function, Expression)
  | applied(Operator, Expression, Expression)

type Test =
  | chain(Expression, List<(Relation, Expression)>)
  | whole(Expression)
  | both(Test, Test)
  | either(Test, Test)
  | untrue(Test)

type Rule = mistake(Expression) | wanted(Test)

// A blank's values, and how the file gives them.
data Choices { values: List<Ratio>, written: Text }

data Named { expression: Expression, places: Int? }

// How the wording shows a name.
data Showing { before: Text = " ", is_signed: Bool = false, tail: Text = "" }

// The lets are in the order of their lines.
pub type Sample {
  blanks: List<Choices>,
  lets: List<Named> = [],
  answer: Expression,
  rules: List<Rule>,
  shown: List<Expression> = [:letter(0), :letter(1), :letter(2), :letter(3)],
  showings: List<Showing>? = none,
}

const letters = ["a", "b", "c", "d"]
const let_names = ["p", "q", "r", "s", "t"]

// Each formula draws on a few names, since blanks would seldom be independent otherwise.
fn random_names(edit rng: Rng) -> List<Expression> {
  match rng.below(7) {
    0..=2 => [:letter(0), :letter(2)]
    3..=5 => [:letter(1), :letter(3)]
    else => [:letter(0), :letter(1), :letter(2), :letter(3)]
  }
}

fn random_leaf(edit rng: Rng, names: [Expression]) -> Expression {
  if rng.chance(0.75) { return names[rng.below(names.size)] }
  :halves([-2, 0, 1, 2, 3, 4, 6][rng.below(7)])
}

fn random_expression(edit rng: Rng, depth: Int, names: [Expression]) -> Expression {
  if rng.chance(0.02) { return :halves(10_000_000_001) }  // This is too large for 32 bits.
  if depth == 0 or rng.chance(0.2) { return random_leaf(edit rng, names) }

  left = random_expression(edit rng, depth - 1, names)
  if rng.chance(0.25) {
    return :function(Function.all[rng.below(Function.all.size)], left)
  }

  // An exponent is a blank or a small number, so that no power is too large to work out.
  operator = Operator.all[rng.below(Operator.all.size)]
  right = if operator is :power {
    random_leaf(edit rng, names.filter(name => name is :letter(_)))
  } else {
    random_expression(edit rng, depth - 1, names)
  }

  :applied(operator, left, right)
}

fn random_chain(edit rng: Rng, names: [Expression]) -> Test {
  var links = List<(Relation, Expression)>()
  for _ in 0..[1, 1, 1, 2, 2, 3][rng.below(6)] {
    relation = Relation.all[rng.below(Relation.all.size)]
    links.push((relation, random_expression(edit rng, 1, names)))
  }

  :chain(random_expression(edit rng, 1, names), links)
}

fn random_test(edit rng: Rng, depth: Int) -> Test {
  var names = random_names(edit rng)
  if rng.chance(0.2) { names.push(:the_answer) }
  match rng.below(if depth == 0 { 2 } else { 5 }) {
    0 => random_chain(edit rng, names)
    1 => :whole(random_expression(edit rng, 2, names))
    2 => :both(random_test(edit rng, depth - 1), random_test(edit rng, depth - 1))
    3 => :either(random_test(edit rng, depth - 1), random_test(edit rng, depth - 1))
    else => :untrue(random_test(edit rng, depth - 1))
  }
}

// Returns single values and ranges, in any order. They're whole numbers, fractions or decimals.
fn random_choices(edit rng: Rng) -> Choices {
  bottom = [1, 1, 1, 2, 3, 10][rng.below(6)]
  var values = List<Ratio>(), ranges = List<Text>(), first = rng.between(-3, 1)
  range_count = [1, 1, 2, 3][rng.below(4)]
  for _ in 0..range_count {
    step = [1, 1, 2, 5][rng.below(4)]
    last = first + rng.below(step * (5 / range_count))  // The steps may miss it.
    for top in first..=last by step { values.push(Ratio.of(top, bottom)) }

    var range = value_text(first, bottom)
    if last > first {
      range.add("..{value_text(last, bottom)}")
      if step != 1 or bottom != 1 { range.add(" by {value_text(step, bottom)}") }
    }

    ranges.push(range)
    first = last + rng.between(1, 2)
  }

  rng.shuffle(edit ranges)
  Choices { values, written: ranges.join(", ") }
}

fn value_text(top: Int, bottom: Int) -> Text {
  match bottom {
    1 => "{top}"
    10 => "{if top < 0 { "-" } else { "" }}{top.abs() / 10}.{top.abs() % 10}"
    else => "{top}/{bottom}"
  }
}

pub fn Sample.new(seed: Int) -> Sample {
  var rng = random.new(seed), rules = List<Rule>()
  blanks = letters.map(_ => random_choices(edit rng))
  names = random_names(edit rng)
  answer = random_expression(edit rng, 2, names)
  for _ in 0..rng.below(3) {
    rules.push(:mistake(random_expression(edit rng, 2, names + [:the_answer])))
  }

  for _ in 0..rng.below(3) { rules.push(:wanted(random_test(edit rng, 1))) }
  Sample { blanks, answer, rules }
}

// A formula in which roots often meet fractions, zeros, roundings and each other.
fn random_root_expression(edit rng: Rng, depth: Int) -> Expression {
  if depth == 0 or rng.chance(0.15) {
    leaf = random_leaf(edit rng, random_names(edit rng))
    return if rng.chance(0.4) { :function(:sqrt, :function(:abs, leaf)) } else { leaf }
  }

  left = random_root_expression(edit rng, depth - 1)
  if rng.chance(0.3) {
    return :function(Function.all[rng.below(Function.all.size)], left)
  }

  operator = [Operator.plus, :minus, :times, :times, :over, :over, :mod, :max][rng.below(8)]
  :applied(operator, left, random_root_expression(edit rng, depth - 1))
}

pub fn Sample.with_roots(seed: Int) -> Sample {
  var rng = random.new(seed), rules = List<Rule>()
  blanks = letters.map(_ => random_choices(edit rng))
  if rng.chance(0.3) { rules.push(:mistake(random_root_expression(edit rng, 3))) }
  if rng.chance(0.3) {
    link = (Relation.all[rng.below(Relation.all.size)], random_root_expression(edit rng, 1))
    chain = Test.chain(random_root_expression(edit rng, 2), [link])
    rules.push(:wanted(if rng.chance(0.3) { :untrue(chain) } else { chain }))
  }

  Sample { blanks, answer: random_root_expression(edit rng, 3), rules }
}

// Sums and products seldom fail, so they leave some versions.
fn random_let(edit rng: Rng, names: [Expression]) -> Named {
  expression = if rng.chance(0.6) {
    operator = [Operator.plus, :minus, :times, :over][rng.below(4)]
    Expression.applied(operator, random_leaf(edit rng, names), random_leaf(edit rng, names))
  } else if rng.chance(0.8) {
    random_expression(edit rng, 2, names)
  } else {
    :applied(:times, random_root_expression(edit rng, 1), random_leaf(edit rng, names))
  }

  Named { expression, places: if rng.chance(0.2) { rng.below(3) } else { none } }
}

pub fn Sample.with_lets(seed: Int) -> Sample {
  var rng = random.new(seed), rules = List<Rule>(), made = List<Expression>()
  blanks = letters.map(_ => random_choices(edit rng))

  // A let uses only those that were made before it, but their lines are in any order.
  var order = List.filled_by(1 + rng.below(let_names.size), at => at)
  rng.shuffle(edit order)
  var lets = List.filled(order.size, Named { expression: :halves(0), places: none })
  for at in order {
    names = random_names(edit rng) + made.filter(_ => rng.chance(0.5))
    lets[at] = random_let(edit rng, names)
    made.push(:named(at))
  }

  names = random_names(edit rng) + made.filter(_ => rng.chance(0.5))
  answer = random_expression(edit rng, 1, names)
  if rng.chance(0.3) { rules.push(:mistake(random_expression(edit rng, 1, names))) }
  if rng.chance(0.3) { rules.push(:wanted(random_chain(edit rng, names))) }
  if rng.chance(0.2) { rules.push(:wanted(random_test(edit rng, 1))) }
  Sample { blanks, lets, answer, rules }
}

// Shows some of the lets, and hides some of the blanks that those depend on.
pub fn Sample.with_hidden_blanks(seed: Int) -> Sample {
  var sample = Sample.with_lets(seed), rng = random.new(-seed)
  lets = List.filled_by(sample.lets.size, at => Expression.named(at)).filter(_ => rng.chance(0.7))
  blanks = List
    .filled_by(letters.size, at => Expression.letter(at))
    .filter(
      letter => rng.chance(0.3) or not lets.any(expression => sample.depends_on(expression, letter))
    )
  sample.shown = lets + blanks
  sample
}

// Shows the names as a textbook's terms, which are often 0 and often alike.
pub fn Sample.with_terms(seed: Int) -> Sample {
  var rng = random.new(-seed - 1)
  var sample = if rng.chance(0.5) {
    Sample.with_hidden_blanks(seed)
  } else {
    Sample.with_lets(seed)
  }

  for edit blank in sample.blanks {
    bottom = [1, 1, 2][rng.below(3)]
    tops = [-2, -1, 0, 1, 2].filter(top => top == 2 or rng.chance(if top == 0 { 0.8 } else { 0.4 }))
    blank.values = tops.map(top => Ratio.of(top, bottom))
    blank.written = tops.map(top => value_text(top, bottom)).join(", ")
  }

  for edit named in sample.lets { named.places = none }
  if rng.chance(0.5) { sample.shown.push(:named(rng.below(sample.lets.size))) }
  rng.shuffle(edit sample.shown)
  sample.showings = sample.shown.map(_ => Showing {
    before: if rng.chance(0.8) { " " } else { ["  ", " + ", " = ", " x ", " × "][rng.below(5)] },
    is_signed: rng.chance(0.8),
    tail: ["", "", "x", "x", "x", "x y", "(x - 1)", "(x"][rng.below(8)],
  })

  sample
}

// The same exercise, with a wording that only lists its blanks.
pub fn Sample.listed(self) -> Sample {
  Sample {
    ..self,
    shown: List.filled_by(letters.size, at => Expression.letter(at)),
    showings: letters.map(letter => Showing { before: if letter == "a" { "" } else { ", " } }),
  }
}

pub fn Sample.without_terms(self) -> Sample { Sample { ..self, showings: none } }

fn Sample.depends_on(self, expression: Expression, letter: Expression) -> Bool {
  match expression {
    :halves(_) | :letter(_) | :the_answer => expression == letter
    :named(at) => @depends_on(@lets[at].expression, letter)
    :function(_, inner) => @depends_on(inner, letter)
    :applied(_, left, right) => @depends_on(left, letter) or @depends_on(right, letter)
  }
}

// Every function and operator, on each kind of operand that the program might treat apart.
fn single_operations() -> List<Expression> {
  (a, b) = (Expression.letter(0), Expression.letter(1))
  lefts: List<Expression> = [
    a,
    :applied(:over, :halves(2), a),
    :halves(0),
    :applied(:minus, :halves(2), :function(:sqrt, a)),
  ]
  rights: List<Expression> = [b, :applied(:over, :halves(2), b), :function(:sqrt, b)]
  var found = List<Expression>()
  for left in lefts {
    for function in Function.all { found.push(:function(function, left)) }
    for right in rights + [-2, 0, 1, 2, 4].map(n => Expression.halves(n)) {
      for operator in Operator.all { found.push(:applied(operator, left, right)) }
    }
  }

  found
}

// Exercises with one operation, which is in the answer, in a mistake or in a condition.
pub fn small_samples() -> List<Sample> {
  varied = Choices {
    values: [-4, -2, 0, 1, 2, 8].map(n => Ratio.of(n, 2)),
    written: "-2..0, 1/2, 1..4 by 3",
  }

  fixed = Choices { values: [Ratio.of(1)], written: "1" }
  blanks: List<Choices> = [varied, varied, fixed, fixed]
  c = Expression.letter(2)
  single_operations().flat_map(expression => [
    Sample { blanks, answer: expression, rules: [] },
    Sample { blanks, answer: :function(:round, expression), rules: [] },
    Sample { blanks, answer: c, rules: [:mistake(expression)] },
    Sample { blanks, answer: c, rules: [:wanted(:untrue(:whole(expression)))] },
    Sample { blanks, answer: c, rules: [:wanted(:chain(expression, [(:greater, c)]))] },
  ])
}

fn Expression.written(self) -> Text {
  match self {
    :halves(n) => if n < 0 { "({value_text(5 * n, 10)})" } else { value_text(5 * n, 10) }
    :letter(at) => letters[at]
    :named(at) => let_names[at]
    :the_answer => "answer"
    :function(:negative, inner) => "(-{inner.written()})"
    :function(function, inner) => "{function.name}({inner.written()})"
    :applied(operator, left, right) => match operator.symbol {
      some(symbol) => "({left.written()} {symbol} {right.written()})"
      none => "{operator.name}({left.written()}, {right.written()})"
    }
  }
}

fn Test.written(self) -> Text {
  match self {
    :chain(first, links) => {
      // A chain may have only one !=, so each later one begins a new chain.
      var text = first.written()
      for at, (relation, expression) in links {
        if relation is :unequal and links[..at].any(link => link.0 is :unequal) {
          text.add(" and {links[at - 1].1.written()}")
        }

        text.add(" {relation.symbol} {expression.written()}")
      }

      if text.contains(" and ") { "({text})" } else { text }
    }
    :whole(expression) => "whole({expression.written()})"
    :both(left, right) => "({left.written()} and {right.written()})"
    :either(left, right) => "({left.written()} or {right.written()})"
    :untrue(inner) => "(not {inner.written()})"
  }
}

fn Sample.wording(self) -> Text {
  showings = @showings else return @shown.map(expression => "\{{expression.written()}}").join(" ")
  var text = ""
  for at, showing in showings {
    inside = "{if showing.is_signed { "+" } else { "" }}{@shown[at].written()} {showing.tail}"
    text.add("{showing.before}\{{inside.trim()}}")
  }

  text
}

pub fn Sample.file(self) -> Text {
  var text = "wording: {@wording()}\nanswer: {@answer.written()}\n"
  for at, blank in @blanks { text.add("blank {letters[at]}: {blank.written}\n") }
  for at, named in @lets {
    places = named.places.map(count => " to {count} places") else ""
    text.add("let {let_names[at]}{places}: {named.expression.written()}\n")
  }

  for rule in @rules {
    text.add(match rule {
      :mistake(expression) => "mistake: {expression.written()}\n"
      :wanted(wanted) => "require: {wanted.written()}\n"
    })
  }

  text
}

fn Function.apply(self, operand: Real) -> Real? {
  match operand {
    :ratio(x) => match self {
      :negative => :ratio(x.negated())
      :sqrt => square_root(x)
      :abs => :ratio(x.abs())
      :floor => :ratio(x.floor())
      :ceil => :ratio(x.negated().floor().negated())
      :round => :ratio(x.nearest())
    }
    :irrational(x) => match self {
      :negative => :irrational(x.negated())
      :sqrt => none
      :abs => :irrational(if x.is_below(Ratio.of(0)) { x.negated() } else { x })
      :floor => :ratio(x.floor())
      :ceil => :ratio(x.negated().floor().negated())
      :round => :ratio(x.nearest())
    }
  }
}

fn square_root(x: Ratio) -> Real? {
  if x.top.negative { return none }
  :ratio(x.power(Ratio.of(1, 2)) else return :irrational(:root(x)))
}

fn Operator.apply(self, left: Real, right: Real) -> Real? {
  match (self, left, right) {
    (:power, :ratio(x), :ratio(y)) if y == Ratio.of(1, 2) => square_root(x)
    (_, :ratio(x), :ratio(y)) => :ratio(try @on_ratios(x, y))
    (:plus, :irrational(x), :ratio(y)) | (:plus, :ratio(y), :irrational(x)) =>
      :irrational(:shifted(x, y))
    (:minus, :irrational(x), :ratio(y)) => :irrational(:shifted(x, y.negated()))
    (:minus, :ratio(x), :irrational(y)) => :irrational(:shifted(y.negated(), x))
    (:times, :irrational(x), :ratio(y)) | (:times, :ratio(y), :irrational(x)) => x.times(y)
    (:over, :irrational(x), :ratio(y)) => x.times(try Ratio.of(1).over(y))
    (:over, :ratio(x), :irrational(y)) => Irrational.flipped(y).times(x)
    else => none
  }
}

fn Operator.on_ratios(self, x: Ratio, y: Ratio) -> Ratio? {
  match self {
    :plus => x.plus(y)
    :minus => x.minus(y)
    :times => x.times(y)
    :over => x.over(y)
    :power => x.power(y)
    :mod => x.remainder(y)
    :gcd => x.gcd(y)
    :lcm => x.lcm(y)
    :min => if x.is_below(y) { x } else { y }
    :max => if x.is_below(y) { y } else { x }
  }
}

fn Relation.holds(self, left: Real, right: Real) -> Bool? {
  is_below = match (left, right) {
    (:ratio(x), :ratio(y)) if x == y => return @if_same
    (:ratio(x), :ratio(y)) => x.is_below(y)
    (:irrational(x), :ratio(y)) => x.is_below(y)
    (:ratio(x), :irrational(y)) => not y.is_below(x)
    (:irrational(_), :irrational(_)) => return none
  }

  if is_below { @if_below } else { @if_above }
}

// Returns none if any part has no exact value.
fn Sample.value(self, expression: Expression, values: [Ratio]) -> Real? {
  match expression {
    :halves(n) => :ratio(Ratio.of(n, 2))
    :letter(at) => :ratio(values[at])
    :named(at) => :ratio(try @let_value(@lets[at], values))
    :the_answer => @value(@answer, values)
    :function(function, inner) => function.apply(try @value(inner, values))
    :applied(operator, left, right) =>
      operator.apply(try @value(left, values), try @value(right, values))
  }
}

fn Sample.let_value(self, named: Named, values: [Ratio]) -> Ratio? {
  some(:ratio(x)) = @value(named.expression, values) else return none
  var shifted = x
  for _ in 0..(named.places else return x) { shifted = shifted.times(Ratio.of(10)) }
  if shifted.is_whole() { x } else { none }
}

fn Sample.truth(self, wanted: Test, values: [Ratio]) -> Bool? {
  match wanted {
    :chain(first, links) => {
      var left = try @value(first, values), holds = true
      for (relation, expression) in links {
        right = try @value(expression, values)
        if not (try relation.holds(left, right)) { holds = false }
        left = right
      }

      holds
    }
    :whole(expression) =>
      @value(expression, values).map(value => value is :ratio(x) and x.is_whole())
    :both(left, right) => [try @truth(left, values), try @truth(right, values)].all(it => it)
    :either(left, right) => [try @truth(left, values), try @truth(right, values)].any(it => it)
    :untrue(inner) => @truth(inner, values).map(it => not it)
  }
}

fn Sample.depends_on_failing_let(self, expression: Expression, values: [Ratio]) -> Bool {
  match expression {
    :halves(_) | :letter(_) | :the_answer => false
    :named(at) => @let_value(@lets[at], values) is none
    :function(_, inner) => @depends_on_failing_let(inner, values)
    :applied(_, left, right) =>
      @depends_on_failing_let(left, values) or @depends_on_failing_let(right, values)
  }
}

// The name of the let that these values count against, if any.
pub fn Sample.charged_let(self, values: [Ratio]) -> Text? {
  at = try @lets.find_where(
    named => @let_value(named, values) is none
      and not @depends_on_failing_let(named.expression, values)
  )
  let_names[at]
}

// There's no answer if any let fails, even one that it doesn't use.
pub fn Sample.answer_to(self, values: [Ratio]) -> Ratio? {
  if @lets.any(named => @let_value(named, values) is none) { return none }
  if @value(@answer, values) is some(:ratio(answer)) { answer } else { none }
}

// What each mistake gives, leaving out any that has no value.
pub fn Sample.wrong_answers_to(self, values: [Ratio]) -> List<Real> {
  @rules.filter_map(rule => if rule is :mistake(expression) {
    @value(expression, values)
  } else {
    none
  })
}

// Returns the positions of the mistakes and requirements that reject these values.
pub fn Sample.broken_rules(self, values: [Ratio], answer: Ratio) -> List<Int> {
  var broken = List<Int>()
  for at, rule in @rules {
    holds = match rule {
      :mistake(expression) => @value(expression, values) is some(wrong) and wrong != :ratio(answer)
      :wanted(wanted) => @truth(wanted, values) == true
    }

    if not holds { broken.push(at) }
  }

  broken
}

pub fn Sample.combinations(self) -> List<List<Ratio>> {
  var found: List<List<Ratio>> = [[]]
  for blank in @blanks {
    found = found.flat_map(start => blank.values.map(value => start + [value]))
  }

  found
}

pub fn Sample.usable(self) -> List<List<Ratio>> {
  @combinations().filter(
    values => @answer_to(values) is some(answer) and @broken_rules(values, answer).is_empty()
  )
}

// The values in a usable version's question, as fractions.
pub fn Sample.shown_values(self, values: [Ratio]) -> Text {
  @shown
    .map(expression => @value(expression, values)?.written() else panic("the version is usable"))
    .join(" ")
}

// A usable version's question, for a sample that has terms.
pub fn Sample.question(self, values: [Ratio]) -> Text {
  var text = ""
  showings = @showings else panic("the sample has terms")
  for at, showing in showings {
    value = @value(@shown[at], values)?.written() else panic("the version is usable")
    text.add(showing.before)
    is_part_of_more =
      showing.tail == "(x" or (showings.get(at + 1) is some(next) and next.before is " x " | " × ")
    if showing.is_signed and value == "0" and not is_part_of_more {
      text = copy text.trim_end()
      continue
    }

    sign = if value.starts_with("-") { "-" } else if showing.is_signed { "+" } else { "" }
    text.add(if showing.is_signed { "{sign} " } else { sign })
    text.add(match value.trim_prefix("-") {
      size if showing.tail.is_empty() => copy size
      "1" => showing.tail
      size if size.has('/') => "({size}){showing.tail}"
      size => "{size}{showing.tail}"
    })
  }

  text
}
