// An exercise as its writer gave it, and the rule for which of its versions are usable.
import bitset { BitSet }
import ./blank { Blank }
import ./formula { Condition, Formula, Given, Mentions, Name, Scope, Value }
import ./lets { Let }
import ./number { Number, all_exact }
import ./rational { Rational }
import ./wording { Wording }

// A line of the exercise's file, for reports.
pub data Source { line: Int, text: Text }

pub data Answer { formula: Formula, source: Source }
pub data Mistake { name: Text, formula: Formula, source: Source }
pub data Requirement { condition: Condition, source: Source }

pub data Exercise {
  wording: Wording,
  blanks: List<Blank>,
  lets: List<Let>,
  answer: Answer,
  mistakes: List<Mistake>,
  requirements: List<Requirement>,
}

// A line that can reject a version. A let or the answer does so by having no exact value. Each
// number is a position in the exercise's list of that kind.
pub type Rule = let(Size) | answer | mistake(Size) | requirement(Size)

pub fn Rule.can_be_dropped(self) -> Bool { self is :mistake(_) | :requirement(_) }

pub fn Exercise.rules(self) -> List<Rule> {
  List.filled_by(@lets.size, at => Rule.let(at))
    + [Rule.answer]
    + List.filled_by(@mistakes.size, at => Rule.mistake(at))
    + List.filled_by(@requirements.size, at => Rule.requirement(at))
}

pub fn Exercise.source(self, rule: Rule) -> read Source {
  match rule {
    :let(at) => @lets[at].source
    :answer => @answer.source
    :mistake(at) => @mistakes[at].source
    :requirement(at) => @requirements[at].source
  }
}

// The blanks' values, the lets' values, the right answer, and the answer that each mistake gives.
pub data Version {
  values: List<Number>,
  lets: List<Number>,
  answer: Number,
  wrong_answers: List<Value>,
}

// Whether each blank has one of its values.
pub spec fn Exercise.is_combination(self, values: [Rational]) -> Bool {
  values.size == @blanks.size and every at, blank in @blanks { blank.has(values[at]) }
}

// Which of its values this blank has.
pub spec fn Exercise.index_of(self, values: [Rational], blank: Int) -> Int {
  if 0 <= blank < min(values.size, @blanks.size) {
    @blanks[blank].index_of(values[blank])
  } else {
    0
  }
}

// The names of the blanks at these places, as in "a, b".
pub fn Exercise.names_of(self, blanks: [Size]) -> Text {
  blanks.map(at => @blanks[at].name).join(", ")
}

pub fn Exercise.smallest_values(self) -> List<Number> {
  claim @is_combination(all_exact(result))

  @blanks.map(blank => blank.value(0))
}

// Each blank has its smallest value, and nothing has been worked out yet.
pub fn Exercise.first_scope(self) -> Scope {
  claim @is_combination(all_exact(result.blanks)) and result.lets.size == @lets.size

  Scope { blanks: @smallest_values(), lets: List.filled(@lets.size, none) }
}

// Each let is worked out from the blanks and earlier lets, and the answer from the blanks and lets.
pub spec fn Exercise.is_in_order(self) -> Bool {
  lets.are_in_order(@lets, @blanks.size) and @answer.formula.stays_within(@blanks.size, @lets.size)
}

pub fn Exercise.has_sound_names(self) -> Bool {
  claim if result { @is_in_order() }

  for at, let in @lets {
    if not let.formula.mentions_only(@blanks.size, at) { return false }
  }

  @answer.formula.mentions_only(@blanks.size, @lets.size)
}

// Whether `name` has a formula that mentions `used`.
pub spec fn Exercise.refers(self, name: Name, used: Name) -> Bool {
  match name {
    :blank(_) => false
    :let(at) => lets.refers(@lets, at, used)
    :answer => @answer.formula.mentions(used)
  }
}

// Adds all that the mentioned names are worked out from.
pub fn Exercise.add_dependencies(self, edit mentions: Mentions) {
  claim every name: Name {
    if (old mentions).has(name) { mentions.has(name) }
  }

  claim every name: Name, used: Name {
    if @is_in_order() and mentions.has(name) and @refers(name, used) { mentions.has(used) }
  }

  if mentions.answer { @answer.formula.add_mentions(edit mentions) }
  lets.add_dependencies(@lets, edit mentions)
}

// The shown lets that say something about a hidden blank. The other shown lets follow from these
// and the shown blanks.
pub fn Exercise.clues(self) -> BitSet {
  shown = @wording.shown()
  var clues = BitSet.new(), unknown = BitSet.new()
  for at, let in @lets {
    used = let.formula.mentioned()
    if shown.blanks.has_all(used.blanks) and not unknown.has_any(used.lets) { continue }
    if shown.lets.has(at) { clues.add(at) } else { unknown.add(at) }
  }

  clues
}

// What the lets and the answer see, when the blanks have these values.
pub spec fn Exercise.before_answer(self, values: [Rational]) -> Given {
  Given { blanks: values, lets: lets.values_of(@lets, values) }
}

// What the mistakes and the conditions see, when the blanks have these values.
pub spec fn Exercise.given(self, values: [Rational]) -> Given {
  before = @before_answer(values)
  Given { ..before, answer: @answer.formula.as_fraction(before) }
}

pub spec fn Mistake.is_wrong(self, given: Given, right: Rational) -> Bool {
  @formula.meaning(given) is some(wrong) and not wrong.is_same_amount(right)
}

// Whether these values obey all the rules. The claims about the count are in terms of this.
pub spec fn Exercise.accepts(self, values: [Rational]) -> Bool {
  given = @given(values)
  given.answer is some(right)
    and (every value in given.lets { value is not none })
    and (every mistake in @mistakes { mistake.is_wrong(given, right) })
    and every requirement in @requirements { requirement.condition.is_true(given) }
}

pub spec fn Exercise.is_usable(self, values: [Rational]) -> Bool {
  @is_combination(values) and @accepts(values)
}

// Whether the version's lets, answer and wrong answers are what the formulas give for its values.
pub spec fn Exercise.has_right_key(self, version: Version) -> Bool {
  given = @given(all_exact(version.values))
  given.answer == version.answer.exact()
    and given.lets == version.lets.map(value => some(value.exact()))
    and version.wrong_answers.size == @mistakes.size
    and every at, mistake in @mistakes {
      mistake.formula.meaning(given) == version.wrong_answers[at].exact()
    }
}

pub proof fn no_version_divides_by_zero(exercise: Exercise, values: [Rational]) {
  require exercise.accepts(values)

  given = exercise.given(values)
  claim not exercise.answer.formula.divides_by_zero(exercise.before_answer(values))
  claim every mistake in exercise.mistakes { not mistake.formula.divides_by_zero(given) }
  claim every each in exercise.requirements { not each.condition.divides_by_zero(given) }
}

// In a usable version, each let is exactly what its formula gives, and doesn't divide by zero.
pub proof fn each_let_is_exact(exercise: Exercise, values: [Rational]) {
  require exercise.is_in_order(), exercise.is_usable(values)

  given = exercise.given(values)
  claim every at, let in exercise.lets {
    given.get(:let(at)) == let.formula.as_fraction(given) and not let.formula.divides_by_zero(given)
  }

  lets.each_has_its_meaning(exercise.lets, given)
}

// Returns the version that has these values in its blanks, or none if it's rejected.
pub fn Exercise.version(self, values: List<Number>) -> Version? {
  // A student who makes a listed mistake never gets the right answer.
  claim if succeeds and result is some(version) {
    version.wrong_answers.size == @mistakes.size
      and not version.wrong_answers.has(:fraction(version.answer))
  }

  // Nor is any wrong answer the right one in another form.
  claim if succeeds and result is some(version) {
    every wrong in version.wrong_answers {
      not wrong.exact().is_same_amount(version.answer.exact())
    }
  }

  // What's printed is what the formulas give.
  claim if succeeds and result is some(version) {
    version.values == values and @has_right_key(version)
  }

  // Every condition is met, and nothing is rejected without a reason.
  claim if succeeds { (result is not none) == @accepts(all_exact(values)) }

  worked_out = try lets.all_values(@lets, values)
  var scope = Scope { blanks: values, lets: worked_out.map(value => some(value)) }
  prove scope.exact() == @before_answer(all_exact(values))
  answer = try @answer.formula.fraction(scope)
  scope.answer = answer
  if not @requirements.all(requirement => requirement.condition.is_met(scope)) { return none }

  var wrong_answers = List<Value>()
  for mistake in @mistakes {
    wrong_answer = try mistake.formula.value(scope)
    if wrong_answer is :fraction(x) and x == answer { return none }
    proof wrong_answer.equals_by_value(answer)
    wrong_answers.push(wrong_answer)
  }

  Version { values, lets: worked_out, answer, wrong_answers }
}

pub fn Exercise.question(self, version: Version) -> Text {
  @wording.filled(version.values, version.lets)
}
