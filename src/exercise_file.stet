// Reads an exercise's file, whose lines may come in any order. README.md describes the format.
import scan { Scanner }
import ./blank { Blank }
import ./exercise { Answer, Exercise, Mistake, Requirement, Source }
import ./syntax { Names }
import ./wording { Wording }

pub data Invalid { message: Text, line: Int? = none, column: Int? = none }

Invalid is Shown {
  fn text(self) -> Text {
    line = @line else return @message
    column = @column else return "line {line}: {@message}"
    "line {line}, column {column}: {@message}"
  }
}

// What has been read so far.
type Draft {
  wording: Wording = Wording.new(),
  blanks: List<Blank> = [],
  positions: Map<Text, Size> = Map(),
  answer: Answer? = none,
  mistakes: List<Mistake> = [],
  requirements: List<Requirement> = [],
}

// Each operator in a row takes a formula one level deeper, and working it out takes a call for each
// level. This many characters leave the stack plenty of room.
const max_formula_line = 200_000

pub fn read(text: Str) -> Exercise {
  var draft = Draft {}

  // The blanks are read first, since the other lines refer to them.
  for_each_line(text, (edit input, _) => {
    if syntax.read_name(edit input) == "blank" { draft.read_blank(edit input) }
  })

  for_each_line(text, (edit input, line) => {
    keyword = syntax.read_name(edit input)
    if keyword is "answer" | "mistake" | "require" and input.text.char_count() > max_formula_line {
      fail input.error_at(0, "this is longer than {max_formula_line.with_commas()} characters")
    }

    match keyword {
      "blank" => {}
      "wording" => draft.read_wording(edit input)
      "answer" => draft.read_answer(edit input, line)
      "mistake" => draft.read_mistake(edit input, line)
      "require" => draft.read_requirement(edit input, line)
      else => fail input.error_at(0, "expected wording, blank, answer, mistake or require")
    }
  })

  draft.finish()
}

// Skips empty lines and comments, and adds the line's number to a failure.
fn for_each_line(text: Str, read_line: fn(edit Scanner, Int) fails scan.ParseError | TooDeep) {
  for index, content in text.trim_prefix("\u{feff}").lines() {
    line = index + 1
    var input = scan.new(content.trim_end(), scan.Comments { line: "#" })
    if input.skip_to_token() is none { continue }
    read_line(edit input, line) catch e {
      fail match e {
        scan.ParseError(slip) => Invalid { message: slip.message, line, column: slip.column }
        TooDeep(_) => Invalid { message: "this is nested too deeply", line }
      }
    }
  }
}

fn Draft.read_blank(edit self, edit input: Scanner) {
  _ = input.skip_to_token()
  start = input.offset()
  name = syntax.read_name(edit input)
  if name.is_empty() or name[0].is_digit() {
    fail input.error_at(start, "expected the blank's name")
  }

  if syntax.is_reserved(name) { fail input.error_at(start, "a blank can't be named {name}") }
  if @positions.has(name) {
    fail input.error_at(start, "there's already a blank named {name}")
  }

  input.expect_token(":")
  @positions[name] = @blanks.size
  @blanks.push(blank.read(edit input, name))
  input.expect_end()
}

fn Draft.read_wording(edit self, edit input: Scanner) {
  input.expect_token(":")
  _ = input.eat(" ")
  @wording.read_line(edit input, @blanks)
}

fn Draft.read_answer(edit self, edit input: Scanner, line: Int) {
  if @answer is not none { fail input.error_at(0, "there's already an answer") }
  input.expect_token(":")
  formula = syntax.read_formula(edit input, Names { blanks: @positions, has_answer: false })
  @answer = Answer { formula, source: end_line(edit input, line) }
}

fn Draft.read_mistake(edit self, edit input: Scanner, line: Int) {
  label = copy input.eat_until(':').trim()
  input.expect_token(":")
  start = input.offset()
  formula = syntax.read_formula(edit input, Names { blanks: @positions, has_answer: true })
  name = if label.is_empty() { copy without_comment(input.text_since(start)) } else { label }
  @mistakes.push(Mistake { name, formula, source: end_line(edit input, line) })
}

fn Draft.read_requirement(edit self, edit input: Scanner, line: Int) {
  input.expect_token(":")
  condition = syntax.read_condition(edit input, Names { blanks: @positions, has_answer: true })
  @requirements.push(Requirement { condition, source: end_line(edit input, line) })
}

fn end_line(edit input: Scanner, line: Int) -> Source {
  if input.skip_to_token() is not none {
    fail input.error("expected an operator or the end of the line (write * to multiply)")
  }

  // A mistake's name may have a # in it.
  (heading, rest) = input.text.cut(':')
  Source { line, text: "{heading.trim()}: {without_comment(rest else panic("a colon was read"))}" }
}

fn without_comment(text: Str) -> Str { text.cut('#').0.trim() }

fn Draft.finish(take self) -> Exercise {
  if @wording.is_empty() { fail Invalid { message: "the exercise has no wording" } }
  answer = @answer else fail Invalid { message: "the exercise has no answer" }
  for at, blank in @blanks {
    if not @wording.shows(at) {
      fail Invalid {
        message: "the wording has no \{{blank.name}}, so different versions would read the same",
      }
    }
  }

  Exercise {
    wording: @wording,
    blanks: @blanks,
    answer,
    mistakes: @mistakes,
    requirements: @requirements,
  }
}
