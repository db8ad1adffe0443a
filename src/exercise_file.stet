// Reads an exercise's file, whose lines may come in any order. README.md describes the format.
import graph { Graph }
import scan { Scanner }
import ./blank { Blank }
import ./exercise { Answer, Exercise, Mistake, Requirement, Source }
import ./lets { Let, Places }
import ./syntax { Names, Site }
import ./wording { Wording }
import ./wording_reader { Reader }

pub data Invalid { message: Text, line: Int? = none, column: Int? = none }

Invalid is Shown {
  fn text(self) -> Text {
    line = @line else return @message
    column = @column else return "line {line}: {@message}"
    "line {line}, column {column}: {@message}"
  }
}

// What has been read so far.
type Draft {
  wording: Wording = Wording.new(),
  blanks: List<Blank> = [],
  positions: Map<Text, Size> = Map(),
  lets: List<Let> = [],
  let_positions: Map<Text, Size> = Map(),
  answer: Answer? = none,
  mistakes: List<Mistake> = [],
  requirements: List<Requirement> = [],
}

// Each operator in a row takes a formula one level deeper, and working it out takes a call for each
// level. This many characters leave the stack plenty of room.
const max_formula_line = 200_000

pub fn read(text: Str) -> Exercise {
  var draft = Draft {}

  // The blanks and the lets are read first, since the other lines refer to them.
  for_each_line(text, (edit input, _) => {
    keyword = syntax.read_name(edit input)
    if keyword == "blank" { draft.read_blank(edit input) }
    if keyword == "let" { draft.read_let_name(edit input) }
  })

  draft.read_lets(text)
  for_each_line(text, (edit input, line) => {
    keyword = syntax.read_name(edit input)
    if keyword is "answer" | "mistake" | "require" { check_length(input) }
    match keyword {
      "blank" | "let" => {}
      "wording" => draft.read_wording(edit input)
      "answer" => draft.read_answer(edit input, line)
      "mistake" => draft.read_mistake(edit input, line)
      "require" => draft.read_requirement(edit input, line)
      else => fail input.error_at(0, "expected wording, blank, let, answer, mistake or require")
    }
  })

  draft.finish()
}

// Skips empty lines and comments, and adds the line's number to a failure.
fn for_each_line(text: Str, read_line: fn(edit Scanner, Int) fails scan.ParseError | TooDeep) {
  for index, content in text.trim_prefix("\u{feff}").lines() {
    line = index + 1
    var input = scan.new(content.trim_end(), scan.Comments { line: "#" })
    if input.skip_to_token() is none { continue }
    read_line(edit input, line) catch e {
      fail match e {
        scan.ParseError(slip) => Invalid { message: slip.message, line, column: slip.column }
        TooDeep(_) => Invalid { message: "this is nested too deeply", line }
      }
    }
  }
}

fn check_length(input: Scanner) {
  if input.text.char_count() > max_formula_line {
    fail input.error_at(0, "this is longer than {max_formula_line.with_commas()} characters")
  }
}

fn Draft.read_new_name(self, edit input: Scanner, keyword: Str) -> Text {
  _ = input.skip_to_token()
  start = input.offset()
  name = syntax.read_name(edit input)
  if name.is_empty() or name[0].is_digit() {
    fail input.error_at(start, "expected the {keyword}'s name")
  }

  if syntax.is_reserved(name) {
    fail input.error_at(start, "a {keyword} can't be named {name}")
  }

  if @positions.has(name) {
    fail input.error_at(start, "there's already a blank named {name}")
  }

  if @let_positions.has(name) {
    fail input.error_at(start, "there's already a let named {name}")
  }

  name
}

fn Draft.names(self, site: Site) -> Names {
  Names { blanks: @positions, lets: @let_positions, site }
}

fn Draft.read_blank(edit self, edit input: Scanner) {
  name = @read_new_name(edit input, "blank")
  input.expect_token(":")
  @positions[name] = @blanks.size
  @blanks.push(blank.read(edit input, name))
  input.expect_end()
}

fn Draft.read_let_name(edit self, edit input: Scanner) {
  name = @read_new_name(edit input, "let")
  @let_positions[name] = @let_positions.size
}

// A formula refers to a let by its position. So the lets are read once to find their order, and
// again with the positions that it gives them.
fn Draft.read_lets(edit self, text: Str) {
  as_written = @lets_by_line(text)
  for position, at in dependency_order(as_written) {
    @let_positions[as_written[at].name] = position
  }

  @lets = @lets_by_line(text).sorted_by(let => @let_positions[let.name])
}

fn Draft.lets_by_line(self, text: Str) -> List<Let> {
  names = @names(:let)
  var found = List<Let>()
  for_each_line(text, (edit input, line) => {
    if syntax.read_name(edit input) != "let" { return }
    check_length(input)
    name = syntax.read_name(edit input)
    places = read_places(edit input)
    input.expect_token(":")
    formula = syntax.read_formula(edit input, names)
    found.push(Let { name, places, formula, source: end_line(edit input, line) })
  })

  found
}

fn read_places(edit input: Scanner) -> Places? {
  if not input.eat_token("to") { return none }
  _ = input.skip_to_token()
  start = input.offset()
  places = if syntax.read_name(edit input).to_int() is some(count) {
    Places.of(count)
  } else {
    none
  }

  if places is none or syntax.read_name(edit input) is not "place" | "places" {
    fail input.error_at(start, "expected 0 to 10 places, as in `to 2 places`")
  }

  places
}

fn dependency_order(as_written: [Let]) -> List<u32> {
  needs = Graph.of(as_written, (edges, let) => {
    for used in let.formula.mentioned().lets.list() { edges.add(used) }
  })

  needs.reverse_toposort() catch cycle {
    first = as_written[cycle.nodes.min() else panic("a cycle isn't empty")]
    fail Invalid { message: "{first.name} depends on itself", line: first.source.line }
  }
}

fn Draft.read_wording(edit self, edit input: Scanner) {
  input.expect_token(":")
  _ = input.eat(" ")
  reader = Reader { blanks: @blanks, lets: @lets }
  reader.add_line(edit @wording, edit input)
}

fn Draft.read_answer(edit self, edit input: Scanner, line: Int) {
  if @answer is not none { fail input.error_at(0, "there's already an answer") }
  input.expect_token(":")
  formula = syntax.read_formula(edit input, @names(:answer))
  @answer = Answer { formula, source: end_line(edit input, line) }
}

fn Draft.read_mistake(edit self, edit input: Scanner, line: Int) {
  label = copy input.eat_until(':').trim()
  input.expect_token(":")
  start = input.offset()
  formula = syntax.read_formula(edit input, @names(:mistake_or_condition))
  name = if label.is_empty() { copy without_comment(input.text_since(start)) } else { label }
  @mistakes.push(Mistake { name, formula, source: end_line(edit input, line) })
}

fn Draft.read_requirement(edit self, edit input: Scanner, line: Int) {
  input.expect_token(":")
  condition = syntax.read_condition(edit input, @names(:mistake_or_condition))
  @requirements.push(Requirement { condition, source: end_line(edit input, line) })
}

fn end_line(edit input: Scanner, line: Int) -> Source {
  if input.skip_to_token() is not none {
    fail input.error("expected an operator or the end of the line (write * to multiply)")
  }

  // A mistake's name may have a # in it.
  (heading, rest) = input.text.cut(':')
  Source { line, text: "{heading.trim()}: {without_comment(rest else panic("a colon was read"))}" }
}

fn without_comment(text: Str) -> Str { text.cut('#').0.trim() }

fn Draft.finish(take self) -> Exercise {
  if @wording.is_empty() { fail Invalid { message: "the exercise has no wording" } }
  answer = @answer else fail Invalid { message: "the exercise has no answer" }
  var behind_wording = @wording.shown()
  lets.add_dependencies(@lets, edit behind_wording)
  for at, blank in @blanks {
    if not behind_wording.blanks.has(at) {
      fail Invalid {
        message: "the wording has no \{{blank.name}}, so different versions would read the same",
      }
    }
  }

  Exercise {
    wording: @wording,
    blanks: @blanks,
    lets: @lets,
    answer,
    mistakes: @mistakes,
    requirements: @requirements,
  }
}
