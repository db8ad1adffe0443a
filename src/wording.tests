// These read a wording and then print it, so they cover wording_reader and neighbors too.
import scan
import ./blank { Blank }
import ./exercise_file
import ./helpers { answer_of }
import ./wording_reader { Reader }

fn blank_of(name: Str, values: Str) -> Blank {
  var input = scan.new(values)
  blank.read(edit input, name)
}

// Fills in each blank's smallest value.
fn filled(text: Str) -> Text {
  blanks = [
    blank_of("a", "-3"),
    blank_of("cost", "2.50"),
    blank_of("part", "1/3"),
    blank_of("zero", "0"),
  ]
  var wording = Wording.new()
  for line in text.lines() {
    var input = scan.new(line)
    Reader { blanks, lets: [] }.add_line(edit wording, edit input) catch e {
      return "{e.column}: {e.message}"
    }
  }

  wording.filled(blanks.map(blank => blank.value(0)), [])
}

test "blanks are filled in" {
  expect filled(`{a} at €{cost}, and {a}/{part} # of them`) == "-3 at €2.50, and -3/(1/3) # of them"
  expect filled("One \{a}\n\n\{a} two") == "One -3\n\n-3 two"
  expect filled(`\frac{{{a}}}{{2}}`) == `\frac{-3}{2}`
}

test "a misspelled blank or a stray brace is refused" {
  expect filled(`It costs {cots}`) == "10: there's no blank named cots"
  expect filled(each(`x {a`, `x }`, `x {a{a}`)).starts_with("3: this brace has no partner")
}

test "blanks that would run together are refused" {
  expect filled(`{a}{cost}`) == "4: a reader couldn't tell where a ends and cost begins"
  expect filled(`{a}0{a}`) == "5: a reader couldn't tell where a ends and a begins"
  expect filled(`{part}/{a}`) == "8: a reader couldn't tell where part ends and a begins"
}

test "if a wording is accepted, its versions all read differently" {
  kinds = [
    "-1, 1, 11, 111, 1111",
    "-1.1, 1, 1.1, 11.1, 111.1",
    "-1, 1, 11, 1/2, 1/21, 1/211, 2/3, 3",
  ]
  blanks = [blank_of("x", "1"), blank_of("a", kinds[each(0..3)]), blank_of("b", kinds[each(0..3)])]
  var accepted = List<Str>()
  for between in ["", "1", "11", "/", "1/", "/1", ".", ".1", "-", " "] {
    var wording = Wording.new(), input = scan.new("\{x} \{a}{between}\{b}"), texts = Set<Text>()
    Reader { blanks, lets: [] }.add_line(edit wording, edit input) catch _ { continue }
    accepted.push(between)
    for a in 0..blanks[1].size {
      for b in 0..blanks[2].size {
        texts.add(wording.filled([Number.of(1), blanks[1].value(a), blanks[2].value(b)], []))
      }
    }

    expect texts.size == blanks[1].size * blanks[2].size
  }

  expect accepted.last_items(4) == [".", ".1", "-", " "]
}

test "a printed formula, read back, comes to the answer in its key" {
  values = ["-8", "-1", "-1/8", "-0.5", "0", "2/3", "0.25", "4", "6/2"]
  formula = "A{each("^", " ^ ", "/", " / ", " * ", " - ")}B{each("", "^2", "/5")}"
  for a in values {
    for b in values {
      exercise = exercise_file.read("""
        wording: {formula.replace("A", `{A} `).replace("B", `{B}`)}
        blank A: {a}
        blank B: {b}
        answer: {formula}
        """)
      version = exercise.version(exercise.smallest_values()) else continue
      printed = exercise.question(version)
      expect (printed, answer_of(printed)) == (printed, some(version.answer))
    }
  }
}

test "brackets go only where a value's neighbors call for them" {
  neighbors = ["", "^", "/", "²", "³", "⁴", "⁺", "₄", "√", "÷", "(", ")", "-", "x", "^\n", "\n^"]
  space = each("", "  ", "\t", "\u{a0}")
  (name, value) = each(("a", "-3"), ("cost", "2.50"), ("part", "1/3"))
  for before in neighbors {
    for after in neighbors {
      is_raised = after is "^" | "²" | "³" | "⁴" | "^\n"
      has_brackets = match name {
        "a" => is_raised
        "part" => is_raised or after == "/" or before is "^" | "√" | "/" | "\n^"
        else => false
      }

      (start, end) = ("So {before}{space}", "{space}{after}.")
      expect filled("{start}\{{name}}{end}")
        == if has_brackets { "{start}({value}){end}" } else { "{start}{value}{end}" }
    }
  }
}

// Each raised form of a digit or a minus, as Unicode gives them. The lowered ones begin at U+2080.
fn superscripts() -> List<Text> {
  List
    .filled_by(0x2080 - 0x80, at => Char.of(u32(0x80 + at)).map(c => "{c}") else "")
    .filter(text => unicode.nfkc(text) == "−" or unicode.nfkc(text).to_u64() is not none)
}

test "a power or a root is read the same way, however it's written" {
  expect superscripts().size == 11
  space = each("", " \u{a0}")
  for gap in [`{a}`, `{cost}`, `{part}`, `{+a}`, `{+zero x}`, `{part x}`] {
    for raised in superscripts() {
      expect filled("{gap}{space}{raised}.") == filled("{gap}{space}^.").replace("^.", "{raised}.")
    }

    expect filled("√{space}{gap}").replace("√", "^") == filled("^{space}{gap}")
  }
}

test "another blank or a plain brace is a neighbor too" {
  expect filled(`{a} {a}^{part} {part}`) == "-3 (-3)^(1/3) 1/3"
  expect filled(`2^{{{part}}} {{{a}}}^2`) == `2^{1/3} {-3}^2`
}

fn with_lets(text: Str) -> Text {
  lines = "let down: -6\nlet part: 1.5\nlet debt to 2 places: -1.5\nanswer: 1"
  exercise = exercise_file.read("wording: {text}\n{lines}") catch e { return e.message }
  exercise.question(exercise.version([]) else panic("each let has a value"))
}

test "a let gets brackets as a blank does" {
  expect with_lets(`{down}^2 {part}² {debt}^2 2^{part} ({down})^2`)
    == "(-6)^2 (3/2)² (-1.50)^2 2^(3/2) (-6)^2"
}

test "a let can run into the next value, but not across a slash" {
  expect with_lets(each(`{part}{down}`, `{part}0{down}`))
    == "a reader couldn't tell where part ends and down begins"
  expect with_lets(`{part}/{down} {down}/{part} {debt}/{debt} {down}0/{down}`)
    == "(3/2)/-6 -6/(3/2) -1.50/-1.50 -60/-6"
}

test "a term's tail prints as written, and a term gets no brackets from its neighbors" {
  expect filled(`{a x^2} {+part (x + 1)} {+cost ж  #: 数} {+a}`)
    == "-3x^2 + (1/3)(x + 1) + 2.50ж  #: 数 - 3"
  expect filled(`2^{+part}, 1/{part x}`) == "2^+ 1/3, 1/(1/3)x"
  expect filled(`{a (x} {+a})`) == "-3(x - 3)"
}

test "a term that's 0 takes the spaces before it, but no line break and none of a tail" {
  space = each("", " ", "   ", "\t\u{a0}")
  expect filled("x{space}\{+zero y} {space}\{+zero}  = 1") == "x  = 1"
  expect filled("x\n{space}\{+zero y}\n\{+zero} \{+a}") == "x\n\n - 3"
  expect filled("\{a x } {space}\{+zero}.") == "-3x ."
}

test "a value's neighbor may be a tail, or what came before a term that's 0" {
  expect filled(`8^ {+zero} {part}, 8^ {+a} {part}`) == "8^ (1/3), 8^ - 3 1/3"
  expect filled(`{a x^} {part} {+zero x^} {part}`) == "-3x^ (1/3) 1/3"
}

test "a malformed tail is refused" {
  bad_tail = each(`{+a 2x}`, `{a 2}`, `{+a }`, `{a }`, `{+a  x}`, `{a -x}`, `{a ²}`)
  expect filled("y {bad_tail}").starts_with("3: a term's tail comes after one space")
}

test "a term needs a name and both its braces" {
  for slip in [`{+}`, `{+ a}`, `{++a}`, `{-a x}`, `{+ax}`, `{+a(x)}`, "\{+a\tx}"] {
    expect filled("y {slip}").starts_with("3: there's no blank named")
  }

  for slip in [`{+a x`, `{+a x^{a}}`, `{a x^{{2}}}`] {
    expect filled("y {slip}").starts_with("3: this brace has no partner")
  }
}

test "what would read as more of a term is refused" {
  written = each(`{+a}`, `{+a x}`, `{a x}`)
  touching = ["x", "θ", "2", "٢", "(", `{a}`, `{+a}`, `{a y}`]
  for after in touching {
    expect filled("{written}{after}").contains("goes inside its braces")
    expect filled("{written} {after}") == "{filled(written)} {filled(after)}"
  }

  for after in ["*", "/", "^", "²", "³"] {
    for space in ["", "  ", "\t\u{a0}"] {
      expect filled("{written}{space}{after}").contains("goes inside its braces")
    }

    expect filled("{written}\n{after}") == "{filled(written)}\n{after}"
  }

  for after in [".", ")", "|", "+1", "=", `{{`, `}}`] {
    expect filled("{written}{after}") == filled(written) + filled(after)
  }
}

test "only a term's sign separates it from the value before it" {
  expect filled(`{a}{+a x} {a}0{+cost}`) == "-3- 3x -30+ 2.50"
  expect filled(`{a}{cost x}`) == "4: a reader couldn't tell where a ends and cost begins"
}

// What printed math comes to, as a student reads it, when x is 97.
fn worth(printed: Str) -> Number? {
  var formula = ""
  for c in printed.replace("√4", "(2)").replace("x", "(97)").chars {
    match c {
      ' ' => {}
      '×' | '·' => formula.add("*")
      '÷' => formula.add("/")
      '(' | '[' =>
        formula.add(if formula.bytes.last() is some('0'..='9' | ')') { "*(" } else { "(" })
      ']' => formula.add(")")
      else => formula.push_char(c)
    }
  }

  answer_of(formula) catch _ { none }
}

test "printed terms, read back, come to their values times their tails" {
  values = ["-11", "-1", "-1.00", "-1/8", "-0.1", "0", "0.0", "1", "1.0", "2/2", "7/3", "10", "1.5"]
  for a in values {
    for b in values {
      exercise = exercise_file.read("""
        wording: \{a x^2} \{+b x} \{+c (x - 2)} \{+a}
        blank a: {a}
        blank b: {b}
        let c: -b
        answer: a * 97^2 + b * 97 + c * (97 - 2) + a
        """)
      version = exercise.version(exercise.smallest_values()) else panic("nothing is rejected")
      printed = exercise.question(version)
      expect (printed, worth(printed)) == (printed, some(version.answer))

      // `worth` skips spaces, so this checks that the only ones are around the signs.
      for at, word in printed.words().list() { expect (word is "+" | "-") == (at % 2 == 1) }
    }
  }
}

test "wherever a term's product ends, the question comes to what it would with the number in it" {
  (opening, tail, closing) = each(
    ("", "", ""),
    ("", "x", ""),
    ("", "(x - 1)", ""),
    ("", "x[x - (1)]", ""),
    ("", "(x", " + 3)^2"),
    ("", "(x - 1)(x", " + 3)"),
    ("", "x[x", " - 3]"),
    ("2(", "x)", ""),
    ("2[", "x][x", " - 3]"),
  )
  for after in ["", " - 4", " x - 4", " (x + 1)", "×3", " · 3", "  ÷ 3", "√4", " √4"] {
    for value in ["0", "0.00", "1", "-1", "5", "-2/3"] {
      (start, end) = ("{opening}7", closing + after)
      term = if tail.is_empty() { `{+a}` } else { "\{+a {tail}}" }
      exercise = exercise_file.read("wording: {start} {term}{end}\nblank a: {value}\nanswer: a")
      printed = exercise.wording.filled(exercise.smallest_values(), [])
      meant = worth("{start} + ({value}){tail}{end}") else panic("it's a formula")
      expect (printed, worth(printed)) == (printed, some(meant))
    }
  }
}

test "a term that's 0 vanishes before prose, and not before more math" {
  space = each(" ", "\t\u{a0} ")
  for more in ["(", "×", "·", "÷", "√", "x", "A", "θ", "x^2", "x2", "x y", "x."] {
    expect filled("y \{+zero}{space}{more}") == "y + 0{space}{more}"
    expect filled("y \{+zero}{space}\n{more}") == "y{space}\n{more}"
  }

  for prose in ["", "a", "a cat", "a^2", "is", "xy", "xθ", "[", "|", "2", "+ x", ".", ")"] {
    expect filled("y \{+zero x}{space}{prose}") == "y{space}{prose}"
  }

  // It's what was written that counts, and not what another gap prints.
  expect filled(`y {+zero} {part x}, y {+zero} {+zero} x`) == "y (1/3)x, y + 0 x"
}
