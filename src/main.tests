// These tests run the real main on a simulated machine.
import server/scenarios { CommandResult, run_command }

const speed = """
  wording: A cyclist rides \{d} km in \{t} hours. Find the speed.
  blank d: 0..12 by 2
  blank t: 0..4
  answer: d / t
  mistake subtracted: d - t
  mistake: t / d
  require: whole(answer)
  """

// Runs a test's commands on a machine that has this exercise in the file "in".
fn with_exercise(text: Str, scene: fn()) {
  scenarios.run(main, autostart: false, files: [("in", text)], scene)
}

fn failure(exit_code: u8, message: Str) -> CommandResult {
  CommandResult { exit_code, stderr: "variants: {message}\n" }
}

// An exercise that asks for the sum of this many blanks, which each have these values.
fn sum_of_blanks(count: Size, values: Str) -> Text {
  names = List.filled_by(count, at => "x{at}")
  blanks = names.map(name => "blank {name}: {values}\nwording: \{{name}}\n")
  "{blanks.join("")}answer: {names.join(" + ")}\n"
}

test "count prints the number of usable versions" with scenarios {
  // t = 1 has six, t = 2 has four (d = 6 to 12), t = 3 has two (6, 12) and t = 4 has two (8, 12).
  with_exercise(speed, () => {
    expect run_command("count in") == CommandResult { stdout: "14\n" }
  })
}

test "independent blanks are counted without trying them together" with scenarios {
  with_exercise(sum_of_blanks(30, "1..20") + "require: x0 < x1 and x2 > 10", () => {
    expect run_command("count in").stdout == "{190 * 10 * 2.pow(27)}{"0".repeat(27)}\n"
  })
}

test "a bad exercise is refused" with scenarios {
  with_exercise("answer: x", () => {
    expect run_command("count in") == failure(2, "line 1, column 9: there's no blank named x")
    expect run_command("count other") == failure(2, "\"other\": no such file or folder")
  })
}

test "work that could never finish is refused" with scenarios {
  with_exercise(sum_of_blanks(3, "1..10000000") + "require: answer > 5", () => {
    expect run_command("count in")
      == failure(2, "x0, x1, x2 are linked, and have too many combinations to try")
  })
}

test "a huge power stops the run" with scenarios {
  with_exercise(sum_of_blanks(1, "9") + "mistake: x0^x0^x0", () => {
    expect run_command("count in")
      == failure(2, "a power has over 300,000 digits: narrow the blanks in its exponent")
  })
}
