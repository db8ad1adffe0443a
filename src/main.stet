// The command line. This is the only module that reads files or prints.
import cli
import io
import system
import ./catalog { Catalog }
import ./exercise_file
import ./number
import ./survey

// Counts and numbers the usable versions of a math exercise.
data Options { command: Command }

type Command =
  | count(file: cli.File)  // print how many versions are usable

Options is cli.Cli { command as "COMMAND" }

const bad_input: u8 = 2

fn load(file: cli.File) -> Catalog { Catalog.new(exercise_file.read(io.read_text(file.path()))) }

fn run(command: Command) {
  match command {
    :count(file) => Console.print("{load(file).count()}")
  }
}

fn report_error(exit_code: u8, message: Str) -> u8 {
  io.report(exit_code, "variants: {system.unquoted_line(message)}")
}

fn main() -> u8 {
  options = cli.read<Options>("variants") catch e { return cli.report(e) }
  run(options.command) catch e {
    return match e {
      io.Error(failure) => report_error(bad_input, "{failure}")
      exercise_file.Invalid(invalid) => report_error(bad_input, invalid.text())
      number.PowerTooLarge(_) => report_error(
        bad_input,
        "a power has over 300,000 digits: narrow the blanks in its exponent",
      )
      survey.TooManyCombinations(group) =>
        report_error(bad_input, "{group.blanks} are linked, and have too many combinations to try")
    }
  }

  0
}
