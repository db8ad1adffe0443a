// The command line. This is the only module that reads files or prints.
import big { Integer }
import cli
import io
import system
import ./batch
import ./catalog { Catalog }
import ./exercise_file
import ./number { PowerTooLarge, all_exact }
import ./repeats
import ./report
import ./sheet
import ./survey

// Counts and numbers the usable versions of a math exercise.
data Options { command: Command }

type Command =
  | report(file: cli.File)  // count the usable versions, and show what each condition costs
  | count(file: cli.File)  // print just the count
  | show(file: cli.File, numbers: Numbers, Show)  // print the versions that have these numbers
  | batch(file: cli.File, size: BatchSize, Batch)  // print this many different versions

// An Integer is only read up to 5,000 digits, but every version has to be within reach.
data VersionNumber { value: Integer }

VersionNumber is Shown {
  fn text(self) -> Text { @value.decimal() }
}

VersionNumber is FromText {
  misfit = "must be a whole number"

  fn read(text: Str) -> VersionNumber? {
    VersionNumber { value: try Integer.parse_decimal(text, text.size) }
  }
}

type Numbers = List<VersionNumber> where it.size > 0
type BatchSize = Integer where it.sign() > 0, "must be at least 1"

data Show {
  no_answers: Bool,  // print only the questions
}

data Batch {
  seed: Int = 1,     // another seed chooses another batch
  no_answers: Bool,  // print only the questions
}

Options is cli.Cli { command as "COMMAND" }
Show is cli.Cli
Batch is cli.Cli

// The exercise is sound, but doesn't have the versions that were asked for.
type Refused { reason: Text }

const refused: u8 = 1
const bad_input: u8 = 2

// A group of this size takes several seconds.
const slow_combinations = 100_000_000

fn load(file: cli.File) -> Catalog {
  claim if succeeds { repeats.check(result, _, _) returned _ }

  exercise = exercise_file.read(io.read_text(file.path()))
  var noted = Set<Text>()
  loaded = Catalog.new(exercise, (group, size) => {
    if size < slow_combinations or group.checks.is_empty() { return }
    note_slow_work(exercise.names_of(group.blanks), size, edit noted)
  })

  repeats.check(loaded, announce: (blanks, size) => {
    if size >= slow_combinations { note_slow_work(exercise.names_of(blanks), size, edit noted) }
  })

  loaded
}

fn note_slow_work(blanks: Str, size: Int, edit noted: Set<Text>) {
  note =
    "variants: trying all {size.with_commas()} combinations of {blanks}, which may take a while"
  if not noted.has(note) { io.print_error(note) }
  noted.add(note)
}

fn print(text: Str) { io.with_stdout(add => add(text)) }

// Prints nothing unless every number names a version.
fn print_versions(catalog: Catalog, numbers: [Integer], no_answers: Bool) {
  // The questions are those of the usable versions that have these numbers, in order.
  claim before sheet.question(exercise, number, version) {
    values = all_exact(version.values)
    numbers.get(sheet.question.calls.size) == number
      and exercise == catalog.exercise
      and exercise.is_usable(values)
      and exercise.has_right_key(version)
      and catalog.version_number(values) == number.value()
  }

  // Each answer key is right for the question before it, and a handout has none.
  claim before sheet.answers(exercise, version) {
    not no_answers
      and exercise == catalog.exercise
      and exercise.has_right_key(version)
      and sheet.question.calls.size == sheet.answers.calls.size + 1
      and numbers.get(sheet.answers.calls.size)?.value()
        == catalog.version_number(all_exact(version.values))
      and exercise.is_usable(all_exact(version.values))
  }

  claim if succeeds { sheet.question.calls.size == numbers.size }
  claim if succeeds and not no_answers { sheet.answers.calls.size == numbers.size }
  claim (fails Refused) == any number in numbers { not (1 <= number.value() <= catalog.size()) }

  if numbers.first_where(number => not catalog.has(number)) is some(missing) {
    fail Refused { reason: "there's no version {missing}: the exercise has {usable_text(catalog)}" }
  }

  io.with_stdout(add => {
    for at, number in numbers {
      version = catalog.version(number)
      if at > 0 { add("\n") }
      add(sheet.question(catalog.exercise, number, version))
      if not no_answers { add(sheet.answers(catalog.exercise, version)) }
    }
  })
}

fn print_batch(catalog: Catalog, size: BatchSize, options: Batch) {
  claim (fails Refused) == (size.value() > catalog.size())
  claim if succeeds { print_versions.calls.size == 1 }
  claim before print_versions(_, numbers, no_answers) {
    no_answers == options.no_answers
      and numbers.size == size.value()
      and every i in 0..numbers.size, j in 0..i { numbers[i].value() != numbers[j].value() }
  }

  numbers = batch.draw(catalog.count(), size, options.seed) else fail Refused {
    reason: "can't make a batch of {size}: the exercise has {usable_text(catalog)}",
  }

  print_versions(catalog, numbers, options.no_answers)
}

fn usable_text(catalog: Catalog) -> Text {
  count = catalog.count()
  "{count.decimal().with_commas()} usable {if count.to_int() == 1 { "version" } else { "versions" }}"
}

fn run(command: Command) {
  // Any other way of printing could lose output, as on a full disk, without failing.
  claim never uses Console except [io.with_stdout]

  match command {
    :report(file) => print(report.report(load(file)))
    :count(file) => print("{load(file).count()}\n")
    :show(file, numbers, show) =>
      print_versions(load(file), numbers.map(number => number.value), show.no_answers)
    :batch(file, size, options) => print_batch(load(file), size, options)
  }
}

fn report_error(exit_code: u8, message: Str) -> u8 {
  io.report(exit_code, "variants: {system.unquoted_line(message)}")
}

fn print_help(lines: [LogLine]) -> u8 {
  print(lines.map(line => "{line}\n").join("")) catch e { return report_error(bad_input, "{e}") }
  0
}

fn main() -> u8 {
  options = cli.read<Options>("variants", prints_help: false) catch e {
    return if e.reason is :help { print_help(e.help) } else { cli.report(e) }
  }

  run(options.command) catch e {
    return match e {
      Refused(refusal) => report_error(refused, refusal.reason)
      io.Error(failure) => report_error(bad_input, "{failure}")
      exercise_file.Invalid(invalid) => report_error(bad_input, invalid.text())
      repeats.Repeat(repeat) => {
        io.print_error("variants: {repeat}")
        bad_input
      }
      PowerTooLarge(_) => report_error(
        bad_input,
        "a power has over 300,000 digits: narrow the blanks in its exponent",
      )
      survey.TooManyCombinations(group) =>
        report_error(bad_input, "{group.blanks} are linked, and have too many combinations to try")
    }
  }

  0
}
