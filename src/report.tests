import ./helpers { catalog_of }
import ./model { Sample }
import ./number { Number }
import ./repeats

fn report_on(lines: Str) -> Text {
  blanks = "wording: \{a} \{b}\nblank a: 1..10\nblank b: 1..200\n"
  report(catalog_of(blanks + lines))
}

test "the rule that rejects the most needn't be the one to drop" {
  text = report_on(
    "answer: a\nrequire: a != 10\nrequire: a > 4\nrequire: a > 5 and b > 0\nrequire: b > 80"
  )
  expect text.contains("""
    Usable versions: 480 of 2,000 (24.0%)

    Independent groups  Combinations  Usable
    a                             10       4
    b                            200     120

    Line  Rejects  Share  Back if dropped  Rule
       7    1,000  50.0%              120  require: a > 5 and b > 0
       6      800  40.0%                0  require: a > 4
       8      800  40.0%              320  require: b > 80
       5      200  10.0%              120  require: a != 10

    Line 7 throws away the most: require: a > 5 and b > 0
    Dropping line 8 would bring back the most: 320.
    """)
}

test "combinations with no answer are blamed on the answer alone" {
  expect report_on("answer: sqrt(a)\nrequire: whole(answer)").contains("""
    Line  Rejects  Share  Back if dropped  Rule
       4    1,400  70.0%                -  answer: sqrt(a) (has no exact value)
       5        0     0%                0  require: whole(answer)

    Line 4 throws away the most: answer: sqrt(a) (has no exact value)
    Dropping any one mistake or condition would bring nothing back.
    """)
}

test "no line is blamed if nothing is rejected" {
  expect not report_on(each("answer: a", "answer: a\nmistake: -a")).contains("throws away")
}

test "an exercise with no usable version still gets a report" {
  text = report_on("answer: a\nrequire: 1 > 2")
  expect text.starts_with("Usable versions: 0 of 2,000 (0%)\n")
  expect text.contains("Dropping line 5 would bring back the most: 2,000.")
}

test "a share is never rounded to none or all" {
  shares = [0, 1, 5, 6667, 9999, 10_000].map(
    part => percent(Integer.from_int(part), Integer.from_int(10_000))
  )
  expect shares == ["0%", "<0.1%", "0.1%", "66.7%", ">99.9%", "100%"]
}

test "there's a warning if over half of the versions have one answer" {
  expect report_on("answer: min(a, 5) / 2").ends_with(
    "\nWarning: one answer dominates. It's 5/2 = 2.5 in 1,200 of the 2,000 versions (60.0%).\n"
  )
  expect report_on("answer: min(a, 6)").ends_with(
    "\nNo answer dominates. The commonest is 6, in 1,000 of the 2,000 versions (50.0%).\n"
  )
  expect report_on("answer: 7").contains("It's 7 in 2,000 of the 2,000 versions (100%).")
  expect not report_on("answer: a\nrequire: a = 1 and b = 1").contains("dominates")
}

test "an estimate is called one" {
  found = Commonest { answer: Number.of(0), hits: 700, tried: 1000, is_estimate: true }
  expect answer_share(found, Integer.from_int(5_000_000))
    == "Warning: one answer dominates. It's 0 in 70.0% of a random sample of 1,000 versions.\n"
  expect answer_share(Commonest { ..found, hits: 490 }, Integer.from_int(5_000_000))
    == "Warning: one answer may dominate. It's 0 in 49.0% of a random sample of 1,000 versions, which is too near half to tell.\n"
}

test "of lines that tie, the earliest is named" {
  expect report_on("answer: a\nrequire: a != 1\nmistake: 2").contains(
    "Line 5 throws away the most: require: a != 1\nDropping line 5 would bring back the most: 200."
  )
}

test "a sample isn't taken for proof that an answer is over or under half" {
  // Of a's 2,000,000 values, exactly half are even, and 1,001,001 are at least 999,000.
  wide = "wording: \{a}\nblank a: 1..2000000\n"
  half = report(catalog_of(wide + "answer: mod(a, 2)"))
  over_half = report(catalog_of(wide + "answer: min(a, 999000)"))
  expect (half.contains("one answer dominates"), over_half.contains("Warning")) == (false, true)
}

// The last line of the report, if `share` in 1,000 versions have one answer and the rest differ.
fn sampled_verdict(share: Int, sample_size: Int) -> Text {
  catalog = catalog_of("wording: \{a}\nblank a: 1..1000\nanswer: max(a, {share})")
  found = commonest.find(catalog, commonest.Effort { exact_up_to: 0, sample_size })
    else panic("there are versions")
  answer_share(found, catalog.count())
}

test "a sample never misses an answer that dominates, and never says so of one that doesn't" {
  sample_size = each(10, 100, 2500)
  for share in [1, 250, 400, 600, 750, 1000] + List.filled_by(41, at => 480 + at) {
    verdict = sampled_verdict(share, sample_size)
    expect share <= 500 or verdict.starts_with("Warning: ")
    expect share > 500 or not verdict.contains("one answer dominates")
  }
}

test "a sample settles any share that's far from half" {
  expect sampled_verdict(each(1, 250, 400), 2500).starts_with("No answer dominates.")
  expect sampled_verdict(each(600, 750, 1000), 2500).starts_with("Warning: one answer dominates.")
}

// Returns none if the file is refused for a repeat.
fn accepted(lines: [Str]) -> Catalog? {
  catalog = catalog_of(lines.join("\n"))
  repeats.check(catalog) catch repeats.Repeat(_) { return none }
  catalog
}

// What the report's table says would come back without this line.
fn back_if_dropped(text: Str, line: Int) -> Text? {
  rows = text.lines().map(row => row.words().list())
  copy (try rows.first_where(row => row.size > 4 and row[0] == "{line}"))[3]
}

test "dropping any line does just what the report says, and the advice is the best there is" {
  has_terms = each(false, true)
  var needed = 0, figures = 0
  for seed in 0..900 {
    sample = if has_terms { Sample.with_terms(seed) } else { Sample.with_hidden_blanks(seed) }

    // These often keep versions from reading the same, and sometimes leave none.
    wanted = ["a < c", "b != 0 and d != 0", "a * c != 0", "b >= d", "p > 0", "a = b", "c > 99"]
    file = sample.file()
      + "require: {wanted[seed % 7]}\nrequire: {wanted[seed / 7 % 5]}\n"
      + (if seed % 10 == 0 { `wording: {p}1/1{p}` } else { "" })
    lines = file.lines()
    catalog = accepted(lines) else continue
    text = report(catalog)
    var most = 0
    for at, line in lines {
      if not line.starts_with("require") and not line.starts_with("mistake") { continue }
      gain = accepted(lines[..at] + lines[at + 1..])?.count().sub(catalog.count()).to_int()
      expect (file, back_if_dropped(text, at + 1)) == (file, gain.map(n => "{n}") else "needed")
      most = max(most, gain else 0)
      if gain is none { needed += 1 } else if gain != 0 { figures += 1 }
    }

    expect text.contains("bring back the most: {most}.") == (most > 0)
    expect text.contains("bring back the most") == (most > 0)
    expect not text.contains("checked")
  }

  expect needed >= 50 and figures >= 50
}

test "a line that would take too long to check keeps its figure and its advice, and is named" {
  lines = [
    `wording: y {+a x} {+b x}`,
    "blank a: 0, 1000..2000",
    "blank b: 0, 3000..1000000000",
    "answer: a",
    "require: a != 0",
  ]
  text = report(accepted(lines) else panic("a is never 0"))
  expect back_if_dropped(text, 5) == "999,997,002"
  expect text.contains("""
    Dropping line 5 would bring back the most: 999,997,002.
    Line 5 wasn't checked for repeats, so the file may be refused if you drop it.

    No answer
    """)
  expect unchecked([5, 6, 9])
    == "Lines 5, 6 and 9 weren't checked for repeats, so the file may be refused if you drop one.\n"
}
