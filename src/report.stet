// The text of the report.
import big { Integer }
import unicode
import ./catalog { Catalog }
import ./commonest { Commonest }
import ./costs { Cost }
import ./drops { Drops }
import ./sheet

pub fn report(catalog: Catalog) -> Text {
  total = costs.combinations(catalog)
  usable = catalog.count()
  by_rule = costs.of_rules(catalog)
  dropped = drops.find(catalog, by_rule)
  ranked = ranked_costs(by_rule)
  sections = [
    "Usable versions: {with_commas(usable)} of {with_commas(total)} ({percent(usable, total)})\n",
    group_table(catalog),
    cost_table(ranked, dropped, total),
    costliest(ranked, dropped) + unchecked(dropped.unchecked),
    commonest.find(catalog).map(found => answer_share(found, usable)) else "",
  ]

  sections.filter(section => not section.is_empty()).join("\n")
}

fn with_commas(count: Integer) -> Text { count.decimal().with_commas() }

// Only none is 0%, and only all is 100%.
fn percent(part: Integer, whole: Integer) -> Text {
  if part.is_zero() { return "0%" }
  if part == whole { return "100%" }
  tenths = part.mul_int(1000).div_rounded(whole, :half_up)?.to_int() else panic("a part is smaller")
  match tenths {
    0 => "<0.1%"
    1000 => ">99.9%"
    else => "{tenths / 10}.{tenths % 10}%"
  }
}

fn group_table(catalog: Catalog) -> Text {
  var rows: List<List<Text>> = [["Independent groups", "Combinations", "Usable"]]
  for part in catalog.parts {
    if part.group.blanks.is_empty() { continue }
    usable = part.survey.usable
    rows.push([
      catalog.exercise.names_of(part.group.blanks),
      usable.size.with_commas(),
      usable.count.with_commas(),
    ])
  }

  if rows.size == 1 { "" } else { unicode.format_table(rows, [:left, :right, :right]) }
}

// The costliest comes first, and ties go by line. A let or the answer is left out if it always has
// a value.
fn ranked_costs(by_rule: [Cost]) -> List<Cost> {
  var ranked = copy by_rule
  ranked.retain(cost => cost.rule.can_be_dropped() or not cost.rejected.is_zero())
  ranked.sort_by(cost => cost.source.line)
  ranked.sort_with((a, b) => a.rejected.compare(b.rejected) > 0)
  ranked
}

fn rule_text(cost: Cost) -> Text {
  match cost.rule {
    :let(_) | :answer => "{cost.source.text} (has no exact value)"
    :mistake(_) | :requirement(_) => cost.source.text
  }
}

fn cost_table(ranked: [Cost], dropped: Drops, total: Integer) -> Text {
  if ranked.is_empty() { return "" }
  var rows: List<List<Text>> = [["Line", "Rejects", "Share", "Back if dropped", "Rule"]]
  for cost in ranked {
    is_needed = dropped.needed.has(cost.source.line)
    rows.push([
      "{cost.source.line}",
      with_commas(cost.rejected),
      percent(cost.rejected, total),
      if is_needed { "needed" } else { cost.regained.map(with_commas) else "-" },
      rule_text(cost),
    ])
  }

  unicode.format_table(rows, [:right, :right, :right, :right])
}

fn costliest(ranked: [Cost], dropped: Drops) -> Text {
  worst = ranked.first() else return ""
  if worst.rejected.is_zero() { return "" }

  // The rule that rejects the most may bring little back, if others reject the same combinations.
  var best_line = 0, most = Integer.from_int(0)
  for cost in ranked {
    if dropped.needed.has(cost.source.line) { continue }
    if cost.regained is some(regained) and regained.compare(most) > 0 {
      (best_line, most) = (cost.source.line, regained)
    }
  }

  advice = if most.is_zero() {
    "Dropping any one mistake or condition would bring nothing back."
  } else {
    "Dropping line {best_line} would bring back the most: {with_commas(most)}."
  }

  "Line {worst.source.line} throws away the most: {rule_text(worst)}\n{advice}\n"
}

fn unchecked(lines: [Int]) -> Text {
  last = lines.last() else return ""
  others = lines[..lines.size - 1].map(line => "{line}").join(", ")
  subject = if others.is_empty() {
    "Line {last} wasn't"
  } else {
    "Lines {others} and {last} weren't"
  }

  "{subject} checked for repeats, so the file may be refused if you drop {if others.is_empty() { "it" } else { "one" }}.\n"
}

fn answer_share(found: Commonest, usable: Integer) -> Text {
  (hits, tried) = (Integer.from_int(found.hits), Integer.from_int(found.tried))
  answer = sheet.answer_text(found.answer)
  share = if found.is_estimate {
    "{percent(hits, tried)} of a random sample of {with_commas(tried)} versions"
  } else {
    versions = usable.mul(hits).div_rounded(tried, :down) else panic("something was tried")
    "{with_commas(versions)} of the {with_commas(usable)} versions ({percent(hits, tried)})"
  }

  match found.verdict() {
    :dominates => "Warning: one answer dominates. It's {answer} in {share}.\n"
    :too_close_to_call => "Warning: one answer may dominate. It's {answer} in {share}, which is too near half to tell.\n"
    :does_not_dominate => "No answer dominates. The commonest is {answer}, in {share}.\n"
  }
}
