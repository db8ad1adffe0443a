// What each let costs. A combination counts against the earliest failing let that doesn't depend on
// another failing one.
//
// That's no fixed order of lets, since a failure in one group can excuse an earlier line's failure
// in another. So the groups' outcomes are combined, rather than just their counts multiplied.
import big { Integer }
import bitset { BitSet }
import ./catalog { Catalog }
import ./survey { Survey }

// A let is excused if one that it depends on fails.
type Standing = clear | failed | excused

table joined(a: Standing, b: Standing) -> Standing {
  :excused | _        => :excused
  _        | :excused => :excused
  :clear   | :clear   => :clear
  _        | _        => :failed
}

// A let that fails in some combination, and the lets that it depends on.
data Suspect { let: Size, dependencies: BitSet }

// How many combinations leave the suspects with each list of standings. A list ends early once the
// rest can't matter.
type Outcomes = Map<List<Standing>, Integer>

// Returns how many combinations count against each of the exercise's lets.
pub fn rejected(catalog: Catalog) -> List<Integer> {
  suspects = suspects_by_line(catalog)
  groups = catalog.parts.map(part => outcomes_in(part.survey, suspects))
  var totals = List.filled(catalog.exercise.lets.size, Integer.from_int(0))
  for standings, count in combined(groups, suspects.size) {
    first = standings.find(:failed) else continue
    edit total = totals[suspects[first].let]
    total = total.add(count)
  }

  totals
}

fn suspects_by_line(catalog: Catalog) -> List<Suspect> {
  exercise = catalog.exercise
  var found = BitSet.new()
  for part in catalog.parts {
    for failing, _ in part.survey.failing_lets { found.add_all(BitSet.of(failing)) }
  }

  found.list().sorted_by(let => exercise.lets[let].source.line).map(let => {
    var mentions = exercise.lets[let].formula.mentioned()
    exercise.add_dependencies(edit mentions)
    Suspect { let, dependencies: mentions.lets }
  })
}

fn add(edit outcomes: Outcomes, standings: List<Standing>, count: Integer) {
  edit total = outcomes.get_or_insert(standings, Integer.from_int(0))
  total = total.add(count)
}

fn outcomes_in(survey: Survey, suspects: [Suspect]) -> Outcomes {
  var outcomes = Outcomes()
  add(edit outcomes, suspects.map(_ => Standing.clear), Integer.from_int(survey.with_lets()))
  for failing, count in survey.failing_lets {
    add(edit outcomes, suspects.map(suspect => suspect.standing(failing)), Integer.from_int(count))
  }

  outcomes
}

fn Suspect.standing(self, failing: [Size]) -> Standing {
  if failing.any(let => @dependencies.has(let)) { return :excused }
  if failing.has(@let) { :failed } else { :clear }
}

// Taking each suspect's groups in a row settles it early, which keeps the outcomes few.
fn combined(groups: [Outcomes], suspect_count: Size) -> Outcomes {
  suspects = List.filled_by(suspect_count, at => at)
  affected = groups.map(
    group => suspects.filter(at => group.any((standings, _) => standings[at] is not :clear))
  )
  var groups_left = suspects.map(at => affected.count(list => list.has(at)))
  var so_far = Outcomes()
  add(edit so_far, suspects.map(_ => Standing.clear), Integer.from_int(1))
  for group in List.filled_by(groups.size, at => at).sorted_by(at => affected[at][..]) {
    for at in affected[group] { groups_left[at] -= 1 }
    for earlier, earlier_count in replace(edit so_far, Outcomes()) {
      for standings, count in groups[group] {
        add(edit so_far, merged(earlier, standings, groups_left), earlier_count.mul(count))
      }
    }
  }

  so_far
}

// A suspect with no groups left is settled. If it failed, no later one can be charged.
fn merged(earlier: [Standing], standings: [Standing], groups_left: [Int]) -> List<Standing> {
  var result = List<Standing>()
  for at, before in earlier {
    (standing, is_settled) = (joined(before, standings[at]), groups_left[at] == 0)
    result.push(if is_settled and standing is :excused { :clear } else { standing })
    if is_settled and standing is :failed { break }
  }

  result
}
