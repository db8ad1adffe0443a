// Groups that are gone through together to look for repeats, as a *bundle*.
//
// The wording links no blanks, since that would change the versions' numbers. So if what it shows
// depends on several groups, they're still counted apart.
import bitset { BitSet }
import ./catalog { Catalog, Part }
import ./exercise { Exercise }
import ./formula { Mentions }
import ./odometer

// The positions of the groups' parts, and the lets that their clues are worked out with.
pub data Bundle { parts: BitSet = BitSet.new(), clue_lets: BitSet = BitSet.new() }

pub fn Bundle.of_all(catalog: Catalog) -> Bundle {
  Bundle { parts: BitSet.new().complement(catalog.parts.size) }
}

pub fn Bundle.of_blanks(catalog: Catalog, blanks: Set<Size>) -> Bundle {
  var bundle = Bundle {}
  for at, part in catalog.parts {
    if part.group.blanks.any(blank => blanks.has(blank)) { bundle.parts.add(at) }
  }

  bundle
}

pub fn Bundle.meets(self, other: Bundle) -> Bool { @parts.has_any(other.parts) }

// Takes in each of these that shares a part with it. They share none with each other.
pub fn Bundle.absorb(edit self, others: [Bundle]) {
  for other in others {
    if not @meets(other) { continue }
    @parts.add_all(other.parts)
    @clue_lets.add_all(other.clue_lets)
  }
}

// Adds a bundle to a list in which no part is in two, and keeps it so.
pub fn merge(edit bundles: List<Bundle>, take bundle: Bundle) {
  bundle.absorb(bundles)
  bundles.retain(other => not other.meets(bundle))
  if not bundle.parts.is_empty() { bundles.push(bundle) }
}

// All that's behind a clue is in one of these.
pub fn of_clues(catalog: Catalog) -> List<Bundle> {
  var bundles = List<Bundle>()
  for clue in catalog.exercise.clues().iter() {
    var behind = Mentions { lets: BitSet.of([clue]) }
    catalog.exercise.add_dependencies(edit behind)
    merge(edit bundles, Bundle {
      ..Bundle.of_blanks(catalog, behind.blanks),
      clue_lets: behind.lets,
    })
  }

  bundles.sorted_by(bundle => bundle.parts.first_from(0) else panic("a bundle has a part"))
}

// The blanks of all its groups, in rising order.
pub fn Bundle.blanks(self, catalog: Catalog) -> List<Size> {
  claim odometer.are_wheels(result, catalog.exercise)

  var own = Set<Size>()
  for at in @parts.list() { own.extend(catalog.parts[at].group.blanks) }

  all_blanks = List.filled_by(catalog.exercise.blanks.size, at => Size(at))
  all_blanks.filter(at => own.has(at))
}

// The lets that its clues or its groups' checks are worked out with.
pub fn Bundle.all_lets(self, catalog: Catalog) -> BitSet {
  var lets = copy @clue_lets
  for at in @parts.list() { lets.add_all(catalog.parts[at].group.lets) }
  lets
}

// Says which of a bundle's combinations are usable. It leaves out the parts that reject nothing.
pub type Sieve { members: List<Member> }

// For each blank of the bundle, `strides` says how far its next value moves a combination's
// position in this part's survey.
data Member { part: read Part, strides: List<Int> }

// `order` has the bundle's blanks, in any order.
pub fn Sieve.new(catalog: Catalog, bundle: Bundle, order: [Size]) -> Sieve {
  from catalog

  var members = List<Member>()
  for at in bundle.parts.list() {
    usable = catalog.parts[at].survey.usable
    if usable.count == usable.size { continue }
    members.push(Member.new(catalog.parts[at], order, catalog.exercise))
  }

  Sieve { members }
}

fn Member.new(part: Part, order: [Size], exercise: Exercise) -> Member {
  from part

  var strides = Map<Size, Int>(), stride = 1
  for at in reverse part.group.blanks {
    strides[at] = stride
    stride *= exercise.blanks[at].size
  }

  Member { part, strides: order.map(at => strides.get(at) else 0) }
}

// `indexes` says which of its values each blank has, in the sieve's order.
pub inline fn Sieve.is_usable(self, indexes: [Int]) -> Bool {
  for member in @members {
    var position = 0
    for wheel, index in indexes { position += index * member.strides[wheel] }
    if member.part.survey.usable.rejected.has(position) { return false }
  }

  true
}

// How many of the bundle's `size` combinations are usable.
pub fn Sieve.count(self, size: Int) -> Int {
  var count = size
  for member in @members {
    count = count / member.part.survey.usable.size * member.part.survey.usable.count
  }

  count
}
