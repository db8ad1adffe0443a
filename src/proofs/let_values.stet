// What a list of lets comes to, and how they depend on each other, for claims.
part of lets

pub spec fn are_in_order(lets: [Let], blank_count: Int) -> Bool {
  every at, let in lets { let.formula.stays_within(blank_count, at) }
}

// Whether the let at this position has the name in its formula.
pub spec fn refers(lets: [Let], at: Int, name: Name) -> Bool {
  0 <= at < lets.size and lets[at].formula.mentions(name)
}

// What each let comes to, when the blanks have these values.
pub spec fn values_of(lets: [Let], blanks: [Rational]) -> [Rational?] {
  claim result.size == lets.size

  last = lets.last() else return []
  earlier = values_of(lets[..lets.size - 1], blanks)
  earlier + [last.meaning(Given { blanks, lets: earlier })]
}

// Each let has the value that its formula gives, with the values that the other lets have.
pub proof fn each_has_its_meaning(lets: [Let], given: Given) {
  require are_in_order(lets, given.blanks.size), given.lets == values_of(lets, given.blanks)
  claim every at, let in lets { given.get(:let(at)) == let.meaning(given) } by {
    later_lets_change_nothing(lets, given.blanks, at)
    earlier = Given { blanks: given.blanks, lets: values_of(lets[..at], given.blanks) }
    let.formula.depends_only_on_mentions(given, earlier)
  }
}

proof fn later_lets_change_nothing(lets: [Let], blanks: [Rational], count: Int) {
  require 0 <= count <= lets.size
  claim values_of(lets, blanks)[..count] == values_of(lets[..count], blanks)

  if count < lets.size {
    later_lets_change_nothing(lets[..lets.size - 1], blanks, count)
  }
}

// Whether each wanted let uses only wanted lets.
pub spec fn is_complete(lets: [Let], wanted: BitSet) -> Bool {
  every at: Size, used: Size {
    if wanted.has(at) and refers(lets, at, :let(used)) { wanted.has(used) }
  }
}

pub spec fn agree_on(wanted: BitSet, count: Size, a: Given, b: Given) -> Bool {
  every at in 0..count {
    if wanted.has(at) { a.get(:let(at)) == b.get(:let(at)) }
  }
}

// Whether each mentioned let from `start` on has its formula's names mentioned too.
spec fn covers_from(start: Int, lets: [Let], mentions: Mentions) -> Bool {
  every at: Size, name: Name {
    if at >= start and mentions.has(:let(at)) and refers(lets, at, name) { mentions.has(name) }
  }
}
