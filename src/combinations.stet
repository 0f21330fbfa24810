// What it means to make one loop from others. Only claims use this module.
//
// Loops are combined by laying them over each other, and dropping each link that's used an even
// number of times. Two squares side by side make the loop around both.
import ./loops { Loop, is_loop_of }
import ./survey { Link }

// Some of a list of loops, by their positions.
pub type Choice = SpecSet<Int>

// Whether the link is left when the chosen loops are combined.
pub spec fn combination_has(set: [Loop], chosen: Choice, link: Int) -> Bool {
  last = set.last() else return false
  combination_has(set[..set.size - 1], chosen, link)
    != (chosen.has(set.size - 1) and last.has_link(link))
}

// It chooses at least one of the first `count` loops, and no others.
pub spec fn is_some_of(chosen: Choice, count: Int) -> Bool {
  (any at in 0..count { chosen.has(at) }) and every at: Int {
    if chosen.has(at) { 0 <= at < count }
  }
}

// No choice of the loops cancels out altogether, so none can be made from the others.
pub spec fn are_independent(set: [Loop]) -> Bool {
  every chosen: Choice {
    if is_some_of(chosen, set.size) {
      any link: Size { combination_has(set, chosen, link) }
    }
  }
}

// Any loop that could be walked along these links is some combination of the set's.
pub spec fn makes_every_loop(links: [Link], set: [Loop]) -> Bool {
  every other: Loop {
    if is_loop_of(links, other) {
      any chosen: Choice { makes(set, chosen, other) }
    }
  }
}

pub spec fn makes(set: [Loop], chosen: Choice, other: Loop) -> Bool {
  every link: Size { combination_has(set, chosen, link) == other.has_link(link) }
}

// This is the highest numbered link that's left when the chosen loops are combined.
pub spec fn ends_at(set: [Loop], chosen: Choice, last: Int) -> Bool {
  combination_has(set, chosen, last) and every link: Size {
    if link > last { not combination_has(set, chosen, link) }
  }
}

pub spec fn some_ends_at(set: [Loop], last: Int) -> Bool {
  opaque
  any chosen: Choice { ends_at(set, chosen, last) }
}

pub spec fn only(at: Int) -> Choice { SpecSet<Int>().with_key(at) }

// The loops that are in just one of the two choices.
pub spec fn toggled(a: Choice, b: Choice) -> Choice {
  claim every at: Int { result.has(at) == (a.has(at) != b.has(at)) }

  a.difference(b).union(b.difference(a))
}

pub proof fn toggling_combines(set: [Loop], a: Choice, b: Choice) {
  claim every link: Size {
    combination_has(set, toggled(a, b), link)
      == (combination_has(set, a, link) != combination_has(set, b, link))
  }

  if set.size > 0 { toggling_combines(set[..set.size - 1], a, b) }
}

pub proof fn none_make_nothing(set: [Loop], chosen: Choice) {
  require every at in 0..set.size { not chosen.has(at) }
  claim every link: Size { not combination_has(set, chosen, link) }

  if set.size > 0 { none_make_nothing(set[..set.size - 1], chosen) }
}

pub proof fn one_makes_itself(set: [Loop], at: Int) {
  require 0 <= at < set.size
  claim every link: Size {
    combination_has(set, only(at), link) == set[at].has_link(link)
  }

  earlier = set[..set.size - 1]
  if at < earlier.size {
    one_makes_itself(earlier, at)
  } else {
    none_make_nothing(earlier, only(at))
  }
}

pub proof fn comes_from_a_loop(set: [Loop], chosen: Choice, link: Int) {
  claim if combination_has(set, chosen, link) { loops.any_has(set, link) }

  if set.size > 0 { comes_from_a_loop(set[..set.size - 1], chosen, link) }
}

// This loop uses the link, and no other does.
pub spec fn is_only_user(set: [Loop], at: Int, link: Int) -> Bool {
  0 <= at < set.size and every other, found in set { found.has_link(link) == (other == at) }
}

pub proof fn own_links_stay(set: [Loop], chosen: Choice, at: Int) {
  claim every link: Size {
    if is_only_user(set, at, link) { combination_has(set, chosen, link) == chosen.has(at) }
  }

  if set.size == 0 { return }

  earlier = set[..set.size - 1]
  own_links_stay(earlier, chosen, at)
}
