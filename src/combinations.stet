// What it means to make one loop from others. Only claims use this module.
//
// Loops are combined by laying them over each other, and dropping each reading that's used an even
// number of times. Two squares side by side make the loop around both.
import ./loops { Loop, is_loop_of }
import ./survey { Link }

// Some of a list of loops, by their positions.
pub type Choice = SpecSet<Int>

// Whether the reading is left when the chosen loops are combined.
pub spec fn combination_has(set: [Loop], chosen: Choice, reading: Int) -> Bool {
  last = set.last() else return false
  combination_has(set[..set.size - 1], chosen, reading)
    != (chosen.has(set.size - 1) and last.has_reading(reading))
}

// It chooses at least one of the first `count` loops, and no others.
pub spec fn is_some_of(chosen: Choice, count: Int) -> Bool {
  (any at in 0..count { chosen.has(at) }) and every at: Int {
    if chosen.has(at) { 0 <= at < count }
  }
}

// No choice of the loops cancels out altogether, so none can be made from the others.
pub spec fn are_independent(set: [Loop]) -> Bool {
  every chosen: Choice {
    if is_some_of(chosen, set.size) {
      any reading: Size { combination_has(set, chosen, reading) }
    }
  }
}

// Any loop that could be walked along these readings is some combination of the set's.
pub spec fn makes_every_loop(readings: [Link], set: [Loop]) -> Bool {
  every other: Loop {
    if is_loop_of(readings, other) {
      any chosen: Choice { makes(set, chosen, other) }
    }
  }
}

pub spec fn makes(set: [Loop], chosen: Choice, other: Loop) -> Bool {
  every reading: Size {
    combination_has(set, chosen, reading) == other.has_reading(reading)
  }
}

// This is the last reading in the file that's left when the chosen loops are combined.
pub spec fn ends_at(set: [Loop], chosen: Choice, last: Int) -> Bool {
  combination_has(set, chosen, last) and every reading: Size {
    if reading > last { not combination_has(set, chosen, reading) }
  }
}

pub spec fn some_ends_at(set: [Loop], last: Int) -> Bool {
  opaque
  any chosen: Choice { ends_at(set, chosen, last) }
}

pub spec fn only(at: Int) -> Choice { SpecSet<Int>().with_key(at) }

// The loops that are in just one of the two choices.
pub spec fn toggled(a: Choice, b: Choice) -> Choice {
  claim every at: Int { result.has(at) == (a.has(at) != b.has(at)) }

  a.difference(b).union(b.difference(a))
}

pub proof fn toggling_combines(set: [Loop], a: Choice, b: Choice) {
  claim every reading: Size {
    combination_has(set, toggled(a, b), reading)
      == (combination_has(set, a, reading) != combination_has(set, b, reading))
  }

  if set.size > 0 { toggling_combines(set[..set.size - 1], a, b) }
}

pub proof fn none_make_nothing(set: [Loop], chosen: Choice) {
  require every at in 0..set.size { not chosen.has(at) }
  claim every reading: Size { not combination_has(set, chosen, reading) }

  if set.size > 0 { none_make_nothing(set[..set.size - 1], chosen) }
}

pub proof fn one_makes_itself(set: [Loop], at: Int) {
  require 0 <= at < set.size
  claim every reading: Size {
    combination_has(set, only(at), reading) == set[at].has_reading(reading)
  }

  earlier = set[..set.size - 1]
  if at < earlier.size {
    one_makes_itself(earlier, at)
  } else {
    none_make_nothing(earlier, only(at))
  }
}

pub proof fn comes_from_a_loop(set: [Loop], chosen: Choice, reading: Int) {
  claim if combination_has(set, chosen, reading) { loops.any_has(set, reading) }

  if set.size > 0 { comes_from_a_loop(set[..set.size - 1], chosen, reading) }
}

// This loop uses the reading, and no other does.
pub spec fn is_only_user(set: [Loop], at: Int, reading: Int) -> Bool {
  0 <= at < set.size and every other, found in set { found.has_reading(reading) == (other == at) }
}

pub proof fn own_readings_stay(set: [Loop], chosen: Choice, at: Int) {
  claim every reading: Size {
    if is_only_user(set, at, reading) { combination_has(set, chosen, reading) == chosen.has(at) }
  }

  if set.size == 0 { return }

  earlier = set[..set.size - 1]
  own_readings_stay(earlier, chosen, at)
}
