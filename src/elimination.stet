// Tells whether loops are independent, by Gaussian elimination.
import ./combinations {
  Choice, are_independent, combination_has, ends_at, is_some_of, only, some_ends_at, toggled,
}
import ./loops { Loop }
import ./reading_sets { ReadingSet }

// What's left of a loop once some earlier ones have been combined with it.
type Remainder { left: ReadingSet, chosen: ProofOnly<Choice> }

spec fn is_remainder_of(set: [Loop], count: Int, rest: Remainder) -> Bool {
  is_some_of(rest.chosen, count) and every n: Size {
    rest.left.readings.has(n) == combination_has(set, rest.chosen, n)
  }
}

// Every combination of the first `count` loops ends at one of these readings.
spec fn are_all_ends(set: [Loop], count: Int, ends: Map<Size, Remainder>) -> Bool {
  every chosen: Choice {
    if is_some_of(chosen, count) {
      any last: Size { ends.has(last) and ends_at(set, chosen, last) }
    }
  }
}

// Gives a different reading for each loop, at which some combination of the loops ends. Returns
// none if a loop can be made from the earlier ones, since they then reduce it to nothing.
pub fn last_readings(set: [Loop]) -> List<Size>? {
  claim (result is not none) == are_independent(set)
  claim if result is some(ends) {
    ends.size == set.size
      and ends.all_distinct(last => last)
      and every last in ends { some_ends_at(set, last) }
  }

  var by_last_reading = Map<Size, Remainder>()
  for at, found in set {
    invariant by_last_reading.size == at
    invariant every last, kept in by_last_reading {
      is_remainder_of(set, at, kept) and ends_at(set, kept.chosen, last)
    }

    // A combination that ends somewhere hasn't cancelled out, so the loops so far are independent.
    invariant are_all_ends(set, at, by_last_reading)

    proof combinations.one_makes_itself(set, at)
    var rest = Remainder { left: ReadingSet.of(found.readings()), chosen: proof_only(only(at)) }
    while rest.left.readings.last() is some(last) and by_last_reading.get(last) is some(earlier) {
      invariant rest.chosen.has(at) and is_remainder_of(set, at + 1, rest)

      proof combinations.toggling_combines(set, rest.chosen, earlier.chosen)
      rest.left.toggle_all(earlier.left)
      rest.chosen = proof_only(toggled(rest.chosen, earlier.chosen))
    }

    pivot = rest.left.readings.last() else return none
    prove ends_at(set, rest.chosen, pivot)
    prove every chosen: Choice {
      if is_some_of(chosen, at + 1) {
        any last: Size {
          (last == pivot or by_last_reading.has(last)) and ends_at(set, chosen, last)
        }
      }
    } by {
      one_more_end(set, at, by_last_reading, rest.chosen, pivot, chosen)
    }

    by_last_reading[pivot] = rest
  }

  by_last_reading.keys()
}

// A choice with the new loop is its remainder combined with earlier loops. Those two end at
// different readings, so the later of them is left.
proof fn one_more_end(
  set: [Loop],
  at: Size,
  ends: Map<Size, Remainder>,
  rest: Choice,
  pivot: Size,
  chosen: Choice,
) {
  require are_all_ends(set, at, ends), not ends.has(pivot)
  require rest.has(at), is_some_of(rest, at + 1), ends_at(set, rest, pivot)
  require is_some_of(chosen, at + 1)
  claim any last: Size {
    (last == pivot or ends.has(last)) and ends_at(set, chosen, last)
  }

  if chosen.has(at) { combinations.toggling_combines(set, chosen, rest) }
}
