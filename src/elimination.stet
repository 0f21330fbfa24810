// Tells whether loops are independent, by Gaussian elimination.
import ./combinations {
  Choice, are_independent, combination_has, ends_at, is_some_of, only, toggled,
}
import ./link_sets { LinkSet }
import ./loops { Loop, any_has }

// What's left of a loop once some earlier ones have been combined with it.
type Remainder { left: LinkSet, chosen: ProofOnly<Choice> }

// It chooses some of the first `count` loops, but none that's skipped.
spec fn is_among(chosen: Choice, count: Int, skipped: Set<Size>) -> Bool {
  is_some_of(chosen, count) and every at in skipped { not chosen.has(at) }
}

spec fn is_remainder_of(set: [Loop], count: Int, skipped: Set<Size>, rest: Remainder) -> Bool {
  is_among(rest.chosen, count, skipped) and every n: Size {
    rest.left.links.has(n) == combination_has(set, rest.chosen, n)
  }
}

// Every combination of those loops ends at one of these links.
spec fn are_all_ends(
  set: [Loop],
  count: Int,
  skipped: Set<Size>,
  ends: Map<Size, Remainder>,
) -> Bool {
  every chosen: Choice {
    if is_among(chosen, count, skipped) {
      any last: Size { ends.has(last) and ends_at(set, chosen, last) }
    }
  }
}

// A loop can be made from the earlier ones if they reduce it to nothing.
//
// One with a link of its own can't cancel out, so it's skipped. That's every loop from a tree.
// Those are long and overlap, so reducing them could take time that grows as the cube of their
// number, depending on the order of the rows.
pub fn is_independent(set: [Loop]) -> Bool {
  claim result == are_independent(set)

  skipped = with_own_links(set)
  var by_last_link = Map<Size, Remainder>()
  for at, found in set {
    invariant every last, kept in by_last_link {
      is_remainder_of(set, at, skipped, kept) and ends_at(set, kept.chosen, last)
    }

    // A combination that ends somewhere hasn't cancelled out, so the loops so far are independent.
    invariant are_all_ends(set, at, skipped, by_last_link)

    if skipped.has(at) { continue }
    proof combinations.one_makes_itself(set, at)
    var rest = Remainder { left: LinkSet.of(found.links()), chosen: proof_only(only(at)) }
    while rest.left.links.last() is some(last) and by_last_link.get(last) is some(earlier) {
      invariant rest.chosen.has(at) and is_remainder_of(set, at + 1, skipped, rest)

      proof combinations.toggling_combines(set, rest.chosen, earlier.chosen)
      rest.left.toggle_all(earlier.left)
      rest.chosen = proof_only(toggled(rest.chosen, earlier.chosen))
    }

    pivot = rest.left.links.last() else return false
    prove ends_at(set, rest.chosen, pivot)
    prove every chosen: Choice {
      if is_among(chosen, at + 1, skipped) {
        any last: Size {
          (last == pivot or by_last_link.has(last)) and ends_at(set, chosen, last)
        }
      }
    } by {
      one_more_end(set, at, skipped, by_last_link, rest.chosen, pivot, chosen)
    }

    by_last_link[pivot] = rest
  }

  prove every chosen: Choice {
    if is_some_of(chosen, set.size) {
      any link: Size { combination_has(set, chosen, link) }
    }
  } by {
    prove every at in skipped {
      every link: Size {
        if combinations.is_only_user(set, at, link) {
          combination_has(set, chosen, link) == chosen.has(at)
        }
      }
    } by {
      combinations.own_links_stay(set, chosen, at)
    }
  }

  true
}

type Users = one(Size) | several

// The positions of the loops that use some link that no other does.
fn with_own_links(set: [Loop]) -> Set<Size> {
  claim every at in result {
    any link: Size { combinations.is_only_user(set, at, link) }
  }

  var users = Map<Size, Users>()
  for at, found in set {
    for i, leg in found.legs {
      invariant every n: Size {
        users.has(n)
          or (not any_has(set[..at], n) and every done in found.legs[..i] { done.link != n })
      }

      invariant every n, user in users {
        if user is :one(first) {
          first <= at
            and set[first].has_link(n)
            and (every other in 0..at { other == first or not set[other].has_link(n) })
            and (first == at or every done in found.legs[..i] { done.link != n })
        }
      }

      users[leg.link] = if users.has(leg.link) { :several } else { :one(at) }
    }
  }

  prove every link, user in users {
    if user is :one(at) { combinations.is_only_user(set, at, link) }
  }

  var owners = Set<Size>()
  for _, user in users {
    if user is :one(at) { owners.add(at) }
  }

  owners
}

// A choice with the new loop is its remainder combined with earlier loops. Those two end at
// different links, so the later of them is left.
proof fn one_more_end(
  set: [Loop],
  at: Size,
  skipped: Set<Size>,
  ends: Map<Size, Remainder>,
  rest: Choice,
  pivot: Size,
  chosen: Choice,
) {
  require are_all_ends(set, at, skipped, ends), not ends.has(pivot)
  require rest.has(at), is_among(rest, at + 1, skipped), ends_at(set, rest, pivot)
  require is_among(chosen, at + 1, skipped)
  claim any last: Size {
    (last == pivot or ends.has(last)) and ends_at(set, chosen, last)
  }

  if chosen.has(at) { combinations.toggling_combines(set, chosen, rest) }
}
