// Lemmas for `closing_links` and `enough_make_every_loop`.
part of spanning

spec fn marks_labelled(labels: [Size], label: Int) -> Inside {
  claim every mark in 0..labels.size { result.has(mark) == (labels[mark] == label) }

  last = labels.last() else return SpecSet<Int>()
  earlier = marks_labelled(labels[..labels.size - 1], label)
  if last == label { earlier.with_key(labels.size - 1) } else { earlier.without(labels.size - 1) }
}

// Some combination of the first `count` loops ends at this link.
spec fn is_an_end(set: [Loop], count: Int, last: Int) -> Bool {
  opaque
  any chosen: Choice { is_some_of(chosen, count) and ends_at(set, chosen, last) }
}

spec fn is_new_end(set: [Loop], at: Int, last: Int) -> Bool {
  is_an_end(set, at + 1, last) and not is_an_end(set, at, last)
}

proof fn each_adds_an_end(links: [Link], closing: [Size], set: [Loop], count: Int) {
  require every found in set { is_loop_of(links, found) }
  require every n in 0..links.size { closing.has(n) or joins_two_parts(links, n) }
  require 0 <= count <= set.size, are_independent(set)
  claim closing.count(last => is_an_end(set, count, last)) >= count

  if count == 0 { return }

  at = count - 1
  each_adds_an_end(links, closing, set, at)
  combinations.one_makes_itself(set, at)
  reduces_to_a_new_end(set, at, only(at), links.size)
  prove every last: Size {
    if is_an_end(set, count, last) { closing.has(last) }
  } by {
    prove every chosen: Choice {
      if ends_at(set, chosen, last) { closing.has(last) }
    } by {
      ends_at_a_closing_link(links, set, chosen, last)
    }
  }

  prove every last in closing {
    if is_an_end(set, at, last) { is_an_end(set, count, last) }
  }
}

// While earlier loops can end where this combination does, adding them makes it end sooner. It can
// never cancel out, so that has to stop.
proof fn reduces_to_a_new_end(set: [Loop], at: Int, chosen: Choice, limit: Int) {
  require 0 <= at < set.size, are_independent(set), chosen.has(at), is_some_of(chosen, at + 1)
  require limit >= 0,
    every n: Size {
      if n >= limit { not combination_has(set, chosen, n) }
    }

  decreases limit
  claim any last: Size { is_new_end(set, at, last) }

  last = limit - 1
  if not combination_has(set, chosen, last) {
    reduces_to_a_new_end(set, at, chosen, last)
    return
  }

  prove every earlier: Choice {
    if is_some_of(earlier, at) and ends_at(set, earlier, last) {
      any sooner: Size { is_new_end(set, at, sooner) }
    }
  } by {
    if is_some_of(earlier, at) and ends_at(set, earlier, last) {
      combinations.toggling_combines(set, chosen, earlier)
      reduces_to_a_new_end(set, at, toggled(chosen, earlier), last)
    }
  }
}

// The set's combinations end at every link that any could.
spec fn ends_everywhere(links: [Link], set: [Loop]) -> Bool {
  opaque
  (every found in set { is_loop_of(links, found) })
    and every n in 0..links.size { joins_two_parts(links, n) or some_ends_at(set, n) }
}

// The combination agrees with the other loop, from this link on.
spec fn makes_from(set: [Loop], chosen: Choice, other: Loop, first: Int) -> Bool {
  every n: Size {
    if n >= first { combination_has(set, chosen, n) == other.has_link(n) }
  }
}

spec fn can_make_from(links: [Link], set: [Loop], other: Loop, first: Int) -> Bool {
  not is_loop_of(links, other) or any chosen: Choice { makes_from(set, chosen, other, first) }
}

proof fn cancels_down_to(links: [Link], set: [Loop], other: Loop, first: Int) {
  require 0 <= first <= links.size, ends_everywhere(links, set)
  decreases links.size - first
  claim can_make_from(links, set, other, first)

  if not is_loop_of(links, other) { return }
  if first == links.size {
    combinations.none_make_nothing(set, SpecSet<Int>())
    return
  }

  cancels_down_to(links, set, other, first + 1)
  prove every so_far: Choice {
    if makes_from(set, so_far, other, first + 1) { can_make_from(links, set, other, first) }
  } by {
    cancels_one_more(links, set, other, first, so_far)
  }
}

// If the two differ at this link, then together they end there. So does some combination of the
// set's, and adding that mends the difference.
proof fn cancels_one_more(links: [Link], set: [Loop], other: Loop, first: Int, so_far: Choice) {
  require 0 <= first < links.size, ends_everywhere(links, set), is_loop_of(links, other)
  require makes_from(set, so_far, other, first + 1)
  claim any chosen: Choice { makes_from(set, chosen, other, first) }

  if combination_has(set, so_far, first) == other.has_link(first) { return }

  with_other = so_far.with_key(set.size)

  // Combining the other loop with what's been made so far leaves just their differences.
  prove ends_at(set + [other], with_other, first)
  ends_at_a_closing_link(links, set + [other], with_other, first)
  prove every mend: Choice {
    if ends_at(set, mend, first) { makes_from(set, toggled(so_far, mend), other, first) }
  } by {
    combinations.toggling_combines(set, so_far, mend)
  }
}

// Loops cross any border an even number of times, so their last link isn't the first across one.
proof fn ends_at_a_closing_link(links: [Link], set: [Loop], chosen: Choice, last: Int) {
  require every found in set { is_loop_of(links, found) }
  require ends_at(set, chosen, last)
  claim 0 <= last < links.size and not joins_two_parts(links, last)

  prove every inside: Inside { not is_first_across(links, last, inside) } by {
    combination_crosses_evenly(links, set, chosen, inside)
    if is_first_across(links, last, inside) {
      only_one(links.size, n => combination_has(set, chosen, n) and crosses(links, n, inside), last)
    }
  }
}

// Whether the test passes for an odd number of the links below `count`.
spec fn is_odd(count: Int, test: fn(Int) -> Bool) -> Bool {
  count > 0 and is_odd(count - 1, test) != test(count - 1)
}

proof fn only_one(count: Int, test: fn(Int) -> Bool, one: Int) {
  require every n in 0..count { test(n) == (n == one) }
  claim is_odd(count, test) == (0 <= one < count)

  if count > 0 { only_one(count - 1, test, one) }
}

proof fn odd_counts_add(count: Int, both: fn(Int) -> Bool, a: fn(Int) -> Bool, b: fn(Int) -> Bool) {
  require every n in 0..count { both(n) == (a(n) != b(n)) }
  claim is_odd(count, both) == (is_odd(count, a) != is_odd(count, b))

  if count > 0 { odd_counts_add(count - 1, both, a, b) }
}

proof fn combination_crosses_evenly(links: [Link], set: [Loop], chosen: Choice, inside: Inside) {
  require every found in set { is_loop_of(links, found) }
  claim not is_odd(links.size, n => combination_has(set, chosen, n) and crosses(links, n, inside))

  if set.size == 0 { return }

  earlier = set[..set.size - 1]
  legs = if chosen.has(earlier.size) { set[earlier.size].legs } else { [] }
  combination_crosses_evenly(links, earlier, chosen, inside)
  walk_crosses(links, legs, inside)
  odd_counts_add(
    links.size,
    n => combination_has(set, chosen, n) and crosses(links, n, inside),
    n => combination_has(earlier, chosen, n) and crosses(links, n, inside),
    n => uses_link(legs, n) and crosses(links, n, inside),
  )
}

spec fn uses_link(legs: [Leg], n: Int) -> Bool {
  any leg in legs { leg.link == n }
}

// A walk crosses a border an odd number of times just when it ends on the other side.
proof fn walk_crosses(links: [Link], legs: [Leg], inside: Inside) {
  require loops.is_chain(legs), loops.uses_no_link_twice(legs)
  require every leg in legs { loops.is_leg_of(links, leg) }
  claim is_odd(links.size, n => uses_link(legs, n) and crosses(links, n, inside))
    == (legs.size > 0 and inside.has(legs[0].from) != inside.has(legs[legs.size - 1].to))

  if legs.size == 0 { return }

  earlier = legs[..legs.size - 1]
  last = legs[earlier.size].link
  crossed = if crosses(links, last, inside) { Int(last) } else { -1 }
  walk_crosses(links, earlier, inside)
  only_one(links.size, n => n == crossed, crossed)
  odd_counts_add(
    links.size,
    n => uses_link(legs, n) and crosses(links, n, inside),
    n => uses_link(earlier, n) and crosses(links, n, inside),
    n => n == crossed,
  )
}
