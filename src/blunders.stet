// Works out from the failed loops which links to suspect: the readings that are worth repeating,
// and the benchmarks that are worth checking.
//
// Failed loops that share links form a group. A link *explains* its group if it lies on every
// loop there, and some correction to it alone would close all of its loops, passed ones included.
// If any links explain a group, just those are suspects. Otherwise all the group's links are.
part proofs/blunders

import ./closures { Closure }
import ./groups
import ./loops { Leg }
import ./survey { Height, Link }

// How much too high a link's rise may be. It's empty if `low` is above `high`.
pub data ErrorRange { low: Height, high: Height }

spec fn ErrorRange.holds(self, error: Height) -> Bool { @low <= error <= @high }

pub spec fn ErrorRange.leaves_out_zero(self) -> Bool { 0 < @low <= @high or @low <= @high < 0 }

pub type Suspect {
  pub readonly link: Size,
  pub readonly failed_loops: List<Size>,  // the numbers of the failed loops that it lies on
  pub readonly error: ErrorRange?,        // none if no one link explains its group
}
  // A range says which way the link is out.
  claim if @error is some(range) { range.leaves_out_zero() }

// Every loop that uses the link would close if `error` were taken off its rise.
spec fn would_close(closures: [Closure], link: Int, error: Height) -> Bool {
  every closure in closures { closes(closure, closure.path.legs, link, error) }
}

spec fn closes(closure: Closure, legs: [Leg], link: Int, error: Height) -> Bool {
  every leg in legs {
    if leg.link == link {
      left =
        closure.path.misclosure.units - (if leg.is_forward { error.units } else { -error.units })
      -closure.allowance.units <= left <= closure.allowance.units
    }
  }
}

spec fn fails_on(closure: Closure, link: Int) -> Bool {
  closure.is_failed() and closure.path.has_link(link)
}

spec fn is_on_failed_loop(closures: [Closure], link: Int) -> Bool {
  opaque
  any closure in closures { fails_on(closure, link) }
}

spec fn share_failed_loop(closures: [Closure], a: Int, b: Int) -> Bool {
  any closure in closures { fails_on(closure, a) and fails_on(closure, b) }
}

// Whichever failed loop shares a link with one of this link's is one of them too.
spec fn covers_its_group(closures: [Closure], link: Int) -> Bool {
  opaque
  every other: Size {
    if share_failed_loop(closures, link, other) {
      every closure in closures {
        if fails_on(closure, other) { fails_on(closure, link) }
      }
    }
  }
}

spec fn explains(closures: [Closure], link: Int) -> Bool {
  opaque
  is_on_failed_loop(closures, link)
    and covers_its_group(closures, link)
    and any error: Height { would_close(closures, link, error) }
}

spec fn is_explained(closures: [Closure], link: Int) -> Bool {
  opaque
  any other: Size {
    explains(closures, other) and share_failed_loop(closures, link, other)
  }
}

spec fn is_suspect(closures: [Closure], link: Int) -> Bool {
  explains(closures, link)
    or (is_on_failed_loop(closures, link) and not is_explained(closures, link))
}

// There's a range just if the link explains its group, and it holds just the errors that do so.
spec fn is_exact_range(closures: [Closure], link: Int, errors: ErrorRange?) -> Bool {
  range = errors else return not explains(closures, link)
  explains(closures, link)
    and every error: Height { range.holds(error) == would_close(closures, link, error) }
}

spec fn has_its_failed_loops(closures: [Closure], suspect: Suspect) -> Bool {
  opaque
  every number: Size {
    suspect.failed_loops.has(number)
      == any closure in closures { closure.number == number and fails_on(closure, suspect.link) }
  }
}

spec fn is_described(closures: [Closure], suspect: Suspect) -> Bool {
  is_exact_range(closures, suspect.link, suspect.error) and has_its_failed_loops(closures, suspect)
}

spec fn is_listed(found: [Suspect], link: Int) -> Bool {
  any suspect in found { suspect.link == link }
}

// Just the suspects are named, once each, and each with its exact range and its failed loops.
pub spec fn are_the_suspects(closures: [Closure], found: [Suspect]) -> Bool {
  (every link: Size { is_listed(found, link) == is_suspect(closures, link) })
    and found.all_distinct(suspect => suspect.link)
    and every suspect in found { is_described(closures, suspect) }
}

// The lemmas at the end of this file say what follows for a surveyor.
pub fn suspects(closures: [Closure], link_count: Size) -> List<Suspect> {
  claim are_the_suspects(closures, result)

  // Those on the most failed loops come first.
  claim every at in 1..result.size {
    result[at - 1].failed_loops.size >= result[at].failed_loops.size
  }

  suspects_in_order(closures, link_count).sorted_by(suspect => -suspect.failed_loops.size)
}

fn suspects_in_order(closures: [Closure], link_count: Size) -> List<Suspect> {
  claim are_the_suspects(closures, result)

  failed = closures.filter(closure => closure.is_failed())
  crossings = loops_through(failed, link_count)
  errors = explaining_errors(closures, failed, crossings)
  has_explanation =
    failed.map(closure => closure.path.legs.any(leg => errors[leg.link] is not none))

  var found = List<Suspect>()
  for link, through in crossings {
    invariant every n: Size {
      is_listed(found, n) == (n < link and is_suspect(closures, n))
    }

    proof crossings_show_failures(closures, failed, crossings, link)
    first = through.first() else continue
    proof any_failed_loop_tells(closures, failed[first], link)
    if errors[link] is none and has_explanation[first] { continue }

    failed_loops = through.map(at => failed[at].number)
    proof exact_range_leaves_out_zero(closures, link, errors[link])
    suspect = Suspect { link, failed_loops, error: errors[link] }
    proof numbers_are_its_failed_loops(closures, failed, crossings, suspect)
    found.push(suspect)
  }

  found
}

// For each link, the errors by which it explains its group, if it does.
fn explaining_errors(
  closures: [Closure],
  failed: [Closure],
  crossings: [List<Size>],
) -> List<ErrorRange?> {
  proved require are_the_failed(closures, failed), are_crossings(failed, crossings)
  claim result.size == crossings.size
  claim every link, error in result { is_exact_range(closures, link, error) }

  ranges = error_ranges(closures, crossings.size)
  is_covering = groups.covering_links(failed.size, crossings)
  var errors = List<ErrorRange?>()
  for link, range in ranges {
    invariant errors.size == link

    proof crossings_show_failures(closures, failed, crossings, link)
    proof standing_apart_is_covering(closures, failed, crossings, link)
    prove range.holds(range.low) == (range.low <= range.high)
    errors.push(if is_covering[link] and range.low <= range.high { range } else { none })
  }

  errors
}

// For each link, the positions of the loops that it lies on.
fn loops_through(closures: [Closure], link_count: Size) -> List<List<Size>> {
  claim result.size == link_count
  claim every closure in closures {
    every leg in closure.path.legs { leg.link < link_count }
  }

  claim every link in 0..link_count {
    every n: Size {
      result[link].has(n) == (n < closures.size and closures[n].path.has_link(link))
    }
  }

  var crossings = List.filled(link_count, List<Size>())
  for at, closure in closures {
    for i, leg in closure.path.legs {
      invariant every link in 0..link_count {
        every n: Size {
          crossings[link].has(n)
            == ((n < at and closures[n].path.has_link(link))
              or (n == at and any done in closure.path.legs[..i] { done.link == link }))
        }
      }

      crossings[leg.link].push(at)
    }
  }

  crossings
}

// For each link, the errors whose removal would close all of its loops.
fn error_ranges(closures: [Closure], link_count: Size) -> List<ErrorRange> {
  claim result.size == link_count
  claim every link in 0..link_count {
    every error: Height {
      result[link].holds(error) == would_close(closures, link, error)
    }
  }

  any_error = ErrorRange { low: Height.units(Int.min_value()), high: Height.units(Int.max_value()) }
  var ranges = List.filled(link_count, any_error)
  for at, closure in closures {
    for i, leg in closure.path.legs {
      invariant every link in 0..link_count {
        every error: Height {
          ranges[link].holds(error)
            == (would_close(closures[..at], link, error)
              and closes(closure, closure.path.legs[..i], link, error))
        }
      }

      whole = if leg.is_forward { closure.path.misclosure } else { -closure.path.misclosure }
      edit range = ranges[leg.link]
      range.low = max(range.low, whole - closure.allowance)
      range.high = min(range.high, whole + closure.allowance)
    }
  }

  ranges
}

// `closes` takes an error off in the right direction. It agrees with lowering the link's rise by
// that much, and adding up the loop again.
pub proof fn closing_is_lowering_the_rise(
  links: [Link],
  corrected: [Link],
  closure: Closure,
  link: Size,
  error: Height,
) {
  require loops.is_loop_of(links, closure.path), closure.path.has_link(link)
  require corrected.size == links.size
  require every n, was in links {
    corrected[n].rise.units == was.rise.units - (if n == link { error.units } else { 0 })
  }

  claim closes(closure, closure.path.legs, link, error)
    == (closure.path.legs.sum(leg => loops.rise_along(corrected, leg)).abs()
      <= closure.allowance.units)

  legs = closure.path.legs
  if legs.find_where(leg => leg.link == link) is some(at) {
    sum_differs_at(
      legs,
      at,
      leg => loops.rise_along(links, leg),
      leg => loops.rise_along(corrected, leg),
    )
  }
}

// No link is a suspect if all its loops close.
pub proof fn each_suspect_is_on_a_failed_loop(closures: [Closure], found: [Suspect]) {
  require are_the_suspects(closures, found)
  claim every suspect in found {
    any closure in closures { closure.is_failed() and closure.path.has_link(suspect.link) }
  }
}

// No failed loop is passed over, however many links are bad.
pub proof fn no_failed_loop_is_passed_over(closures: [Closure], found: [Suspect]) {
  require are_the_suspects(closures, found)
  claim every closure in closures {
    not closure.is_failed() or any suspect in found { closure.path.has_link(suspect.link) }
  } by {
    if closure.is_failed() {
      first = closure.path.legs[0].link
      any_failed_loop_tells(closures, closure, first)
    }
  }
}

// Some loop fails, and none would if `error` were taken off this one link.
spec fn is_only_blunder(closures: [Closure], link: Int, error: Height) -> Bool {
  (any closure in closures { closure.is_failed() })
    and (every closure in closures {
      if closure.is_failed() { closure.path.has_link(link) }
    })
    and would_close(closures, link, error)
}

spec fn is_named(found: [Suspect], link: Int, error: Height) -> Bool {
  any suspect in found {
    suspect.link == link and suspect.error is some(range) and range.holds(error)
  }
}

// A lone blunder is always named, with a range that holds its error.
pub proof fn lone_blunder_is_named(
  closures: [Closure],
  found: [Suspect],
  link: Size,
  error: Height,
) {
  require are_the_suspects(closures, found), is_only_blunder(closures, link, error)
  claim is_named(found, link, error)

  // It's on every failed loop, so it explains the only group.
  prove explains(closures, link)
}

// No failed loop through one of the links shares a link with a failed loop through the other.
spec fn are_far_apart(closures: [Closure], a: Int, b: Int) -> Bool {
  every between: Size {
    not (share_failed_loop(closures, a, between) and share_failed_loop(closures, b, between))
  }
}

// Each failed loop has one of these links. They're all far apart, and correcting any one would
// close its own loops.
spec fn are_scattered_blunders(closures: [Closure], blunders: [(Size, Height)]) -> Bool {
  (every closure in closures {
    not closure.is_failed() or any blunder in blunders { fails_on(closure, blunder.0) }
  })
    and (every blunder in blunders {
      is_on_failed_loop(closures, blunder.0) and would_close(closures, blunder.0, blunder.1)
    })
    and every a in blunders {
      every b in blunders { a.0 == b.0 or are_far_apart(closures, a.0, b.0) }
    }
}

spec fn have_same_failed_loops(closures: [Closure], a: Int, b: Int) -> Bool {
  every closure in closures { fails_on(closure, a) == fails_on(closure, b) }
}

// Each blunder is named, with a range that holds its error. So is no other link, unless it's on
// just the same failed loops as one of them.
spec fn are_cornered(closures: [Closure], blunders: [(Size, Height)], found: [Suspect]) -> Bool {
  (every blunder in blunders { is_named(found, blunder.0, blunder.1) }) and every suspect in found {
    suspect.error is not none
      and any blunder in blunders { have_same_failed_loops(closures, suspect.link, blunder.0) }
  }
}

// Blunders that lie far apart are each cornered, however many there are.
pub proof fn scattered_blunders_are_cornered(closures: [Closure], found: [Suspect]) {
  require are_the_suspects(closures, found)
  claim every blunders: List<(Size, Height)> {
    if are_scattered_blunders(closures, blunders) { are_cornered(closures, blunders, found) }
  } by {
    if are_scattered_blunders(closures, blunders) {
      prove every blunder in blunders { explains(closures, blunder.0) } by {
        scattered_blunder_explains(closures, blunders, blunder)
      }

      prove every suspect in found {
        explains(closures, suspect.link)
          and any blunder in blunders { have_same_failed_loops(closures, suspect.link, blunder.0) }
      } by {
        only_its_twins_are_named(closures, blunders, suspect.link)
      }
    }
  }
}
