// Works out from the failed loops which readings are worth repeating.
//
// Failed loops that share readings form a group. A reading *explains* its group if it lies on every
// loop there, and some correction to it alone would close all of its loops, passed ones included.
// If any readings explain a group, just those are repeated. Otherwise all the group's readings are.
part proofs/blunders

import ./closures { Closure }
import ./groups
import ./loops { Leg }
import ./survey { Height, Link }

// How much too high a reading's rise may be. It's empty if `low` is above `high`.
pub data ErrorRange { low: Height, high: Height }

spec fn ErrorRange.holds(self, error: Height) -> Bool { @low <= error <= @high }

pub data Suspect {
  reading: Size,
  failed_loops: List<Size>,  // the numbers of the failed loops that it lies on
  error: ErrorRange?,        // none if no one reading explains its group
}

// Every loop that uses the reading would close if `error` were taken off its rise.
spec fn would_close(closures: [Closure], reading: Int, error: Height) -> Bool {
  every closure in closures { closes(closure, closure.path.legs, reading, error) }
}

spec fn closes(closure: Closure, legs: [Leg], reading: Int, error: Height) -> Bool {
  every leg in legs {
    if leg.link == reading {
      left =
        closure.path.misclosure.units - (if leg.is_forward { error.units } else { -error.units })
      -closure.allowance.units <= left <= closure.allowance.units
    }
  }
}

// Some loop fails, and none would if `error` were taken off this one reading.
spec fn is_only_blunder(closures: [Closure], reading: Int, error: Height) -> Bool {
  (any closure in closures { closure.is_failed() })
    and (every closure in closures {
      if closure.is_failed() { closure.path.has_link(reading) }
    })
    and would_close(closures, reading, error)
}

spec fn is_named(found: [Suspect], reading: Int, error: Height) -> Bool {
  any suspect in found {
    suspect.reading == reading and suspect.error is some(range) and range.holds(error)
  }
}

spec fn fails_on(closure: Closure, reading: Int) -> Bool {
  closure.is_failed() and closure.path.has_link(reading)
}

spec fn is_on_failed_loop(closures: [Closure], reading: Int) -> Bool {
  opaque
  any closure in closures { fails_on(closure, reading) }
}

spec fn share_failed_loop(closures: [Closure], a: Int, b: Int) -> Bool {
  any closure in closures { fails_on(closure, a) and fails_on(closure, b) }
}

// Whichever failed loop shares a reading with one of this reading's is one of them too.
spec fn covers_its_group(closures: [Closure], reading: Int) -> Bool {
  opaque
  every other: Size {
    if share_failed_loop(closures, reading, other) {
      every closure in closures {
        if fails_on(closure, other) { fails_on(closure, reading) }
      }
    }
  }
}

spec fn explains(closures: [Closure], reading: Int) -> Bool {
  opaque
  is_on_failed_loop(closures, reading)
    and covers_its_group(closures, reading)
    and any error: Height { would_close(closures, reading, error) }
}

spec fn is_explained(closures: [Closure], reading: Int) -> Bool {
  opaque
  any other: Size {
    explains(closures, other) and share_failed_loop(closures, reading, other)
  }
}

spec fn is_worth_repeating(closures: [Closure], reading: Int) -> Bool {
  explains(closures, reading)
    or (is_on_failed_loop(closures, reading) and not is_explained(closures, reading))
}

// There's a range just if the reading explains its group, and it holds just the errors that do so.
spec fn is_exact_range(closures: [Closure], reading: Int, errors: ErrorRange?) -> Bool {
  range = errors else return not explains(closures, reading)
  explains(closures, reading)
    and every error: Height { range.holds(error) == would_close(closures, reading, error) }
}

spec fn has_its_failed_loops(closures: [Closure], suspect: Suspect) -> Bool {
  opaque
  every number: Size {
    suspect.failed_loops.has(number) == any closure in closures {
      closure.number == number and fails_on(closure, suspect.reading)
    }
  }
}

spec fn is_described(closures: [Closure], suspect: Suspect) -> Bool {
  is_exact_range(closures, suspect.reading, suspect.error)
    and has_its_failed_loops(closures, suspect)
}

spec fn is_listed(found: [Suspect], reading: Int) -> Bool {
  any suspect in found { suspect.reading == reading }
}

// No failed loop through one of the readings shares a reading with a failed loop through the other.
spec fn are_far_apart(closures: [Closure], a: Int, b: Int) -> Bool {
  every between: Size {
    not (share_failed_loop(closures, a, between) and share_failed_loop(closures, b, between))
  }
}

// Each failed loop has one of these readings. They're all far apart, and correcting any one would
// close its own loops.
spec fn are_scattered_blunders(closures: [Closure], blunders: [(Size, Height)]) -> Bool {
  (every closure in closures {
    not closure.is_failed() or any blunder in blunders { fails_on(closure, blunder.0) }
  })
    and (every blunder in blunders {
      is_on_failed_loop(closures, blunder.0) and would_close(closures, blunder.0, blunder.1)
    })
    and every a in blunders {
      every b in blunders { a.0 == b.0 or are_far_apart(closures, a.0, b.0) }
    }
}

spec fn have_same_failed_loops(closures: [Closure], a: Int, b: Int) -> Bool {
  every closure in closures { fails_on(closure, a) == fails_on(closure, b) }
}

// Each blunder is named, with a range that holds its error. So is no other reading, unless it's on
// just the same failed loops as one of them.
spec fn are_cornered(closures: [Closure], blunders: [(Size, Height)], found: [Suspect]) -> Bool {
  (every blunder in blunders { is_named(found, blunder.0, blunder.1) }) and every suspect in found {
    suspect.error is not none
      and any blunder in blunders { have_same_failed_loops(closures, suspect.reading, blunder.0) }
  }
}

// Those on the most failed loops come first.
pub fn suspects(closures: [Closure], reading_count: Size) -> List<Suspect> {
  // A lone blunder is always named, with a range that holds its error.
  claim every reading in 0..reading_count {
    every error: Height {
      if is_only_blunder(closures, reading, error) { is_named(result, reading, error) }
    }
  }

  // Nobody is sent to repeat a reading whose loops all close.
  claim every suspect in result {
    any closure in closures {
      closure.is_failed() and closure.path.has_link(suspect.reading)
    }
  }

  // Blunders that lie far apart are each cornered, however many there are.
  claim every blunders: List<(Size, Height)> {
    if are_scattered_blunders(closures, blunders) { are_cornered(closures, blunders, result) }
  }

  // No failed loop is passed over, however many readings are bad.
  claim every closure in closures {
    not closure.is_failed() or any suspect in result { closure.path.has_link(suspect.reading) }
  }

  // A range says which way the reading is out.
  claim every suspect in result {
    if suspect.error is some(range) { 0 < range.low <= range.high or range.low <= range.high < 0 }
  }

  // Just the readings that are worth repeating are named, once each.
  claim every reading: Size {
    is_listed(result, reading) == is_worth_repeating(closures, reading)
  }

  claim result.all_distinct(suspect => suspect.reading)
  claim every suspect in result { is_described(closures, suspect) }

  claim every at in 1..result.size {
    result[at - 1].failed_loops.size >= result[at].failed_loops.size
  }

  // A lone blunder is on every failed loop, so it explains the only group.
  prove every reading in 0..reading_count {
    every error: Height {
      not is_only_blunder(closures, reading, error) or explains(closures, reading)
    }
  }

  found =
    suspects_in_order(closures, reading_count).sorted_by(suspect => -suspect.failed_loops.size)
  proof scattered_blunders_are_cornered(closures, found)
  proof no_failed_loop_is_passed_over(closures, found)
  proof ranges_leave_out_zero(closures, found)
  found
}

fn suspects_in_order(closures: [Closure], reading_count: Size) -> List<Suspect> {
  claim every reading: Size {
    is_listed(result, reading) == is_worth_repeating(closures, reading)
  }

  claim result.all_distinct(suspect => suspect.reading)
  claim every suspect in result { is_described(closures, suspect) }

  failed = closures.filter(closure => closure.is_failed())
  crossings = loops_through(failed, reading_count)
  errors = explaining_errors(closures, failed, crossings)
  has_explanation =
    failed.map(closure => closure.path.legs.any(leg => errors[leg.link] is not none))

  var found = List<Suspect>()
  for reading, through in crossings {
    invariant every n: Size {
      is_listed(found, n) == (n < reading and is_worth_repeating(closures, n))
    }

    proof crossings_show_failures(closures, failed, crossings, reading)
    first = through.first() else continue
    proof any_failed_loop_tells(closures, failed[first], reading)
    if errors[reading] is none and has_explanation[first] { continue }

    failed_loops = through.map(at => failed[at].number)
    suspect = Suspect { reading, failed_loops, error: errors[reading] }
    proof numbers_are_its_failed_loops(closures, failed, crossings, suspect)
    found.push(suspect)
  }

  found
}

// For each reading, the errors by which it explains its group, if it does.
fn explaining_errors(
  closures: [Closure],
  failed: [Closure],
  crossings: [List<Size>],
) -> List<ErrorRange?> {
  proved require are_the_failed(closures, failed), are_crossings(failed, crossings)
  claim result.size == crossings.size
  claim every reading, error in result { is_exact_range(closures, reading, error) }

  ranges = error_ranges(closures, crossings.size)
  is_covering = groups.covering_readings(failed.size, crossings)
  var errors = List<ErrorRange?>()
  for reading, range in ranges {
    invariant errors.size == reading

    proof crossings_show_failures(closures, failed, crossings, reading)
    proof standing_apart_is_covering(closures, failed, crossings, reading)
    prove range.holds(range.low) == (range.low <= range.high)
    errors.push(if is_covering[reading] and range.low <= range.high { range } else { none })
  }

  errors
}

// For each reading, the positions of the loops that it lies on.
fn loops_through(closures: [Closure], reading_count: Size) -> List<List<Size>> {
  claim result.size == reading_count
  claim every closure in closures {
    every leg in closure.path.legs { leg.link < reading_count }
  }

  claim every reading in 0..reading_count {
    every n: Size {
      result[reading].has(n) == (n < closures.size and closures[n].path.has_link(reading))
    }
  }

  var crossings = List.filled(reading_count, List<Size>())
  for at, closure in closures {
    for i, leg in closure.path.legs {
      invariant every reading in 0..reading_count {
        every n: Size {
          crossings[reading].has(n)
            == ((n < at and closures[n].path.has_link(reading))
              or (n == at and any done in closure.path.legs[..i] { done.link == reading }))
        }
      }

      crossings[leg.link].push(at)
    }
  }

  crossings
}

// For each reading, the errors whose removal would close all of its loops.
fn error_ranges(closures: [Closure], reading_count: Size) -> List<ErrorRange> {
  claim result.size == reading_count
  claim every reading in 0..reading_count {
    every error: Height {
      result[reading].holds(error) == would_close(closures, reading, error)
    }
  }

  any_error = ErrorRange { low: Height.units(Int.min_value()), high: Height.units(Int.max_value()) }
  var ranges = List.filled(reading_count, any_error)
  for at, closure in closures {
    for i, leg in closure.path.legs {
      invariant every reading in 0..reading_count {
        every error: Height {
          ranges[reading].holds(error)
            == (would_close(closures[..at], reading, error)
              and closes(closure, closure.path.legs[..i], reading, error))
        }
      }

      whole = if leg.is_forward { closure.path.misclosure } else { -closure.path.misclosure }
      edit range = ranges[leg.link]
      range.low = max(range.low, whole - closure.allowance)
      range.high = min(range.high, whole + closure.allowance)
    }
  }

  ranges
}

// `closes` takes an error off in the right direction. It agrees with lowering the reading's rise by
// that much, and adding up the loop again.
pub proof fn closing_is_lowering_the_rise(
  readings: [Link],
  corrected: [Link],
  closure: Closure,
  reading: Size,
  error: Height,
) {
  require loops.is_loop_of(readings, closure.path), closure.path.has_link(reading)
  require corrected.size == readings.size
  require every n, was in readings {
    corrected[n].rise.units == was.rise.units - (if n == reading { error.units } else { 0 })
  }

  claim closes(closure, closure.path.legs, reading, error)
    == (closure.path.legs.sum(leg => loops.rise_along(corrected, leg)).abs()
      <= closure.allowance.units)

  legs = closure.path.legs
  if legs.find_where(leg => leg.link == reading) is some(at) {
    sum_differs_at(
      legs,
      at,
      leg => loops.rise_along(readings, leg),
      leg => loops.rise_along(corrected, leg),
    )
  }
}
