// Works out from the failed loops which readings are worth repeating.
//
// Failed loops that share readings form a group. A reading *explains* its group if it lies on every
// loop there, and some correction to it alone would close all of its loops, passed ones included.
// If any readings explain a group, just those are repeated. Otherwise all the group's readings are.
import graph
import ./closures { Closure }
import ./loops { Leg }
import ./survey { Height }

// How much too high a reading's rise may be. It's empty if `low` is above `high`.
pub data ErrorRange { low: Height, high: Height }

spec fn ErrorRange.holds(self, error: Height) -> Bool { @low <= error <= @high }

pub data Suspect {
  reading: Size,
  failed_loops: List<Size>,  // the numbers of the failed loops that it lies on
  error: ErrorRange?,        // none if no one reading explains its group
}

// Every loop that uses the reading would close if `error` were taken off its rise.
spec fn would_close(closures: [Closure], reading: Int, error: Height) -> Bool {
  every closure in closures { closes(closure, closure.path.legs, reading, error) }
}

spec fn closes(closure: Closure, legs: [Leg], reading: Int, error: Height) -> Bool {
  every leg in legs {
    if leg.reading == reading {
      left =
        closure.path.misclosure.units - (if leg.is_forward { error.units } else { -error.units })
      -closure.allowance.units <= left <= closure.allowance.units
    }
  }
}

// Some loop fails, and none would if `error` were taken off this one reading.
spec fn is_only_blunder(closures: [Closure], reading: Int, error: Height) -> Bool {
  (any closure in closures { closure.is_failed() })
    and (every closure in closures {
      if closure.is_failed() { closure.path.has_reading(reading) }
    })
    and would_close(closures, reading, error)
}

spec fn is_named(found: [Suspect], reading: Int, error: Height) -> Bool {
  any suspect in found {
    suspect.reading == reading and suspect.error is some(range) and range.holds(error)
  }
}

// Those on the most failed loops come first.
pub fn suspects(closures: [Closure], reading_count: Size) -> List<Suspect> {
  // A lone blunder is always named, with a range that holds its error.
  claim every reading in 0..reading_count {
    every error: Height {
      if is_only_blunder(closures, reading, error) { is_named(result, reading, error) }
    }
  }

  // Nobody is sent to repeat a reading whose loops all close.
  claim every suspect in result {
    any closure in closures {
      closure.is_failed() and closure.path.has_reading(suspect.reading)
    }
  }

  failed = closures.filter(closure => closure.is_failed())
  crossings = loops_through(failed, reading_count)
  errors = error_ranges(closures, reading_count)
  groups = group_loops(failed.size, crossings)

  var is_explained = List.filled(groups.count, false)
  for reading, through in crossings {
    first = through.first() else continue
    group = groups.labels[first]
    if explains(groups.members(group), through, errors[reading]) { is_explained[group] = true }
  }

  var found = List<Suspect>()
  for reading, through in crossings {
    invariant every done in 0..reading {
      every error: Height {
        if is_only_blunder(closures, done, error) { is_named(found, done, error) }
      }
    }

    first = through.first() else continue
    group = groups.labels[first]
    failed_loops = through.map(at => failed[at].number)
    if explains(groups.members(group), through, errors[reading]) {
      found.push(Suspect { reading, failed_loops, error: errors[reading] })
    } else if not is_explained[group] {
      found.push(Suspect { reading, failed_loops, error: none })
    }
  }

  found.sorted_by(suspect => -suspect.failed_loops.size)
}

fn explains(group: [u32], through: [Size], error: ErrorRange) -> Bool {
  error.low <= error.high and group.all(member => through.has(member))
}

// For each reading, the positions of the loops that it lies on.
fn loops_through(closures: [Closure], reading_count: Size) -> List<List<Size>> {
  claim result.size == reading_count
  claim every reading in 0..reading_count {
    every n: Size {
      result[reading].has(n) == (n < closures.size and closures[n].path.has_reading(reading))
    }
  }

  var crossings = List.filled(reading_count, List<Size>())
  for at, closure in closures {
    for i, leg in closure.path.legs {
      invariant every reading in 0..reading_count {
        every n: Size {
          crossings[reading].has(n)
            == ((n < at and closures[n].path.has_reading(reading))
              or (n == at and any done in closure.path.legs[..i] { done.reading == reading }))
        }
      }

      crossings[leg.reading].push(at)
    }
  }

  crossings
}

// For each reading, the errors whose removal would close all of its loops.
fn error_ranges(closures: [Closure], reading_count: Size) -> List<ErrorRange> {
  claim result.size == reading_count
  claim every reading in 0..reading_count {
    every error: Height {
      result[reading].holds(error) == would_close(closures, reading, error)
    }
  }

  any_error = ErrorRange { low: Height.units(Int.min_value()), high: Height.units(Int.max_value()) }
  var ranges = List.filled(reading_count, any_error)
  for at, closure in closures {
    for i, leg in closure.path.legs {
      invariant every reading in 0..reading_count {
        every error: Height {
          ranges[reading].holds(error)
            == (would_close(closures[..at], reading, error)
              and closes(closure, closure.path.legs[..i], reading, error))
        }
      }

      whole = if leg.is_forward { closure.path.misclosure } else { -closure.path.misclosure }
      edit range = ranges[leg.reading]
      range.low = max(range.low, whole - closure.allowance)
      range.high = min(range.high, whole + closure.allowance)
    }
  }

  ranges
}

fn group_loops(loop_count: Size, crossings: [List<Size>]) -> graph.Components {
  claim result.labels.size == loop_count

  var links = List<(Int, Int)>()
  for through in crossings {
    for i in 1..through.size { links.push((through[0], through[i])) }
  }

  linked = graph.Graph.from_edges(loop_count, links) else panic("a survey is under 2^30 lines")
  linked.connected_components()
}
