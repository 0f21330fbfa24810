// Works out from the failed loops which readings are worth repeating.
//
// Failed loops that share readings form a group. A reading *explains* its group if it lies on every
// loop there, and some correction to it alone would close all of its loops, passed ones included.
// If any readings explain a group, just those are repeated. Otherwise all the group's readings are.
import graph
import ./closures { Closure }
import ./loops { Leg }
import ./survey { Height }

// How much too high a reading's rise may be. It's empty if `low` is above `high`.
pub data ErrorRange { low: Height, high: Height }

pub data Suspect {
  reading: Size,
  failed_loops: List<Size>,  // the numbers of the failed loops that it lies on
  error: ErrorRange?,        // none if no one reading explains its group
}

// Those on the most failed loops come first.
pub fn suspects(closures: [Closure], reading_count: Size) -> List<Suspect> {
  failed = closures.filter(closure => closure.is_failed())
  crossings = loops_through(failed, reading_count)
  errors = error_ranges(closures, reading_count)
  groups = group_loops(failed.size, crossings)

  var is_explained = List.filled(groups.count, false)
  for reading, through in crossings {
    first = through.first() else continue
    group = groups.labels[first]
    if explains(groups.members(group), through, errors[reading]) { is_explained[group] = true }
  }

  var found = List<Suspect>()
  for reading, through in crossings {
    first = through.first() else continue
    group = groups.labels[first]
    failed_loops = through.map(at => failed[at].number)
    if explains(groups.members(group), through, errors[reading]) {
      found.push(Suspect { reading, failed_loops, error: errors[reading] })
    } else if not is_explained[group] {
      found.push(Suspect { reading, failed_loops, error: none })
    }
  }

  found.sorted_by(suspect => -suspect.failed_loops.size)
}

fn explains(group: [u32], through: [Size], error: ErrorRange) -> Bool {
  error.low <= error.high and group.all(member => through.has(member))
}

// For each reading, the positions of the loops that it lies on.
fn loops_through(closures: [Closure], reading_count: Size) -> List<List<Size>> {
  var crossings = List.filled(reading_count, List<Size>())
  for at, closure in closures {
    for leg in closure.path.legs { crossings[leg.reading].push(at) }
  }

  crossings
}

// For each reading, the errors whose removal would close all of its loops.
fn error_ranges(closures: [Closure], reading_count: Size) -> List<ErrorRange> {
  any_error = ErrorRange { low: Height.units(Int.min_value()), high: Height.units(Int.max_value()) }
  var ranges = List.filled(reading_count, any_error)
  for closure in closures {
    for leg in closure.path.legs {
      whole = if leg.is_forward { closure.path.misclosure } else { -closure.path.misclosure }
      edit range = ranges[leg.reading]
      range.low = max(range.low, whole - closure.allowance)
      range.high = min(range.high, whole + closure.allowance)
    }
  }

  ranges
}

fn group_loops(loop_count: Size, crossings: [List<Size>]) -> graph.Components {
  var links = List<(Int, Int)>()
  for through in crossings {
    for i in 1..through.size { links.push((through[0], through[i])) }
  }

  linked = graph.Graph.from_edges(loop_count, links) else panic("a survey is under 2^30 lines")
  linked.connected_components()
}
