// The old and new loops of one survey. Neither search is proved, so both answers are checked here.
import graph
import ./combinations { are_independent }
import ./elimination
import ./loops { Loop, Route, is_loop_of }
import ./short_loops
import ./survey { Distance, Survey }
import ./tree_loops

pub type Comparison {
  pub readonly survey: Survey,
  pub readonly tree: List<Loop>,
  pub readonly short: List<Loop>,
}
  // Both sets are made of this survey's readings.
  claim every found in @tree { is_loop_of(@survey.readings, found) }
  claim every found in @short { is_loop_of(@survey.readings, found) }
  // No loop can be made from the others in its set.
  claim are_independent(@tree), are_independent(@short)
  // They have the same number of loops, and the new total length is never greater.
  claim @short.size == @tree.size
  claim @short.sum(found => found.length.units) <= @tree.sum(found => found.length.units)

pub table Fault   | message: LogLine {
  not_a_loop      | "one of them isn't a loop"
  wrong_count     | "there are too many or too few"
  not_independent | "one can be made from the others"
}

// Fails if the C module's answer is wrong. If the new loops are, that's a bug here.
pub fn Comparison.of(take survey: Survey) -> Comparison {
  claim if succeeds { result.survey == old survey }

  tree = full_set(survey, tree_loops.find(survey))
  short = full_set(survey, short_loops.find(survey)) catch fault {
    panic("the short loops are wrong: {fault.message}")
  }

  if total_length(short) > total_length(tree) { panic("the short loops are longer in all") }
  Comparison { survey, tree, short }
}

// The routes as loops, shortest first, if every other loop can be made from them in just one way.
fn full_set(survey: Survey, routes: [Route]) -> List<Loop> {
  claim if succeeds { result.size == independent_loop_count(survey) }
  claim if succeeds { are_independent(result) }
  claim if succeeds {
    every found in result { is_loop_of(survey.readings, found) }
  }

  var walked = List<Loop>()
  for route in routes {
    walked.push(Loop.walk(survey, route) else fail Fault.not_a_loop)
  }

  walked.sort_by(found => (found.length, found.readings().min() else 0))

  if walked.size != independent_loop_count(survey) { fail Fault.wrong_count }
  if elimination.last_readings(walked) is none { fail Fault.not_independent }
  walked
}

// Each reading either joins two parts of the survey, or adds one independent loop.
fn independent_loop_count(survey: Survey) -> Int {
  var parts = graph.UnionFind.new(), count = 0
  for reading in survey.readings {
    if not parts.union(reading.from, reading.to) { count += 1 }
  }

  count
}

pub fn total_length(set: [Loop]) -> Distance {
  claim result.units == set.sum(found => found.length.units)

  set.sum(found => found.length)
}

// The readings that no loop checks, in order.
pub fn Comparison.unchecked(self) -> List<Size> {
  claim every reading in 0..@survey.readings.size {
    result.has(reading) == not loops.any_has(@short, reading)
  }

  checked = loops.readings_on(@short)
  var unchecked = List<Size>()
  for reading in 0..@survey.readings.size {
    invariant every n: Size { unchecked.has(n) == (n < reading and not checked.has(n)) }

    if not checked.has(reading) { unchecked.push(reading) }
  }

  unchecked
}
