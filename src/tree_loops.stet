// The old way to choose loops, from a spanning tree. tree_loops.c answers the port.
import ./loops { Route }
import ./survey { Survey }

pub data Ends { from: Size, to: Size }

pub port TreeLoops {
  // Gives a route for each reading that isn't in the tree. Every end is less than `mark_count`.
  from_tree(mark_count: Size, readings: [Ends]) readonly -> List<Route>
}

pub fn find(survey: Survey) -> List<Route> {
  ends = survey.readings.map(reading => Ends { from: reading.from, to: reading.to })
  TreeLoops.from_tree(survey.marks.size, ends)
}
