// The old way to choose loops, from a spanning tree. tree_loops.c answers the port.
import ./loops { Route }
import ./survey { Survey }

pub data Ends { from: Size, to: Size }

pub port TreeLoops {
  // Gives a route for each link that isn't in the tree. Every mark is less than `mark_count`.
  from_tree(mark_count: Size, first_root: Size, links: [Ends]) readonly -> List<Route>
}

// A tree that grows from the datum reaches all the benchmarks at once, in their file's order.
pub fn find(survey: Survey) -> List<Route> {
  ends = survey.links().map(link => Ends { from: link.from, to: link.to })
  TreeLoops.from_tree(survey.datum() + 1, first_root: survey.datum(), links: ends)
}
