// The old and new loops of one survey. Neither search is proved, so both answers are checked here.
import ./combinations { Choice, are_independent, makes_every_loop }
import ./elimination
import ./loops { Loop, Route, is_loop_of }
import ./short_loops
import ./spanning
import ./survey { Distance, Survey }
import ./tree_loops

pub type Comparison {
  pub readonly survey: Survey,
  pub readonly tree: List<Loop>,
  pub readonly short: List<Loop>,
}
  // Both sets are made of this survey's links.
  claim every found in @tree { is_loop_of(@survey.links(), found) }
  claim every found in @short { is_loop_of(@survey.links(), found) }
  // No loop can be made from the others in its set.
  claim are_independent(@tree), are_independent(@short)
  // Every loop in the survey can be made from either set.
  claim makes_every_loop(@survey.links(), @tree), makes_every_loop(@survey.links(), @short)
  // They have the same number of loops, and the new total length is never greater.
  claim @short.size == @tree.size
  claim @short.sum(found => found.length.units) <= @tree.sum(found => found.length.units)

pub table Fault   | message: LogLine {
  not_a_loop      | "one of them isn't a loop"
  wrong_count     | "there are too many or too few"
  not_independent | "one can be made from the others"
}

// Fails if the C module's answer is wrong. If the new loops are, that's a bug here.
pub fn Comparison.of(take survey: Survey) -> Comparison {
  claim if succeeds { result.survey == old survey }

  tree = full_set(survey, tree_loops.find(survey))
  short = full_set(survey, short_loops.find(survey)) catch fault {
    panic("the short loops are wrong: {fault.message}")
  }

  if total_length(short) > total_length(tree) { panic("the short loops are longer in all") }
  Comparison { survey, tree, short }
}

// The routes as loops, shortest first, if every other loop can be made from them in just one way.
fn full_set(survey: Survey, routes: [Route]) -> List<Loop> {
  claim if succeeds { result.size == spanning.closing_links(survey).size }
  claim if succeeds {
    are_independent(result) and makes_every_loop(survey.links(), result)
  }

  claim if succeeds {
    every found in result { is_loop_of(survey.links(), found) }
  }

  var walked = List<Loop>()
  for route in routes {
    var found = Loop.walk(survey, route) else fail Fault.not_a_loop
    if found.route_ending_with_step(survey) is some(turned) {
      found = Loop.walk(survey, turned) else panic("a loop closes from any of its marks")
    }

    walked.push(found)
  }

  walked.sort_by(found => (found.length, found.links().min() else 0))

  closing = spanning.closing_links(survey)
  if walked.size != closing.size { fail Fault.wrong_count }
  if not elimination.is_independent(walked) { fail Fault.not_independent }
  proof spanning.enough_make_every_loop(survey.links(), closing, walked)
  walked
}

pub fn total_length(set: [Loop]) -> Distance {
  claim result.units == set.sum(found => found.length.units)

  set.sum(found => found.length)
}

// The links that no loop checks, in order.
pub fn Comparison.unchecked(self) -> List<Size> {
  claim every link in 0..@survey.links().size {
    result.has(link) == not loops.any_has(@short, link)
  }

  // That's on no loop that could be walked at all, and not just on none that was chosen.
  claim every link in 0..@survey.links().size {
    result.has(link) == not loops.is_on_some_loop(@survey.links(), link)
  }

  claim every at, link in result {
    link < @survey.links().size and (at == 0 or result[at - 1] < link)
  }

  prove every link in 0..@survey.links().size {
    loops.any_has(@short, link) == loops.is_on_some_loop(@survey.links(), link)
  } by {
    prove every chosen: Choice {
      if combinations.combination_has(@short, chosen, link) { loops.any_has(@short, link) }
    } by {
      combinations.comes_from_a_loop(@short, chosen, link)
    }
  }

  checked = loops.links_on(@short)
  var unchecked = List<Size>()
  for link in 0..@survey.links().size {
    invariant every n: Size { unchecked.has(n) == (n < link and not checked.has(n)) }

    if not checked.has(link) { unchecked.push(link) }
  }

  unchecked
}
