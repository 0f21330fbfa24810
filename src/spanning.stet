// Counts the independent loops that a survey has, and proves that so many can make every other
// loop.
part proofs/spanning

import ./combinations {
  Choice, are_independent, combination_has, ends_at, is_some_of, makes_every_loop, only,
  some_ends_at, toggled,
}
import ./loops { Leg, Loop, is_loop_of }
import ./parts { Parts }
import ./survey { Link, Survey }

// A border around some of the marks.
type Inside = SpecSet<Int>

spec fn crosses(links: [Link], n: Int, inside: Inside) -> Bool {
  links.get(n) is some(link) and inside.has(link.from) != inside.has(link.to)
}

spec fn is_first_across(links: [Link], n: Int, inside: Inside) -> Bool {
  crosses(links, n, inside) and every earlier in 0..n { not crosses(links, earlier, inside) }
}

// The earlier links give no way from one of this link's marks to the other.
pub spec fn joins_two_parts(links: [Link], n: Int) -> Bool {
  opaque
  any inside: Inside { is_first_across(links, n, inside) }
}

// Each link in turn either joins two parts of the survey, or closes one more independent loop.
pub fn closing_links(survey: Survey) -> List<Size> {
  claim every n in 0..survey.links().size { result.has(n) or joins_two_parts(survey.links(), n) }

  links = survey.links()
  var joined = Parts(survey.datum() + 1), closing = List<Size>()
  for at, link in links {
    invariant every done in links[..at] { joined.labels[done.from] == joined.labels[done.to] }

    spec inside = marks_labelled(joined.labels, joined.labels[link.from])
    if joined.join(link.from, link.to) {
      prove is_first_across(links, at, inside)
    } else {
      closing.push(at)
    }
  }

  closing
}

// A combination of loops can only end at a closing link. So if there are as many independent
// loops as those, their combinations end at each one, and can cancel any loop from the last link
// down.
pub proof fn enough_make_every_loop(links: [Link], closing: [Size], set: [Loop]) {
  require every found in set { is_loop_of(links, found) }
  require every n in 0..links.size { closing.has(n) or joins_two_parts(links, n) }
  require set.size == closing.size, are_independent(set)

  claim makes_every_loop(links, set)

  each_adds_an_end(links, closing, set, set.size)

  // There are as many ends as closing links, so none of those is missed.
  prove every last in closing { some_ends_at(set, last) }
  prove every other: Loop { can_make_from(links, set, other, 0) } by {
    cancels_down_to(links, set, other, 0)
  }
}
