// A loop of links, each a reading or a benchmark's height. Whatever proposes one, it only becomes a
// Loop by being walked here.
import ./survey { Distance, Height, Link, Survey }

// A proposed loop: the mark to start from, and the links to follow in turn.
pub data Route { start: Size, links: List<Size> }

// A link as a loop walks it, which may be against its own direction.
pub data Leg { link: Size, is_forward: Bool, from: Size, to: Size }

pub type Loop {
  pub readonly legs: List<Leg>,
  pub readonly length: Distance,
  pub readonly misclosure: Height,  // the sum of the rises, which should be zero
}
  // Every loop closes on its starting mark, and uses no link twice.
  claim @legs.size > 0 and @legs[@legs.size - 1].to == @legs[0].from
  claim is_chain(@legs), uses_no_link_twice(@legs)

pub spec fn uses_no_link_twice(legs: [Leg]) -> Bool {
  every i in 0..legs.size {
    every j in 0..i { legs[i].link != legs[j].link }
  }
}

// Each leg starts where the one before it ended.
pub spec fn is_chain(legs: [Leg]) -> Bool {
  every i in 1..legs.size { legs[i].from == legs[i - 1].to }
}

// The leg joins the same marks as its link, in the direction that it says.
pub spec fn is_leg_of(links: [Link], leg: Leg) -> Bool {
  link = links.get(leg.link) else return false
  if leg.is_forward {
    leg.from == link.from and leg.to == link.to
  } else {
    leg.from == link.to and leg.to == link.from
  }
}

pub spec fn rise_along(links: [Link], leg: Leg) -> Int {
  link = links.get(leg.link) else return 0
  if leg.is_forward { link.rise.units } else { -link.rise.units }
}

spec fn length_along(links: [Link], leg: Leg) -> Int {
  link = links.get(leg.link) else return 0
  link.length.units
}

// The loop is made of these links, and its sums are theirs.
pub spec fn is_loop_of(links: [Link], found: Loop) -> Bool {
  (every leg in found.legs { is_leg_of(links, leg) })
    and found.length.units == found.legs.sum(leg => length_along(links, leg))
    and found.misclosure.units == found.legs.sum(leg => rise_along(links, leg))
}

// Returns none if the route is empty, breaks off, repeats a link or doesn't come back.
pub fn Loop.walk(survey: Survey, route: Route) -> Loop? {
  claim if result is some(found) { is_loop_of(survey.links(), found) }

  var legs = List<Leg>(), used = Set<Size>(), at = route.start
  var length: Distance = 0, misclosure: Height = 0
  for number in route.links {
    invariant legs.is_empty() or (legs[0].from == route.start and legs[legs.size - 1].to == at)
    invariant not legs.is_empty() or at == route.start
    invariant every leg in legs { used.has(leg.link) and is_leg_of(survey.links(), leg) }
    invariant length.units == legs.sum(leg => length_along(survey.links(), leg))
    invariant misclosure.units == legs.sum(leg => rise_along(survey.links(), leg))

    link = try survey.link(number)
    is_forward = link.from == at
    if not is_forward and link.to != at { return none }
    if not used.add(number) { return none }

    to = if is_forward { link.to } else { link.from }
    legs.push(Leg { link: number, is_forward, from: at, to })
    length += link.length
    misclosure += if is_forward { link.rise } else { -link.rise }
    at = to
  }

  if legs.is_empty() or at != route.start { return none }
  Loop { legs, length, misclosure }
}

// If the loop steps between benchmarks, this is its route from whichever comes first in their file,
// round to the step.
pub fn Loop.route_ending_with_step(self, survey: Survey) -> Route? {
  links = @links()
  first = try links.filter(number => survey.is_benchmark_link(number)).min()
  at = links.find(first) else panic("it's one of them")
  leg = @legs[at]
  if leg.is_forward {
    Route { start: leg.to, links: links[at + 1..] + links[..at + 1] }
  } else {
    Route { start: leg.from, links: (links[at..] + links[..at]).reversed() }
  }
}

pub fn Loop.links(self) -> List<Size> { @legs.map(leg => leg.link) }

pub spec fn Loop.has_link(self, link: Int) -> Bool {
  any leg in @legs { leg.link == link }
}

pub spec fn any_has(set: [Loop], link: Int) -> Bool {
  any found in set { found.has_link(link) }
}

pub spec fn is_on_some_loop(links: [Link], link: Int) -> Bool {
  any found: Loop { is_loop_of(links, found) and found.has_link(link) }
}

// The links that are on at least one of these loops.
pub fn links_on(set: [Loop]) -> Set<Size> {
  claim every link: Size { result.has(link) == any_has(set, link) }

  var links = Set<Size>()
  for at, found in set {
    for i, leg in found.legs {
      invariant every n: Size {
        links.has(n) == (any_has(set[..at], n) or any done in found.legs[..i] { done.link == n })
      }

      links.add(leg.link)
    }
  }

  links
}

// Each link is exactly the difference between its marks' heights.
pub spec fn is_perfect(links: [Link], heights: [Int]) -> Bool {
  every link in links {
    link.from < heights.size
      and link.to < heights.size
      and link.rise.units == heights[link.to] - heights[link.from]
  }
}

// Perfect links add up to zero around every loop, so a slip of sign can't raise a false alarm.
pub proof fn perfect_links_add_to_zero(links: [Link], heights: [Int], found: Loop) {
  require is_perfect(links, heights), is_loop_of(links, found)
  claim found.misclosure == 0

  rises_add_to_the_climb(links, heights, found.legs)
}

proof fn rises_add_to_the_climb(links: [Link], heights: [Int], legs: [Leg]) {
  require is_perfect(links, heights), legs.size > 0, is_chain(legs)
  require every leg in legs { is_leg_of(links, leg) }
  claim legs.sum(leg => rise_along(links, leg))
    == heights[legs[legs.size - 1].to] - heights[legs[0].from]

  if legs.size > 1 {
    rises_add_to_the_climb(links, heights, legs[..legs.size - 1])
  }
}
