// A loop of readings. Whatever proposes one, it only becomes a Loop by being walked here.
// A reading's number is its position in `Survey.links`, so it may stand for a benchmark's height.
import ./survey { Distance, Height, Link, Survey }

// A proposed loop: the mark to start from, and the readings to follow in turn.
pub data Route { start: Size, readings: List<Size> }

// A reading as a loop walks it, which may be against the direction that it was levelled in.
pub data Leg { reading: Size, is_forward: Bool, from: Size, to: Size }

pub type Loop {
  pub readonly legs: List<Leg>,
  pub readonly length: Distance,
  pub readonly misclosure: Height,  // the sum of the rises, which should be zero
}
  // Every loop closes on its starting mark, and uses no reading twice.
  claim @legs.size > 0 and @legs[@legs.size - 1].to == @legs[0].from
  claim is_chain(@legs), has_no_repeats(@legs)

pub spec fn has_no_repeats(legs: [Leg]) -> Bool {
  every i in 0..legs.size {
    every j in 0..i { legs[i].reading != legs[j].reading }
  }
}

// Each leg starts where the one before it ended.
pub spec fn is_chain(legs: [Leg]) -> Bool {
  every i in 1..legs.size { legs[i].from == legs[i - 1].to }
}

// The leg joins the same marks as its reading, in the direction that it says.
pub spec fn is_leg_of(readings: [Link], leg: Leg) -> Bool {
  reading = readings.get(leg.reading) else return false
  if leg.is_forward {
    leg.from == reading.from and leg.to == reading.to
  } else {
    leg.from == reading.to and leg.to == reading.from
  }
}

pub spec fn rise_along(readings: [Link], leg: Leg) -> Int {
  reading = readings.get(leg.reading) else return 0
  if leg.is_forward { reading.rise.units } else { -reading.rise.units }
}

spec fn length_along(readings: [Link], leg: Leg) -> Int {
  reading = readings.get(leg.reading) else return 0
  reading.length.units
}

// The loop is made of these readings, and its sums are theirs.
pub spec fn is_loop_of(readings: [Link], found: Loop) -> Bool {
  (every leg in found.legs { is_leg_of(readings, leg) })
    and found.length.units == found.legs.sum(leg => length_along(readings, leg))
    and found.misclosure.units == found.legs.sum(leg => rise_along(readings, leg))
}

// Returns none if the route is empty, breaks off, repeats a reading or doesn't come back.
pub fn Loop.walk(survey: Survey, route: Route) -> Loop? {
  claim if result is some(found) { is_loop_of(survey.links(), found) }

  var legs = List<Leg>(), used = Set<Size>(), at = route.start
  var length: Distance = 0, misclosure: Height = 0
  for number in route.readings {
    invariant legs.is_empty() or (legs[0].from == route.start and legs[legs.size - 1].to == at)
    invariant not legs.is_empty() or at == route.start
    invariant every leg in legs { used.has(leg.reading) and is_leg_of(survey.links(), leg) }
    invariant length.units == legs.sum(leg => length_along(survey.links(), leg))
    invariant misclosure.units == legs.sum(leg => rise_along(survey.links(), leg))

    reading = try survey.link(number)
    is_forward = reading.from == at
    if not is_forward and reading.to != at { return none }
    if not used.add(number) { return none }

    to = if is_forward { reading.to } else { reading.from }
    legs.push(Leg { reading: number, is_forward, from: at, to })
    length += reading.length
    misclosure += if is_forward { reading.rise } else { -reading.rise }
    at = to
  }

  if legs.is_empty() or at != route.start { return none }
  Loop { legs, length, misclosure }
}

// If the loop steps between benchmarks, this is its route from whichever comes first in their file,
// round to the step.
pub fn Loop.route_ending_with_step(self, survey: Survey) -> Route? {
  readings = @readings()
  first = try readings.filter(number => survey.is_benchmark_link(number)).min()
  at = readings.find(first) else panic("it's one of them")
  leg = @legs[at]
  if leg.is_forward {
    Route { start: leg.to, readings: readings[at + 1..] + readings[..at + 1] }
  } else {
    Route { start: leg.from, readings: (readings[at..] + readings[..at]).reversed() }
  }
}

pub fn Loop.readings(self) -> List<Size> { @legs.map(leg => leg.reading) }

pub spec fn Loop.has_reading(self, reading: Int) -> Bool {
  any leg in @legs { leg.reading == reading }
}

pub spec fn any_has(set: [Loop], reading: Int) -> Bool {
  any found in set { found.has_reading(reading) }
}

pub spec fn is_on_some_loop(readings: [Link], reading: Int) -> Bool {
  any found: Loop { is_loop_of(readings, found) and found.has_reading(reading) }
}

// The readings that are on at least one of these loops.
pub fn readings_on(set: [Loop]) -> Set<Size> {
  claim every reading: Size { result.has(reading) == any_has(set, reading) }

  var readings = Set<Size>()
  for at, found in set {
    for i, leg in found.legs {
      invariant every n: Size {
        readings.has(n)
          == (any_has(set[..at], n) or any done in found.legs[..i] { done.reading == n })
      }

      readings.add(leg.reading)
    }
  }

  readings
}

// Each reading is exactly the difference between its marks' heights.
pub spec fn is_perfect(readings: [Link], heights: [Int]) -> Bool {
  every reading in readings {
    reading.from < heights.size
      and reading.to < heights.size
      and reading.rise.units == heights[reading.to] - heights[reading.from]
  }
}

// Perfect readings add up to zero around every loop, so a slip of sign can't raise a false alarm.
pub proof fn perfect_readings_add_to_zero(readings: [Link], heights: [Int], found: Loop) {
  require is_perfect(readings, heights), is_loop_of(readings, found)
  claim found.misclosure == 0

  rises_add_to_the_climb(readings, heights, found.legs)
}

proof fn rises_add_to_the_climb(readings: [Link], heights: [Int], legs: [Leg]) {
  require is_perfect(readings, heights), legs.size > 0, is_chain(legs)
  require every leg in legs { is_leg_of(readings, leg) }
  claim legs.sum(leg => rise_along(readings, leg))
    == heights[legs[legs.size - 1].to] - heights[legs[0].from]

  if legs.size > 1 {
    rises_add_to_the_climb(readings, heights, legs[..legs.size - 1])
  }
}
