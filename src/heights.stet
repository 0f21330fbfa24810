// Each mark's height, and what it rests on.
//
// Rough heights are carried out from the benchmarks in exact arithmetic. Only the small corrections
// to them go through floating point, and perfect readings need none.
import ./adjustment { Misfit }
import ./comparison { Comparison }
import ./loops { is_perfect }
import ./survey { Height, Link, Survey }

pub table Basis  | label: Str {
  only_benchmark | "known, unchecked"
  known          | "known"
  no_benchmark   | "no benchmark"
  unchecked      | "unchecked"
  adjusted       | "adjusted"
}

pub data Level { height: Height?, basis: Basis }

// Whether readings lead from the mark to a benchmark, without using any whose link is in `avoid`.
// They do just if no border could be drawn between the mark and the datum without crossing one.
pub spec fn leads_to_benchmark(survey: Survey, avoid: [Size], mark: Size) -> Bool {
  opaque
  every inside: List<Bool> {
    if is_border(survey, avoid, inside) { inside.get(mark) == true }
  }
}

// The datum is inside, and only readings to avoid have one mark inside and one outside.
spec fn is_border(survey: Survey, avoid: [Size], inside: [Bool]) -> Bool {
  inside.get(survey.datum()) == true and every n, link in survey.links() {
    is_avoided(survey, avoid, n) or inside.get(link.from) == inside.get(link.to)
  }
}

spec fn is_avoided(survey: Survey, avoid: [Size], link: Size) -> Bool {
  survey.reading_of(link) is not none and avoid.has(link)
}

// Every reading and benchmark agrees with these heights.
pub spec fn are_true_heights(survey: Survey, heights: [Int]) -> Bool {
  heights.size == survey.datum() + 1
    and heights[survey.datum()] == 0
    and is_perfect(survey.links(), heights)
}

spec fn is_benchmark(survey: Survey, mark: Size) -> Bool {
  any benchmark in survey.benchmarks { benchmark.mark == mark }
}

// Gives a level for each mark, in order.
pub fn of(compared: Comparison) -> List<Level> {
  claim result.size == compared.survey.marks.size

  // Just the benchmarks are called known, and they keep their heights.
  claim every mark, level in result {
    (level.basis is :known | :only_benchmark) == is_benchmark(compared.survey, mark)
  }

  claim every mark, level in result {
    not is_benchmark(compared.survey, mark) or any benchmark in compared.survey.benchmarks {
      benchmark.mark == mark and level.height == benchmark.height
    }
  }

  // A benchmark is only called plain known if some loop could step to it.
  claim every at, benchmark in compared.survey.benchmarks {
    if compared.survey.benchmarks.all_distinct(other => other.mark) {
      (result[benchmark.mark].basis is :known)
        == loops.is_on_some_loop(compared.survey.links(), compared.survey.link_of_benchmark(at))
    }
  }

  // Any other mark has a height just if readings lead from it to a benchmark, and is called
  // adjusted just if checked readings do.
  claim every mark, level in result {
    if not is_benchmark(compared.survey, mark) {
      (level.height is not none) == leads_to_benchmark(compared.survey, [], mark)
        and (level.height is none) == (level.basis is :no_benchmark)
        and (level.basis is :adjusted)
          == (level.height is not none
            and leads_to_benchmark(compared.survey, compared.unchecked(), mark))
    }
  }

  // If the readings and benchmarks are perfect, every height that's given is exact.
  claim every heights: List<Int> {
    if are_true_heights(compared.survey, heights) {
      every mark, level in result {
        if level.height is some(height) { height.units == heights[mark] }
      }
    }
  }

  survey = compared.survey
  unchecked = compared.unchecked()
  by_checked = carry(survey, avoid: unchecked)
  adjusted = adjust(survey, carry(survey, avoid: []))
  var levels = List.filled_by(survey.marks.size, mark => Level {
    height: adjusted[mark],
    basis: if adjusted[mark] is none {
      :no_benchmark
    } else if by_checked[mark] is none {
      :unchecked
    } else {
      :adjusted
    },
  })

  // Any second benchmark in its part would put a benchmark's link on a loop.
  on_no_loop = Set.of(unchecked)
  for at, benchmark in survey.benchmarks {
    basis: Basis = if on_no_loop.has(survey.link_of_benchmark(at)) {
      :only_benchmark
    } else {
      :known
    }

    levels[benchmark.mark] = Level { height: benchmark.height, basis }
  }

  levels
}

spec fn are_exact(survey: Survey, found: [Height?]) -> Bool {
  found.size == survey.datum() + 1 and every heights: List<Int> {
    if are_true_heights(survey, heights) {
      every mark, given in found {
        if given is some(height) { height.units == heights[mark] }
      }
    }
  }
}

// Adds up the rises to each mark from the datum. It goes breadth first, so every benchmark gets its
// own height.
fn carry(survey: Survey, avoid: [Size]) -> List<Height?> {
  claim are_exact(survey, result)
  claim every mark, height in result {
    (height is not none) == leads_to_benchmark(survey, avoid, mark)
  }

  links = survey.links()
  touching = links_by_mark(survey, avoid)
  var found = List<Height?>.filled(survey.datum() + 1, none)
  found[survey.datum()] = 0
  var queue: List<Size> = [survey.datum()], next = 0
  while queue.get(next) is some(mark) {
    invariant are_exact(survey, found), found[survey.datum()] is not none
    invariant every at, given in found {
      given is none or (queue.has(at) and leads_to_benchmark(survey, avoid, at))
    }

    invariant every done in queue[..next] { are_followed(links, touching[done], found) }

    height = found[mark] else panic("a mark is queued once it has a height")
    for i, number in touching[mark] {
      invariant every at, given in found {
        given is none or (queue.has(at) and leads_to_benchmark(survey, avoid, at))
      }

      invariant queue.get(next) == mark, found[mark] == height
      invariant every done in queue[..next] { are_followed(links, touching[done], found) }
      invariant are_followed(links, touching[mark][..i], found)

      link = links[number]
      (other, rise) = if link.from == mark { (link.to, link.rise) } else { (link.from, -link.rise) }
      if found[other] is not none { continue }
      found[other] = height + rise
      queue.push(other)
    }

    next += 1
  }

  // So the marks with no height lie beyond a border.
  spec inside = found.map(given => given is not none)
  prove is_border(survey, avoid, inside)
  found
}

// Both marks of each of these links have a height.
spec fn are_followed(links: [Link], numbers: [Size], found: [Height?]) -> Bool {
  every number in numbers {
    links.get(number) is some(link) and found[link.from] is not none and found[link.to] is not none
  }
}

fn links_by_mark(survey: Survey, avoid: [Size]) -> List<List<Size>> {
  claim result.size == survey.datum() + 1
  claim every mark, numbers in result {
    every number in numbers {
      survey.links().get(number) is some(link)
        and (link.from == mark or link.to == mark)
        and not is_avoided(survey, avoid, number)
    }
  }

  claim every number, link in survey.links() {
    is_avoided(survey, avoid, number)
      or (result[link.from].has(number) and result[link.to].has(number))
  }

  avoided = Set.of(avoid)
  var touching = List.filled(survey.datum() + 1, List<Size>())
  for number, link in survey.links() {
    if avoided.has(number) and not survey.is_benchmark_link(number) { continue }
    touching[link.from].push(number)
    touching[link.to].push(number)
  }

  touching
}

fn adjust(survey: Survey, rough: [Height?]) -> List<Height?> {
  proved require are_exact(survey, rough)
  claim are_exact(survey, result)
  claim every mark, height in result { (height is none) == (rough[mark] is none) }

  // Benchmarks keep their heights, so the adjustment takes them all for the datum.
  var stand_in = List.filled_by(rough.size, mark => Size(mark))
  for benchmark in survey.benchmarks { stand_in[benchmark.mark] = survey.datum() }

  var misfits = List<Misfit>()
  for reading in survey.readings {
    invariant every heights: List<Int> {
      if are_true_heights(survey, heights) { misfits.all(misfit => misfit.off == 0) }
    }

    (some(from), some(to)) = (rough[reading.from], rough[reading.to]) else continue
    misfits.push(Misfit {
      from: stand_in[reading.from],
      to: stand_in[reading.to],
      off: reading.rise - (to - from),
      length: reading.length,
    })
  }

  corrections = adjustment.corrections(rough.size, held: survey.datum(), misfits: misfits)
  List.filled_by(rough.size, mark => rough[mark].map(height => height + corrections[mark]))
}
