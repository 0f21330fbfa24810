import random
import ./horton
import ./samples { Sketch }
import ./sites
import ./tree_loops { TreeLoops }

// Two triangles, and the bridge C-D between them.
fn dumbbell() -> Survey {
  samples.read_files("""
    from,to,rise,length
    A,B,0,10
    B,C,0,10
    C,A,0,10
    C,D,0,10
    D,E,0,20
    E,F,0,20
    F,D,0,20
    """)
}

test "a bridge is unchecked, though both its marks are on loops" {
  expect Comparison.of(dumbbell()).unchecked() == [3]
}

test "a grid's short loops are far shorter than its tree's" {
  compared = Comparison.of(samples.grid(6))
  expect compared.tree.size == 25 and compared.short.size == 25
  expect total_length(compared.tree) == 2000 and total_length(compared.short) == 1000
}

test "just the readings on no loop at all are unchecked" (sketch: Sketch) {
  closed_sets = samples.closed_sets(sketch)
  on_no_loop = List
    .filled_by(sketch.size, n => n)
    .filter(reading => not closed_sets.any(bits => samples.has_bit(bits, reading)))
  expect Comparison.of(samples.survey_of(sketch)).unchecked() == on_no_loop
}

test "a wrong answer from C is refused" {
  triangle = Route { start: 0, links: [0, 1, 2] }
  TreeLoops.from_tree.answer_next([triangle, Route { start: 3, links: [4, 5] }])
  expect Comparison.of(dumbbell()) fails :not_a_loop

  TreeLoops.from_tree.answer_next([triangle])
  expect Comparison.of(dumbbell()) fails :wrong_count

  TreeLoops.from_tree.answer_next([triangle, Route { start: 1, links: [0, 2, 1] }])
  expect Comparison.of(dumbbell()) fails :not_independent
}

test "a loop that's the sum of two others isn't independent" {
  survey = samples.read_files("from,to,rise,length\nA,B,0,10\nA,B,0,11\nA,B,0,12\nA,B,0,13")
  first = Route { start: 0, links: [0, 1] }
  second = Route { start: 0, links: [1, 2] }
  expect full_set(survey, [first, second, Route { start: 0, links: [0, 2] }]) fails :not_independent
  expect full_set(survey, [first, second, Route { start: 0, links: [0, 3] }]).size == 3
}

// A line BM1-A-BM2-B-BM3, with a spur, and a part that's joined to none of it.
fn tied_line(known: Str) -> Comparison {
  rows = "BM1,A,0,10\nA,BM2,0,10\nB,BM2,0,20\nB,BM3,0,20\nB,TANK,0,5\nBM4,GATE,0,5"
  Comparison.of(samples.tied(known, rows))
}

test "each benchmark after the first in a part adds a loop, and its readings are checked" {
  expect tied_line("BM1,0\nBM4,0").short.is_empty()

  compared = tied_line("BM1,0\nBM2,0\nBM3,0\nBM4,0")
  expect compared.short.map(found => found.length) == [20, 40]
  expect compared.unchecked() == [4, 5, 9]  // the spur, the other part, and its only benchmark
}

test "a route starts at the benchmark that's first in their file, and ends with the step" {
  compared = tied_line("BM3,7\nBM1,1\nBM2,3")
  for set in [compared.short, compared.tree] {
    expect set.map(found => (found.links(), found.misclosure))
      == [([0, 1, 8, 7], -2), ([3, 2, 8, 6], 4)]
  }
}

test "with benchmarks, the short set is as short as by Horton's method" (seed: u64) {
  set_time_limit(120s)
  var rng = random.new(seed)
  mark_count = rng.below(61)
  var survey = sites.survey_of(sites.draw(edit rng, mark_count))
  survey.benchmarks = sites.choose_benchmarks(edit rng, survey.marks.size)

  expect Comparison.of(survey).short.map(found => found.length) == horton.shortest_lengths(survey)
}

test "with benchmarks, the short set is as short as Horton's where loops often tie" (
  sketch: Sketch,
  seed: u64,
) {
  var rng = random.new(seed), survey = samples.survey_of(sketch)
  survey.benchmarks = sites.choose_benchmarks(edit rng, survey.marks.size)

  expect Comparison.of(survey).short.map(found => found.length) == horton.shortest_lengths(survey)
}
