import random
import ./samples { Sketch }
import ./sites

fn levels(known: Str, rows: Str) -> List<(Height?, Basis)> {
  of(Comparison.of(samples.tied(known, rows))).map(level => (level.height, level.basis))
}

test "a loop at the end of a spur is shared out, but its heights are unchecked" {
  expect levels("BM,10", "BM,A,1,50\nA,B,1.002,50\nB,A,-1,50")
    == [(10, :only_benchmark), (11, :unchecked), (12.001, :unchecked)]
}

test "a benchmark is the only one in its part, whatever the other parts have" {
  expect levels("P,1\nQ,2.001\nR,3", "P,Q,1,50\nR,A,1,50\nB,C,1,50\nC,B,-1,50") == [
    (1, :known),
    (2.001, :known),
    (3, :only_benchmark),
    (4, :unchecked),
    (none, :no_benchmark),
    (none, :no_benchmark),
  ]
}

test "perfect readings and benchmarks fail no loop, and give exact heights" (
  sketch: Sketch,
  seed: u64,
) {
  var rng = random.new(seed), survey = samples.survey_of(sketch)
  truth = survey.marks.map(name => {
    number = name[1..].to_int() else panic("a sketch's marks are numbered")
    Height.units(100_000 * number * number - 1_234_567)
  })

  survey.benchmarks = sites.choose_benchmarks(edit rng, survey.marks.size)
  for edit benchmark in survey.benchmarks { benchmark.height = truth[benchmark.mark] }

  compared = Comparison.of(survey)
  expect (compared.short + compared.tree).all(found => found.misclosure == 0)
  for mark, level in of(compared) {
    expect level.height == if level.basis is :no_benchmark { none } else { truth[mark] }
  }
}

test "a blunder that no loop can see moves no height that's known or adjusted" (seed: u64) {
  var rng = random.new(seed)
  mark_count = rng.below(30)
  var rows = sites.draw(edit rng, mark_count)
  sites.spoil(edit rng, edit rows)
  var survey = sites.survey_of(rows)
  survey.benchmarks = sites.choose_benchmarks(edit rng, survey.marks.size)
  compared = Comparison.of(survey)
  before = of(compared)

  for link in compared.unchecked() {
    unchecked = survey.reading_of(link) else continue
    for edit reading in survey.readings {
      if reading.line == unchecked.line { reading.rise += 1000 }
    }
  }

  for mark, level in of(Comparison.of(survey)) {
    expect level.basis is :unchecked or level == before[mark]
  }
}
