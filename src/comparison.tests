import ./samples { Sketch }
import ./tree_loops { TreeLoops }

// Two triangles, and the bridge C-D between them.
fn dumbbell() -> Survey {
  Survey.read("""
    from,to,rise,length
    A,B,0,10
    B,C,0,10
    C,A,0,10
    C,D,0,10
    D,E,0,20
    E,F,0,20
    F,D,0,20
    """)
}

test "a bridge is unchecked, though both its marks are on loops" {
  expect Comparison.of(dumbbell()).unchecked() == [3]
}

test "a grid's short loops are far shorter than its tree's" {
  compared = Comparison.of(samples.grid(6))
  expect compared.tree.size == 25 and compared.short.size == 25
  expect total_length(compared.tree) == 2000 and total_length(compared.short) == 1000
}

test "just the readings on no loop at all are unchecked" (sketch: Sketch) {
  closed_sets = samples.closed_sets(sketch)
  on_no_loop = List
    .filled_by(sketch.size, n => n)
    .filter(reading => not closed_sets.any(bits => samples.has_bit(bits, reading)))
  expect Comparison.of(samples.survey_of(sketch)).unchecked() == on_no_loop
}

test "a wrong answer from C is refused" {
  triangle = Route { start: 0, readings: [0, 1, 2] }
  TreeLoops.from_tree.answer_next([triangle, Route { start: 3, readings: [4, 5] }])
  expect Comparison.of(dumbbell()) fails :not_a_loop

  TreeLoops.from_tree.answer_next([triangle])
  expect Comparison.of(dumbbell()) fails :wrong_count

  TreeLoops.from_tree.answer_next([triangle, Route { start: 1, readings: [0, 2, 1] }])
  expect Comparison.of(dumbbell()) fails :not_independent
}

test "a loop that's the sum of two others isn't independent" {
  survey = Survey.read("from,to,rise,length\nA,B,0,10\nA,B,0,11\nA,B,0,12\nA,B,0,13")
  first = Route { start: 0, readings: [0, 1] }
  second = Route { start: 0, readings: [1, 2] }
  expect full_set(survey, [
    first,
    second,
    Route { start: 0, readings: [0, 2] },
  ]) fails :not_independent
  expect full_set(survey, [first, second, Route { start: 0, readings: [0, 3] }]).size == 3
}
