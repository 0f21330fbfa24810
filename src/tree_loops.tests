// These tests call the real C code, in its sandbox.
import ./samples { Sketch }

test "each reading outside the tree makes a loop through the tree" {
  ladder = samples.read_files("""
    from,to,rise,length
    A,D,0,10
    A,B,0,10
    D,E,0,10
    B,E,0,10
    B,C,0,10
    E,F,0,10
    C,F,0,10
    """)
  expect find(ladder)
    == [Route { start: 2, links: [3, 2, 0, 1] }, Route { start: 4, links: [6, 5, 2, 0, 1, 4] }]
}

test "the tree grows from all the benchmarks at once, in their file's order" {
  rows = "BM1,A,0,10\nA,B,0,10\nB,C,0,10\nC,BM2,0,10"

  // Whichever is first reaches B, so the reading on B's other side is left to close the loop.
  (known, closing) = each(("BM1,0\nBM2,0", 2), ("BM2,0\nBM1,0", 1))
  expect find(samples.tied(known, rows)).map(route => route.links[0]) == [closing]
}

test "a survey with no readings has no loops" { expect find(samples.survey_of([])).is_empty() }

test "tree loops close, and make every other loop in exactly one way" (sketch: Sketch) {
  survey = samples.survey_of(sketch)
  routes = find(survey)
  expect samples.walk_all(survey, routes).all(found => found.misclosure == 0)
  expect samples.combinations(routes.map(samples.bits_of)) == samples.closed_sets(sketch)
}
