import random
import ./horton
import ./samples { Line, Sketch }
import ./sites

fn lengths(survey: Survey) -> List<Int> {
  samples.walk_all(survey, find(survey)).map(found => found.length.to_int(:down)).sorted()
}

fn expect_shortest_full_set(sketch: [Line]) {
  survey = samples.survey_of(sketch)
  expect samples.combinations(find(survey).map(samples.bits_of)) == samples.closed_sets(sketch)
  expect lengths(survey).sum() == samples.least_total(sketch)
}

test "short loops make every other loop, and no such set is shorter" (sketch: Sketch) {
  expect_shortest_full_set(sketch)
}

test "short loops are a shortest full set when every mark is joined to several others" {
  var rng = random.new(each(0..60)), sketch = List<Line>()
  while sketch.size < 14 {
    line = Line { from: rng.below(7), to: rng.below(7), metres: 1 + rng.below(9) }
    if line.from != line.to { sketch.push(line) }
  }

  expect_shortest_full_set(sketch)
}

test "Horton's method agrees with trying every set of readings" (sketch: Sketch) {
  total = horton.shortest_lengths(samples.survey_of(sketch)).sum()
  expect total.units == 1000 * samples.least_total(sketch)
}

test "on a site of ordinary size, the loops are as short as by Horton's method" (seed: u64) {
  set_time_limit(120s)
  var rng = random.new(seed)
  mark_count = 20 + rng.below(101)
  survey = sites.survey_of(sites.draw(edit rng, mark_count))

  routes = find(survey)
  expect horton.are_independent(routes.map(route => route.links))
  expect samples.walk_all(survey, routes).map(found => found.length).sorted()
    == horton.shortest_lengths(survey)
}

test "a grid's short loops are its squares, though every length is tied" {
  expect lengths(samples.grid(12)) == List.filled(121, 40)
}

test "distance decides, and not the number of readings" {
  survey = samples.read_files("""
    from,to,rise,length
    A,B,0,500
    A,B,0,400
    A,C,0,10
    C,D,0,10
    D,B,0,10
    """)
  expect lengths(survey) == [430, 530]
}

test "the longest readings allowed don't overflow" {
  survey = samples.read_files("""
    from,to,rise,length
    A,B,100000,1000000
    A,B,-100000,1000000
    B,A,100000,1000000
    """)
  expect lengths(survey) == [2_000_000, 2_000_000]
}
