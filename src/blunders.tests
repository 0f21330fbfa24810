import ./comparison { Comparison }
import ./samples { Sketch }
import ./survey { Rise, Survey }

// These surveys have no benchmarks, so a reading's position is its link's number.

// Adds each error to its reading's rise, and judges the short loops at 12 mm.
fn suspects_after(take survey: Survey, errors: [(Int, Height)]) -> List<Suspect> {
  for (reading, error) in errors { survey.readings[reading].rise += error }
  compared = Comparison.of(survey)
  suspects(closures.judge(compared.short, 12), compared.survey.links().size)
}

fn links(found: [Suspect]) -> List<Size> { found.map(suspect => suspect.link) }

// The reading from mark `from` to mark `to` in `grid()`, where a square is allowed 2.4 mm.
fn between(from: Str, to: Str) -> Size {
  site = grid()
  site.readings.find_where(each => site.marks[each.from] == from and site.marks[each.to] == to)
    else panic("those marks are neighbors")
}

fn grid() -> Survey { samples.grid(7) }

test "nothing is repeated if every loop closes" {
  expect suspects_after(grid(), [(between("2/2", "3/2"), 0.0024)]).is_empty()
}

test "two failed squares corner the reading between them, and tell its error" {
  bad = between("2/2", "3/2")
  [suspect] = suspects_after(grid(), [(bad, -0.01)]) else panic("expected one suspect")
  expect suspect.link == bad and suspect.failed_loops.size == 2
  expect suspect.error == ErrorRange { low: -0.0124, high: -0.0076 }
}

test "a corner's two readings can't be told apart" {
  corner = [between("0/0", "1/0"), between("0/0", "0/1")]
  expect links(suspects_after(grid(), [(corner[0], 0.01)])) == corner
}

test "blunders that are far apart are each cornered" {
  bad = [between("1/1", "2/1"), between("4/4", "4/5")]
  expect links(suspects_after(grid(), [(bad[0], 0.01), (bad[1], 0.3)])) == bad
}

test "two blunders on one square have all three failed squares repeated, themselves first" {
  bad = [between("2/2", "3/2"), between("2/3", "3/3")]
  found = suspects_after(grid(), [(bad[0], 0.01), (bad[1], 0.05)])
  expect found.size == 10 and found.all(suspect => suspect.error is none)
  expect links(found[..2]) == bad
}

test "a longer loop that passes doesn't clear a reading whose error it's too long to see" {
  survey = samples.read_files("from,to,rise,length\nA,B,0,10\nA,B,0,30\nA,B,0,4000")
  expect links(suspects_after(survey, [(0, 0.01)])) == [0, 1]
}

test "one blunder of a metre is always found, unless it's unchecked" (sketch: Sketch, pick: u8) {
  if sketch.is_empty() { return }
  bad = Int(pick) % sketch.size
  found = suspects_after(samples.survey_of(sketch), [(bad, 1)])

  // No set of loops can tell apart two readings that lie on just the same ones.
  on_a_loop = samples.closed_sets(sketch).filter(bits => samples.has_bit(bits, bad))
  twins = List
    .filled_by(sketch.size, n => n)
    .filter(
      reading => not on_a_loop.is_empty() and on_a_loop.all(bits => samples.has_bit(bits, reading))
    )
  expect links(found) == twins
  expect found.all(
    suspect => suspect.link != bad or (suspect.error is some(range) and range.low < 1 < range.high)
  )
}

test "however many readings are bad, each failed loop has one to repeat" (
  sketch: Sketch,
  errors_in_mm: List<i8>,
) {
  var survey = samples.survey_of(sketch)
  for reading, error in errors_in_mm.first_items(sketch.size) {
    survey.readings[reading].rise += Height.units(100 * Int(error))
  }

  compared = Comparison.of(survey)
  judged = closures.judge(compared.short, 12)
  found = links(suspects(judged, sketch.size))
  for closure in judged {
    if closure.is_failed() { expect closure.path.links().any(link => found.has(link)) }
  }
}
