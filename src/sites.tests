// Drawn sites of ordinary size, with their blunders, pasted rows and benchmarks.
import random
import ./survey { Benchmark, Distance, Height, Length, Reading, Rise, Survey }

// A row of a survey's file.
pub data Row { from: Text, to: Text, rise: Rise, length: Length }

data Mark { name: Text, x: Int, y: Int, height: Height }  // x and y are in millimetres

// Marks scattered over a square kilometre, each levelled to a few near ones by a winding path.
// There are some long ties, repeated lines, spurs and separate parts. Every reading is perfect.
pub fn draw(edit rng: random.Rng, mark_count: Size) -> List<Row> {
  // Some surveyors pace their distances, and then many loops tie for length.
  step = if rng.below(4) == 0 { 50_000 } else { 1 }

  var marks = List<Mark>(), rows = List<Row>()
  for n in 0..mark_count {
    mark = Mark {
      name: "M{n}",
      x: rng.below(1_000_000),
      y: rng.below(1_000_000),
      height: Height.units(rng.below(5_000_000)),
    }

    marks.push(mark)

    nearest = marks.sorted_by(other => distance(mark, other))
    for _ in 0..rng.below(5) {
      rank = if rng.below(12) == 0 { rng.below(n + 1) } else { min(1 + rng.below(5), n) }
      other = nearest[rank]
      walked = 1 + distance(mark, other) * (100 + rng.below(80)) / 100
      (from, to) = if rng.below(2) == 0 { (mark, other) } else { (other, mark) }
      rows.push(Row {
        from: from.name,
        to: to.name,
        rise: to.height - from.height,
        length: Distance.units(walked.round_up(step)),
      })
    }
  }

  rng.shuffle(edit rows)
  rows
}

fn distance(a: Mark, b: Mark) -> Int { ((a.x - b.x).pow(2) + (a.y - b.y).pow(2)).isqrt() }

// Adds small honest errors to most sites, and up to four blunders of any size from 1 mm to 2 m.
pub fn spoil(edit rng: random.Rng, edit rows: [Row]) {
  if rows.is_empty() { return }
  noise = 100 * rng.below(4)
  for edit row in rows { row.rise += Height.units(rng.between(-noise, noise)) }

  for _ in 0..rng.below(5) {
    size = 100 << rng.below(12)
    at = rng.below(rows.size)
    rows[at].rise += Height.units(rng.between(-size, size))
  }
}

// Enters a few rows again, anywhere. Some are changed a little, and so aren't copies.
pub fn paste(edit rng: random.Rng, edit rows: List<Row>) {
  if rows.is_empty() { return }
  for _ in 0..rng.below(6) {
    row = pick(edit rng, rows)
    pasted = match rng.below(12) {
      0 => Row { ..row, from: row.to, to: row.from, rise: -row.rise }
      1 => Row { ..row, from: row.to, to: row.from }
      2 => Row { ..row, from: pick(edit rng, rows).from }
      3 => Row { ..row, to: pick(edit rng, rows).to }
      4 => Row { ..row, rise: row.rise + 0.00001 }
      5 => Row { ..row, length: row.length + 0.001 }
      else => row
    }

    rows.insert(rng.below(rows.size + 1), pasted)
  }
}

// The lines of the rows that are just like an earlier one.
pub fn copied_lines(rows: Map<Int, Row>) -> List<Int> {
  rows.keys().filter(line => first_like(rows, line) != line)
}

// The line of the first row that's just like this line's.
pub fn first_like(rows: Map<Int, Row>, line: Int) -> Int {
  rows.keys().first_where(other => rows[other] == rows[line]) else panic("a row is like itself")
}

pub fn without_copies(rows: Map<Int, Row>) -> Map<Int, Row> {
  Map.of_pairs(
    rows.keys().filter(line => first_like(rows, line) == line).map(line => (line, rows[line]))
  )
}

// Usually a few of the readings' lines, but sometimes most. Some come twice.
pub fn choose_lines(edit rng: random.Rng, rows: Map<Int, Row>) -> List<Int> {
  lines = without_copies(rows).keys()
  if lines.is_empty() { return [] }
  most = if rng.below(4) == 0 { 2 * lines.size } else { 4 }
  var chosen = List<Int>()
  for _ in 0..=rng.below(most) { chosen.push(pick(edit rng, lines)) }
  chosen
}

pub fn pick<T: Copy>(edit rng: random.Rng, choices: [T]) -> T { choices[rng.below(choices.size)] }

// Each row is a reading, even if it's just like another.
pub fn survey_of(rows: [Row]) -> Survey {
  var marks = List<Text>(), readings = List<Reading>()
  for at, row in rows {
    marks.push_unique(row.from)
    marks.push_unique(row.to)
    (some(from), some(to)) =
      (marks.find(row.from), marks.find(row.to)) else panic("both were added")
    readings.push(Reading { line: at + 2, from, to, rise: row.rise, length: row.length })
  }

  Survey { marks, readings, copies: [] }
}

// Usually a few of the marks, but sometimes most or all, in any order. Every height is zero.
pub fn choose_benchmarks(edit rng: random.Rng, mark_count: Size) -> List<Benchmark> {
  var marks = List.filled_by(mark_count, mark => Size(mark))
  rng.shuffle(edit marks)
  most = if rng.below(4) == 0 { mark_count } else { min(mark_count, 5) }
  List.filled_by(rng.below(most + 1), at => Benchmark { line: at + 2, mark: marks[at], height: 0 })
}

// A row of a file of benchmarks.
pub data Known { mark: Text, height: Rise }

// Benchmarks that agree with these perfect rows, and perhaps some that no row touches.
pub fn draw_known(edit rng: random.Rng, rows: [Row]) -> List<Known> {
  var heights = Map<Text, Height>()
  for start in rows {
    if heights.has(start.from) { continue }
    heights[start.from] = Height.units(rng.between(-5_000_000, 5_000_000))
    for _ in rows {
      for row in rows {
        if heights.get(row.from) is some(height) { heights[row.to] = height + row.rise }
        if heights.get(row.to) is some(height) { heights[row.from] = height - row.rise }
      }
    }
  }

  marks = heights.keys()
  var known = choose_benchmarks(edit rng, marks.size)
    .map(chosen => Known { mark: marks[chosen.mark], height: heights[marks[chosen.mark]] })
  while rng.below(4) == 0 {
    known.insert(rng.below(known.size + 1), Known { mark: "X{known.size}", height: 1 })
  }

  known
}
