// Small surveys for tests, and a model that works out their loops by trying every set of readings.
import ./assembly
import ./field_book { FieldBook }
import ./loops { Loop, Route }
import ./sites
import ./survey { Distance, Height, Survey }

// The survey in these files, with the readings on some lines set aside.
pub fn read_files(survey: Str, known: Str? = none, aside: [Size] = []) -> Survey {
  var book = FieldBook.read(survey)
  if known is some(text) { book.read_benchmarks(text) }
  assembly.survey_of(book, Set.of(aside))
}

// The survey with these rows of benchmarks and of readings, which come without their headers.
pub fn tied(known: Str, rows: Str) -> Survey {
  read_files("from,to,rise,length\n{rows}", "mark,height\n{known}")
}

// Why those files are refused, or else "accepted".
pub fn refusal(survey: Str, known: Str? = none, aside: [Size] = []) -> Text {
  _ = read_files(survey, known, aside) catch e { return "{e}" }
  "accepted"
}

// With few marks and few lengths, ties, repeated lines and separate parts are all common.
pub type MarkNumber = Int where 0 <= it <= 6
pub type Metres = Int where 1 <= it <= 9
pub data Line { from: MarkNumber, to: MarkNumber, metres: Metres }
pub type Sketch = List<Line> where it.size <= 12

// A survey of the sketch in which every reading is perfect.
pub fn survey_of(sketch: [Line]) -> Survey {
  sites.survey_of(sketch.map(line => sites.Row {
    from: "M{line.from}",
    to: "M{line.to}",
    rise: Height.units(100_000 * (line.to * line.to - line.from * line.from)),
    length: Distance.units(1000 * line.metres),
  }))
}

pub fn walk_all(survey: Survey, routes: [Route]) -> List<Loop> {
  routes.map(route => Loop.walk(survey, route) else panic("a route isn't a loop"))
}

// The model keeps a set of readings as the bits of a number.
pub fn bits_of(route: Route) -> Int { route.links.sum(link => 1 << link) }

pub fn has_bit(bits: Int, reading: Int) -> Bool { ((bits >> reading) & 1) == 1 }

// Every set of readings, the empty one too, that touches each mark an even number of times. Those
// are the sets that can be walked as one loop or several.
pub fn closed_sets(sketch: [Line]) -> List<Int> {
  var sets = List<Int>()
  for bits in 0..(1 << sketch.size) {
    var odd_marks = 0
    for reading, line in sketch {
      if has_bit(bits, reading) { odd_marks ^= (1 << line.from) ^ (1 << line.to) }
    }

    if odd_marks == 0 { sets.push(bits) }
  }

  sets
}

// Every set that can be made by combining these, in order. A set appears twice if they aren't
// independent.
pub fn combinations(sets: [Int]) -> List<Int> {
  var made: List<Int> = [0]
  for bits in sets { made.append(made.map(earlier => earlier ^ bits)) }
  made.sorted()
}

// The least total length, in metres, of any set that makes every loop. Independent sets form a
// matroid, so it's enough to take each closed set, shortest first, that can't be made yet.
pub fn least_total(sketch: [Line]) -> Int {
  var chosen = List<Int>(), made = Set.of([0])
  for bits in closed_sets(sketch).sorted_by(bits => metres_in(sketch, bits)) {
    if made.has(bits) { continue }
    chosen.push(bits)
    made = Set.of(combinations(chosen))
  }

  chosen.sum(bits => metres_in(sketch, bits))
}

fn metres_in(sketch: [Line], bits: Int) -> Int {
  var metres = 0
  for reading, line in sketch {
    if has_bit(bits, reading) { metres += line.metres }
  }

  metres
}

// A square grid of marks 10 m apart, in which every reading is perfect.
pub fn grid(side: Size) -> Survey {
  var text = "from,to,rise,length\n"
  for y in 0..side {
    for x in 0..side {
      if x + 1 < side { text.add("{x}/{y},{x + 1}/{y},0.25,10\n") }
      if y + 1 < side { text.add("{x}/{y},{x}/{y + 1},-0.5,10\n") }
    }
  }

  read_files(text) catch e { panic("a grid is a valid survey: {e}") }
}
