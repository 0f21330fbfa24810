// A height survey: named marks, and the readings that were levelled between them.
import csv
import ./marks { MarkName, Marks }
import ./sheets { Sheet }

// Both are in metres. A digital level reads heights to a hundredth of a millimetre.
pub type Height = Decimal(5)
pub type Distance = Decimal(3)

// These ranges are beyond any real reading, and keep the sums around a loop exact.
pub type Rise = Height where -100_000 <= it <= 100_000, "must be from -100000 to 100000 m"
pub type Length = Distance where 0 < it <= 1_000_000, "must be above 0 and at most 1000000 m"

// Mark `to` was found to be `rise` above mark `from`. Its line in the file is a reading's name.
pub data Reading { line: Size, from: Size, to: Size, rise: Rise, length: Length }

// A reading that the surveyor asked to leave out. Its marks may not be among the survey's.
pub data AsideRow { line: Size, from: Text, to: Text, rise: Rise, length: Length }

// A row that's left out, since it says just what an earlier one does.
pub data CopiedRow { line: Size, original: Original }

// A position among the readings, or among the rows that are set aside.
pub type Original = used(Size) | aside(Size)

// A mark whose height is known. Its line is in the benchmarks' own file.
pub data Benchmark { line: Size, mark: Size, height: Rise }

// A benchmark that no reading touches, and so may be mistyped.
pub data AbsentBenchmark { line: Size, name: Text }

// Other modules refer to marks and readings by their positions in these lists.
pub data Survey {
  marks: List<Text>,
  readings: List<Reading>,
  copies: List<CopiedRow>,
  set_aside: List<AsideRow> = [],
  is_tied: Bool = false,  // a file of benchmarks was given, though it may have none
  benchmarks: List<Benchmark> = [],
  absent: List<AbsentBenchmark> = [],
}
  where readings.all(reading => reading.from < marks.size and reading.to < marks.size)
    and copies.all(copied => match copied.original {
      :used(at) => at < readings.size
      :aside(at) => at < set_aside.size
    })
    and benchmarks.all(benchmark => benchmark.mark < marks.size)
    and readings.size + benchmarks.size <= 1 << 48  // so that one list can hold both

// The level that heights are measured from. It's numbered as one more mark, and is never printed.
pub fn Survey.datum(self) -> Size { @marks.size }

// What a loop may follow. It's a reading, or else a benchmark's height, which leads up from the
// datum and has no length. A loop steps between two benchmarks by going down one's link and up the
// other's.
pub data Link { from: Size, to: Size, rise: Rise, length: Distance } where 0 <= length <= 1_000_000

fn Reading.link(self) -> Link { Link { from: @from, to: @to, rise: @rise, length: @length } }

fn Benchmark.link(self, datum: Size) -> Link {
  Link { from: datum, to: @mark, rise: @height, length: 0 }
}

// A link's number is its position here. The methods below tell what a number stands for.
pub fn Survey.links(self) -> List<Link> {
  @readings.map(reading => reading.link()) + @benchmarks.map(benchmark => benchmark.link(@datum()))
}

pub fn Survey.link(self, number: Size) -> Link? {
  claim result == @links().get(number)

  if @reading_of(number) is some(reading) { return reading.link() }
  benchmark = try @benchmark_of(number)
  benchmark.link(@datum())
}

pub fn Survey.is_benchmark_link(self, link: Size) -> Bool { link >= @readings.size }

pub fn Survey.reading_of(self, link: Size) -> Reading? {
  claim (result is none) == @is_benchmark_link(link)
  claim if result is some(reading) { @links().get(link) == reading.link() }

  @readings.get(link)
}

pub fn Survey.benchmark_of(self, link: Size) -> Benchmark? {
  claim (result is not none) == (@is_benchmark_link(link) and link < @links().size)
  claim if result is some(benchmark) { @links().get(link) == benchmark.link(@datum()) }

  @benchmarks.get(link - @readings.size)
}

// The link of the benchmark at this position in `benchmarks`.
pub fn Survey.link_of_benchmark(self, at: Size) -> Size {
  require at < @benchmarks.size
  claim @benchmark_of(result) == @benchmarks[at]

  @readings.size + at
}

data Row { from: MarkName, to: MarkName, rise: Rise, length: Length }

Row is csv.Csv

pub data NotAReading { line: Size }

NotAReading is Shown {
  fn text(self) -> LogLine { "line {@line} isn't a reading, so it can't be set aside" }
}

// The readings on the lines in `aside` are left out, and bring no marks into the survey.
pub fn Survey.read(text: Str, aside: Set<Size> = Set()) -> Survey {
  // No two marks have names that differ only in capitals, stored accents, kinds of space or
  // invisible characters.
  claim if succeeds {
    every at, name in result.marks {
      every other in result.marks[..at] {
        marks.caseless_key(name) != marks.caseless_key(other)
          and marks.key(name) != marks.key(other)
      }
    }
  }

  // No reading is a copy of another, which would make a perfect loop with it.
  claim if succeeds {
    every at, reading in result.readings {
      every other in result.readings[..at] { not is_copy(reading, other) }
    }
  }

  // Just the lines that were asked for are set aside, and none of them is a reading's.
  claim if succeeds {
    every line: Size {
      aside.has(line) == result.set_aside.any(row => row.line == line)
    }
  }

  claim if succeeds {
    every reading in result.readings { not aside.has(reading.line) }
  }

  // Nor does one come back under another line, as a pasted row.
  claim if succeeds {
    every reading in result.readings {
      every row in result.set_aside { not says_the_same(result.marks, reading, row) }
    }
  }

  // No row is dropped. The last call is the one that finds the end of the file.
  claim if succeeds {
    result.readings.size + result.copies.size + result.set_aside.size == Sheet.next.calls.size - 1
  }

  var sheet = sheets.open<Row>(text)
  var rows = SortedRows { marks: Marks.new() }
  while sheet.next() is some(row) {
    invariant rows.count() == Sheet.next.calls.size
    invariant every left in rows.set_aside { aside.has(left.line) }

    line = sheet.line()
    rows.add(row, line, aside)
  }

  if lowest_missing(aside, rows.set_aside) is some(line) { fail NotAReading { line } }
  Survey {
    marks: rows.marks.names,
    readings: rows.readings,
    copies: rows.copies,
    set_aside: rows.set_aside,
  }
}

// The rows so far, sorted into those that are used and those that are left out.
type SortedRows {
  marks: Marks,
  readings: List<Reading> = [],
  copies: List<CopiedRow> = [],
  set_aside: List<AsideRow> = [],
  originals: Map<(Text, Text, Rise, Length), Original> = Map(),  // by the names' keys
}
  claim every at, reading in @readings {
    reading.from < @marks.names.size
      and reading.to < @marks.names.size
      and @originals.get(
        (
          marks.key(@marks.names[reading.from]),
          marks.key(@marks.names[reading.to]),
          reading.rise,
          reading.length,
        )
      ) == :used(at)
  }
  claim every at, row in @set_aside {
    @originals.get((marks.key(row.from), marks.key(row.to), row.rise, row.length)) == :aside(at)
  }

spec fn SortedRows.count(self) -> Int { @readings.size + @copies.size + @set_aside.size }

fn SortedRows.add(edit self, row: Row, line: Size, aside: Set<Size>) {
  claim if succeeds { @count() == old @count() + 1 }
  claim every reading in @readings { (old @readings).has(reading) or not aside.has(reading.line) }
  claim every left in @set_aside { (old @set_aside).has(left) or aside.has(left.line) }

  key: (Text, Text, Rise, Length) = (marks.key(row.from), marks.key(row.to), row.rise, row.length)
  if @originals.get(key) is some(original) {
    @copies.push(CopiedRow { line, original })
  } else if aside.has(line) {
    // Its copies stay copies, or one would bring the bad reading back.
    @originals[key] = :aside(@set_aside.size)
    @set_aside.push(AsideRow {
      line,
      from: row.from,
      to: row.to,
      rise: row.rise,
      length: row.length,
    })
  } else {
    from = @marks.number(row.from, line)
    to = @marks.number(row.to, line)
    @originals[key] = :used(@readings.size)
    @readings.push(Reading { line, from, to, rise: row.rise, length: row.length })
  }
}

fn lowest_missing(lines: Set<Size>, rows: [AsideRow]) -> Size? {
  claim if result is none {
    every line in lines { rows.any(row => row.line == line) }
  }

  found = Set.of(rows.map(row => row.line))
  lines.keys().filter(line => not found.has(line)).min()
}

spec fn is_copy(a: Reading, b: Reading) -> Bool {
  a.from == b.from and a.to == b.to and a.rise == b.rise and a.length == b.length
}

spec fn says_the_same(names: [Text], reading: Reading, row: AsideRow) -> Bool {
  names.get(reading.from) is some(from)
    and marks.key(from) == marks.key(row.from)
    and names.get(reading.to) is some(to)
    and marks.key(to) == marks.key(row.to)
    and reading.rise == row.rise
    and reading.length == row.length
}
