// A height survey: named marks, and the readings that were levelled between them.

// Both are in metres. A digital level reads heights to a hundredth of a millimetre.
pub type Height = Decimal(5)
pub type Distance = Decimal(3)

// These ranges are beyond any real reading, and keep the sums around a loop exact.
pub type Rise = Height where -100_000 <= it <= 100_000, "must be from -100000 to 100000 m"
pub type Length = Distance where 0 < it <= 1_000_000, "must be above 0 and at most 1000000 m"

// Mark `to` was found to be `rise` above mark `from`. Its line in the file is a reading's name.
pub data Reading { line: Size, from: Size, to: Size, rise: Rise, length: Length }

// A reading that the surveyor asked to leave out. Its marks may not be among the survey's.
pub data AsideRow { line: Size, from: Text, to: Text, rise: Rise, length: Length }

// A row that's left out, since it says just what an earlier one does.
pub data CopiedRow { line: Size, original: Original }

// A position among the readings, or among the rows that are set aside.
pub type Original = used(Size) | aside(Size)

// A mark whose height is known. Its line is in the benchmarks' own file.
pub data Benchmark { line: Size, mark: Size, height: Rise }

// A benchmark that no reading touches, and so may be mistyped.
pub data AbsentBenchmark { line: Size, name: Text }

// Other modules refer to marks and readings by their positions in these lists.
pub data Survey {
  marks: List<Text>,
  readings: List<Reading>,
  copies: List<CopiedRow>,
  set_aside: List<AsideRow> = [],
  is_tied: Bool = false,  // a file of benchmarks was given, though it may have none
  benchmarks: List<Benchmark> = [],
  absent: List<AbsentBenchmark> = [],
}
  where readings.all(reading => reading.from < marks.size and reading.to < marks.size)
    and copies.all(copied => match copied.original {
      :used(at) => at < readings.size
      :aside(at) => at < set_aside.size
    })
    and benchmarks.all(benchmark => benchmark.mark < marks.size)
    and readings.size + benchmarks.size <= 1 << 48  // so that one list can hold both

// The level that heights are measured from. It's numbered as one more mark, and is never printed.
pub fn Survey.datum(self) -> Size { @marks.size }

// What a loop may follow. It's a reading, or else a benchmark's height, which leads up from the
// datum and has no length. A loop steps between two benchmarks by going down one's link and up the
// other's.
pub data Link { from: Size, to: Size, rise: Rise, length: Distance } where 0 <= length <= 1_000_000

fn Reading.link(self) -> Link { Link { from: @from, to: @to, rise: @rise, length: @length } }

fn Benchmark.link(self, datum: Size) -> Link {
  Link { from: datum, to: @mark, rise: @height, length: 0 }
}

// A link's number is its position here. The methods below tell what a number stands for.
pub fn Survey.links(self) -> List<Link> {
  @readings.map(reading => reading.link()) + @benchmarks.map(benchmark => benchmark.link(@datum()))
}

pub fn Survey.link(self, number: Size) -> Link? {
  claim result == @links().get(number)

  if @reading_of(number) is some(reading) { return reading.link() }
  benchmark = try @benchmark_of(number)
  benchmark.link(@datum())
}

pub fn Survey.is_benchmark_link(self, link: Size) -> Bool { link >= @readings.size }

pub fn Survey.reading_of(self, link: Size) -> Reading? {
  claim (result is none) == @is_benchmark_link(link)
  claim if result is some(reading) {
    @readings.has(reading) and @links().get(link) == reading.link()
  }

  @readings.get(link)
}

pub fn Survey.benchmark_of(self, link: Size) -> Benchmark? {
  claim (result is not none) == (@is_benchmark_link(link) and link < @links().size)
  claim if result is some(benchmark) {
    @benchmarks.has(benchmark) and @links().get(link) == benchmark.link(@datum())
  }

  @benchmarks.get(link - @readings.size)
}

// The link of the benchmark at this position in `benchmarks`.
pub fn Survey.link_of_benchmark(self, at: Size) -> Size {
  require at < @benchmarks.size
  claim @benchmark_of(result) == @benchmarks[at]

  @readings.size + at
}
