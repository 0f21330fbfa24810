// Makes a survey from a field book. It decides which rows are used, and how each mark is spelled.
import ./field_book { FieldBook, KnownRow, Row }
import ./marks { Marks, caseless_key, key }
import ./survey {
  AbsentBenchmark, AsideRow, Benchmark, CopiedRow, Length, Original, Reading, Rise, Survey,
}

pub data NotAReading { line: Size }

NotAReading is Shown {
  fn text(self) -> LogLine { "line {@line} isn't a reading, so it can't be set aside" }
}

// The readings on the lines in `aside` are left out, and bring no marks into the survey.
pub fn survey_of(book: FieldBook, aside: Set<Size>) -> Survey {
  // No two marks have names that differ only in capitals, stored accents, kinds of space or
  // invisible characters. Nor is a benchmark listed as absent because of those.
  claim if succeeds {
    every at, name in result.marks {
      (every other in result.marks[..at] { are_unlike(name, other) })
        and every missing in result.absent { are_unlike(name, missing.name) }
    }
  }

  // No reading is a copy of another, which would make a perfect loop with it.
  claim if succeeds {
    every at, reading in result.readings {
      every other in result.readings[..at] { not is_copy(reading, other) }
    }
  }

  // Just the lines that were asked for are set aside, and none of them is a reading's.
  claim if succeeds {
    every line: Size {
      aside.has(line) == result.set_aside.any(row => row.line == line)
    }
  }

  claim if succeeds {
    every reading in result.readings { not aside.has(reading.line) }
  }

  // Nor does one come back under another line, as a pasted row.
  claim if succeeds {
    every reading in result.readings {
      every row in result.set_aside { not says_the_same(result.marks, reading, row) }
    }
  }

  // Each reading says what its own row does, whatever the benchmarks and the rows set aside are.
  claim if succeeds {
    every reading in result.readings {
      any row in book.rows {
        row.line == reading.line and is_read_from(result.marks, reading, row)
      }
    }
  }

  // No mark has two heights.
  claim if succeeds { result.benchmarks.all_distinct(benchmark => benchmark.mark) }

  // No row is dropped.
  claim if succeeds {
    result.readings.size + result.copies.size + result.set_aside.size == book.rows.size
      and result.benchmarks.size + result.absent.size == book.known.size
      and result.is_tied == book.is_tied
  }

  rows = sort_rows(book.rows, aside)
  if lowest_missing(aside, rows.set_aside) is some(line) { fail NotAReading { line } }

  (marks, surveyed) = marks_of(book, rows)
  (benchmarks, absent) = find_benchmarks(book.known, marks, surveyed)
  Survey {
    marks: marks.names[..surveyed].map(name => name.spelling),
    readings: rows.used.map(row => as_reading(row, marks)),
    copies: rows.copies,
    set_aside: rows.set_aside.map(row => as_aside_row(row, marks)),
    is_tied: book.is_tied,
    benchmarks,
    absent,
  }
}

// A mark is spelled as it first is in the readings, or else among the benchmarks, or else in the
// rows that are set aside. Only the readings' marks are the survey's, so this counts them too.
fn marks_of(book: FieldBook, rows: SortedRows) -> (Marks, Size) {
  proved require every row in rows.used { book.rows.has(row) }
  proved require every row in rows.set_aside { book.rows.has(row) }
  claim every name in result.0.names { book.mentions.has(name) }
  claim result.1 <= result.0.names.size and every name in result.0.names[..result.1] {
    any row in rows.used { name == row.from or name == row.to }
  }

  var marks = Marks.new()
  for row in rows.used {
    marks.add(row.from)
    marks.add(row.to)
  }

  surveyed = marks.names.size
  for row in book.known { marks.add(row.mark) }
  for row in rows.set_aside {
    marks.add(row.from)
    marks.add(row.to)
  }

  (marks, surveyed)
}

// Sets apart the benchmarks that aren't among the first `surveyed` marks.
fn find_benchmarks(
  known: [KnownRow],
  marks: Marks,
  surveyed: Size,
) -> (List<Benchmark>, List<AbsentBenchmark>) {
  proved require known.all_distinct(row => row.mark.id)
  claim result.0.size + result.1.size == known.size
  claim result.0.all_distinct(benchmark => benchmark.mark)
  claim every missing in result.1 {
    any mark in surveyed..marks.names.size { marks.names[mark].spelling == missing.name }
  }

  var benchmarks = List<Benchmark>(), absent = List<AbsentBenchmark>()
  for at, row in known {
    invariant every benchmark in benchmarks {
      benchmark.mark < marks.names.size
        and any done in known[..at] { done.mark.id == marks.names[benchmark.mark].id }
    }

    mark = marks.number(row.mark)
    if mark < surveyed {
      benchmarks.push(Benchmark { line: row.line, mark, height: row.height })
    } else {
      absent.push(AbsentBenchmark { line: row.line, name: marks.names[mark].spelling })
    }
  }

  (benchmarks, absent)
}

fn as_reading(row: Row, marks: Marks) -> Reading {
  (from, to) = (marks.number(row.from), marks.number(row.to))
  Reading { line: row.line, from, to, rise: row.rise, length: row.length }
}

fn as_aside_row(row: Row, marks: Marks) -> AsideRow {
  (from, to) = (marks.spelling(row.from), marks.spelling(row.to))
  AsideRow { line: row.line, from, to, rise: row.rise, length: row.length }
}

// Rows that have the same content are copies.
type Content = (Size, Size, Rise, Length)

fn content(row: Row) -> Content { (row.from.id, row.to.id, row.rise, row.length) }

type SortedRows {
  used: List<read Row> = [],
  set_aside: List<read Row> = [],
  copies: List<CopiedRow> = [],
  originals: Map<Content, Original> = Map(),
}
  claim every at, row in @used { @originals.get(content(row)) == :used(at) }
  claim every at, row in @set_aside { @originals.get(content(row)) == :aside(at) }

fn sort_rows(rows: [Row], aside: Set<Size>) -> SortedRows {
  claim result.used.size + result.set_aside.size + result.copies.size == rows.size
  claim every row in result.used { rows.has(row) and not aside.has(row.line) }
  claim every row in result.set_aside { rows.has(row) and aside.has(row.line) }

  var sorted = SortedRows {}
  for row in rows {
    if sorted.originals.get(content(row)) is some(original) {
      sorted.copies.push(CopiedRow { line: row.line, original })
    } else if aside.has(row.line) {
      // Its copies stay copies, or one would bring the bad reading back.
      sorted.originals[content(row)] = :aside(sorted.set_aside.size)
      sorted.set_aside.push(row)
    } else {
      sorted.originals[content(row)] = :used(sorted.used.size)
      sorted.used.push(row)
    }
  }

  sorted
}

fn lowest_missing(lines: Set<Size>, rows: [read Row]) -> Size? {
  claim if result is none {
    every line in lines { rows.any(row => row.line == line) }
  }

  found = Set.of(rows.map(row => row.line))
  lines.keys().filter(line => not found.has(line)).min()
}

spec fn are_unlike(a: Str, b: Str) -> Bool {
  caseless_key(a) != caseless_key(b) and key(a) != key(b)
}

spec fn is_copy(a: Reading, b: Reading) -> Bool {
  a.from == b.from and a.to == b.to and a.rise == b.rise and a.length == b.length
}

spec fn says_the_same(names: [Text], reading: Reading, row: AsideRow) -> Bool {
  names.get(reading.from) is some(from)
    and key(from) == key(row.from)
    and names.get(reading.to) is some(to)
    and key(to) == key(row.to)
    and reading.rise == row.rise
    and reading.length == row.length
}

spec fn is_read_from(names: [Text], reading: Reading, row: Row) -> Bool {
  names.get(reading.from) is some(from)
    and key(from) == key(row.from.spelling)
    and names.get(reading.to) is some(to)
    and key(to) == key(row.to.spelling)
    and reading.rise == row.rise
    and reading.length == row.length
}
