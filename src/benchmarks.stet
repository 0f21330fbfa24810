// Reads the file of known heights, and finds its marks in the survey.
import csv
import ./marks { CapitalsClash, MarkName, Marks, caseless_key, key }
import ./sheets { Sheet }
import ./survey { AbsentBenchmark, Benchmark, Rise, Survey }

data Row { mark: MarkName, height: Rise }

Row is csv.Csv

pub data GivenTwice { name: Text, first_line: Size, second_line: Size }

GivenTwice is Shown {
  fn text(self) -> LogLine {
    "the mark {@name} is given twice, on lines {@first_line} and {@second_line}"
  }
}

// The first name and its line are the survey's.
pub data ClashWithSurvey { clash: CapitalsClash }

ClashWithSurvey is Shown {
  fn text(self) -> LogLine {
    first: LogLine = "the names {@clash.first} on line {@clash.first_line} of the survey"
    "{first} and {@clash.second} on line {@clash.second_line} differ only in capitals"
  }
}

// Gives the survey the benchmarks in this file.
pub fn tie(take survey: Survey, text: Str) -> Survey {
  claim if succeeds {
    result.is_tied
      and result.marks == old survey.marks
      and result.readings == old survey.readings
      and result.copies == old survey.copies
      and result.set_aside == old survey.set_aside
  }

  // No mark has two heights.
  claim if succeeds { result.benchmarks.all_distinct(benchmark => benchmark.mark) }

  // None is listed as absent because of its capitals, stored accents, kinds of space or invisible
  // characters.
  claim if succeeds {
    every missing in result.absent {
      every name in result.marks {
        caseless_key(missing.name) != caseless_key(name) and key(missing.name) != key(name)
      }
    }
  }

  // No row is dropped. The last call is the one that finds the end of the file.
  claim if succeeds {
    result.benchmarks.size + result.absent.size == Sheet.next.calls.size - 1
  }

  var sheet = sheets.open<Row>(text)
  var marks = marks_of(survey), lines = Map<Size, Size>()
  var benchmarks = List<Benchmark>(), absent = List<AbsentBenchmark>()
  while sheet.next() is some(row) {
    invariant benchmarks.size + absent.size == Sheet.next.calls.size
    invariant every benchmark in benchmarks { lines.has(benchmark.mark) }
    invariant benchmarks.all_distinct(benchmark => benchmark.mark)

    line = sheet.line()
    mark = marks.number(row.mark, line) catch clash {
      if survey.marks.has(clash.first) { fail ClashWithSurvey { clash } }
      fail clash
    }

    if lines.get(mark) is some(first_line) {
      fail GivenTwice { name: marks.names[mark], first_line, second_line: line }
    }

    lines[mark] = line
    if mark < survey.marks.size {
      benchmarks.push(Benchmark { line, mark, height: row.height })
    } else {
      absent.push(AbsentBenchmark { line, name: marks.names[mark] })
    }
  }

  Survey { ..survey, is_tied: true, benchmarks, absent }
}

// The survey's marks as they were when it had been read, each with its number and first line.
fn marks_of(survey: Survey) -> Marks {
  claim result.names == survey.marks

  var marks = Marks.new()
  for reading in survey.readings {
    for mark in [reading.from, reading.to] {
      if mark < marks.names.size { continue }
      _ = marks.number(survey.marks[mark], reading.line) catch clash { panic("{clash}") }
    }
  }

  if marks.names != survey.marks { panic("marks are numbered as the readings name them") }
  marks
}
