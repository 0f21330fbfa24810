// Every row of the survey's file and of the benchmarks', as it's written. Nothing is left out yet,
// so setting a row aside can hide no fault.
import csv
import ./marks { MarkName, Mentions, Name }
import ./sheets { Sheet }
import ./survey { Length, Rise }

pub data Row { line: Size, from: Name, to: Name, rise: Rise, length: Length }

pub data KnownRow { line: Size, mark: Name, height: Rise }

pub type FieldBook {
  pub readonly rows: List<Row>,
  pub readonly is_tied: Bool = false,  // a file of benchmarks was given, though it may have none
  pub readonly known: List<KnownRow> = [],
  pub readonly mentions: Mentions,
}
  // Every name has been checked against all the others.
  claim every row in @rows { @mentions.has(row.from) and @mentions.has(row.to) }
  claim every row in @known { @mentions.has(row.mark) }
  // No mark has two heights.
  claim @known.all_distinct(row => row.mark.id)

data Cells { from: MarkName, to: MarkName, rise: Rise, length: Length }

Cells is csv.Csv

pub fn FieldBook.read(text: Str) -> FieldBook {
  claim if succeeds { not result.is_tied and result.known.is_empty() }

  // No row is dropped. The last call is the one that finds the end of the file.
  claim if succeeds { result.rows.size == Sheet.next.calls.size - 1 }

  var sheet = sheets.open<Cells>(text)
  var rows = List<Row>(), mentions = Mentions.new()
  while sheet.next() is some(cells) {
    invariant rows.size == Sheet.next.calls.size

    line = sheet.line()
    from = mentions.add(cells.from, :survey, line)
    to = mentions.add(cells.to, :survey, line)
    rows.push(Row { line, from, to, rise: cells.rise, length: cells.length })
  }

  FieldBook { rows, mentions }
}

data KnownCells { mark: MarkName, height: Rise }

KnownCells is csv.Csv

pub data GivenTwice { name: Text, first_line: Size, second_line: Size }

GivenTwice is Shown {
  fn text(self) -> LogLine {
    "the mark {@name} is given twice, on lines {@first_line} and {@second_line}"
  }
}

pub fn FieldBook.read_benchmarks(edit self, text: Str) {
  claim @rows == old @rows
  claim if succeeds { @is_tied and @known.size == Sheet.next.calls.size - 1 }

  var sheet = sheets.open<KnownCells>(text)
  var known = List<KnownRow>(), lines = Map<Size, Size>()
  while sheet.next() is some(cells) {
    invariant known.size == Sheet.next.calls.size
    invariant every row in known { lines.has(row.mark.id) }

    line = sheet.line()
    mark = @mentions.add(cells.mark, :benchmarks, line)
    if lines.get(mark.id) is some(first_line) {
      fail GivenTwice { name: @mentions.firsts[mark.id].name, first_line, second_line: line }
    }

    lines[mark.id] = line
    known.push(KnownRow { line, mark, height: cells.height })
  }

  @known = known
  @is_tied = true
}
