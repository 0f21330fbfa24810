// A height survey: named marks, and the readings that were levelled between them.
import csv
import unicode
import ./marks { Marks }

// Both are in metres. A digital level reads heights to a hundredth of a millimetre.
pub type Height = Decimal(5)
pub type Distance = Decimal(3)

// These ranges are beyond any real reading, and keep the sums around a loop exact.
pub type Rise = Height where -100_000 <= it <= 100_000, "must be from -100000 to 100000 m"
pub type Length = Distance where 0 < it <= 1_000_000, "must be above 0 and at most 1000000 m"

type MarkName = Text where not it.is_empty(), "can't be blank"

// Mark `to` was found to be `rise` above mark `from`. Its line in the file is a reading's name.
pub data Reading { line: Size, from: Size, to: Size, rise: Rise, length: Length }

// A row that's left out, since it says just what the reading `original` does.
pub data CopiedRow { line: Size, original: Size }

// Other modules refer to marks and readings by their positions in these lists.
pub data Survey { marks: List<Text>, readings: List<Reading>, copies: List<CopiedRow> }
  where readings.all(reading => reading.from < marks.size and reading.to < marks.size)
    and copies.all(copied => copied.original < readings.size)

data Row { from: MarkName, to: MarkName, rise: Rise, length: Length }

Row is csv.Csv

pub data MissingColumn { name: Text }

MissingColumn is Shown {
  fn text(self) -> LogLine { "the header has no column named {@name}" }
}

pub data HiddenReading { line: Size }

HiddenReading is Shown {
  fn text(self) -> LogLine {
    "a quote joins a later reading to this row, so remove any ditto marks, on line {@line}"
  }
}

// Reads CSV with a header. A spreadsheet in Chile writes semicolons and decimal commas.
pub fn Survey.read(text: Str) -> Survey {
  // No two marks have names that differ only in capitals, or in how an accent is stored.
  claim if succeeds {
    every at, name in result.marks {
      every other in result.marks[..at] {
        unicode.name_key(name) != unicode.name_key(other)
          and unicode.nfc(name) != unicode.nfc(other)
      }
    }
  }

  // No reading is a copy of another, which would make a perfect loop with it.
  claim if succeeds {
    every at, reading in result.readings {
      every other in result.readings[..at] { not is_copy(reading, other) }
    }
  }

  // No row is dropped. The last call is the one that finds the end of the file.
  claim if succeeds {
    result.readings.size + result.copies.size == Sheet.next.calls.size - 1
  }

  var sheet = Sheet.open(text, find_separator(text))
  var marks = Marks.new(), readings = List<Reading>(), copies = List<CopiedRow>()
  var originals = Map<(Size, Size, Rise, Length), Size>()
  while sheet.next() is some(row) {
    invariant readings.size + copies.size == Sheet.next.calls.size
    invariant every at, reading in readings {
      originals.get((reading.from, reading.to, reading.rise, reading.length)) == at
    }

    line = sheet.rows.line
    from = marks.number(row.from, line)
    to = marks.number(row.to, line)
    key = (from, to, row.rise, row.length)
    if originals.get(key) is some(original) {
      copies.push(CopiedRow { line, original })
    } else {
      originals[key] = readings.size
      readings.push(Reading { line, from, to, rise: row.rise, length: row.length })
    }
  }

  Survey { marks: marks.names, readings, copies }
}

spec fn is_copy(a: Reading, b: Reading) -> Bool {
  a.from == b.from and a.to == b.to and a.rise == b.rise and a.length == b.length
}

const separators: List<csv.Separator> = [',', ';', '\t', '|']

// The header decides, since decimal commas and notes can mislead a guess from the rows. If no
// separator gives it every column, the guess only chooses which fault to report.
fn find_separator(text: Str) -> csv.Separator {
  for separator in separators {
    _ = Sheet.open(text, separator) catch _ { continue }
    return separator
  }

  csv.guess_separator(text)
}

// A file whose header has been read. `csv.named_reader` can't be given the file itself, since it
// refuses some blank rows and repeated names before they can be ignored.
type Sheet {
  rows: csv.Reader,
  separator: csv.Separator,
  width: Size,               // how many cells the header has
  columns: Map<Text, Size>,  // the position of each of Row's fields
}

fn Sheet.open(text: Str, separator: csv.Separator) -> Sheet {
  var rows = csv.reader(text, separator)
  names: List<Text> = if next_filled(edit rows) {
    rows.row.map(name => trim(name).lower_ascii())
  } else {
    []
  }

  var columns = Map<Text, Size>()
  for name in csv.column_names<Row>() {
    columns[name] = names.find(name) else fail MissingColumn { name }
    if names.count(other => other == name) > 1 {
      fail csv.ParseError { line: rows.line, kind: :duplicate_column }
    }
  }

  sheet = Sheet { rows, separator, width: names.size, columns }

  // A stray quote here can add a reading's cells to the header's, so its width is no guide.
  if sheet.lines_like_readings(min_cells: 0) > 0 { fail HiddenReading { line: sheet.rows.line } }
  sheet
}

fn Sheet.next(edit self) -> Row? {
  if not next_filled(edit @rows) { return none }
  line = @rows.line
  if @lines_like_readings(min_cells: @width) > 1 { fail HiddenReading { line } }
  if @rows.row.size != @width { fail csv.ParseError { line, kind: :wrong_cell_count } }
  @decode(@rows.row) catch csv.RecordError(fault) { fail csv.RecordError { ..fault, line } }
}

// To CSV, two ditto marks are the quotes around one cell, which holds every line between them. This
// counts the current row's lines that have enough cells, and a number for a rise or a length.
fn Sheet.lines_like_readings(self, min_cells: Size) -> Size {
  separator = "{Char(@separator)}"
  unquoted = @rows.row.map(cell => if cell.has('\n') { cell } else { cell.replace(separator, "") })
  unquoted.join(separator).lines().count(line => {
    cells = line.split(@separator).list()
    cells.size >= min_cells
      and ["rise", "length"].any(
        name => cells.get(@columns[name]) is some(cell) and is_number(cell)
      )
  })
}

fn is_number(cell: Str) -> Bool { trim(cell).replace(",", ".").to_float() is not none }

// The library only decodes what it has read itself, so it's given a file of just this reading.
fn Sheet.decode(self, cells: [Text]) -> Row {
  var writer = csv.Writer.for_programs(@separator)
  writer.write_row(@columns.keys())
  writer.write_row(@columns.values().map(at => copy trim(cells[at])))
  file = writer.take_text()

  var alone = csv.named_reader(file, @separator)
  if not alone.next() { panic("a row was just written") }
  alone.decode<Row>(csv.RecordOptions {
    decimal_mark: if @separator == ';' { :comma } else { :point },
  })
}

// Moves to the next row that isn't blank. Returns false if there's none.
fn next_filled(edit rows: csv.Reader) -> Bool {
  while rows.next() {
    if not rows.row.all(cell => cell.is_blank()) { return true }
  }

  false
}

// Pasted text brings no-break and zero-width spaces, which would make two marks out of one.
fn trim(cell: Str) -> Str { unicode.trim_where(cell, char => "{char}".is_blank()) }
