// A height survey: named marks, and the readings that were levelled between them.
import csv

// Both are in metres. A digital level reads heights to a hundredth of a millimetre.
pub type Height = Decimal(5)
pub type Distance = Decimal(3)

// These ranges are beyond any real reading, and keep the sums around a loop exact.
pub type Rise = Height where -100_000 <= it <= 100_000, "must be from -100000 to 100000 m"
pub type Length = Distance where 0 < it <= 1_000_000, "must be above 0 and at most 1000000 m"

type MarkName = Text where not it.is_empty(), "can't be blank"

// Mark `to` was found to be `rise` above mark `from`. Its line in the file is a reading's name.
pub data Reading { line: Size, from: Size, to: Size, rise: Rise, length: Length }

// Other modules refer to marks and readings by their positions in these lists.
pub data Survey { marks: List<Text>, readings: List<Reading> }
  where readings.all(reading => reading.from < marks.size and reading.to < marks.size)

data Row { from: MarkName, to: MarkName, rise: Rise, length: Length }

Row is csv.Csv

pub data MissingColumn { name: Text }

MissingColumn is Shown {
  fn text(self) -> LogLine { "the header has no column named {@name}" }
}

// Reads CSV with a header. A spreadsheet in Chile writes semicolons and decimal commas.
pub fn Survey.read(text: Str) -> Survey {
  separator = find_separator(text)
  options = csv.RecordOptions {
    trim_cells: true,
    decimal_mark: if separator == ';' { :comma } else { :point },
  }

  var rows = read_header(text, separator)
  var numbers = Map<Text, Size>(), readings = List<Reading>()
  while rows.next() {
    if rows.row.all(cell => cell.is_blank()) { continue }
    row = rows.decode<Row>(options)
    from = number_mark(edit numbers, row.from)
    to = number_mark(edit numbers, row.to)
    readings.push(Reading { line: rows.line, from, to, rise: row.rise, length: row.length })
  }

  Survey { marks: numbers.keys(), readings }
}

const separators: List<csv.Separator> = [',', ';', '\t', '|']

// The header decides, since decimal commas and notes can mislead a guess from the rows. If no
// separator gives it every column, the guess only chooses which fault to report.
fn find_separator(text: Str) -> csv.Separator {
  for separator in separators {
    _ = read_header(text, separator) catch _ { continue }
    return separator
  }

  csv.guess_separator(text)
}

fn read_header(text: Str, separator: csv.Separator) -> csv.Reader {
  var rows = csv.named_reader(text, separator)
  rows.rename_columns(name => name.trim().lower_ascii())
  for name in csv.column_names<Row>() {
    if not rows.names.has(name) { fail MissingColumn { name } }
  }

  rows
}

// Marks are numbered in the order that they first appear.
fn number_mark(edit numbers: Map<Text, Size>, name: Str) -> Size {
  next = numbers.size
  numbers.get_or_insert(name, next)
}
