// Reads CSV with a header. A spreadsheet in Chile writes semicolons and decimal commas.
import csv
import unicode

pub data MissingColumn { name: Text }

MissingColumn is Shown {
  fn text(self) -> LogLine { "the header has no column named {@name}" }
}

pub data HiddenReading { line: Size }

HiddenReading is Shown {
  fn text(self) -> LogLine {
    "a quote joins a later reading to this row, so remove any ditto marks, on line {@line}"
  }
}

// A file whose header has been read. `csv.named_reader` can't be given the file itself, since it
// refuses some blank rows and repeated names before they can be ignored.
pub type Sheet<Row> {
  rows: csv.Reader,
  separator: csv.Separator,
  width: Size,               // how many cells the header has
  columns: Map<Text, Size>,  // the position of each of Row's fields
  numbers: List<Size>,       // the positions of those that are numbers
}

const separators: List<csv.Separator> = [',', ';', '\t', '|']

// `numbers` names the columns that hold numbers.
//
// The header decides the separator, since decimal commas and notes can mislead a guess from the
// rows. If no separator gives it every column, the guess only chooses which fault to report.
pub fn open<Row: csv.Csv + Owned>(text: Str, numbers: [Str]) -> Sheet<Row> {
  for separator in separators {
    return open_with<Row>(text, numbers, separator) catch _ { continue }
  }

  open_with<Row>(text, numbers, csv.guess_separator(text))
}

fn open_with<Row: csv.Csv + Owned>(
  text: Str,
  numbers: [Str],
  separator: csv.Separator,
) -> Sheet<Row> {
  var rows = csv.reader(text, separator)
  names: List<Text> = if next_filled(edit rows) {
    rows.row.map(name => trim(name).lower_ascii())
  } else {
    []
  }

  var columns = Map<Text, Size>()
  for name in csv.column_names<Row>() {
    columns[name] = names.find(name) else fail MissingColumn { name }
    if names.count(other => other == name) > 1 {
      fail csv.ParseError { line: rows.line, kind: :duplicate_column }
    }
  }

  sheet = Sheet<Row> {
    rows,
    separator,
    width: names.size,
    numbers: numbers.map(name => columns[name]),
    columns,
  }

  // A stray quote here can add a reading's cells to the header's, so its width is no guide.
  if sheet.lines_like_readings(min_cells: 0) > 0 { fail HiddenReading { line: sheet.rows.line } }
  sheet
}

// The line on which the latest row began.
pub fn Sheet.line(self) -> Size { @rows.line }

pub fn Sheet.next<Row: csv.Csv + Owned>(edit self) -> Row? {
  if not next_filled(edit @rows) { return none }
  line = @rows.line
  if @lines_like_readings(min_cells: @width) > 1 { fail HiddenReading { line } }
  if @rows.row.size != @width { fail csv.ParseError { line, kind: :wrong_cell_count } }
  @decode(@rows.row) catch csv.RecordError(fault) { fail csv.RecordError { ..fault, line } }
}

// To CSV, two ditto marks are the quotes around one cell, which holds every line between them. This
// counts the current row's lines that have enough cells, and a number where a row has one.
fn Sheet.lines_like_readings(self, min_cells: Size) -> Size {
  separator = "{Char(@separator)}"
  unquoted = @rows.row.map(cell => if cell.has('\n') { cell } else { cell.replace(separator, "") })
  unquoted.join(separator).lines().count(line => {
    cells = line.split(@separator).list()
    cells.size >= min_cells and @numbers.any(at => cells.get(at) is some(cell) and is_number(cell))
  })
}

fn is_number(cell: Str) -> Bool { trim(cell).replace(",", ".").to_float() is not none }

// The library only decodes what it has read itself, so it's given a file of just this row.
fn Sheet.decode<Row: csv.Csv + Owned>(self, cells: [Text]) -> Row {
  var writer = csv.Writer.for_programs(@separator)
  writer.write_row(@columns.keys())
  writer.write_row(@columns.values().map(at => copy trim(cells[at])))
  file = writer.take_text()

  var alone = csv.named_reader(file, @separator)
  if not alone.next() { panic("a row was just written") }
  alone.decode<Row>(csv.RecordOptions {
    decimal_mark: if @separator == ';' { :comma } else { :point },
  })
}

// Moves to the next row that isn't blank. Returns false if there's none.
fn next_filled(edit rows: csv.Reader) -> Bool {
  while rows.next() {
    if not rows.row.all(cell => cell.is_blank()) { return true }
  }

  false
}

// Pasted text brings no-break and zero-width spaces, which would make two marks out of one.
fn trim(cell: Str) -> Str { unicode.trim_where(cell, char => "{char}".is_blank()) }
