// Reads CSV with a header. A spreadsheet in Chile writes semicolons and decimal commas.
import csv
import unicode

pub data MissingColumn { name: Text }

MissingColumn is Shown {
  fn text(self) -> LogLine { "the header has no column named {@name}" }
}

pub data OpenQuote { line: Size }

OpenQuote is Shown {
  fn text(self) -> LogLine {
    advice: LogLine = "so remove any ditto marks, and keep each cell on one line"
    "a quote is still open at the end of line {@line}, {advice}"
  }
}

// A file whose header has been read. `csv.named_reader` can't be given the file itself, since it
// refuses some blank rows and repeated names before they can be ignored.
pub type Sheet<Row> {
  rows: Rows,
  width: Size,               // how many cells the header has
  columns: Map<Text, Size>,  // the position of each of Row's fields
}

const separators: List<csv.Separator> = [',', ';', '\t', '|']

// The header decides the separator, since decimal commas and notes can mislead a guess from the
// rows. If no separator gives it every column, the guess only chooses which fault to report.
pub fn open<Row: csv.Csv + Owned>(text: Str) -> Sheet<Row> {
  for separator in separators {
    return open_with<Row>(text, separator) catch e {
      // No other separator would close it, and it can mislead the guess.
      if e is OpenQuote(fault) { fail fault }
      continue
    }
  }

  open_with<Row>(text, csv.guess_separator(text))
}

fn open_with<Row: csv.Csv + Owned>(text: Str, separator: csv.Separator) -> Sheet<Row> {
  var rows = Rows { lines: text.lines(), separator }
  header = rows.next_filled() else []
  names = header.map(name => trim(name).lower_ascii())

  var columns = Map<Text, Size>()
  for name in csv.column_names<Row>() {
    columns[name] = names.find(name) else fail MissingColumn { name }
    if names.count(other => other == name) > 1 {
      fail csv.ParseError { line: rows.line, kind: :duplicate_column }
    }
  }

  Sheet<Row> { rows, width: names.size, columns }
}

// The latest row's line.
pub fn Sheet.line(self) -> Size { @rows.line }

pub fn Sheet.next<Row: csv.Csv + Owned>(edit self) -> Row? {
  cells = try @rows.next_filled()
  line = @rows.line
  if cells.size != @width { fail csv.ParseError { line, kind: :wrong_cell_count } }
  @decode(cells) catch csv.RecordError(fault) { fail csv.RecordError { ..fault, line } }
}

// The library only decodes what it has read itself, so it's given a file of just this row.
fn Sheet.decode<Row: csv.Csv + Owned>(self, cells: [Text]) -> Row {
  var writer = csv.Writer.for_programs(@rows.separator)
  writer.write_row(@columns.keys())
  writer.write_row(@columns.values().map(at => copy trim(cells[at])))
  file = writer.take_text()

  var alone = csv.named_reader(file, @rows.separator)
  if not alone.next() { panic("a row was just written") }
  alone.decode<Row>(csv.RecordOptions {
    decimal_mark: if @rows.separator == ';' { :comma } else { :point },
  })
}

// A row is one line, and each is parsed alone. Given several, CSV would take two ditto marks for
// the quotes around one cell, which holds every line between them.
type Rows { lines: List<Str>, separator: csv.Separator, line: Size = 0 }

// Moves to the next row that isn't blank, and returns its cells.
fn Rows.next_filled(edit self) -> List<Text>? {
  while @lines.get(@line) is some(text) {
    @line += 1
    var alone = csv.reader(text, @separator)
    has_row = alone.next() catch fault {
      if fault.kind is :unclosed_quote { fail OpenQuote { line: @line } }
      fail csv.ParseError { ..fault, line: @line }
    }

    if has_row and not alone.row.all(cell => cell.is_blank()) { return alone.row }
  }

  none
}

// Pasted text brings no-break and zero-width spaces. They would spoil a heading or a number, and be
// printed with a name.
fn trim(cell: Str) -> Str { unicode.trim_where(cell, char => "{char}".is_blank()) }
