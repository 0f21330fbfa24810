// Writes a drawn site's rows and benchmarks as CSV.
import random
import ./sites { Known, Row, pick }

// A survey with just the four columns, in which the rows on some lines may be rubbed out.
pub fn plain(rows: [Row], blank_lines: [Int] = []) -> Text {
  var text = "from,to,rise,length\n"
  for line, row in by_line(rows) {
    if not blank_lines.has(line) { text.add(cells(row).join(",")) }
    text.add("\n")
  }

  text
}

pub fn cells(row: Row) -> List<Text> { [row.from, row.to, "{row.rise}", "{row.length}"] }

// The rows by the lines that `plain` puts them on.
pub fn by_line(rows: [Row]) -> Map<Int, Row> {
  Map.of_pairs(List.filled_by(rows.size, at => (at + 2, rows[at])))
}

pub fn benchmarks(known: [Known]) -> Text {
  "mark,height\n" + known.map(each => "{each.mark},{each.height}\n").join("")
}

pub data File { text: Text, rows_by_line: Map<Int, Row> }

const other_headings: List<Text> = ["note", "Note", "", " ", "rise 2"]

const notes: List<Text> = [
  "",
  "20",
  "nail",
  "\"5\"\" pipe\"",
  "\"windy, low sun\"",
  "\"staff 2; windy|cold\twet, dark, late, tired, rushed\"",
]

// Writes the rows as some spreadsheet or person might, among blank rows and other columns.
pub fn write(edit rng: random.Rng, rows: [Row]) -> File {
  (separator, point) = pick(edit rng, [(",", "."), (";", ","), ("\t", "."), ("|", ".")])
  other_count = rng.below(4)
  var order = List.filled_by(4 + other_count, at => at)
  rng.shuffle(edit order)

  var header = padded(edit rng, ["From", "to", "RISE", "length"])
  for _ in 0..other_count { header.push(pick(edit rng, other_headings)) }
  var text = blank_rows(edit rng, separator), rows_by_line = Map<Int, Row>()
  text.add(order.map(at => header[at]).join(separator) + "\n")

  for row in rows {
    text.add(blank_rows(edit rng, separator))
    rows_by_line[text.count("\n") + 1] = row
    numbers = [row.rise.text(), row.length.text()].map(
      number => pick(edit rng, [number, number.without_trailing_zeros()]).replace(".", point)
    )
    var filled = padded(edit rng, [row.from, row.to, numbers[0], numbers[1]])
    for _ in 0..other_count { filled.push(pick(edit rng, notes)) }
    text.add(order.map(at => filled[at]).join(separator) + "\n")
  }

  text.add(blank_rows(edit rng, separator))
  File { text: text.replace("\n", pick(edit rng, ["\n", "\r\n"])), rows_by_line }
}

const spaces: List<Text> = [
  " ",
  "\u{a0}",
  "\u{2009}",
  "\u{202f}",
  "\u{3000}",
  "\u{200b}",
  "\u{feff}",
]

// Puts spaces of any kind around some of the cells, as typing and pasting do.
fn padded(edit rng: random.Rng, take cells: List<Text>) -> List<Text> {
  for edit cell in cells {
    while rng.below(6) == 0 {
      space = pick(edit rng, spaces)
      cell = if rng.below(2) == 0 { space + cell } else { cell + space }
    }
  }

  cells
}

// There are usually none, and each may have any number of cells.
fn blank_rows(edit rng: random.Rng, separator: Str) -> Text {
  var text = ""
  while rng.below(8) == 0 {
    text.add(separator.repeat(rng.below(9)) + " ".repeat(rng.below(2)) + "\n")
  }

  text
}
