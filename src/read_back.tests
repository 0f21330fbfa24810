// Reads a printed report as a surveyor would, and checks it against the rows of the file. This
// works from README.md and NOTES.md, and uses none of the program's logic.
import ./closures { Millimetres }
import ./sites { Row }
import ./survey { Distance }

pub type RowsByLine = Map<Int, Row>

data Walked { line: Int, sign: Int }
data PrintedLoop { name: Text, legs: List<Walked>, length: Distance, off: Int, allowed: Int }

fn PrintedLoop.is_failed(self) -> Bool { @off.abs() > @allowed }

fn PrintedLoop.has(self, line: Int) -> Bool { @legs.any(leg => leg.line == line) }

const caveat =
  "A likely error assumes one bad reading. If the repeats agree, level their failed loops again."

// Returns the exit code that should go with the report.
pub fn expect_true_report(report: Str, all_rows: RowsByLine, tolerance: Millimetres) -> Int {
  var parts = report.split_text("\n\n").list()
  rows = sites.without_copies(all_rows)
  copies = all_rows.keys().filter(line => not rows.has(line))
  if not copies.is_empty() {
    expect cells(parts.remove(4), "Copied rows, which are left out")
      == copies.map(line => naming(all_rows, line) + ["{sites.first_like(all_rows, line)}"])
  }

  [heading, totals, repeats, unchecked, new, old_set] = parts else panic("six parts are left")
  marks = Set.of(rows.values().flat_map(row => [row.from, row.to]))
  expect heading.words().filter_map(word => word.to_int()).first_items(2) == [rows.size, marks.size]
  expect heading.contains("allowed {tolerance.text().without_trailing_zeros()} mm")

  short = cells(new, "Short loops (new)").map(row => read_loop(row, rows, tolerance))
  tree = cells(old_set, "Tree loops (old)").map(row => read_loop(row, rows, tolerance))
  shortest = sites.shortest_lengths(sites.survey_of(rows.values()))
  expect short.map(found => found.length) == shortest and tree.size == shortest.size
  expect_set(short, "S", rows)
  expect_set(tree, "T", rows)
  expect totals.lines()[1..].map(columns)
    == [totals_row("Short loops (new)", short), totals_row("Tree loops (old)", tree)]

  expect cells(unchecked, "Unchecked readings, which lie on no loop")
    == rows.keys().filter(line => not is_on_a_loop(rows, line)).map(line => naming(rows, line))

  has_failed = short.any(found => found.is_failed())
  (listed, warning) = repeats.cut_text("\nNo short loop fails")
  expect (warning is not none) == (not has_failed and tree.any(found => found.is_failed()))
  to_repeat = rows_to_repeat(rows, short)
  (table_only, after_caveat) = listed.cut_text("\n{caveat}")
  expect after_caveat == if to_repeat.any(row => row[3].starts_with("rise is")) { "" } else { none }
  expect cells(table_only, "Readings to repeat") == to_repeat
  if has_failed { 1 } else { 0 }
}

// The rows below a part's title and header.
fn cells(part: Str, title: Str) -> List<List<Text>> {
  lines = part.lines()
  if lines == ["{title}: none"] { return [] }
  expect lines[0] == "{title}: {lines.size - 2}"
  lines[2..].map(columns)
}

fn columns(line: Str) -> List<Text> {
  line.split_text("  ").filter(cell => not cell.is_blank()).map(cell => copy cell.trim())
}

// Follows the printed route through the file, and adds it up again.
fn read_loop(printed: [Text], rows: RowsByLine, tolerance: Millimetres) -> PrintedLoop {
  route = printed[5].words().list()
  expect route.size >= 3 and route.first() == route.last()

  var legs = List<Walked>()
  for at in 1..route.size by 2 {
    line = route[at].trim_chars(ascii_set("()")).to_int() else panic("a leg names its line")
    row = rows.get(line) else panic("line {line} isn't a reading")
    is_forward = row.from == route[at - 1] and row.to == route[at + 1]
    expect is_forward or (row.to == route[at - 1] and row.from == route[at + 1])
    expect not legs.any(leg => leg.line == line)
    legs.push(Walked { line, sign: if is_forward { 1 } else { -1 } })
  }

  length = Distance.units(legs.sum(leg => rows[leg.line].length.units))
  off = legs.sum(leg => leg.sign * rows[leg.line].rise.units)
  allowed = (tolerance.units.pow(2) * length.units / 1_000_000).isqrt()
  found = PrintedLoop { name: printed[0], legs, length, off, allowed }
  verdict = if found.is_failed() { "FAIL" } else { "ok" }
  expect printed[1..5] == [metres(length), mm(off), mm(allowed), verdict]
  found
}

fn expect_set(set: [PrintedLoop], prefix: Str, rows: RowsByLine) {
  lines = rows.keys()
  expect set.map(found => found.name) == List.filled_by(set.size, at => "{prefix}{at + 1}")
  expect set.map(found => found.length).is_sorted()
  expect sites.are_independent(set.map(found => found.legs.filter_map(leg => lines.find(leg.line))))
}

fn totals_row(title: Str, set: [PrintedLoop]) -> List<Text> {
  total = metres(set.sum(found => found.length))
  longest = set.last().map(found => metres(found.length)) else "-"
  [title, "{set.size}", total, longest, "{set.count(found => found.is_failed())}"]
}

// Whether there's another way from one end of the reading to the other.
fn is_on_a_loop(rows: RowsByLine, line: Int) -> Bool {
  var reached = Set.of([rows[line].from]), count = 0
  while count < reached.size {
    count = reached.size
    for other, row in rows {
      if other != line and reached.has(row.from) != reached.has(row.to) {
        reached.extend([row.from, row.to])
      }
    }
  }

  reached.has(rows[line].to)
}

fn rows_to_repeat(rows: RowsByLine, short: [PrintedLoop]) -> List<List<Text>> {
  failed = short.filter(found => found.is_failed())
  var expected = List<List<Text>>()
  for line in rows.keys().sorted_by(line => -failed.count(found => found.has(line))) {
    own = failed.filter(found => found.has(line))
    if own.is_empty() { continue }

    group = group_around(own, failed)
    names = own.map(found => found.name).join(" ")
    if explanation(line, group, short) is some(error) {
      expected.push(naming(rows, line) + [error, names])
    } else if own[0].legs.all(leg => explanation(leg.line, group, short) is none) {
      expected.push(naming(rows, line) + ["unknown, as several may be wrong", names])
    }
  }

  expected
}

// These failed loops, and all that are joined to them by shared readings.
fn group_around(start: [PrintedLoop], failed: [PrintedLoop]) -> List<PrintedLoop> {
  lines = Set.of(start.flat_map(found => found.legs.map(leg => leg.line)))
  wider = failed.filter(found => found.legs.any(leg => lines.has(leg.line)))
  if wider.size == start.size { wider } else { group_around(wider, failed) }
}

// Tries each correction that would leave some loop just at its allowance.
fn explanation(line: Int, group: [PrintedLoop], short: [PrintedLoop]) -> Text? {
  if not group.all(found => found.has(line)) { return none }
  own = short.filter(found => found.has(line))
  drops = own
    .flat_map(found => [found.off - found.allowed, found.off + found.allowed])
    .flat_map(drop => [drop, -drop])
    .filter(drop => own.all(found => closes_if_lowered(found, line, drop)))
  least = try drops.map(drop => drop.abs()).min()
  most = try drops.map(drop => drop.abs()).max()
  "rise is {mm(least)} to {mm(most)} mm too {if drops[0] > 0 { "high" } else { "low" }}"
}

fn closes_if_lowered(found: PrintedLoop, line: Int, drop: Int) -> Bool {
  change = found.legs.sum(leg => if leg.line == line { -drop * leg.sign } else { 0 })
  (found.off + change).abs() <= found.allowed
}

fn naming(rows: RowsByLine, line: Int) -> List<Text> { ["{line}", rows[line].from, rows[line].to] }

fn metres(length: Distance) -> Text { length.text().without_trailing_zeros() }

fn mm(hundredths: Int) -> Text { "{Millimetres.units(hundredths)}" }
