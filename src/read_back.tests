// Reads a printed report as a surveyor would, and checks it against the rows of the file. This
// works from README.md and NOTES.md, and uses none of the program's logic.
import ./closures { Millimetres }
import ./exact
import ./horton
import ./sites { Known, Row }
import ./survey { Benchmark, Distance, Height }

pub type RowsByLine = Map<Int, Row>

// A benchmark goes by minus its line, which is its position in their file plus two.
data Walked { line: Int, sign: Int }
data PrintedLoop { name: Text, legs: List<Walked>, length: Distance, off: Int, allowed: Int }

fn PrintedLoop.is_failed(self) -> Bool { @off.abs() > @allowed }

fn PrintedLoop.has(self, line: Int) -> Bool { @legs.any(leg => leg.line == line) }

const caveat =
  "A likely error assumes one bad reading. If the repeats agree, level their failed loops again."

// Returns the exit code that should go with the report.
pub fn expect_true_report(
  report: Str,
  all_rows: RowsByLine,
  tolerance: Millimetres,
  benchmarks: List<Known>? = none,
  aside: [Int] = [],
) -> Int {
  var parts = report.split_text("\n\n").list()
  var rows = sites.without_copies(all_rows)
  rows.retain((line, _) => not aside.has(line))
  marks = Set.of(rows.values().flat_map(row => [row.from, row.to]))
  known = benchmarks else []
  checks = if parts[3].starts_with("Benchmarks to check") { parts.remove(3) } else { none }
  if not aside.is_empty() {
    expect cells(parts.remove(4), "Rows set aside")
      == all_rows.keys().filter(line => aside.has(line)).map(line => naming(all_rows, line))
  }

  copies = all_rows.keys().filter(line => not rows.has(line) and not aside.has(line))
  if not copies.is_empty() {
    expect cells(parts.remove(4), "Copied rows, which are left out")
      == copies.map(line => naming(all_rows, line) + ["{sites.first_like(all_rows, line)}"])
  }

  absent = known.filter(each => not marks.has(each.mark))
  if not absent.is_empty() {
    expect cells(parts.remove(4), "Benchmarks not in the survey").map(row => row.join(","))
      == absent.map(each => "{line_of(known, each.mark)},{each.mark}")
  }

  heights = if benchmarks is none { none } else { parts.remove(4) }
  [heading, totals, repeats, unchecked, new, old_set] = parts else panic("six parts are left")
  expect heading.words().filter_map(word => word.to_int()).first_items(2) == [rows.size, marks.size]
  expect heading.contains("allowed {tolerance.text().without_trailing_zeros()} mm")

  short = cells(new, "Short loops (new)").map(row => read_loop(row, rows, known, tolerance))
  tree = cells(old_set, "Tree loops (old)").map(row => read_loop(row, rows, known, tolerance))
  var survey = sites.survey_of(rows.values())
  survey.benchmarks = known
    .filter_map(each => survey.marks.find(each.mark))
    .map(mark => Benchmark { line: 0, mark, height: 0 })
  shortest = horton.shortest_lengths(survey)
  expect short.map(found => found.length) == shortest and tree.size == shortest.size
  expect_set(short, "S", rows)
  expect_set(tree, "T", rows)
  expect totals.lines()[1..].map(columns)
    == [totals_row("Short loops (new)", short), totals_row("Tree loops (old)", tree)]

  on_no_loop = rows.keys().filter(line => not is_on_a_loop(rows, known, line))
  expect cells(unchecked, "Unchecked readings, which lie on no loop")
    == on_no_loop.map(line => naming(rows, line))

  has_failed = short.any(found => found.is_failed())
  (listed, warning) = repeats.cut_text("\nNo short loop fails")
  expect (warning is not none) == (not has_failed and tree.any(found => found.is_failed()))
  to_repeat = suspect_rows(rows.keys(), short, line => naming(rows, line))
  to_check = suspect_rows(known.map(each => -line_of(known, each.mark)), short, line => [
    "{-line}",
    known[-line - 2].mark,
  ])
  has_height_range = to_check.any(row => row[2].starts_with("height is"))
  has_rise_range = to_repeat.any(row => row[3].starts_with("rise is"))
  expect_suspects(listed, "Readings to repeat", to_repeat, has_rise_range and not has_height_range)
  expect (checks is none) == to_check.is_empty()
  if checks is some(part) {
    expect_suspects(part, "Benchmarks to check", to_check, has_height_range)
  }

  if heights is some(part) {
    if has_failed {
      expect part == "Heights: none, until every short loop passes"
    } else {
      expect_heights(cells(part, "Heights"), rows, known, on_no_loop)
    }
  }

  if has_failed { 1 } else { 0 }
}

fn expect_suspects(part: Str, title: Str, expected: [List<Text>], has_caveat: Bool) {
  (table_only, after_caveat) = part.cut_text("\n{caveat}")
  expect after_caveat == if has_caveat { "" } else { none }
  expect cells(table_only, title) == expected
}

fn expect_heights(printed: [List<Text>], rows: RowsByLine, known: [Known], on_no_loop: [Int]) {
  expect printed.map(row => row[0])
    == Set.of(rows.values().flat_map(row => [row.from, row.to])).keys()
  given = Map.of(known, each => (each.mark, Height(each.height)))
  best = exact.heights(rows.values(), given)
  checked_rows = rows.keys().filter(line => not on_no_loop.has(line)).map(line => rows[line])
  by_checked = exact.reached(checked_rows, given.keys())
  for row in printed {
    [mark, height, basis] = row else panic("a height has three cells")
    in_its_part = exact.reached(rows.values(), [mark]).count(other => given.has(other))
    if in_its_part == 0 {
      expect height == "-" and basis == "no benchmark"
      continue
    }

    (whole, some(places)) = height.cut('.') else panic("a height has a point")
    units = "{whole}{places}".to_int() else panic("a height is a number")
    expect places.size == 5 and exact.is_close(Height.units(units), best[mark])
    if given.has(mark) {
      expect units == given[mark].units
      expect basis == if in_its_part == 1 { "known, unchecked" } else { "known" }
    } else {
      expect basis == if by_checked.has(mark) { "adjusted" } else { "unchecked" }
    }
  }
}

fn line_of(known: [Known], mark: Str) -> Int {
  2 + (known.find_where(each => each.mark == mark) else panic("{mark} isn't a benchmark"))
}

// The rows below a part's title and header.
fn cells(part: Str, title: Str) -> List<List<Text>> {
  lines = part.lines()
  if lines == ["{title}: none"] { return [] }
  expect lines[0] == "{title}: {lines.size - 2}"
  lines[2..].map(columns)
}

fn columns(line: Str) -> List<Text> {
  line.split_text("  ").filter(cell => not cell.is_blank()).map(cell => copy cell.trim())
}

// Follows the printed route through the file, and adds it up again.
fn read_loop(
  printed: [Text],
  rows: RowsByLine,
  known: [Known],
  tolerance: Millimetres,
) -> PrintedLoop {
  route = printed[5].words().list()
  expect route.size >= 3 and route.first() == route.last()

  var legs = List<Walked>()
  for at in 1..route.size by 2 {
    if route[at] == "(known)" {
      (from, to) = (line_of(known, route[at - 1]), line_of(known, route[at + 1]))
      expect at == route.size - 2 and to < from
      legs.extend([Walked { line: -from, sign: -1 }, Walked { line: -to, sign: 1 }])
      continue
    }

    line = route[at].trim_chars(ascii_set("()")).to_int() else panic("a leg names its line")
    row = rows.get(line) else panic("line {line} isn't a reading")
    is_forward = row.from == route[at - 1] and row.to == route[at + 1]
    expect is_forward or (row.to == route[at - 1] and row.from == route[at + 1])
    expect not legs.any(leg => leg.line == line)
    legs.push(Walked { line, sign: if is_forward { 1 } else { -1 } })
  }

  length = Distance.units(legs.filter(leg => leg.line > 0).sum(leg => rows[leg.line].length.units))
  off = legs.sum(
    leg => leg.sign
      * (if leg.line > 0 { rows[leg.line].rise } else { known[-leg.line - 2].height }).units
  )
  allowed = (tolerance.units.pow(2) * length.units / 1_000_000).isqrt()
  found = PrintedLoop { name: printed[0], legs, length, off, allowed }
  verdict = if found.is_failed() { "FAIL" } else { "ok" }
  expect printed[1..5] == [metres(length), mm(off), mm(allowed), verdict]
  found
}

fn expect_set(set: [PrintedLoop], prefix: Str, rows: RowsByLine) {
  lines = rows.keys()
  expect set.map(found => found.name) == List.filled_by(set.size, at => "{prefix}{at + 1}")
  expect set.map(found => found.length).is_sorted()
  expect horton.are_independent(
    set.map(found => found.legs.filter_map(leg => lines.find(leg.line)))
  )
}

fn totals_row(title: Str, set: [PrintedLoop]) -> List<Text> {
  total = metres(set.sum(found => found.length))
  longest = set.last().map(found => metres(found.length)) else "-"
  [title, "{set.size}", total, longest, "{set.count(found => found.is_failed())}"]
}

// Whether there's another way from one end of the reading to the other.
fn is_on_a_loop(rows: RowsByLine, known: [Known], line: Int) -> Bool {
  var reached = Set.of([rows[line].from]), count = 0
  while count < reached.size {
    count = reached.size
    if known.any(each => reached.has(each.mark)) { reached.extend(known.map(each => each.mark)) }
    for other, row in rows {
      if other != line and reached.has(row.from) != reached.has(row.to) {
        reached.extend([row.from, row.to])
      }
    }
  }

  reached.has(rows[line].to)
}

fn suspect_rows(
  lines: [Int],
  short: [PrintedLoop],
  name: fn(Int) -> List<Text>,
) -> List<List<Text>> {
  failed = short.filter(found => found.is_failed())
  var expected = List<List<Text>>()
  for line in lines.sorted_by(line => -failed.count(found => found.has(line))) {
    own = failed.filter(found => found.has(line))
    if own.is_empty() { continue }

    group = group_around(own, failed)
    names = own.map(found => found.name).join(" ")
    if explanation(line, group, short) is some(error) {
      expected.push(name(line) + [error, names])
    } else if own[0].legs.all(leg => explanation(leg.line, group, short) is none) {
      expected.push(name(line) + ["unknown, as several may be wrong", names])
    }
  }

  expected
}

// These failed loops, and all that are joined to them by shared readings.
fn group_around(start: [PrintedLoop], failed: [PrintedLoop]) -> List<PrintedLoop> {
  lines = Set.of(start.flat_map(found => found.legs.map(leg => leg.line)))
  wider = failed.filter(found => found.legs.any(leg => lines.has(leg.line)))
  if wider.size == start.size { wider } else { group_around(wider, failed) }
}

// Tries each correction that would leave some loop just at its allowance.
fn explanation(line: Int, group: [PrintedLoop], short: [PrintedLoop]) -> Text? {
  if not group.all(found => found.has(line)) { return none }
  own = short.filter(found => found.has(line))
  drops = own
    .flat_map(found => [found.off - found.allowed, found.off + found.allowed])
    .flat_map(drop => [drop, -drop])
    .filter(drop => own.all(found => closes_if_lowered(found, line, drop)))
  least = try drops.map(drop => drop.abs()).min()
  most = try drops.map(drop => drop.abs()).max()
  quantity = if line > 0 { "rise" } else { "height" }
  "{quantity} is {mm(least)} to {mm(most)} mm too {if drops[0] > 0 { "high" } else { "low" }}"
}

fn closes_if_lowered(found: PrintedLoop, line: Int, drop: Int) -> Bool {
  change = found.legs.sum(leg => if leg.line == line { -drop * leg.sign } else { 0 })
  (found.off + change).abs() <= found.allowed
}

fn naming(rows: RowsByLine, line: Int) -> List<Text> { ["{line}", rows[line].from, rows[line].to] }

fn metres(length: Distance) -> Text { length.text().without_trailing_zeros() }

fn mm(hundredths: Int) -> Text { "{Millimetres.units(hundredths)}" }
