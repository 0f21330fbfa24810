// The printed report. What to do next comes first, since the two sets of loops can be long.
import unicode
import ./blunders { Suspect }
import ./closures { Closure, Millimetres, Tolerance }
import ./comparison { Comparison }
import ./heights { Level }
import ./loops { Loop }
import ./survey { Distance, Height, Survey }

// A suspect is a reading to repeat or a benchmark to check.
pub data Report { text: Text, has_suspects: Bool }

pub fn Report.of(compared: Comparison, tolerance: Tolerance) -> Report {
  // There's a suspect just when a short loop fails, and never if the readings and
  // benchmarks are perfect.
  claim result.has_suspects == closures.any_misses(compared.short, tolerance)
  claim every truth: List<Int> {
    if loops.is_perfect(compared.survey.links(), truth) { not result.has_suspects }
  } by {
    prove every found in compared.short { found.misclosure == 0 } by {
      loops.perfect_links_add_to_zero(compared.survey.links(), truth, found)
    }
  }

  // The readings to repeat and the benchmarks to check come from the short loops.
  claim before suspect_sections(_, listed, _) {
    any blunders.suspects(judged, _) returned found {
      listed == found and closures.is_judged(judged, compared.short, tolerance)
    }
  }

  // A lone blunder is looked for in every reading and every benchmark.
  claim before blunders.suspects(_, count) { count == compared.survey.links().size }

  // Each set is listed under its own title.
  claim before loops_section(_, method, judged) {
    closures.is_judged(
      judged,
      if method is :short { compared.short } else { compared.tree },
      tolerance,
    )
  }

  // No height is given while a short loop fails. Otherwise they're given if there's a file of
  // benchmarks.
  claim before heights_section(_, listed) {
    not closures.any_misses(compared.short, tolerance)
      and any heights.of(given) returned levels { given == compared and listed == levels }
  }

  claim if compared.survey.is_tied and closures.any_misses(compared.short, tolerance) {
    result.text.contains(no_heights)
  }

  claim not compared.survey.is_tied
    or closures.any_misses(compared.short, tolerance)
    or any heights_section returned listing { result.text.contains(listing) }

  // No list is left out of the text.
  claim any suspect_sections returned listings {
    every listing in listings { result.text.contains(listing) }
  }

  claim any unchecked_section returned listing { result.text.contains(listing) }
  claim compared.survey.set_aside.is_empty()
    or any aside_section returned listing { result.text.contains(listing) }
  claim compared.survey.copies.is_empty()
    or any copies_section returned listing { result.text.contains(listing) }
  claim compared.survey.absent.is_empty()
    or any absent_section returned listing { result.text.contains(listing) }
  claim every method: Method {
    any loops_section(_, shown, _) returned listing {
      shown == method and result.text.contains(listing)
    }
  }

  survey = compared.survey
  tree = closures.judge(compared.tree, tolerance)
  short = closures.judge(compared.short, tolerance)
  suspects = blunders.suspects(short, survey.links().size)
  proof blunders.each_suspect_is_on_a_failed_loop(short, suspects)
  proof blunders.no_failed_loop_is_passed_over(short, suspects)

  var sections: List<Text> = [summary(survey, tolerance, tree, short)]
  sections.append(suspect_sections(survey, suspects, tree))
  sections.push(unchecked_section(survey, compared.unchecked()))
  if not survey.set_aside.is_empty() { sections.push(aside_section(survey)) }
  if not survey.copies.is_empty() { sections.push(copies_section(survey)) }
  if not survey.absent.is_empty() { sections.push(absent_section(survey)) }
  if survey.is_tied {
    sections.push(
      if suspects.is_empty() { heights_section(survey, heights.of(compared)) } else { no_heights }
    )
  }

  sections.push(loops_section(survey, :short, short))
  sections.push(loops_section(survey, :tree, tree))
  Report { text: with_gaps(sections), has_suspects: not suspects.is_empty() }
}

fn with_gaps(sections: [Text]) -> Text {
  claim every listing in sections { result.contains(listing) }

  sections.join("\n")
}

table Method | title: Str          | prefix: Str {
  short      | "Short loops (new)" | "S"
  tree       | "Tree loops (old)"  | "T"
}

fn summary(survey: Survey, tolerance: Tolerance, tree: [Closure], short: [Closure]) -> Text {
  readings = survey.readings.size.with_noun("reading", "readings")
  marks = survey.marks.size.with_noun("mark", "marks")
  limit = tolerance.text().without_trailing_zeros()
  header: List<Text> = ["", "loops", "total m", "longest m", "failed"]
  totals = unicode.format_table(
    [header, summary_row(:short, short), summary_row(:tree, tree)],
    [:left, :right, :right, :right, :right],
  )

  "{readings} between {marks}. A loop is allowed {limit} mm x sqrt(km).\n\n{totals}"
}

fn summary_row(method: Method, set: [Closure]) -> List<Text> {
  lengths = set.map(closure => closure.path.length)
  longest = if lengths.max() is some(length) { metres(length) } else { "-" }
  [method.title, "{set.size}", metres(lengths.sum()), longest, "{failed_count(set)}"]
}

fn failed_count(set: [Closure]) -> Size { set.count(closure => closure.is_failed()) }

// Two equal blunders can look just like one error in a good reading that their loops share.
const one_bad_reading =
  "A likely error assumes one bad reading. If the repeats agree, level their failed loops again.\n"

const only_tree_fails =
  "No short loop fails, but small errors add up along a tree loop. Check the level.\n"

fn readings_among(survey: Survey, suspects: [Suspect]) -> List<Suspect> {
  suspects.filter(suspect => not survey.is_benchmark_link(suspect.link))
}

fn benchmarks_among(survey: Survey, suspects: [Suspect]) -> List<Suspect> {
  suspects.filter(suspect => survey.is_benchmark_link(suspect.link))
}

fn has_range(suspects: [Suspect]) -> Bool { suspects.any(suspect => suspect.error is not none) }

// The readings to repeat, and then the benchmarks to check if there are any.
fn suspect_sections(survey: Survey, suspects: [Suspect], tree: [Closure]) -> List<Text> {
  claim result.size == if benchmarks_among(survey, suspects).is_empty() { 1 } else { 2 }
  claim any repeats_section(_, listed) returned listing {
    listed == readings_among(survey, suspects) and result[0].starts_with(listing)
  }

  claim result.size == 1 or any checks_section(_, listed) returned listing {
    listed == benchmarks_among(survey, suspects) and result[1].starts_with(listing)
  }

  // No range is given without saying what it assumes, under the last list that has one.
  claim if has_range(suspects) {
    result[if has_range(benchmarks_among(survey, suspects)) { 1 } else { 0 }].ends_with(
      one_bad_reading
    )
  }

  to_repeat = readings_among(survey, suspects)
  to_check = benchmarks_among(survey, suspects)
  var sections: List<Text> = [repeats_section(survey, to_repeat)]
  if not to_check.is_empty() { sections.push(checks_section(survey, to_check)) }

  if has_range(to_check) {
    sections[1].add(one_bad_reading)
  } else if has_range(to_repeat) {
    sections[0].add(one_bad_reading)
  } else if suspects.is_empty() and failed_count(tree) > 0 {
    sections[0].add(only_tree_fails)
  }

  sections
}

fn repeats_section(survey: Survey, suspects: [Suspect]) -> Text {
  claim before section(_, rows, _) {
    rows.size == suspects.size + 1 and every at, suspect in suspects {
      begins_with_reading(survey, suspect.link, rows[at + 1])
        and rows[at + 1].size == 5
        and says_which_way(suspect, rows[at + 1][3])
    }
  }

  // The list of loops has no limit on its width, so it goes last, where it pads no other row.
  var rows: List<List<Text>> = [["line", "from", "to", "likely error", "failed loops"]]
  for suspect in suspects {
    error = likely_error("rise", suspect)
    rows.push(reading_cells(survey, suspect.link) + [error, failed_loops(suspect)])
  }

  section("Readings to repeat", rows, [:right])
}

fn checks_section(survey: Survey, suspects: [Suspect]) -> Text {
  claim before section(_, rows, _) {
    rows.size == suspects.size + 1 and every at, suspect in suspects {
      survey.benchmark_of(suspect.link) is some(benchmark)
        and rows[at + 1].size == 4
        and rows[at + 1][0].bytes == signed_decimal(benchmark.line)
        and rows[at + 1][1] == survey.marks[benchmark.mark]
        and says_which_way(suspect, rows[at + 1][2])
    }
  }

  var rows: List<List<Text>> = [["line", "mark", "likely error", "failed loops"]]
  for suspect in suspects {
    benchmark = survey.benchmark_of(suspect.link) else panic("only benchmarks are checked")
    error = likely_error("height", suspect)
    rows.push(["{benchmark.line}", survey.marks[benchmark.mark], error, failed_loops(suspect)])
  }

  section("Benchmarks to check", rows, [:right])
}

fn failed_loops(suspect: Suspect) -> Text {
  suspect.failed_loops.map(number => "{Method.short.prefix}{number}").join(" ")
}

// A rise or a height is called too high just when lowering it would close its loops.
spec fn says_which_way(suspect: Suspect, cell: Str) -> Bool {
  cell.ends_with("too high") == (suspect.error is some(range) and range.low > 0 and range.high > 0)
    and cell.ends_with("too low")
      == (suspect.error is some(range) and range.low < 0 and range.high < 0)
}

fn likely_error(quantity: Str, suspect: Suspect) -> Text {
  claim says_which_way(suspect, result)

  range = suspect.error else return "unknown, as several may be wrong"
  if range.low > 0 {
    "{quantity} is {millimetres(range.low)} to {millimetres(range.high)} mm too high"
  } else {
    "{quantity} is {millimetres(-range.high)} to {millimetres(-range.low)} mm too low"
  }
}

fn unchecked_section(survey: Survey, unchecked_links: [Size]) -> Text {
  // Just the readings on no loop at all are listed.
  proved require every link in 0..survey.links().size {
    unchecked_links.has(link) == not loops.is_on_some_loop(survey.links(), link)
  }

  claim before section(_, rows, _) {
    unchecked = unchecked_links.filter(link => survey.reading_of(link) is not none)
    rows.size == unchecked.size + 1
      and every at, link in unchecked { begins_with_reading(survey, link, rows[at + 1]) }
  }

  var rows: List<List<Text>> = [["line", "from", "to"]]
  for link in unchecked_links.filter(link => not survey.is_benchmark_link(link)) {
    rows.push(reading_cells(survey, link))
  }

  section("Unchecked readings, which lie on no loop", rows, [:right])
}

fn aside_section(survey: Survey) -> Text {
  claim before section(_, rows, _) {
    rows.size == survey.set_aside.size + 1 and every at, row in survey.set_aside {
      rows[at + 1].size == 3
        and rows[at + 1][0].bytes == signed_decimal(row.line)
        and rows[at + 1][1] == row.from
        and rows[at + 1][2] == row.to
    }
  }

  var rows: List<List<Text>> = [["line", "from", "to"]]
  for row in survey.set_aside { rows.push(["{row.line}", row.from, row.to]) }
  section("Rows set aside", rows, [:right])
}

fn copies_section(survey: Survey) -> Text {
  claim before section(_, rows, _) {
    rows.size == survey.copies.size + 1 and every at, copied in survey.copies {
      rows[at + 1].size == 4
        and rows[at + 1][0].bytes == signed_decimal(copied.line)
        and rows[at + 1][3].bytes == signed_decimal(match copied.original {
          :used(number) => survey.readings[number].line
          :aside(number) => survey.set_aside[number].line
        })
    }
  }

  var rows: List<List<Text>> = [["line", "from", "to", "copy of"]]
  for copied in survey.copies {
    (original_line, from, to) = match copied.original {
      :used(at) => {
        reading = survey.readings[at]
        (reading.line, survey.marks[reading.from], survey.marks[reading.to])
      }
      :aside(at) => {
        row = survey.set_aside[at]
        (row.line, row.from, row.to)
      }
    }

    rows.push(["{copied.line}", from, to, "{original_line}"])
  }

  section("Copied rows, which are left out", rows, [:right])
}

fn absent_section(survey: Survey) -> Text {
  claim before section(_, rows, _) {
    rows.size == survey.absent.size + 1 and every at, missing in survey.absent {
      rows[at + 1].size == 2
        and rows[at + 1][0].bytes == signed_decimal(missing.line)
        and rows[at + 1][1] == missing.name
    }
  }

  var rows: List<List<Text>> = [["line", "mark"]]
  for missing in survey.absent { rows.push(["{missing.line}", missing.name]) }
  section("Benchmarks not in the survey", rows, [:right])
}

// The row begins with the reading's line in the file, and its marks.
spec fn begins_with_reading(survey: Survey, link: Size, row: [Text]) -> Bool {
  reading = survey.reading_of(link) else return false
  row.size >= 3
    and row[0].bytes == signed_decimal(reading.line)
    and row[1] == survey.marks[reading.from]
    and row[2] == survey.marks[reading.to]
}

fn reading_cells(survey: Survey, link: Size) -> List<Text> {
  reading = survey.reading_of(link) else panic("only readings are listed with two marks")
  ["{reading.line}", survey.marks[reading.from], survey.marks[reading.to]]
}

// Adjusting would smear a blunder over the site.
const no_heights = "Heights: none, until every short loop passes\n"

fn heights_section(survey: Survey, levels: [Level]) -> Text {
  claim before section(_, rows, _) {
    rows.size == levels.size + 1 and every mark, level in levels {
      rows[mark + 1].size == 3
        and rows[mark + 1][0] == survey.marks[mark]
        and (if level.height is some(given) {
          rows[mark + 1][1] == given.text()
        } else {
          rows[mark + 1][1] == "-"
        })
        and rows[mark + 1][2] == level.basis.label
    }
  }

  var rows: List<List<Text>> = [["mark", "height m", "basis"]]
  for mark, level in levels {
    height = if level.height is some(given) { given.text() } else { "-" }
    rows.push([survey.marks[mark], height, level.basis.label])
  }

  section("Heights", rows, [:left, :right])
}

fn loops_section(survey: Survey, method: Method, set: [Closure]) -> Text {
  claim before section(title, rows, _) {
    title == method.title and rows.size == set.size + 1 and every at, closure in set {
      rows[at + 1].size == 6 and (rows[at + 1][4] == "FAIL") == closure.is_failed()
    }
  }

  var rows: List<List<Text>> = [["loop", "length m", "off mm", "allowed mm", "result", "route"]]
  for closure in set {
    rows.push([
      "{method.prefix}{closure.number}",
      metres(closure.path.length),
      "{millimetres(closure.path.misclosure)}",
      "{millimetres(closure.allowance)}",
      if closure.is_failed() { "FAIL" } else { "ok" },
      route(survey, closure.path),
    ])
  }

  section(method.title, rows, [:left, :right, :right, :right])
}

// The marks in turn. Two marks may have several readings, so each one's line goes between them.
fn route(survey: Survey, path: Loop) -> Text {
  var text = copy survey.marks[path.legs[0].from]
  for leg in path.legs {
    if leg.to == survey.datum() { continue }
    way = if survey.reading_of(leg.link) is some(reading) { "{reading.line}" } else { "known" }
    text.add(" ({way}) {survey.marks[leg.to]}")
  }

  text
}

// The first row is the header.
fn section(title: Str, rows: [List<Text>], alignments: [unicode.Align]) -> Text {
  if rows.size == 1 { return "{title}: none\n" }
  "{title}: {rows.size - 1}\n{unicode.format_table(rows, alignments)}"
}

fn metres(distance: Distance) -> Text { distance.text().without_trailing_zeros() }

fn millimetres(height: Height) -> Millimetres { Millimetres.units(height.units) }
