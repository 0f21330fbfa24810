import random
import ./exact
import ./samples
import ./site_files
import ./sites

fn report_of(survey: Survey) -> Report { Report.of(Comparison.of(survey), 12) }

fn report_on(rows: Str, aside: [Size] = []) -> Report {
  report_of(samples.read_files("from,to,rise,length\n{rows}", aside: aside))
}

fn tied_report(known: Str, rows: Str) -> Text { report_of(samples.tied(known, rows)).text }

test "a survey with no loops is wholly unchecked" {
  found = report_on("A,B,1,10\nB,C,1,10")
  expect not found.has_suspects
  expect found.text == """
    2 readings between 3 marks. A loop is allowed 12 mm x sqrt(km).

                       loops  total m  longest m  failed
    Short loops (new)      0        0          -       0
    Tree loops (old)       0        0          -       0

    Readings to repeat: none

    Unchecked readings, which lie on no loop: 2
    line  from  to
       2  A     B
       3  B     C

    Short loops (new): none

    Tree loops (old): none

    """
}

test "copies are found by their numbers' values, whatever the other columns say" {
  survey = samples.read_files("""
    from,to,rise,length,note
    BM1,TANK,2.317,55,Monday
    TANK,GATE,-0.4,80,
    BM1,TANK,2.3170,55.0,Tuesday
    TANK,GATE,-0.4,80,
    BM1,TANK,2.317,55,
    """)
  found = report_of(survey)
  expect not found.has_suspects and found.text.starts_with("2 readings between 3 marks")
  expect found.text.ends_with("""
    Unchecked readings, which lie on no loop: 2
    line  from  to
       2  BM1   TANK
       3  TANK  GATE

    Copied rows, which are left out: 3
    line  from  to    copy of
       4  BM1   TANK  2
       5  TANK  GATE  3
       6  BM1   TANK  2

    Short loops (new): none

    Tree loops (old): none

    """)
}

test "a copy is of the same marks, however their accents are stored" {
  found = report_on("Peña,A,0,10\nPen\u{303}a,A,-0.0,10")
  expect found.text.contains("left out: 1\nline  from  to  copy of\n   3  Peña  A   2\n")
}

test "a row that's the other way round, or differs at all, isn't a copy" {
  found = report_on("A,B,1.25,40\nB,A,-1.25,40\nB,C,2,60\nB,C,2,61\nC,D,0.5,90\nC,D,0.50001,90")
  expect found.text.starts_with("6 readings between 4 marks")
  expect found.text.contains("on no loop: none\n\nShort loops (new): 3\n")
  expect report_on("A,B,0,40\nB,A,0,40").text.contains("on no loop: none\n\nShort loops (new): 1\n")
}

test "copies anywhere change nothing but their own list, as if they were blank" (seed: u64) {
  var rng = random.new(seed)
  mark_count = rng.below(12)
  var rows = sites.draw(edit rng, mark_count)
  sites.spoil(edit rng, edit rows)
  sites.paste(edit rng, edit rows)
  rows += rows.filter(_ => rng.below(4) == 0)

  blanked = site_files.plain(rows, sites.copied_lines(site_files.by_line(rows)))
  found = report_of(samples.read_files(site_files.plain(rows)))
  rest = found.text.split_text("\n\n").filter(part => not part.starts_with("Copied rows"))
  expect Report { ..found, text: rest.join("\n\n") } == report_of(samples.read_files(blanked))
}

test "a copy doesn't take the place of a row that's set aside" {
  found =
    report_on("A,PEG,5,10\nA,B,1,10\nA,B,1.1,20\nA,PEG,5,10\nA,B,1,10\nA,B,1.1,20", aside: [4, 2])
  expect not found.has_suspects and found.text.starts_with("1 reading between 2 marks")
  expect found.text.contains("""
    Unchecked readings, which lie on no loop: 1
    line  from  to
       3  A     B

    Rows set aside: 2
    line  from  to
       2  A     PEG
       4  A     B

    Copied rows, which are left out: 3
    line  from  to   copy of
       5  A     PEG  2
       6  A     B    3
       7  A     B    4

    Short loops (new): none
    """)
}

test "every reading may be set aside" {
  found = report_on("A,A,1,10", aside: [2])
  expect not found.has_suspects and found.text.starts_with("0 readings between 0 marks")
}

test "two bad readings side by side get no estimate" {
  found = report_on("A,B,1.1,10\nA,B,1,20\nA,B,1.3,30")
  expect found.text.contains("2  A     B   unknown, as several may be wrong  S1 S2\n")
}

// Lines 2 and 5 are each 100 mm out, which looks just like one error on line 3.
test "a range comes with a warning, since two equal blunders can point at a good reading" {
  found = report_on("A,B,1.1,100\nB,C,1,100\nC,A,-2,100\nB,D,0.4,100\nD,C,0.5,110")
  expect found.text.split_text("\n\n").get(2) == """
    Readings to repeat: 1
    line  from  to  likely error                         failed loops
       3  B     C   rise is 93.43 to 106.57 mm too high  S1 S2
    A likely error assumes one bad reading. If the repeats agree, level their failed loops again.
    """
}

test "readings with no range get no warning about one bad reading" {
  found = report_on("A,B,1.1,100\nB,C,1,100\nC,A,-2,100\nB,D,0.47,100\nD,C,0.5,110")
  expect found.text.contains("Readings to repeat: 5\n")
  expect found.text.contains("6  D     C   unknown, as several may be wrong  S2\n\nUnchecked")
}

// The two short loops miss by 2 mm of 2.07 each, and the tree's loop around both by 4 mm of 2.4.
test "a tree loop that fails alone isn't passed over in silence" {
  found = report_on("A,B,0.002,20\nA,B,0,10\nA,B,-0.002,20")
  expect not found.has_suspects
  expect found.text.contains("Readings to repeat: none\nNo short loop fails, but")
}

test "a mark's name can't send commands to the terminal" {
  expect not report_on("A\u{1b}[2J,B,1,10\nB,A\u{1b}[2J,1,10").text.contains("\u{1b}")
}

// A panic or a hang fails this test.
test "a damaged file is refused or reported on" (position: u16, byte: u8?) {
  var bytes = copy "from,to,rise,length\nA,B,1.5,10\n\"B\",C,-2,1e1\nC,A,0.5,10.5\nC,D,1,1\n".bytes
  at = Int(position) % bytes.size
  if byte is some(damage) { bytes[at] = damage } else { bytes.truncate(at) }
  survey = samples.read_files(bytes.utf8() else return) catch _ { return }
  expect report_of(survey).text.contains("Readings to repeat")
}

// A line with several errors, and far from it a loop with one.
test "the warning stays under the readings if no benchmark has a range" {
  text = tied_report("P,0\nQ,0", "P,Q,0.1,10\nP,Q,0.3,20\nX,X,0.1,30")
  expect text.contains("""
       3  P     Q   unknown, as several may be wrong     S2
       4  X     X   rise is 97.93 to 102.07 mm too high  S3
    {one_bad_reading}
    Benchmarks to check: 2
    line  mark  likely error                      failed loops
       2  P     unknown, as several may be wrong  S1 S2
       3  Q     unknown, as several may be wrong  S1 S2

    Unchecked
    """)
}

test "benchmarks that no reading touches are listed, and change nothing else" {
  rows = "P,Q,0.1,10\nP,Q,0.1,10"
  listed = "Benchmarks not in the survey: 2\nline  mark\n   2  Z\n   4  A\n\n"
  text = tied_report("Z,9\nP,0\nA,9\nQ,0", rows)
  expect text.contains("   3  P     Q   2\n\n{listed}")
  expect text.replace(listed, "") == tied_report("\nP,0\n\nQ,0", rows)
}

test "heights are listed though no benchmark is in the survey" {
  expect tied_report(each("", "X,1"), "A,B,1,10")
    .contains("Heights: 2\nmark  height m  basis\nA            -  no benchmark\n")
  expect tied_report("X,1", "").contains("   2  X\n\nHeights: none\n\n")
}

test "a failed loop in a part with no benchmark holds back every height" {
  expect tied_report("P,0", "P,Q,1,10\nX,X,1,10").contains("\n\n{no_heights}\nShort loops")
}

test "a tree loop that fails alone doesn't hold back the heights" {
  text = tied_report("A,0", "A,B,0.002,20\nA,B,0,10\nA,B,-0.002,20")
  expect text.contains("No short loop fails, but") and text.contains("B      0.00000  adjusted\n")
}

test "one wrong benchmark is always named, unless it's the only one in its part" (seed: u64) {
  var rng = random.new(seed)
  mark_count = rng.below(20)
  rows = sites.draw(edit rng, mark_count)
  var known = sites.draw_known(edit rng, rows)
  if known.is_empty() { return }
  bad = rng.below(known.size)
  known[bad].height += 1

  text = report_of(samples.read_files(site_files.plain(rows), site_files.benchmarks(known))).text
  in_its_part = exact.reached(rows, [known[bad].mark])
  is_named = text.lines().any(line => {
    line.words().list().first_items(3) == ["{bad + 2}", known[bad].mark, "height"]
      and line.contains("too high")
  })

  expect is_named == (known.count(each => in_its_part.has(each.mark)) > 1)
  expect is_named == text.contains(no_heights)
}
