// These tests run the real main on a simulated machine.
import random
import server/scenarios { CommandResult, run_command, write_file }
import ./site_files
import ./sites
import ./tree_loops { TreeLoops }

const site: Str = embed "../examples/site.csv"
const site_report: Str = embed "../examples/site.txt"
const triangle = "from,to,rise,length\nA,B,1,100\nB,C,1,100\nA,C,2,50\n"

pub fn with_tool(scene: fn()) {
  scenarios.run(main, autostart: false, files: [("triangle.csv", triangle)], scene)
}

pub fn refused(message: Str) -> CommandResult {
  CommandResult { exit_code: 2, stderr: "short-loops: {message}\n" }
}

pub const header = "from,to,rise,length\n"

// The survey may come from a file or from standard input.
pub fn expect_tied(known: Str, rows: Str, options: Str = "", exit_code: Int, report: Str) {
  with_tool(() => {
    write_file("known.csv", known)
    write_file("site.csv", header + rows)
    expected = CommandResult { exit_code, stdout: report }
    expect run_command("--benchmarks known.csv {options} site.csv") == expected
    expect run_command("--benchmarks known.csv {options}", input: header + rows) == expected
  })
}

pub fn setting_aside(lines: [Int]) -> Text {
  "--set-aside " + lines.map(line => "{line}").join(",")
}

test "a survey comes from a file or standard input" with scenarios {
  with_tool(() => {
    expect run_command("triangle.csv").stdout.starts_with("3 readings between 3 marks")
    expect run_command("", input: triangle) == run_command("triangle.csv")
  })
}

test "a survey that can't be read exits with 2, and prints no report" with scenarios {
  with_tool(() => {
    write_file("latin1.csv", concat([triangle, [0xd1], ",A,1,10\n"]))
    expect run_command("latin1.csv")
      == refused("the survey isn't UTF-8 text, so save it as CSV UTF-8")
    expect run_command("x") == refused("\"x\": no such file or folder")
    expect run_command("", input: "A,B,1,100") == refused("the header has no column named from")
  })
}

test "a short loop finds the 8 mm blunder that the tree loops hide" with scenarios {
  with_tool(() => {
    expect run_command("", input: site) == CommandResult { exit_code: 1, stdout: site_report }
  })
}

test "a looser tolerance lets that blunder pass" with scenarios {
  with_tool(() => {
    loose = run_command("--tolerance 25.3", input: site)
    expect loose.exit_code == 0 and loose.stdout.contains("Readings to repeat: none\n\n")
    expect run_command("--tolerance 25.29", input: site).exit_code == 1
    expect run_command("--tolerance -1", input: site)
      == refused("--tolerance: must be from 0 to 10000 mm (see --help)")
  })
}

test "a no-break space after a mark's name doesn't break its loop" with scenarios {
  with_tool(() => {
    pasted = site.replace("A4,B4", "A4\u{a0},B4")
    expect run_command("", input: pasted) == CommandResult { exit_code: 1, stdout: site_report }
  })
}

test "a name typed in other capitals gets the file refused" with scenarios {
  with_tool(() => {
    expect run_command("", input: site.replace("A4,B4", "a4,B4"))
      == refused("the names A4 on line 10 and a4 on line 13 differ only in capitals")

    shouted = "from,to,rise,length\nPeña,A,1,100\nA,B,1,110\nB,PEN\u{303}A,-2,120\n"
    expect run_command("", input: shouted) == refused(
      "the names \"Peña\" on line 2 and \"PEN\u{303}A\" on line 4 differ only in capitals"
    )
  })
}

test "an ñ stored as two characters doesn't break its loop" with scenarios {
  with_tool(() => {
    rows = "Peña,A,1,100\nA,B,1,110\nB,Pen\u{303}a,-2.05,120\nB,Pena,0.3,40\n"
    run = run_command("", input: "from,to,rise,length\n{rows}")
    expect run.exit_code == 1 and run.stdout.starts_with("4 readings between 4 marks")
    expect run.stdout.contains("on no loop: 1\nline  from  to\n   5  B     Pena\n")
    expect run.stdout.contains("50.00        6.89  FAIL    B (3) A (2) Peña (4) B\n")
  })
}

test "a pasted row doesn't vouch for the reading that it copies" with scenarios {
  with_tool(() => {
    (row, listed) = each(
      ("A4,B4,-0.6055,30", "line  from  to  copy of\n  15  A4    B4  13"),
      ("B4,TANK,2.3170,55", "line  from  to    copy of\n  15  B4    TANK  14"),
    )
    copies = "Copied rows, which are left out: 1\n{listed}\n\n"
    expect run_command("", input: site + row) == CommandResult {
      exit_code: 1,
      stdout: site_report.replace("Short loops (new): ", "{copies}Short loops (new): "),
    }
  })
}

test "a wrong answer from C exits with 4, and prints no report" with scenarios {
  TreeLoops.from_tree.answer_next([])
  with_tool(() => {
    expect run_command("triangle.csv") == CommandResult {
      exit_code: 4,
      stderr: "short-loops: the C module's loops are wrong: there are too many or too few\n",
    }
  })
}

test "the site passes once its bad reading is set aside" with scenarios {
  report = """
    12 readings between 10 marks. A loop is allowed 12 mm x sqrt(km).

                       loops  total m  longest m  failed
    Short loops (new)      3     1400        600       0
    Tree loops (old)       3     1820        840       0

    Readings to repeat: none

    Unchecked readings, which lie on no loop: 3
    line  from  to
      10  A3    A4
      11  B3    B4
      14  B4    TANK

    Rows set aside: 1
    line  from  to
      13  A4    B4

    Short loops (new): 3
    loop  length m  off mm  allowed mm  result  route
    S1         330   -0.30        6.89  ok      BM1 (2) A1 (6) B1 (3) BM1
    S2         470   -0.40        8.22  ok      B2 (9) A2 (7) A3 (12) B3 (8) B2
    S3         600    0.40        9.29  ok      B1 (6) A1 (4) A2 (9) B2 (5) B1

    Tree loops (old): 3
    loop  length m  off mm  allowed mm  result  route
    T1         330   -0.30        6.89  ok      A1 (6) B1 (3) BM1 (2) A1
    T2         650    0.10        9.67  ok      A2 (9) B2 (5) B1 (3) BM1 (2) A1 (4) A2
    T3         840   -0.30       10.99  ok      A3 (12) B3 (8) B2 (5) B1 (3) BM1 (2) A1 (4) A2 (7) A3

    """
  with_tool(() => {
    write_file("site.csv", site)
    expect run_command("--set-aside 13 site.csv") == CommandResult { exit_code: 0, stdout: report }
  })
}

// Line 3 is 60 mm too high.
const tied_ends = "mark,height\nBM1,512.000\nBM2,513.300\n"
const tied_rows = "BM1,A,1.201,100\nA,B,0.56,150\nB,BM2,-0.398,250\nA,C,0.3,120\nC,B,0.203,130\n"

test "setting the bad reading aside gives the heights" with scenarios {
  expect_tied(tied_ends, tied_rows, options: "--set-aside 3", exit_code: 0, report: """
    4 readings between 5 marks. A loop is allowed 12 mm x sqrt(km).

                       loops  total m  longest m  failed
    Short loops (new)      1      600        600       0
    Tree loops (old)       1      600        600       0

    Readings to repeat: none

    Unchecked readings, which lie on no loop: none

    Rows set aside: 1
    line  from  to
       3  A     B

    Heights: 5
    mark   height m  basis
    BM1   512.00000  known
    A     513.20000  adjusted
    B     513.70050  adjusted
    BM2   513.30000  known
    C     513.49880  adjusted

    Short loops (new): 1
    loop  length m  off mm  allowed mm  result  route
    S1         600    6.00        9.29  ok      BM1 (2) A (5) C (6) B (4) BM2 (known) BM1

    Tree loops (old): 1
    loop  length m  off mm  allowed mm  result  route
    T1         600    6.00        9.29  ok      BM1 (2) A (5) C (6) B (4) BM2 (known) BM1

    """)
}

test "setting a good reading aside doesn't" with scenarios {
  expect_tied(tied_ends, tied_rows, options: "--set-aside 5", exit_code: 1, report: """
    4 readings between 5 marks. A loop is allowed 12 mm x sqrt(km).

                       loops  total m  longest m  failed
    Short loops (new)      1      500        500       1
    Tree loops (old)       1      500        500       1

    Readings to repeat: 3
    line  from  to   likely error                        failed loops
       2  BM1   A    rise is 54.52 to 71.48 mm too high  S1
       3  A     B    rise is 54.52 to 71.48 mm too high  S1
       4  B     BM2  rise is 54.52 to 71.48 mm too high  S1

    Benchmarks to check: 2
    line  mark  likely error                          failed loops
       2  BM1   height is 54.52 to 71.48 mm too high  S1
       3  BM2   height is 54.52 to 71.48 mm too low   S1
    A likely error assumes one bad reading. If the repeats agree, level their failed loops again.

    Unchecked readings, which lie on no loop: 1
    line  from  to
       6  C     B

    Rows set aside: 1
    line  from  to
       5  A     C

    Heights: none, until every short loop passes

    Short loops (new): 1
    loop  length m  off mm  allowed mm  result  route
    S1         500   63.00        8.48  FAIL    BM1 (2) A (3) B (4) BM2 (known) BM1

    Tree loops (old): 1
    loop  length m  off mm  allowed mm  result  route
    T1         500   63.00        8.48  FAIL    BM1 (2) A (3) B (4) BM2 (known) BM1

    """)
}

test "a mark that only rows set aside touch is no longer in the survey" with scenarios {
  known = "mark,height\nBM1,100\nBM3,99.5\n"
  rows = "BM1,A,0.8,120\nA,BM3,-1.35,200\n\nA,B,0.4,90\nB,BM1,-1.197,90\nB,PEG,0.25,30\nPEG,TANK,1.5,45\nB,GATE,-0.6,70\n"
  options = "--set-aside 9,3,9 --set-aside 7"
  expect_tied(known, rows, options, exit_code: 0, report: """
    4 readings between 5 marks. A loop is allowed 12 mm x sqrt(km).

                       loops  total m  longest m  failed
    Short loops (new)      1      300        300       0
    Tree loops (old)       1      300        300       0

    Readings to repeat: none

    Unchecked readings, which lie on no loop: 1
    line  from  to
       8  PEG   TANK

    Rows set aside: 3
    line  from  to
       3  A     BM3
       7  B     PEG
       9  B     GATE

    Benchmarks not in the survey: 1
    line  mark
       3  BM3

    Heights: 5
    mark   height m  basis
    BM1   100.00000  known, unchecked
    A     100.79880  adjusted
    B     101.19790  adjusted
    PEG           -  no benchmark
    TANK          -  no benchmark

    Short loops (new): 1
    loop  length m  off mm  allowed mm  result  route
    S1         300   -3.00        6.57  ok      BM1 (6) B (5) A (2) BM1

    Tree loops (old): 1
    loop  length m  off mm  allowed mm  result  route
    T1         300    3.00        6.57  ok      A (5) B (6) BM1 (2) A

    """)
}

test "anything but a list of readings' lines exits with 2, and prints no report" with scenarios {
  with_tool(() => {
    expect run_command("--set-aside 3,27", input: site)
      == refused("line 27 isn't a reading, so it can't be set aside")

    gapped = "{header}A,B,1,100\nB,C,1,110\n\n\n\n\n\n\n\n\n\nC,A,-2,120\n"
    expect run_command("--set-aside 12", input: gapped)
      == refused("line 12 isn't a reading, so it can't be set aside")

    expect run_command("--set-aside 3-5", input: site)
      == refused("--set-aside: 3-5 isn't a line number. Give them with commas between, as in 13,27")
  })
}

test "a fault is refused just as before, even in a row that's set aside" with scenarios {
  (row, message) = each(
    ("C,A,-2,0", "length: must be above 0 and at most 1000000 m, on line 4"),
    ("C,a,-2,120", "the names A on line 2 and a on line 4 differ only in capitals"),
    (
      "C,bm1,-2,120",
      "\"known.csv\": the names bm1 on line 4 of the survey and BM1 on line 2 differ only in capitals",
    ),
  )
  with_tool(() => {
    write_file("known.csv", "mark,height\nBM1,5\n")
    input = "{header}A,B,1,100\nB,C,1,110\n{row}\n"
    expect run_command("--benchmarks known.csv", input) == refused(message)
    expect run_command("--benchmarks known.csv --set-aside 4", input) == refused(message)
  })
}

// Peña stays in the survey, Niño is left only as a benchmark, and Año is in neither.
test "rows that are set aside spell each mark as the rest of the report does" with scenarios {
  rows = "Peña,Niño,1,10\nAño,A,1,10\nA,An\u{303}o,1,10\nPen\u{303}a,A,1,10\nPeña,Niño,1,10\n"
  with_tool(() => {
    write_file("known.csv", "mark,height\nNin\u{303}o,5\n")
    run = run_command("--benchmarks known.csv --set-aside 2,3,4", input: header + rows)
    expect run.stdout.contains("""
         5  Pen\u{303}a  A

      Rows set aside: 3
      line  from  to
         2  Pen\u{303}a  Nin\u{303}o
         3  Año   A
         4  A     Año

      Copied rows, which are left out: 1
      line  from  to    copy of
         6  Pen\u{303}a  Nin\u{303}o  2

      Benchmarks not in the survey: 1
      line  mark
         2  Nin\u{303}o
      """)
  })
}

fn without_list(run: CommandResult, title: Str) -> CommandResult {
  parts = run.stdout.split_text("\n\n").filter(part => not part.starts_with(title))
  CommandResult { ..run, stdout: parts.join("\n\n") }
}

// Gives a drawn mark an accent, stored in either way.
fn accented(edit rng: random.Rng, mark: Str) -> Text {
  if rng.below(2) == 0 { "ñ{mark}" } else { "n\u{303}{mark}" }
}

test "setting rows aside is just like blanking them, even if they're pasted again" (seed: u64)
    with scenarios {
  set_time_limit(120s)
  var rng = random.new(seed)
  mark_count = rng.below(12)
  var rows = sites.draw(edit rng, mark_count)
  var known = sites.draw_known(edit rng, rows)
  for edit each in known { each.mark = accented(edit rng, each.mark) }
  sites.spoil(edit rng, edit rows)
  by_line = site_files.by_line(rows)
  copies = sites.copied_lines(by_line)
  lines = sites.choose_lines(edit rng, by_line)
  if lines.is_empty() { return }

  for edit row in rows {
    row.from = accented(edit rng, row.from)
    row.to = accented(edit rng, row.to)
  }

  whole = site_files.plain(rows, blank_lines: copies)
  blanked = site_files.plain(rows, blank_lines: copies + lines)
  pasted = whole.lines()[1..].filter(_ => rng.below(2) == 0).join("\n")

  options = if rng.below(4) == 0 { "" } else { "--benchmarks known.csv" }
  with_tool(() => {
    write_file("known.csv", site_files.benchmarks(known))
    run = run_command("{options} {setting_aside(lines)}", input: whole)
    expect run.stderr == ""
    expect without_list(run, "Rows set aside") == run_command(options, input: blanked)

    again = run_command("{options} {setting_aside(lines)}", input: whole + pasted)
    expect without_list(again, "Copied rows") == run

    names = Set.of(again.stdout.words().list())
    expect not names.any(name => name.starts_with("ñ") and names.has(name.replace("ñ", "n\u{303}")))
  })
}

const benchmarks_twice = "--benchmarks can be given only once, so put them all in one file"

test "a second file of benchmarks can't drop the first" with scenarios {
  with_tool(() => {
    write_file("a.csv", "mark,height\nBM1,100\nBM2,102.1\n")
    write_file("b.csv", "mark,height\nBM3,103.1\n")
    write_file("site.csv", "{header}BM1,A,1,100\nA,BM2,1,100\nBM2,BM3,1,100\n")
    expect run_command("--benchmarks a.csv --benchmarks {each("b.csv", "a.csv")} site.csv")
      == refused(benchmarks_twice)
  })
}

test "all that a command line gives shows in the report, or it's refused" (seed: u64)
    with scenarios {
  var rng = random.new(seed)
  files = List.filled_by(rng.below(4), _ => rng.below(2))
  surveys = 1 + rng.below(5) / 4
  lines = List.filled_by(rng.below(3), at => at + 2)
  joint = if rng.below(2) == 0 { " " } else { "=" }
  var words = files.map(n => "--benchmarks{joint}{n}.csv")
    + lines.map(line => "--set-aside{joint}{line}")
    + List.filled(surveys, copy "triangle.csv")
  rng.shuffle(edit words)

  with_tool(() => {
    for n in 0..2 { write_file("{n}.csv", "mark,height\nBM{n},100\n") }
    run = run_command(words.join(" "))
    if run.exit_code == 2 {
      expect run.stdout == "" and (files.size > 1 or surveys > 1)
      expect surveys > 1 or run == refused(benchmarks_twice)
    } else {
      expect surveys == 1 and files.all(n => run.stdout.contains("BM{n}"))
      expect lines.is_empty() or run.stdout.contains("Rows set aside: {lines.size}\n")
    }
  })
}

test "a survey may have that option's name, and the last --tolerance counts" with scenarios {
  with_tool(() => {
    write_file("--benchmarks", triangle)
    write_file("known.csv", "mark,height\nA,100\n")
    run = run_command("--tolerance 1 --benchmarks known.csv --tolerance 30 -- --benchmarks")
    expect run.exit_code == 0 and run.stdout.contains("A loop is allowed 30 mm")
  })
}

test "a no-break space inside a name doesn't break its loop" with scenarios {
  rows = "BM 1,A,1,100,\"windy, low sun\"\nA,B,1,110,\"\"\"\"\nB,BM\u{a0}1,-2.1,120,-\n"
  report = """
    3 readings between 3 marks. A loop is allowed 12 mm x sqrt(km).

                       loops  total m  longest m  failed
    Short loops (new)      1      330        330       1
    Tree loops (old)       1      330        330       1

    Readings to repeat: 3
    line  from  to    likely error                        failed loops
       2  BM 1  A     rise is 93.11 to 106.89 mm too low  S1
       3  A     B     rise is 93.11 to 106.89 mm too low  S1
       4  B     BM 1  rise is 93.11 to 106.89 mm too low  S1
    A likely error assumes one bad reading. If the repeats agree, level their failed loops again.

    Unchecked readings, which lie on no loop: none

    Short loops (new): 1
    loop  length m  off mm  allowed mm  result  route
    S1         330  100.00        6.89  FAIL    B (3) A (2) BM 1 (4) B

    Tree loops (old): 1
    loop  length m   off mm  allowed mm  result  route
    T1         330  -100.00        6.89  FAIL    A (3) B (4) BM 1 (2) A

    """
  with_tool(() => {
    expect run_command("", input: "from,to,rise,length,note\n{rows}")
      == CommandResult { exit_code: 1, stdout: report }
  })
}

test "a direction mark doesn't take a benchmark out of the survey" with scenarios {
  known = "mark,height\nBM1,100\nBM2\u{200e},102.1\n"
  expect_tied(known, "BM1,A,1,100\nA,BM2,1,150\n", exit_code: 1, report: """
    2 readings between 3 marks. A loop is allowed 12 mm x sqrt(km).

                       loops  total m  longest m  failed
    Short loops (new)      1      250        250       1
    Tree loops (old)       1      250        250       1

    Readings to repeat: 2
    line  from  to   likely error                        failed loops
       2  BM1   A    rise is 94.00 to 106.00 mm too low  S1
       3  A     BM2  rise is 94.00 to 106.00 mm too low  S1

    Benchmarks to check: 2
    line  mark  likely error                           failed loops
       2  BM1   height is 94.00 to 106.00 mm too low   S1
       3  BM2   height is 94.00 to 106.00 mm too high  S1
    A likely error assumes one bad reading. If the repeats agree, level their failed loops again.

    Unchecked readings, which lie on no loop: none

    Heights: none, until every short loop passes

    Short loops (new): 1
    loop  length m   off mm  allowed mm  result  route
    S1         250  -100.00        6.00  FAIL    BM1 (2) A (3) BM2 (known) BM1

    Tree loops (old): 1
    loop  length m   off mm  allowed mm  result  route
    T1         250  -100.00        6.00  FAIL    BM1 (2) A (3) BM2 (known) BM1

    """)
}

// Ways to paste one name. The brackets keep any from being part of another.
fn pasted_forms(mark: Str) -> List<Text> {
  ["[P {mark}]", "[P\u{a0}{mark}]", "[P\u{2009}{mark}\u{2060}]", "[\u{200b}P {mark}\u{34f}]"]
}

test "however its names are pasted, a report is the same, and spells each in one way" (seed: u64)
    with scenarios {
  set_time_limit(120s)
  var rng = random.new(seed)
  mark_count = rng.below(10)
  var rows = sites.draw(edit rng, mark_count)
  known = sites.draw_known(edit rng, rows)
  sites.spoil(edit rng, edit rows)
  sites.paste(edit rng, edit rows)
  lines = sites.choose_lines(edit rng, site_files.by_line(rows))
  options = if lines.is_empty() or rng.below(3) == 0 { "" } else { setting_aside(lines) }
  names = Set.of(rows.flat_map(row => [row.from, row.to]) + known.map(each => each.mark))

  with_tool(() => {
    // The first run has only the plain form.
    var runs = List<CommandResult>()
    for form_count in [1, 4] {
      var pasted_rows = copy rows, pasted_known = copy known
      for edit row in pasted_rows {
        row.from = pasted_forms(row.from)[rng.below(form_count)]
        row.to = pasted_forms(row.to)[rng.below(form_count)]
      }

      for edit each in pasted_known { each.mark = pasted_forms(each.mark)[rng.below(form_count)] }

      write_file("known.csv", site_files.benchmarks(pasted_known))
      input = site_files.plain(pasted_rows)
      runs.push(run_command("--benchmarks known.csv {options}", input))
    }

    var tidied = copy runs[1].stdout
    for name in names {
      forms = pasted_forms(name)
      printed = forms.filter(form => runs[1].stdout.contains(form))
      expect printed.size == 1
      tidied = tidied.replace(printed[0], forms[0])
    }

    expect runs[0].stderr == "" and runs[0] == CommandResult { ..runs[1], stdout: tidied }
  })
}
