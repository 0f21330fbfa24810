// The command with --set-aside.
import random
import server/scenarios { CommandResult, run_command, write_file }
import ../main { expect_tied, header, refused, setting_aside, site, with_tool }
import ../site_files
import ../sites

// Line 3 of the survey is 60 mm too high.
const tied_ends = "mark,height\nBM1,512.000\nBM2,513.300\n"
const tied_rows = "BM1,A,1.201,100\nA,B,0.56,150\nB,BM2,-0.398,250\nA,C,0.3,120\nC,B,0.203,130\n"

fn without_list(run: CommandResult, title: Str) -> CommandResult {
  parts = run.stdout.split_text("\n\n").filter(part => not part.starts_with(title))
  CommandResult { ..run, stdout: parts.join("\n\n") }
}

// Gives a drawn mark an accent, stored in either way.
fn accented(edit rng: random.Rng, mark: Str) -> Text {
  if rng.below(2) == 0 { "ñ{mark}" } else { "n\u{303}{mark}" }
}

test "the site passes once its bad reading is set aside" with scenarios {
  report = """
    12 readings between 10 marks. A loop is allowed 12 mm x sqrt(km).

                       loops  total m  longest m  failed
    Short loops (new)      3     1400        600       0
    Tree loops (old)       3     1820        840       0

    Readings to repeat: none

    Unchecked readings, which lie on no loop: 3
    line  from  to
      10  A3    A4
      11  B3    B4
      14  B4    TANK

    Rows set aside: 1
    line  from  to
      13  A4    B4

    Short loops (new): 3
    loop  length m  off mm  allowed mm  result  route
    S1         330   -0.30        6.89  ok      BM1 (2) A1 (6) B1 (3) BM1
    S2         470   -0.40        8.22  ok      B2 (9) A2 (7) A3 (12) B3 (8) B2
    S3         600    0.40        9.29  ok      B1 (6) A1 (4) A2 (9) B2 (5) B1

    Tree loops (old): 3
    loop  length m  off mm  allowed mm  result  route
    T1         330   -0.30        6.89  ok      A1 (6) B1 (3) BM1 (2) A1
    T2         650    0.10        9.67  ok      A2 (9) B2 (5) B1 (3) BM1 (2) A1 (4) A2
    T3         840   -0.30       10.99  ok      A3 (12) B3 (8) B2 (5) B1 (3) BM1 (2) A1 (4) A2 (7) A3

    """
  with_tool(() => {
    write_file("site.csv", site)
    expect run_command("--set-aside 13 site.csv") == CommandResult { exit_code: 0, stdout: report }
  })
}

test "setting the bad reading aside gives the heights" with scenarios {
  expect_tied(tied_ends, tied_rows, options: "--set-aside 3", exit_code: 0, report: """
    4 readings between 5 marks. A loop is allowed 12 mm x sqrt(km).

                       loops  total m  longest m  failed
    Short loops (new)      1      600        600       0
    Tree loops (old)       1      600        600       0

    Readings to repeat: none

    Unchecked readings, which lie on no loop: none

    Rows set aside: 1
    line  from  to
       3  A     B

    Heights: 5
    mark   height m  basis
    BM1   512.00000  known
    A     513.20000  adjusted
    B     513.70050  adjusted
    BM2   513.30000  known
    C     513.49880  adjusted

    Short loops (new): 1
    loop  length m  off mm  allowed mm  result  route
    S1         600    6.00        9.29  ok      BM1 (2) A (5) C (6) B (4) BM2 (known) BM1

    Tree loops (old): 1
    loop  length m  off mm  allowed mm  result  route
    T1         600    6.00        9.29  ok      BM1 (2) A (5) C (6) B (4) BM2 (known) BM1

    """)
}

test "setting a good reading aside gives no heights while the bad one fails a loop" with scenarios {
  expect_tied(tied_ends, tied_rows, options: "--set-aside 5", exit_code: 1, report: """
    4 readings between 5 marks. A loop is allowed 12 mm x sqrt(km).

                       loops  total m  longest m  failed
    Short loops (new)      1      500        500       1
    Tree loops (old)       1      500        500       1

    Readings to repeat: 3
    line  from  to   likely error                        failed loops
       2  BM1   A    rise is 54.52 to 71.48 mm too high  S1
       3  A     B    rise is 54.52 to 71.48 mm too high  S1
       4  B     BM2  rise is 54.52 to 71.48 mm too high  S1

    Benchmarks to check: 2
    line  mark  likely error                          failed loops
       2  BM1   height is 54.52 to 71.48 mm too high  S1
       3  BM2   height is 54.52 to 71.48 mm too low   S1
    A likely error assumes one bad reading. If the repeats agree, level their failed loops again.

    Unchecked readings, which lie on no loop: 1
    line  from  to
       6  C     B

    Rows set aside: 1
    line  from  to
       5  A     C

    Heights: none, until every short loop passes

    Short loops (new): 1
    loop  length m  off mm  allowed mm  result  route
    S1         500   63.00        8.48  FAIL    BM1 (2) A (3) B (4) BM2 (known) BM1

    Tree loops (old): 1
    loop  length m  off mm  allowed mm  result  route
    T1         500   63.00        8.48  FAIL    BM1 (2) A (3) B (4) BM2 (known) BM1

    """)
}

test "a mark that only rows set aside touch is no longer in the survey" with scenarios {
  known = "mark,height\nBM1,100\nBM3,99.5\n"
  rows = "BM1,A,0.8,120\nA,BM3,-1.35,200\n\nA,B,0.4,90\nB,BM1,-1.197,90\nB,PEG,0.25,30\nPEG,TANK,1.5,45\nB,GATE,-0.6,70\n"
  options = "--set-aside 9,3,9 --set-aside 7"
  expect_tied(known, rows, options, exit_code: 0, report: """
    4 readings between 5 marks. A loop is allowed 12 mm x sqrt(km).

                       loops  total m  longest m  failed
    Short loops (new)      1      300        300       0
    Tree loops (old)       1      300        300       0

    Readings to repeat: none

    Unchecked readings, which lie on no loop: 1
    line  from  to
       8  PEG   TANK

    Rows set aside: 3
    line  from  to
       3  A     BM3
       7  B     PEG
       9  B     GATE

    Benchmarks not in the survey: 1
    line  mark
       3  BM3

    Heights: 5
    mark   height m  basis
    BM1   100.00000  known, unchecked
    A     100.79880  adjusted
    B     101.19790  adjusted
    PEG           -  no benchmark
    TANK          -  no benchmark

    Short loops (new): 1
    loop  length m  off mm  allowed mm  result  route
    S1         300   -3.00        6.57  ok      BM1 (6) B (5) A (2) BM1

    Tree loops (old): 1
    loop  length m  off mm  allowed mm  result  route
    T1         300    3.00        6.57  ok      A (5) B (6) BM1 (2) A

    """)
}

test "anything but a list of readings' lines exits with 2, and prints no report" with scenarios {
  with_tool(() => {
    expect run_command("--set-aside 3,27", input: site)
      == refused("line 27 isn't a reading, so it can't be set aside")

    gapped = "{header}A,B,1,100\nB,C,1,110\n\n\n\n\n\n\n\n\n\nC,A,-2,120\n"
    expect run_command("--set-aside 12", input: gapped)
      == refused("line 12 isn't a reading, so it can't be set aside")

    expect run_command("--set-aside 3-5", input: site)
      == refused("--set-aside: 3-5 isn't a line number. Give them with commas between, as in 13,27")
  })
}

test "setting a row aside doesn't hide a fault in it" with scenarios {
  (row, message) = each(
    ("C,A,-2,0", "length: must be above 0 and at most 1000000 m, on line 4"),
    ("C,a,-2,120", "the names A on line 2 and a on line 4 differ only in capitals"),
    (
      "C,bm1,-2,120",
      "\"known.csv\": the names bm1 on line 4 of the survey and BM1 on line 2 differ only in capitals",
    ),
  )
  with_tool(() => {
    write_file("known.csv", "mark,height\nBM1,5\n")
    input = "{header}A,B,1,100\nB,C,1,110\n{row}\n"
    expect run_command("--benchmarks known.csv", input) == refused(message)
    expect run_command("--benchmarks known.csv --set-aside 4", input) == refused(message)
  })
}

test "a fault in the benchmarks' file may name a mark that's only set aside" with scenarios {
  (known, message) = each(
    ("BM1,5", "the names bm1 on line 4 of the survey and BM1 on line 2 differ only in capitals"),
    ("bm1\u{200e},5\nbm1\u{ad},6", "the mark bm1 is given twice, on lines 2 and 3"),
  )
  with_tool(() => {
    write_file("known.csv", "mark,height\n{known}\n")
    input = "{header}A,B,1,100\nB,C,1,110\nC,bm1,-2,120\n"
    expect run_command("--benchmarks known.csv --set-aside 4", input)
      == refused("\"known.csv\": {message}")
  })
}

test "a copy's line can't be set aside, and is given before a higher number" with scenarios {
  with_tool(() => {
    expect run_command("--set-aside 9,4,2", input: "{header}A,B,1,100\nB,C,1,110\nA,B,1.0,100\n")
      == refused("line 4 isn't a reading, so it can't be set aside")
  })
}

test "faults in the survey come before the benchmarks', and those before a wrong line"
    with scenarios {
  with_tool(() => {
    write_file("known.csv", "mark,height\n-,5\n")
    expect run_command(
      "--benchmarks known.csv --set-aside 9",
      input: "{header}A,B,1,100\nB,C,1,110\n",
    ) == refused("\"known.csv\": mark: must have a visible letter or digit, on line 2")

    options = "--benchmarks {each("known.csv", "missing.csv")} --set-aside 9"
    expect run_command(options, input: "{header}A,a,1,100\nB,C,1,0\n")
      == refused("the names A on line 2 and a on line 2 differ only in capitals")
  })
}

// Peña stays in the survey, Niño is left only as a benchmark, and Año is in neither.
test "rows that are set aside spell each mark as the rest of the report does" with scenarios {
  rows = "Peña,Niño,1,10\nAño,A,1,10\nA,An\u{303}o,1,10\nPen\u{303}a,A,1,10\nPeña,Niño,1,10\n"
  with_tool(() => {
    write_file("known.csv", "mark,height\nNin\u{303}o,5\n")
    run = run_command("--benchmarks known.csv --set-aside 2,3,4", input: header + rows)
    expect run.stdout.contains("""
         5  Pen\u{303}a  A

      Rows set aside: 3
      line  from  to
         2  Pen\u{303}a  Nin\u{303}o
         3  Año   A
         4  A     Año

      Copied rows, which are left out: 1
      line  from  to    copy of
         6  Pen\u{303}a  Nin\u{303}o  2

      Benchmarks not in the survey: 1
      line  mark
         2  Nin\u{303}o
      """)
  })
}

test "a row that's set aside decides no spelling, and its copy keeps no benchmark in"
    with scenarios {
  known = "mark,height\nBM 2,101\nA,100\n"
  rows = "Peña,BM\u{a0}2,1,10\nPen\u{303}a,A,0.5,40\nA,Peña,-0.501,60\nPen\u{303}a,BM 2,1.0,10\n"
  expect_tied(known, rows, options: "--set-aside 2", exit_code: 0, report: """
    2 readings between 2 marks. A loop is allowed 12 mm x sqrt(km).

                       loops  total m  longest m  failed
    Short loops (new)      1      100        100       0
    Tree loops (old)       1      100        100       0

    Readings to repeat: none

    Unchecked readings, which lie on no loop: none

    Rows set aside: 1
    line  from  to
       2  Pen\u{303}a  BM 2

    Copied rows, which are left out: 1
    line  from  to    copy of
       5  Pen\u{303}a  BM 2  2

    Benchmarks not in the survey: 1
    line  mark
       2  BM 2

    Heights: 2
    mark   height m  basis
    Pen\u{303}a   99.49960  adjusted
    A     100.00000  known, unchecked

    Short loops (new): 1
    loop  length m  off mm  allowed mm  result  route
    S1         100    1.00        3.79  ok      A (3) Pen\u{303}a (4) A

    Tree loops (old): 1
    loop  length m  off mm  allowed mm  result  route
    T1         100   -1.00        3.79  ok      A (4) Pen\u{303}a (3) A

    """)
}

test "setting rows aside is just like blanking them, even if they're pasted again" (seed: u64)
    with scenarios {
  set_time_limit(120s)
  var rng = random.new(seed)
  mark_count = rng.below(12)
  var rows = sites.draw(edit rng, mark_count)
  var known = sites.draw_known(edit rng, rows)
  for edit each in known { each.mark = accented(edit rng, each.mark) }
  sites.spoil(edit rng, edit rows)
  by_line = site_files.by_line(rows)
  copies = sites.copied_lines(by_line)
  lines = sites.choose_lines(edit rng, by_line)
  if lines.is_empty() { return }

  for edit row in rows {
    row.from = accented(edit rng, row.from)
    row.to = accented(edit rng, row.to)
  }

  whole = site_files.plain(rows, blank_lines: copies)
  blanked = site_files.plain(rows, blank_lines: copies + lines)
  pasted = whole.lines()[1..].filter(_ => rng.below(2) == 0).join("\n")

  options = if rng.below(4) == 0 { "" } else { "--benchmarks known.csv" }
  with_tool(() => {
    write_file("known.csv", site_files.benchmarks(known))
    run = run_command("{options} {setting_aside(lines)}", input: whole)
    expect run.stderr == ""
    expect without_list(run, "Rows set aside") == run_command(options, input: blanked)

    again = run_command("{options} {setting_aside(lines)}", input: whole + pasted)
    expect without_list(again, "Copied rows") == run

    names = Set.of(again.stdout.words().list())
    expect not names.any(name => name.starts_with("ñ") and names.has(name.replace("ñ", "n\u{303}")))
  })
}
