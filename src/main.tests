// These tests run the real main on a simulated machine.
import random
import server/scenarios { CommandResult, run_command, write_file }
import ./site_files
import ./sites
import ./tree_loops { TreeLoops }

pub const site: Str = embed "../examples/site.csv"
const site_report: Str = embed "../examples/site.txt"
const triangle = "from,to,rise,length\nA,B,1,100\nB,C,1,100\nA,C,2,50\n"

pub fn with_tool(scene: fn()) {
  scenarios.run(main, autostart: false, files: [("triangle.csv", triangle)], scene)
}

pub fn refused(message: Str) -> CommandResult {
  CommandResult { exit_code: 2, stderr: "short-loops: {message}\n" }
}

pub const header = "from,to,rise,length\n"

// The survey may come from a file or from standard input.
pub fn expect_tied(known: Str, rows: Str, options: Str = "", exit_code: Int, report: Str) {
  with_tool(() => {
    write_file("known.csv", known)
    write_file("site.csv", header + rows)
    expected = CommandResult { exit_code, stdout: report }
    expect run_command("--benchmarks known.csv {options} site.csv") == expected
    expect run_command("--benchmarks known.csv {options}", input: header + rows) == expected
  })
}

pub fn setting_aside(lines: [Int]) -> Text {
  "--set-aside " + lines.map(line => "{line}").join(",")
}

test "a survey comes from a file or standard input" with scenarios {
  with_tool(() => {
    expect run_command("triangle.csv").stdout.starts_with("3 readings between 3 marks")
    expect run_command("", input: triangle) == run_command("triangle.csv")
  })
}

test "a survey that can't be read exits with 2, and prints no report" with scenarios {
  with_tool(() => {
    write_file("latin1.csv", concat([triangle, [0xd1], ",A,1,10\n"]))
    expect run_command("latin1.csv")
      == refused("the survey isn't UTF-8 text, so save it as CSV UTF-8")
    expect run_command("x") == refused("\"x\": no such file or folder")
    expect run_command("", input: "A,B,1,100") == refused("the header has no column named from")
  })
}

test "a short loop finds the 8 mm blunder that the tree loops hide" with scenarios {
  with_tool(() => {
    expect run_command("", input: site) == CommandResult { exit_code: 1, stdout: site_report }
  })
}

test "a looser tolerance lets that blunder pass" with scenarios {
  with_tool(() => {
    loose = run_command("--tolerance 25.3", input: site)
    expect loose.exit_code == 0 and loose.stdout.contains("Readings to repeat: none\n\n")
    expect run_command("--tolerance 25.29", input: site).exit_code == 1
    expect run_command("--tolerance -1", input: site)
      == refused("--tolerance: must be from 0 to 10000 mm (see --help)")
  })
}

test "a no-break space after a mark's name doesn't break its loop" with scenarios {
  with_tool(() => {
    pasted = site.replace("A4,B4", "A4\u{a0},B4")
    expect run_command("", input: pasted) == CommandResult { exit_code: 1, stdout: site_report }
  })
}

test "a name typed in other capitals gets the file refused" with scenarios {
  with_tool(() => {
    expect run_command("", input: site.replace("A4,B4", "a4,B4"))
      == refused("the names A4 on line 10 and a4 on line 13 differ only in capitals")

    shouted = "from,to,rise,length\nPeña,A,1,100\nA,B,1,110\nB,PEN\u{303}A,-2,120\n"
    expect run_command("", input: shouted) == refused(
      "the names \"Peña\" on line 2 and \"PEN\u{303}A\" on line 4 differ only in capitals"
    )
  })
}

test "an ñ stored as two characters doesn't break its loop" with scenarios {
  with_tool(() => {
    rows = "Peña,A,1,100\nA,B,1,110\nB,Pen\u{303}a,-2.05,120\nB,Pena,0.3,40\n"
    run = run_command("", input: "from,to,rise,length\n{rows}")
    expect run.exit_code == 1 and run.stdout.starts_with("4 readings between 4 marks")
    expect run.stdout.contains("on no loop: 1\nline  from  to\n   5  B     Pena\n")
    expect run.stdout.contains("50.00        6.89  FAIL    B (3) A (2) Peña (4) B\n")
  })
}

test "a pasted row doesn't vouch for the reading that it copies" with scenarios {
  with_tool(() => {
    (row, listed) = each(
      ("A4,B4,-0.6055,30", "line  from  to  copy of\n  15  A4    B4  13"),
      ("B4,TANK,2.3170,55", "line  from  to    copy of\n  15  B4    TANK  14"),
    )
    copies = "Copied rows, which are left out: 1\n{listed}\n\n"
    expect run_command("", input: site + row) == CommandResult {
      exit_code: 1,
      stdout: site_report.replace("Short loops (new): ", "{copies}Short loops (new): "),
    }
  })
}

test "a wrong answer from C exits with 4, and prints no report" with scenarios {
  TreeLoops.from_tree.answer_next([])
  with_tool(() => {
    expect run_command("triangle.csv") == CommandResult {
      exit_code: 4,
      stderr: "short-loops: the C module's loops are wrong: there are too many or too few\n",
    }
  })
}

const benchmarks_twice = "--benchmarks can be given only once, so put them all in one file"

test "a second file of benchmarks can't drop the first" with scenarios {
  with_tool(() => {
    write_file("a.csv", "mark,height\nBM1,100\nBM2,102.1\n")
    write_file("b.csv", "mark,height\nBM3,103.1\n")
    write_file("site.csv", "{header}BM1,A,1,100\nA,BM2,1,100\nBM2,BM3,1,100\n")
    expect run_command("--benchmarks a.csv --benchmarks {each("b.csv", "a.csv")} site.csv")
      == refused(benchmarks_twice)
  })
}

test "all that a command line gives shows in the report, or it's refused" (seed: u64)
    with scenarios {
  var rng = random.new(seed)
  files = List.filled_by(rng.below(4), _ => rng.below(2))
  surveys = 1 + rng.below(5) / 4
  lines = List.filled_by(rng.below(3), at => at + 2)
  joint = if rng.below(2) == 0 { " " } else { "=" }
  var words = files.map(n => "--benchmarks{joint}{n}.csv")
    + lines.map(line => "--set-aside{joint}{line}")
    + List.filled(surveys, copy "triangle.csv")
  rng.shuffle(edit words)

  with_tool(() => {
    for n in 0..2 { write_file("{n}.csv", "mark,height\nBM{n},100\n") }
    run = run_command(words.join(" "))
    if run.exit_code == 2 {
      expect run.stdout == "" and (files.size > 1 or surveys > 1)
      expect surveys > 1 or run == refused(benchmarks_twice)
    } else {
      expect surveys == 1 and files.all(n => run.stdout.contains("BM{n}"))
      expect lines.is_empty() or run.stdout.contains("Rows set aside: {lines.size}\n")
    }
  })
}

test "a survey may have that option's name, and the last --tolerance counts" with scenarios {
  with_tool(() => {
    write_file("--benchmarks", triangle)
    write_file("known.csv", "mark,height\nA,100\n")
    run = run_command("--tolerance 1 --benchmarks known.csv --tolerance 30 -- --benchmarks")
    expect run.exit_code == 0 and run.stdout.contains("A loop is allowed 30 mm")
  })
}

test "a no-break space inside a name doesn't break its loop" with scenarios {
  rows = "BM 1,A,1,100,\"windy, low sun\"\nA,B,1,110,\"\"\"\"\nB,BM\u{a0}1,-2.1,120,-\n"
  report = """
    3 readings between 3 marks. A loop is allowed 12 mm x sqrt(km).

                       loops  total m  longest m  failed
    Short loops (new)      1      330        330       1
    Tree loops (old)       1      330        330       1

    Readings to repeat: 3
    line  from  to    likely error                        failed loops
       2  BM 1  A     rise is 93.11 to 106.89 mm too low  S1
       3  A     B     rise is 93.11 to 106.89 mm too low  S1
       4  B     BM 1  rise is 93.11 to 106.89 mm too low  S1
    A likely error assumes one bad reading. If the repeats agree, level their failed loops again.

    Unchecked readings, which lie on no loop: none

    Short loops (new): 1
    loop  length m  off mm  allowed mm  result  route
    S1         330  100.00        6.89  FAIL    B (3) A (2) BM 1 (4) B

    Tree loops (old): 1
    loop  length m   off mm  allowed mm  result  route
    T1         330  -100.00        6.89  FAIL    A (3) B (4) BM 1 (2) A

    """
  with_tool(() => {
    expect run_command("", input: "from,to,rise,length,note\n{rows}")
      == CommandResult { exit_code: 1, stdout: report }
  })
}

test "a direction mark doesn't take a benchmark out of the survey" with scenarios {
  known = "mark,height\nBM1,100\nBM2\u{200e},102.1\n"
  expect_tied(known, "BM1,A,1,100\nA,BM2,1,150\n", exit_code: 1, report: """
    2 readings between 3 marks. A loop is allowed 12 mm x sqrt(km).

                       loops  total m  longest m  failed
    Short loops (new)      1      250        250       1
    Tree loops (old)       1      250        250       1

    Readings to repeat: 2
    line  from  to   likely error                        failed loops
       2  BM1   A    rise is 94.00 to 106.00 mm too low  S1
       3  A     BM2  rise is 94.00 to 106.00 mm too low  S1

    Benchmarks to check: 2
    line  mark  likely error                           failed loops
       2  BM1   height is 94.00 to 106.00 mm too low   S1
       3  BM2   height is 94.00 to 106.00 mm too high  S1
    A likely error assumes one bad reading. If the repeats agree, level their failed loops again.

    Unchecked readings, which lie on no loop: none

    Heights: none, until every short loop passes

    Short loops (new): 1
    loop  length m   off mm  allowed mm  result  route
    S1         250  -100.00        6.00  FAIL    BM1 (2) A (3) BM2 (known) BM1

    Tree loops (old): 1
    loop  length m   off mm  allowed mm  result  route
    T1         250  -100.00        6.00  FAIL    BM1 (2) A (3) BM2 (known) BM1

    """)
}

// Ways to paste one name. The brackets keep any from being part of another.
fn pasted_forms(mark: Str) -> List<Text> {
  ["[P {mark}]", "[P\u{a0}{mark}]", "[P\u{2009}{mark}\u{2060}]", "[\u{200b}P {mark}\u{34f}]"]
}

test "however its names are pasted, a report is the same, and spells each in one way" (seed: u64)
    with scenarios {
  set_time_limit(120s)
  var rng = random.new(seed)
  mark_count = rng.below(10)
  var rows = sites.draw(edit rng, mark_count)
  known = sites.draw_known(edit rng, rows)
  sites.spoil(edit rng, edit rows)
  sites.paste(edit rng, edit rows)
  lines = sites.choose_lines(edit rng, site_files.by_line(rows))
  options = if lines.is_empty() or rng.below(3) == 0 { "" } else { setting_aside(lines) }
  names = Set.of(rows.flat_map(row => [row.from, row.to]) + known.map(each => each.mark))

  with_tool(() => {
    // The first run has only the plain form.
    var runs = List<CommandResult>()
    for form_count in [1, 4] {
      var pasted_rows = copy rows, pasted_known = copy known
      for edit row in pasted_rows {
        row.from = pasted_forms(row.from)[rng.below(form_count)]
        row.to = pasted_forms(row.to)[rng.below(form_count)]
      }

      for edit each in pasted_known { each.mark = pasted_forms(each.mark)[rng.below(form_count)] }

      write_file("known.csv", site_files.benchmarks(pasted_known))
      input = site_files.plain(pasted_rows)
      runs.push(run_command("--benchmarks known.csv {options}", input))
    }

    var tidied = copy runs[1].stdout
    for name in names {
      forms = pasted_forms(name)
      printed = forms.filter(form => runs[1].stdout.contains(form))
      expect printed.size == 1
      tidied = tidied.replace(printed[0], forms[0])
    }

    expect runs[0].stderr == "" and runs[0] == CommandResult { ..runs[1], stdout: tidied }
  })
}
