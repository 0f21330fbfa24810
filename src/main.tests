// These tests run the real main on a simulated machine. Those in command/ share their helpers.
import random
import server/scenarios { CommandResult, run_command, write_file }
import ./tree_loops { TreeLoops }

pub const site: Str = embed "../examples/site.csv"
pub const site_report: Str = embed "../examples/site.txt"
pub const header = "from,to,rise,length\n"
const triangle = header + "A,B,1,100\nB,C,1,100\nA,C,2,50\n"
const benchmarks_twice = "--benchmarks can be given only once, so put them all in one file"

pub fn with_tool(scene: fn()) {
  scenarios.run(main, autostart: false, files: [("triangle.csv", triangle)], scene)
}

pub fn refused(message: Str) -> CommandResult {
  CommandResult { exit_code: 2, stderr: "short-loops: {message}\n" }
}

// The survey may come from a file or from standard input.
pub fn expect_tied(known: Str, rows: Str, options: Str = "", exit_code: Int, report: Str) {
  with_tool(() => {
    write_file("known.csv", known)
    write_file("site.csv", header + rows)
    expected = CommandResult { exit_code, stdout: report }
    expect run_command("--benchmarks known.csv {options} site.csv") == expected
    expect run_command("--benchmarks known.csv {options}", input: header + rows) == expected
  })
}

pub fn setting_aside(lines: [Int]) -> Text {
  "--set-aside " + lines.map(line => "{line}").join(",")
}

test "a survey comes from a file or standard input" with scenarios {
  with_tool(() => {
    expect run_command("triangle.csv").stdout.starts_with("3 readings between 3 marks")
    expect run_command("", input: triangle) == run_command("triangle.csv")
  })
}

test "a survey that can't be read exits with 2, and prints no report" with scenarios {
  with_tool(() => {
    write_file("latin1.csv", concat([triangle, [0xd1], ",A,1,10\n"]))
    expect run_command("latin1.csv")
      == refused("the survey isn't UTF-8 text, so save it as CSV UTF-8")
    expect run_command("x") == refused("\"x\": no such file or folder")
    expect run_command("", input: "A,B,1,100") == refused("the header has no column named from")
  })
}

test "a short loop finds the 8 mm blunder that the tree loops hide" with scenarios {
  with_tool(() => {
    expect run_command("", input: site) == CommandResult { exit_code: 1, stdout: site_report }
  })
}

test "a looser tolerance lets the example's blunder pass" with scenarios {
  with_tool(() => {
    loose = run_command("--tolerance 25.3", input: site)
    expect loose.exit_code == 0 and loose.stdout.contains("Readings to repeat: none\n\n")
    expect run_command("--tolerance 25.29", input: site).exit_code == 1
    expect run_command("--tolerance -1", input: site)
      == refused("--tolerance: must be from 0 to 10000 mm (see --help)")
  })
}

test "a loop passes at its allowance and fails just over it, by the last --tolerance"
    with scenarios {
  input = "\nLength\tTO\tFrom\tRise\n250\tP\tP\t0.003\n250.001\tQ\tQ\t-0.00301\n"
  report = """
    2 readings between 2 marks. A loop is allowed 6 mm x sqrt(km).

                       loops  total m  longest m  failed
    Short loops (new)      2  500.001    250.001       1
    Tree loops (old)       2  500.001    250.001       1

    Readings to repeat: 1
    line  from  to  likely error                     failed loops
       4  Q     Q   rise is 0.01 to 6.01 mm too low  S2
    A likely error assumes one bad reading. If the repeats agree, level their failed loops again.

    Unchecked readings, which lie on no loop: none

    Short loops (new): 2
    loop  length m  off mm  allowed mm  result  route
    S1         250    3.00        3.00  ok      P (3) P
    S2     250.001   -3.01        3.00  FAIL    Q (4) Q

    Tree loops (old): 2
    loop  length m  off mm  allowed mm  result  route
    T1         250    3.00        3.00  ok      P (3) P
    T2     250.001   -3.01        3.00  FAIL    Q (4) Q

    """
  with_tool(() => {
    expect run_command("--tolerance 1 --tolerance 6", input)
      == CommandResult { exit_code: 1, stdout: report }
  })
}

test "a pasted row doesn't vouch for the reading that it copies" with scenarios {
  with_tool(() => {
    (row, listed) = each(
      ("A4,B4,-0.6055,30", "line  from  to  copy of\n  15  A4    B4  13"),
      ("B4,TANK,2.3170,55", "line  from  to    copy of\n  15  B4    TANK  14"),
    )
    copies = "Copied rows, which are left out: 1\n{listed}\n\n"
    expect run_command("", input: site + row) == CommandResult {
      exit_code: 1,
      stdout: site_report.replace("Short loops (new): ", "{copies}Short loops (new): "),
    }
  })
}

test "a wrong answer from C exits with 4, and prints no report" with scenarios {
  TreeLoops.from_tree.answer_next([])
  with_tool(() => {
    expect run_command("triangle.csv") == CommandResult {
      exit_code: 4,
      stderr: "short-loops: the C module's loops are wrong: there are too many or too few\n",
    }
  })
}

test "a second file of benchmarks can't drop the first" with scenarios {
  with_tool(() => {
    write_file("a.csv", "mark,height\nBM1,100\nBM2,102.1\n")
    write_file("b.csv", "mark,height\nBM3,103.1\n")
    write_file("site.csv", "{header}BM1,A,1,100\nA,BM2,1,100\nBM2,BM3,1,100\n")
    expect run_command("--benchmarks a.csv --benchmarks {each("b.csv", "a.csv")} site.csv")
      == refused(benchmarks_twice)
  })
}

test "all that a command line gives shows in the report, or it's refused" (seed: u64)
    with scenarios {
  var rng = random.new(seed)
  files = List.filled_by(rng.below(4), _ => rng.below(2))
  surveys = 1 + rng.below(5) / 4
  lines = List.filled_by(rng.below(3), at => at + 2)
  joint = if rng.below(2) == 0 { " " } else { "=" }
  var words = files.map(n => "--benchmarks{joint}{n}.csv")
    + lines.map(line => "--set-aside{joint}{line}")
    + List.filled(surveys, copy "triangle.csv")
  rng.shuffle(edit words)

  with_tool(() => {
    for n in 0..2 { write_file("{n}.csv", "mark,height\nBM{n},100\n") }
    run = run_command(words.join(" "))
    if run.exit_code == 2 {
      expect run.stdout == "" and (files.size > 1 or surveys > 1)
      expect surveys > 1 or run == refused(benchmarks_twice)
    } else {
      expect surveys == 1 and files.all(n => run.stdout.contains("BM{n}"))
      expect lines.is_empty() or run.stdout.contains("Rows set aside: {lines.size}\n")
    }
  })
}

test "a survey's file may be named --benchmarks, and the last --tolerance counts" with scenarios {
  with_tool(() => {
    write_file("--benchmarks", triangle)
    write_file("known.csv", "mark,height\nA,100\n")
    run = run_command("--tolerance 1 --benchmarks known.csv --tolerance 30 -- --benchmarks")
    expect run.exit_code == 0 and run.stdout.contains("A loop is allowed 30 mm")
  })
}
