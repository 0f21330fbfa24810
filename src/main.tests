// These tests run the real main on a simulated machine.
import random
import server/scenarios { CommandResult, run_command, write_file }
import ./read_back
import ./sites
import ./tree_loops { TreeLoops }

const site: Str = embed "../examples/site.csv"
const site_report: Str = embed "../examples/site.txt"
const triangle = "from,to,rise,length\nA,B,1,100\nB,C,1,100\nA,C,2,50\n"

fn with_tool(scene: fn()) {
  scenarios.run(main, autostart: false, files: [("triangle.csv", triangle)], scene)
}

fn refused(message: Str) -> CommandResult {
  CommandResult { exit_code: 2, stderr: "short-loops: {message}\n" }
}

test "a survey comes from a file or standard input" with scenarios {
  with_tool(() => {
    expect run_command("triangle.csv").stdout.starts_with("3 readings between 3 marks")
    expect run_command("", input: triangle) == run_command("triangle.csv")
  })
}

test "a survey that can't be read exits with 2, and prints no report" with scenarios {
  with_tool(() => {
    write_file("latin1.csv", concat([triangle, [0xd1], ",A,1,10\n"]))
    expect run_command("latin1.csv")
      == refused("the survey isn't UTF-8 text, so save it as CSV UTF-8")
    expect run_command("x") == refused("\"x\": no such file or folder")
    expect run_command("", input: "A,B,1,100") == refused("the header has no column named from")
  })
}

test "a short loop finds the 8 mm blunder that the tree loops hide" with scenarios {
  with_tool(() => {
    expect run_command("", input: site) == CommandResult { exit_code: 1, stdout: site_report }
  })
}

test "a looser tolerance lets that blunder pass" with scenarios {
  with_tool(() => {
    loose = run_command("--tolerance 25.3", input: site)
    expect loose.exit_code == 0 and loose.stdout.contains("Readings to repeat: none\n\n")
    expect run_command("--tolerance 25.29", input: site).exit_code == 1
    expect run_command("--tolerance -1", input: site)
      == refused("--tolerance: must be from 0 to 10000 mm (see --help)")
  })
}

test "a no-break space after a mark's name doesn't break its loop" with scenarios {
  with_tool(() => {
    pasted = site.replace("A4,B4", "A4\u{a0},B4")
    expect run_command("", input: pasted) == CommandResult { exit_code: 1, stdout: site_report }
  })
}

test "a name typed in other capitals gets the file refused" with scenarios {
  with_tool(() => {
    expect run_command("", input: site.replace("A4,B4", "a4,B4"))
      == refused("the names A4 on line 10 and a4 on line 13 differ only in capitals")

    shouted = "from,to,rise,length\nPeña,A,1,100\nA,B,1,110\nB,PEN\u{303}A,-2,120\n"
    expect run_command("", input: shouted) == refused(
      "the names \"Peña\" on line 2 and \"PEN\u{303}A\" on line 4 differ only in capitals"
    )
  })
}

test "an ñ stored as two characters doesn't break its loop" with scenarios {
  with_tool(() => {
    rows = "Peña,A,1,100\nA,B,1,110\nB,Pen\u{303}a,-2.05,120\nB,Pena,0.3,40\n"
    run = run_command("", input: "from,to,rise,length\n{rows}")
    expect run.exit_code == 1 and run.stdout.starts_with("4 readings between 4 marks")
    expect run.stdout.contains("on no loop: 1\nline  from  to\n   5  B     Pena\n")
    expect run.stdout.contains("50.00        6.89  FAIL    B (3) A (2) Peña (4) B\n")
  })
}

test "a pasted row doesn't vouch for the reading that it copies" with scenarios {
  with_tool(() => {
    (row, listed) = each(
      ("A4,B4,-0.6055,30", "line  from  to  copy of\n  15  A4    B4  13"),
      ("B4,TANK,2.3170,55", "line  from  to    copy of\n  15  B4    TANK  14"),
    )
    copies = "Copied rows, which are left out: 1\n{listed}\n\n"
    expect run_command("", input: site + row) == CommandResult {
      exit_code: 1,
      stdout: site_report.replace("Short loops (new): ", "{copies}Short loops (new): "),
    }
  })
}

test "a wrong answer from C exits with 4, and prints no report" with scenarios {
  TreeLoops.from_tree.answer_next([])
  with_tool(() => {
    expect run_command("triangle.csv") == CommandResult {
      exit_code: 4,
      stderr: "short-loops: the C module's loops are wrong: there are too many or too few\n",
    }
  })
}

test "a drawn site's report reads back against its file" (seed: u64) with scenarios {
  set_time_limit(120s)
  var rng = random.new(seed)
  mark_count = rng.below(41)
  var rows = sites.draw(edit rng, mark_count)
  sites.spoil(edit rng, edit rows)
  sites.paste(edit rng, edit rows)
  file = sites.write(edit rng, rows)
  tolerances: List<Tolerance> = [0, 4.5, 12, 12, 12, 30]
  tolerance = tolerances[rng.below(tolerances.size)]

  with_tool(() => {
    run = run_command("--tolerance {tolerance}", input: file.text)
    expect run.stderr == ""
    expect run.exit_code == read_back.expect_true_report(run.stdout, file.rows_by_line, tolerance)
  })
}
