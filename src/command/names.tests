// The command, given names that are typed or pasted in several ways.
import random
import server/scenarios { CommandResult, run_command, write_file }
import ../main { expect_tied, refused, setting_aside, site, site_report, with_tool }
import ../site_files
import ../sites

// Ways to paste one name. The brackets keep any from being part of another.
fn pasted_forms(mark: Str) -> List<Text> {
  ["[P {mark}]", "[P\u{a0}{mark}]", "[P\u{2009}{mark}\u{2060}]", "[\u{200b}P {mark}\u{34f}]"]
}

test "a no-break space after a mark's name doesn't break its loop" with scenarios {
  with_tool(() => {
    pasted = site.replace("A4,B4", "A4\u{a0},B4")
    expect run_command("", input: pasted) == CommandResult { exit_code: 1, stdout: site_report }
  })
}

test "a no-break space inside a name doesn't break its loop" with scenarios {
  rows = "BM 1,A,1,100,\"windy, low sun\"\nA,B,1,110,\"\"\"\"\nB,BM\u{a0}1,-2.1,120,-\n"
  report = """
    3 readings between 3 marks. A loop is allowed 12 mm x sqrt(km).

                       loops  total m  longest m  failed
    Short loops (new)      1      330        330       1
    Tree loops (old)       1      330        330       1

    Readings to repeat: 3
    line  from  to    likely error                        failed loops
       2  BM 1  A     rise is 93.11 to 106.89 mm too low  S1
       3  A     B     rise is 93.11 to 106.89 mm too low  S1
       4  B     BM 1  rise is 93.11 to 106.89 mm too low  S1
    A likely error assumes one bad reading. If the repeats agree, level their failed loops again.

    Unchecked readings, which lie on no loop: none

    Short loops (new): 1
    loop  length m  off mm  allowed mm  result  route
    S1         330  100.00        6.89  FAIL    B (3) A (2) BM 1 (4) B

    Tree loops (old): 1
    loop  length m   off mm  allowed mm  result  route
    T1         330  -100.00        6.89  FAIL    A (3) B (4) BM 1 (2) A

    """
  with_tool(() => {
    expect run_command("", input: "from,to,rise,length,note\n{rows}")
      == CommandResult { exit_code: 1, stdout: report }
  })
}

test "an ñ stored as two characters doesn't break its loop" with scenarios {
  with_tool(() => {
    rows = "Peña,A,1,100\nA,B,1,110\nB,Pen\u{303}a,-2.05,120\nB,Pena,0.3,40\n"
    run = run_command("", input: "from,to,rise,length\n{rows}")
    expect run.exit_code == 1 and run.stdout.starts_with("4 readings between 4 marks")
    expect run.stdout.contains("on no loop: 1\nline  from  to\n   5  B     Pena\n")
    expect run.stdout.contains("50.00        6.89  FAIL    B (3) A (2) Peña (4) B\n")
  })
}

test "a direction mark doesn't take a benchmark out of the survey" with scenarios {
  known = "mark,height\nBM1,100\nBM2\u{200e},102.1\n"
  expect_tied(known, "BM1,A,1,100\nA,BM2,1,150\n", exit_code: 1, report: """
    2 readings between 3 marks. A loop is allowed 12 mm x sqrt(km).

                       loops  total m  longest m  failed
    Short loops (new)      1      250        250       1
    Tree loops (old)       1      250        250       1

    Readings to repeat: 2
    line  from  to   likely error                        failed loops
       2  BM1   A    rise is 94.00 to 106.00 mm too low  S1
       3  A     BM2  rise is 94.00 to 106.00 mm too low  S1

    Benchmarks to check: 2
    line  mark  likely error                           failed loops
       2  BM1   height is 94.00 to 106.00 mm too low   S1
       3  BM2   height is 94.00 to 106.00 mm too high  S1
    A likely error assumes one bad reading. If the repeats agree, level their failed loops again.

    Unchecked readings, which lie on no loop: none

    Heights: none, until every short loop passes

    Short loops (new): 1
    loop  length m   off mm  allowed mm  result  route
    S1         250  -100.00        6.00  FAIL    BM1 (2) A (3) BM2 (known) BM1

    Tree loops (old): 1
    loop  length m   off mm  allowed mm  result  route
    T1         250  -100.00        6.00  FAIL    BM1 (2) A (3) BM2 (known) BM1

    """)
}

test "a name typed in other capitals gets the file refused" with scenarios {
  with_tool(() => {
    expect run_command("", input: site.replace("A4,B4", "a4,B4"))
      == refused("the names A4 on line 10 and a4 on line 13 differ only in capitals")

    shouted = "from,to,rise,length\nPeña,A,1,100\nA,B,1,110\nB,PEN\u{303}A,-2,120\n"
    expect run_command("", input: shouted) == refused(
      "the names \"Peña\" on line 2 and \"PEN\u{303}A\" on line 4 differ only in capitals"
    )
  })
}

test "however its names are pasted, a report is the same, and spells each in one way" (seed: u64)
    with scenarios {
  set_time_limit(120s)
  var rng = random.new(seed)
  mark_count = rng.below(10)
  var rows = sites.draw(edit rng, mark_count)
  known = sites.draw_known(edit rng, rows)
  sites.spoil(edit rng, edit rows)
  sites.paste(edit rng, edit rows)
  lines = sites.choose_lines(edit rng, site_files.by_line(rows))
  options = if lines.is_empty() or rng.below(3) == 0 { "" } else { setting_aside(lines) }
  names = Set.of(rows.flat_map(row => [row.from, row.to]) + known.map(each => each.mark))

  with_tool(() => {
    // The first run has only the plain form.
    var runs = List<CommandResult>()
    for form_count in [1, 4] {
      var pasted_rows = copy rows, pasted_known = copy known
      for edit row in pasted_rows {
        row.from = pasted_forms(row.from)[rng.below(form_count)]
        row.to = pasted_forms(row.to)[rng.below(form_count)]
      }

      for edit each in pasted_known { each.mark = pasted_forms(each.mark)[rng.below(form_count)] }

      write_file("known.csv", site_files.benchmarks(pasted_known))
      input = site_files.plain(pasted_rows)
      runs.push(run_command("--benchmarks known.csv {options}", input))
    }

    var tidied = copy runs[1].stdout
    for name in names {
      forms = pasted_forms(name)
      printed = forms.filter(form => runs[1].stdout.contains(form))
      expect printed.size == 1
      tidied = tidied.replace(printed[0], forms[0])
    }

    expect runs[0].stderr == "" and runs[0] == CommandResult { ..runs[1], stdout: tidied }
  })
}
