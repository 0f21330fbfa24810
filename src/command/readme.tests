// The examples and the limits that README.md gives.
import server/scenarios { run_command, write_file }
import ../main { header, refused, site, with_tool }

const known: Str = embed "../../examples/known.csv"

test "the example has heights once its bad reading is set aside" with scenarios {
  with_tool(() => {
    write_file("known.csv", known)
    run = run_command("--benchmarks known.csv --set-aside 13", input: site)
    expect run.exit_code == 0 and run.stdout.contains("""
      Heights: 10
      mark   height m  basis
      BM1   512.00000  known, unchecked
      A1    512.41213  adjusted
      B1    511.76948  adjusted
      A2    513.28738  adjusted
      B2    512.67073  adjusted
      A3    514.40810  adjusted
      B3    513.73502  adjusted
      A4    514.55830  unchecked
      B4    513.94482  unchecked
      TANK  516.26182  unchecked
      """)
  })
}

test "where lengths tie, the order of the rows can decide a verdict" with scenarios {
  (first, second, exit_code) = each(("1.000", "1.005", 0), ("1.005", "1.000", 1))
  input = "{header}A,B,{first},100\nA,B,{second},100\nA,B,0.995,100\n"
  with_tool(() => { expect run_command("", input).exit_code == exit_code })
}

test "a length that's typed too long hides the example's blunder" with scenarios {
  with_tool(() => {
    expect run_command("", input: site.replace("-0.6055,30", "-0.6055,3000")).exit_code == 0
  })
}

test "decimal commas are refused between tabs" with scenarios {
  with_tool(() => {
    expect run_command("", input: "from\tto\trise\tlength\nA1\tA2\t0,8753\t160\n")
      == refused("rise: must be a number with at most 5 decimal places, on line 2")
  })
}
