// Reading a file of benchmarks, and finding its marks in the survey.
import ./samples
import ./survey { AbsentBenchmark, Benchmark, Survey }

const header = "mark,height\n"
const site = "from,to,rise,length\nBM1,A,1,100\n\nA,Peña,1,100\nA,BM2,1,100"

fn tie(known: Str) -> Survey { samples.read_files(site, known) }

fn refusal(known: Str) -> Text { samples.refusal(site, known) }

test "benchmarks keep their file's order and lines, and those with no reading are set apart" {
  tied = tie("{header}BM2,513.3\nBM 1,7\n\nBM1,-0.00001\nPena,8\n")
  expect tied.benchmarks == [
    Benchmark { line: 2, mark: 3, height: 513.3 },
    Benchmark { line: 5, mark: 0, height: -0.00001 },
  ]
  expect tied.absent
    == [AbsentBenchmark { line: 3, name: "BM 1" }, AbsentBenchmark { line: 6, name: "Pena" }]
}

test "a file of benchmarks is read by the survey's rules" {
  text = each(
    "\u{feff}Height;source;Mark\r\n642,5;IGM, 1998;\u{a0}Pen\u{303}a\r\n;;\r\n",
    "MARK\theight\nPeña\t642.50\n",
    "note|mark|note|height\n\"in the wall|low down\"|Peña||642.5",
  )
  expect tie(text) == tie("{header}Peña,642.5")
}

test "a file needs both columns, but may have no benchmarks" {
  expect refusal("") == "the header has no column named mark"
  expect refusal("mark,rise\nBM1,1") == "the header has no column named height"
  expect tie(header) == Survey { ..samples.read_files(site), is_tied: true }
}

test "a mark given twice is refused, even with one height, or with no reading" {
  expect refusal("{header}BM1,5\nBM2,6\nBM1,{each(5, 7)}")
    == "the mark BM1 is given twice, on lines 2 and 4"
  expect refusal("{header}X,5\nX,5") == "the mark X is given twice, on lines 2 and 3"
  expect refusal("{header}Pen\u{303}a,5\nPeña,5")
    == "the mark \"Peña\" is given twice, on lines 2 and 3"
}

test "capitals clash within the file, and with the survey" {
  expect refusal("{header}X,5\nx,6")
    == "the names X on line 2 and x on line 3 differ only in capitals"
  expect refusal("{header}BM2,5\nbm2,6")
    == "the names BM2 on line 5 of the survey and bm2 on line 3 differ only in capitals"
  expect refusal("{header}PEN\u{303}A,5").ends_with("on line 2 differ only in capitals")
}

test "a height has a rise's limits, and is never rounded" {
  not_a_height = "height: must be a number with at most 5 decimal places"
  (row, message) = each(
    (" ,1", "mark: can't be blank"),
    ("BM1,", "height: is empty, but must be a number with at most 5 decimal places"),
    ("BM1,high", not_a_height),
    ("X,0.000001", not_a_height),
    ("BM1,-100000.00001", "height: must be from -100000 to 100000 m"),
    ("BM1,512,3", "a row has a different number of cells than the header"),
  )
  expect refusal("{header}{row}") == "{message}, on line 2"
  expect refusal("{header}BM1,-100000\nBM2,100000") == "accepted"
}
