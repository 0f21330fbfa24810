// The command with --benchmarks.
import server/scenarios { run_command, write_file }
import ../main { expect_tied, header, refused, with_tool }

test "a blunder on a line between two benchmarks is found" with scenarios {
  known = "mark,height\nBM1,512.000\nBM2,513.300\n"
  rows = "BM1,A,1.2,300\nA,B,0.5,250\nB,BM2,-0.3,350\n"
  expect_tied(known, rows, exit_code: 1, report: """
    3 readings between 4 marks. A loop is allowed 12 mm x sqrt(km).

                       loops  total m  longest m  failed
    Short loops (new)      1      900        900       1
    Tree loops (old)       1      900        900       1

    Readings to repeat: 3
    line  from  to   likely error                         failed loops
       2  BM1   A    rise is 88.62 to 111.38 mm too high  S1
       3  A     B    rise is 88.62 to 111.38 mm too high  S1
       4  B     BM2  rise is 88.62 to 111.38 mm too high  S1

    Benchmarks to check: 2
    line  mark  likely error                           failed loops
       2  BM1   height is 88.62 to 111.38 mm too high  S1
       3  BM2   height is 88.62 to 111.38 mm too low   S1
    A likely error assumes one bad reading. If the repeats agree, level their failed loops again.

    Unchecked readings, which lie on no loop: none

    Heights: none, until every short loop passes

    Short loops (new): 1
    loop  length m  off mm  allowed mm  result  route
    S1         900  100.00       11.38  FAIL    BM1 (2) A (3) B (4) BM2 (known) BM1

    Tree loops (old): 1
    loop  length m  off mm  allowed mm  result  route
    T1         900  100.00       11.38  FAIL    BM1 (2) A (3) B (4) BM2 (known) BM1

    """)
}

test "a wrong benchmark exits with 1, though no reading is named" with scenarios {
  known = "mark,height\nBM3,99.5\nBM2,101.53\nBM1,100\n"
  rows = "BM1,A,0.8,120\nA,BM2,0.701,130\nBM2,B,-2.1,200\nB,BM3,0.098,160\n"
  expect_tied(known, rows, exit_code: 1, report: """
    4 readings between 5 marks. A loop is allowed 12 mm x sqrt(km).

                       loops  total m  longest m  failed
    Short loops (new)      2      610        360       2
    Tree loops (old)       2      610        360       2

    Readings to repeat: none

    Benchmarks to check: 1
    line  mark  likely error                          failed loops
       3  BM2   height is 23.00 to 35.00 mm too high  S1 S2
    A likely error assumes one bad reading. If the repeats agree, level their failed loops again.

    Unchecked readings, which lie on no loop: none

    Heights: none, until every short loop passes

    Short loops (new): 2
    loop  length m  off mm  allowed mm  result  route
    S1         250   29.00        6.00  FAIL    BM2 (3) A (2) BM1 (known) BM2
    S2         360  -28.00        7.20  FAIL    BM3 (5) B (4) BM2 (known) BM3

    Tree loops (old): 2
    loop  length m  off mm  allowed mm  result  route
    T1         250   29.00        6.00  FAIL    BM2 (3) A (2) BM1 (known) BM2
    T2         360  -28.00        7.20  FAIL    BM3 (5) B (4) BM2 (known) BM3

    """)
}

test "a loop that passes clears its benchmarks" with scenarios {
  known = "mark,height\nBM1,20\nBM2,21\n"
  rows = "BM1,A,0.4,90\nA,BM2,0.601,160\nBM1,B,1.5,210\nBM2,B,0.46,280\n"
  expect_tied(known, rows, options: "--tolerance 8", exit_code: 1, report: """
    4 readings between 4 marks. A loop is allowed 8 mm x sqrt(km).

                       loops  total m  longest m  failed
    Short loops (new)      2      740        490       1
    Tree loops (old)       2      740        490       1

    Readings to repeat: 2
    line  from  to  likely error                        failed loops
       4  BM1   B   rise is 34.40 to 45.60 mm too high  S2
       5  BM2   B   rise is 34.40 to 45.60 mm too low   S2
    A likely error assumes one bad reading. If the repeats agree, level their failed loops again.

    Unchecked readings, which lie on no loop: none

    Heights: none, until every short loop passes

    Short loops (new): 2
    loop  length m  off mm  allowed mm  result  route
    S1         250    1.00        4.00  ok      BM1 (2) A (3) BM2 (known) BM1
    S2         490   40.00        5.60  FAIL    BM1 (4) B (5) BM2 (known) BM1

    Tree loops (old): 2
    loop  length m  off mm  allowed mm  result  route
    T1         250    1.00        4.00  ok      BM1 (2) A (3) BM2 (known) BM1
    T2         490   40.00        5.60  FAIL    BM1 (4) B (5) BM2 (known) BM1

    """)
}

test "a line that passes gives heights, each with its basis" with scenarios {
  known = "mark,height\nBM1,512.000\nBM2,513.300\nBM 3,498.210\n"
  rows = "BM1,A,1.2,300\nA,B,0.5,250\nB,BM2,-0.391,350\nB,TANK,2.317,55\nBM3,GATE,-0.75,80\nA,B,0.5,250\n"
  expect_tied(known, rows, exit_code: 0, report: """
    5 readings between 7 marks. A loop is allowed 12 mm x sqrt(km).

                       loops  total m  longest m  failed
    Short loops (new)      1      900        900       0
    Tree loops (old)       1      900        900       0

    Readings to repeat: none

    Unchecked readings, which lie on no loop: 2
    line  from  to
       5  B     TANK
       6  BM3   GATE

    Copied rows, which are left out: 1
    line  from  to  copy of
       7  A     B   3

    Benchmarks not in the survey: 1
    line  mark
       4  BM 3

    Heights: 7
    mark   height m  basis
    BM1   512.00000  known
    A     513.19700  adjusted
    B     513.69450  adjusted
    BM2   513.30000  known
    TANK  516.01150  unchecked
    BM3           -  no benchmark
    GATE          -  no benchmark

    Short loops (new): 1
    loop  length m  off mm  allowed mm  result  route
    S1         900    9.00       11.38  ok      BM1 (2) A (3) B (4) BM2 (known) BM1

    Tree loops (old): 1
    loop  length m  off mm  allowed mm  result  route
    T1         900    9.00       11.38  ok      BM1 (2) A (3) B (4) BM2 (known) BM1

    """)
}

test "three lines that meet are weighted by their lengths" with scenarios {
  known = "Height;source;Mark\n645,000;IGM;BM3\n\n640;IGM; BM1\n642,0;site;Pen\u{303}a\n"
  rows = "BM1,J,1.25,100\nPeña,J,-0.7465,200\nJ,BM3,3.743,400\n"
  expect_tied(known, rows, exit_code: 0, report: """
    3 readings between 4 marks. A loop is allowed 12 mm x sqrt(km).

                       loops  total m  longest m  failed
    Short loops (new)      2      800        500       0
    Tree loops (old)       2     1100        600       0

    Readings to repeat: none

    Unchecked readings, which lie on no loop: none

    Heights: 4
    mark   height m  basis
    BM1   640.00000  known
    J     641.25200  adjusted
    Peña  642.00000  known
    BM3   645.00000  known

    Short loops (new): 2
    loop  length m  off mm  allowed mm  result  route
    S1         300   -3.50        6.57  ok      BM1 (2) J (3) Peña (known) BM1
    S2         500    7.00        8.48  ok      BM3 (4) J (2) BM1 (known) BM3

    Tree loops (old): 2
    loop  length m  off mm  allowed mm  result  route
    T1         500    7.00        8.48  ok      BM3 (4) J (2) BM1 (known) BM3
    T2         600    3.50        9.29  ok      BM3 (4) J (3) Peña (known) BM3

    """)
}

test "a lone benchmark gives heights, but is itself unchecked" with scenarios {
  known = "mark,height\nBM1,0.5\n"
  rows = "BM1,A,-0.9,100\nA,PIT,-1.35,150\nPIT,BM1,2.255,250\n"
  expect_tied(known, rows, exit_code: 0, report: """
    3 readings between 3 marks. A loop is allowed 12 mm x sqrt(km).

                       loops  total m  longest m  failed
    Short loops (new)      1      500        500       0
    Tree loops (old)       1      500        500       0

    Readings to repeat: none

    Unchecked readings, which lie on no loop: none

    Heights: 3
    mark  height m  basis
    BM1    0.50000  known, unchecked
    A     -0.40100  adjusted
    PIT   -1.75250  adjusted

    Short loops (new): 1
    loop  length m  off mm  allowed mm  result  route
    S1         500   -5.00        8.48  ok      PIT (3) A (2) BM1 (4) PIT

    Tree loops (old): 1
    loop  length m  off mm  allowed mm  result  route
    T1         500    5.00        8.48  ok      A (3) PIT (4) BM1 (2) A

    """)
}

test "heights are given, with a warning, if only a tree loop fails" with scenarios {
  known = "mark,height\nA,100\n"
  rows = "A,B,1.002,20\nA,B,1.000,10\nA,B,0.998,21\n"
  expect_tied(known, rows, exit_code: 0, report: """
    3 readings between 2 marks. A loop is allowed 12 mm x sqrt(km).

                       loops  total m  longest m  failed
    Short loops (new)      2       61         31       0
    Tree loops (old)       2       71         41       1

    Readings to repeat: none
    No short loop fails, but small errors add up along a tree loop. Check the level.

    Unchecked readings, which lie on no loop: none

    Heights: 2
    mark   height m  basis
    A     100.00000  known, unchecked
    B     101.00002  adjusted

    Short loops (new): 2
    loop  length m  off mm  allowed mm  result  route
    S1          30   -2.00        2.07  ok      A (3) B (2) A
    S2          31    2.00        2.11  ok      A (3) B (4) A

    Tree loops (old): 2
    loop  length m  off mm  allowed mm  result  route
    T1          30   -2.00        2.07  ok      A (3) B (2) A
    T2          41   -4.00        2.42  FAIL    A (4) B (2) A

    """)
}

test "the warning about one bad reading follows the readings if only they have ranges"
    with scenarios {
  known = "mark,height\nP,10\nQ,11\n"
  rows = "P,Q,1.1,10\nP,Q,1.3,20\nX,Y,0.5,40\nY,X,-0.45,50\n"
  expect_tied(known, rows, exit_code: 1, report: """
    4 readings between 4 marks. A loop is allowed 12 mm x sqrt(km).

                       loops  total m  longest m  failed
    Short loops (new)      3      120         90       3
    Tree loops (old)       3      120         90       3

    Readings to repeat: 4
    line  from  to  likely error                        failed loops
       2  P     Q   unknown, as several may be wrong    S1
       3  P     Q   unknown, as several may be wrong    S2
       4  X     Y   rise is 46.40 to 53.60 mm too high  S3
       5  Y     X   rise is 46.40 to 53.60 mm too high  S3
    A likely error assumes one bad reading. If the repeats agree, level their failed loops again.

    Benchmarks to check: 2
    line  mark  likely error                      failed loops
       2  P     unknown, as several may be wrong  S1 S2
       3  Q     unknown, as several may be wrong  S1 S2

    Unchecked readings, which lie on no loop: none

    Heights: none, until every short loop passes

    Short loops (new): 3
    loop  length m  off mm  allowed mm  result  route
    S1          10  100.00        1.20  FAIL    P (2) Q (known) P
    S2          20  300.00        1.69  FAIL    P (3) Q (known) P
    S3          90  -50.00        3.60  FAIL    Y (4) X (5) Y

    Tree loops (old): 3
    loop  length m  off mm  allowed mm  result  route
    T1          10  100.00        1.20  FAIL    P (2) Q (known) P
    T2          20  300.00        1.69  FAIL    P (3) Q (known) P
    T3          90   50.00        3.60  FAIL    Y (5) X (4) Y

    """)
}

test "a survey with no readings lists its benchmarks, and no heights" with scenarios {
  known = "mark|height\nBM1|512\n"
  rows = ""
  expect_tied(known, rows, exit_code: 0, report: """
    0 readings between 0 marks. A loop is allowed 12 mm x sqrt(km).

                       loops  total m  longest m  failed
    Short loops (new)      0        0          -       0
    Tree loops (old)       0        0          -       0

    Readings to repeat: none

    Unchecked readings, which lie on no loop: none

    Benchmarks not in the survey: 1
    line  mark
       2  BM1

    Heights: none

    Short loops (new): none

    Tree loops (old): none

    """)
}

test "any fault in the benchmarks' file exits with 2, and names the file" with scenarios {
  (rows, message) = each(
    ("BM1,512.000\nBM2,513.300\nBM1,512.000\n", "the mark BM1 is given twice, on lines 2 and 4"),
    (
      "BM1,512.000\nbm2,513.300\n",
      "the names BM2 on line 3 of the survey and bm2 on line 3 differ only in capitals",
    ),
    ("BM1,100001", "height: must be from -100000 to 100000 m, on line 2"),
  )
  with_tool(() => {
    write_file("known.csv", "mark,height\n{rows}")
    expect run_command("--benchmarks known.csv", input: "{header}BM1,A,1.2,300\nA,BM2,0.1,250\n")
      == refused("\"known.csv\": {message}")
  })
}

test "a file of benchmarks that can't be read exits with 2, and is named" with scenarios {
  with_tool(() => {
    write_file("latin1.csv", concat(["mark,height\n", [0xd1], ",1\n"]))
    expect run_command("--benchmarks latin1.csv triangle.csv")
      == refused("\"latin1.csv\": it isn't UTF-8 text")
    expect run_command("--benchmarks x triangle.csv") == refused("\"x\": no such file or folder")
  })
}
