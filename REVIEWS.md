# Reviews
Nothing here is still open. The three bugs are fixed. A second `--benchmarks` and a ditto mark for a
name are now refused, and names that differ only in kinds of space or invisible characters are one
mark. The owner settled the other questions as built.

## 2027-01-08, of 0243e0f
One bug was found.

### Bug: ditto marks in three columns lose a reading, without a word
The second and third readings were taken on the same day as the first, by the same person and with
the same level. The triangle is 50 mm out.

    from,to,rise,length,date,observer,level
    A,B,1.000,100,2027-01-05,Soto,NA2
    B,C,1.000,100,",","
    C,A,-2.050,100,",","

**The right answer** is to refuse the file with exit code 2, as happens with ditto marks in one
column. NOTES.md says that a file is refused if quotes hide a line that looks like a reading, and
its rule 9 says that every row is used or listed. With `x` for each `"`, the loop fails and the exit
code is 1.

**The program** prints `2 readings between 3 marks` and `Readings to repeat: none`, and exits with
0. Line 4 is nowhere in the report, and `--set-aside 4` says that it isn't a reading.

It's the same with semicolons, with those three columns first, and with some mixes of ditto marks
and text, such as `x,",x` above `",","`. Two more cases:
- Give examples/site.csv those three columns, with ditto marks on lines 3 to 14. Six of its 13
  readings vanish, and it exits with 0.
- A benchmark is lost in the same way. Take the readings `BM1,A,1,100`, `A,BM2,1,100` and
  `BM2,BM3,1,100`, and the file below. BM3 is 100 mm out, but isn't named or listed as not in the
  survey. It's given the height 103.00000, `unchecked`, and the exit code is 0.

      mark,height,source,year,datum
      BM1,100,IGM,2019,NMM
      BM2,102,",","
      BM3,103.1,",","

### For the owner to decide
These aren't counted as bugs, but each was tried, and could hurt.
1. **Setting the wrong reading aside can smear the blunder, with no sign.** examples/site.csv names
   lines 10 to 13, and 13 is the bad one. With BM1 at 100 and `--set-aside 12`, the longer loop
   that's left passes. No more readings are unchecked, and A3, A4, B3 and B4 are all `adjusted`,
   each 3 to 4 mm from its height with line 13 set aside. Should the report warn when readings
   that were to be repeated are still used for heights?
2. **A second `--benchmarks` silently replaces the first,** though `--set-aside` adds up. With
   `--benchmarks a.csv --benchmarks b.csv`, a 100 mm error between a.csv's two benchmarks went
   unseen, with exit code 0. Should it be refused, or should both files count?
3. **Names that look identical can be two marks.** `BM 1` with a no-break space isn't `BM 1`, and
   `BM2` followed by an invisible direction mark (U+200E) isn't `BM2`. Each hid a 100 mm error, with
   exit code 0. The readings are listed as unchecked, but the two names print alike, so `BM2` is
   both among the heights and "not in the survey". README.md says that no other slip is caught.
4. **A mistyped length can hide a blunder.** With 3000 for 30 on line 13 of examples/site.csv, every
   loop passes and nothing more is unchecked. Only the loops' lengths show it.
5. **A copy of a row that's set aside stays left out,** where the ticket says "as if blank". That's
   the open question in NOTES.md. It works as described there, and seems the safer choice.

### What else was tried, and held
- 16,000 drawn surveys of up to 25 marks, against a separate model. They had many tied lengths,
  lengths from 1 mm to 1,000 km, several parts, readings from a mark to itself, blunders, copies,
  benchmarks and rows set aside. The shortest total, routes, sums, verdicts, unchecked readings,
  heights (in exact fractions) and bases all agreed. So did setting rows aside and blanking them,
  along with any copies.
- Twenty forms of `--set-aside`, every row set aside, and a row after a note of two lines.
- A byte order mark, CR and CRLF, Latin-1 benchmarks, decimal and thousands marks, a repeated
  header, control characters in names, a link, and the report piped back in. Each was read rightly
  or refused. A file that's cut inside its last number is read as it stands.
- 26 large surveys, most of 20,000 readings: grids, double-run lines, rings and hubs, with up to 500
  benchmarks. Most took about a second. The slowest, with 10,000 readings from one mark, took 11 s.
  A grid of 135,000 took 14 s.

## 2027-01-08, of 6e0315c
A second review of the same code, looking where the first didn't. Two more bugs were found, and the
one above isn't fixed yet.

### Bug: ditto marks in one column lose a reading, beside a note of two lines
The observer is dittoed twice, and one note has a line break, which NOTES.md allows. The triangle is
50 mm out.

    from,to,rise,length,note,observer
    A,B,1.000,100,,Soto
    B,C,1.000,100,"windy
    low sun","
    C,A,-2.050,100,,"

**The right answer** is to refuse the file with exit code 2, as happens when the note is on one
line. NOTES.md says that a file is refused if "two ditto marks (`"`) in a column" hide a reading,
and its rule 9 says that every row is used or listed. With `Soto` for each ditto mark, the loop
fails by 50 mm.

**The program** prints `2 readings between 3 marks` and `Readings to repeat: none`, and exits with
0. Line 5 is nowhere in the report, and `--set-aside 5` says that it isn't a reading.

So README.md's warning about "three or more columns" is too narrow, and a fix for the first review's
files should be tried on these too. It's the same with semicolons and CRLF. Two more cases:
- **A mark gets a wrong height.** With BM1 at 100, B should be at 103 and C at 106. The program
  gives B 106.00000, `unchecked`, leaves C out, and exits with 0.

      from,to,observer,note,rise,length
      BM1,A,Soto,,1.000,100
      A,B,",,2.000,100
      A,C,","windy
      low sun",5.000,100

- **A benchmark is lost.** Take the first review's three readings from BM1 to BM3, and the file
  below. BM3 is 100 mm out, but is given 103.00000, `unchecked`, and the exit code is 0.

      mark,height,note,source
      BM1,100,,IGM
      BM2,102,"bolt in
      the wall","
      BM3,103.1,,"

### Lesser bug: a long, narrow survey takes minutes in one order of rows, and seconds in another
A road is levelled out along one edge, back along the other, and then across at every mark. It has
two benchmarks at its far end, and 30,000 readings, which is very large for a real survey.

    awk -v n=10000 'BEGIN { print "from,to,rise,length"
      for (i = 1; i < n; i++) print "L" i ",L" i+1 ",0,20"
      for (i = n; i > 1; i--) print "R" i ",R" i-1 ",0,20"
      for (i = 1; i <= n; i++) print "L" i ",R" i ",0,10" }' > road.csv
    printf 'mark,height\nL10000,100\nR10000,100\n' > known.csv
    out/short-loops --benchmarks known.csv road.csv > /dev/null

**The right answer** is a report in about 10 s, which is what the same rows take in reverse order.
README.md puts the cost of such a survey down to printing its tree loops, but the report is 1.3 GB
either way, and both runs use about 7 GB of memory.

**The program** takes 243 s. At README.md's 15,000 readings (5000 for each 10000) it takes 27 s
against 2.6 s, so twice the readings take nine times as long. At that size, 8 of 21 mixes of row
order and benchmarks took 22 to 45 s, one of them with no benchmarks, and the rest under 5 s.

### For the owner to decide
These aren't counted as bugs, but each was tried.
1. **Where lengths tie, the order of the rows can decide the verdict.** Level A to B three times,
   100 m each, with the rises 1.000, 1.005 and 0.995. In that order every loop in both sets passes,
   and the exit code is 0, though two of the readings are 10 mm apart where 5.36 is allowed. Swap
   the first two rows, and it's 1. Both sets of short loops are shortest. Should a tie go to the
   loop that misses by more?
2. **A ditto mark that a spreadsheet saved is taken for a mark's name.** It's written as `""""`, so
   the file isn't refused, and every such `from` is one mark named `"`. That hid a 50 mm error in a
   triangle, with exit code 0, though its readings were listed as unchecked. Should that name be
   refused?
3. **Tabs with decimal commas are refused with a misleading message.** That's what pasting from a
   Chilean spreadsheet gives. For `0,8753` it says `must be a number with at most 5 decimal places`.
4. **Two lines tied at every mark can need a great deal of memory,** as README.md warns, and two
   benchmarks are enough to bring that on. Without them, the road above takes 0.3 s and 19 MB, and
   its report is 2 MB. Should very long tree routes be printed in full?

### What else was tried, and held
- 30,000 drawn files with stray quotes in one or two columns, among well-formed quoted cells, with
  all four separators. 81 lost a reading or gave a wrong line, and all of those had a note of two
  lines, as in the bug above. The rest were refused, or had every reading on its right line.
- 32 ways to write a rise, with commas, semicolons and tabs, and 15 to write a tolerance. UTF-16,
  NUL and Ctrl-Z bytes, a `sep=;` line, rows with only a note, an empty benchmarks' file, 16,384
  columns and a million blank rows. Each was read rightly or refused.
- Adding a repeat of the example's bad reading names just line 13, and setting that aside passes.
- The released program, run through a link, from the PATH and with no environment, with pipes for
  both files, and with its input or output closed. Without its C module, it says so and exits
  with 2.
- Grids and strips of up to 20,000 readings, each in nine orders, and 18 other large surveys. Those
  like a site took under 10 s: uneven grids, 30 floors, linked districts, a ring road, 400 rounds of
  monitoring, and a tolerance of 0. Dense ones are slower. At 20,000 readings, 20 stations that each
  sight 1,000 targets took 34 s, every pair of 200 marks took 41 s, and 10,000 marks joined at
  random were stopped at 100 s.
