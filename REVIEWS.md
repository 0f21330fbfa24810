# Reviews

## 2027-01-08, of 0243e0f
One bug was found.

### Bug: ditto marks in three columns lose a reading, without a word
The second and third readings were taken on the same day as the first, by the same person and with
the same level. The triangle is 50 mm out.

    from,to,rise,length,date,observer,level
    A,B,1.000,100,2027-01-05,Soto,NA2
    B,C,1.000,100,",","
    C,A,-2.050,100,",","

**The right answer** is to refuse the file with exit code 2, as happens with ditto marks in one
column. NOTES.md says that a file is refused if quotes hide a line that looks like a reading, and
its rule 9 says that every row is used or listed. With `x` for each `"`, the loop fails and the exit
code is 1.

**The program** prints `2 readings between 3 marks` and `Readings to repeat: none`, and exits with
0. Line 4 is nowhere in the report, and `--set-aside 4` says that it isn't a reading.

It's the same with semicolons, with those three columns first, and with some mixes of ditto marks
and text, such as `x,",x` above `",","`. Two more cases:
- Give examples/site.csv those three columns, with ditto marks on lines 3 to 14. Six of its 13
  readings vanish, and it exits with 0.
- A benchmark is lost in the same way. Take the readings `BM1,A,1,100`, `A,BM2,1,100` and
  `BM2,BM3,1,100`, and the file below. BM3 is 100 mm out, but isn't named or listed as not in the
  survey. It's given the height 103.00000, `unchecked`, and the exit code is 0.

      mark,height,source,year,datum
      BM1,100,IGM,2019,NMM
      BM2,102,",","
      BM3,103.1,",","

### For the owner to decide
These aren't counted as bugs, but each was tried, and could hurt.
1. **Setting the wrong reading aside can smear the blunder, with no sign.** examples/site.csv names
   lines 10 to 13, and 13 is the bad one. With BM1 at 100 and `--set-aside 12`, the longer loop
   that's left passes. No more readings are unchecked, and A3, A4, B3 and B4 are all `adjusted`,
   each 3 to 4 mm from its height with line 13 set aside. Should the report warn when readings
   that were to be repeated are still used for heights?
2. **A second `--benchmarks` silently replaces the first,** though `--set-aside` adds up. With
   `--benchmarks a.csv --benchmarks b.csv`, a 100 mm error between a.csv's two benchmarks went
   unseen, with exit code 0. Should it be refused, or should both files count?
3. **Names that look identical can be two marks.** `BM 1` with a no-break space isn't `BM 1`, and
   `BM2` followed by an invisible direction mark (U+200E) isn't `BM2`. Each hid a 100 mm error, with
   exit code 0. The readings are listed as unchecked, but the two names print alike, so `BM2` is
   both among the heights and "not in the survey". README.md says that no other slip is caught.
4. **A mistyped length can hide a blunder.** With 3000 for 30 on line 13 of examples/site.csv, every
   loop passes and nothing more is unchecked. Only the loops' lengths show it.
5. **A copy of a row that's set aside stays left out,** where the ticket says "as if blank". That's
   the open question in NOTES.md. It works as described there, and seems the safer choice.

### What else was tried, and held
- 16,000 drawn surveys of up to 25 marks, against a separate model. They had many tied lengths,
  lengths from 1 mm to 1,000 km, several parts, readings from a mark to itself, blunders, copies,
  benchmarks and rows set aside. The shortest total, routes, sums, verdicts, unchecked readings,
  heights (in exact fractions) and bases all agreed. So did setting rows aside and blanking them,
  along with any copies.
- Twenty forms of `--set-aside`, every row set aside, and a row after a note of two lines.
- A byte order mark, CR and CRLF, Latin-1 benchmarks, decimal and thousands marks, a repeated
  header, control characters in names, a link, and the report piped back in. Each was read rightly
  or refused. A file that's cut inside its last number is read as it stands.
- 26 large surveys, most of 20,000 readings: grids, double-run lines, rings and hubs, with up to 500
  benchmarks. Most took about a second. The slowest, with 10,000 readings from one mark, took 11 s.
  A grid of 135,000 took 14 s.
