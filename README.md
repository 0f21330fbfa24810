# Short Loops Find Blunders

Heights added around a loop should come back to zero. A long loop is allowed to miss by more, so it
can hide a small mistake. This command chooses the shortest loops from which all others can be made
(a minimum cycle basis), in place of the loops that an older C module forms from a spanning tree. It
prints both sets, the readings worth repeating, and the readings that no loop checks.

## Running it
Building needs a C compiler. Keep the folder out/ together, since the C module is in it.

    stet release -o out/short-loops
    out/short-loops examples/site.csv
    out/short-loops --tolerance 30 < examples/site.csv

A survey is CSV in UTF-8. Each line says how far `to` is above `from`, and the distance levelled,
both in metres. Other columns are ignored. With semicolons, write decimal commas: `A1;A2;0,8753;160`.

    from,to,rise,length
    BM1,A1,0.4121,40
    BM1,B1,-0.2304,150

Names that differ only in how an accented letter is stored are one mark, spelled as it first
appears. If two differ in capitals, as `Peña` and `PEÑA` do, the file is refused, with the line of
each. No other slip is caught: `Pena` and `Peña` are two marks, and so are `BM1` and `BM 1`. Such a
slip can hide a blunder, so check the count of marks and the unchecked readings.

A row with the same `from`, `to`, rise and length as an earlier one is a copy, whatever its other
columns say. It's left out, and listed with the line that it copies. The file can't show whether an
exact match was honestly levelled again, so enter such a reading the other way round: `B,A,-1.25,40`
is never a copy of `A,B,1.25,40`.

A loop fails if it misses zero by more than 12 mm times the square root of its length in km, and
`--tolerance` changes the 12. In the example, line 13 is 8 mm out, and only a short loop shows it:

                       loops  total m  longest m  failed
    Short loops (new)      4     1500        600       1
    Tree loops (old)       4     2700        880       0

    Readings to repeat: 4
    line  from  to  likely error                       failed loops
      10  A3    A4  rise is 4.21 to 11.79 mm too high  S1
      11  B3    B4  rise is 4.21 to 11.79 mm too low   S1
      12  A3    B3  rise is 4.21 to 8.62 mm too low    S1
      13  A4    B4  rise is 4.21 to 11.79 mm too high  S1
    A likely error assumes one bad reading. If the repeats agree, level their failed loops again.

Any one of those errors would explain the failure. [examples/site.txt](examples/site.txt) has the
whole report, where a route such as `A4 (10) A3` goes from A4 to A3 by the reading on line 10.

The exit code is 0 if there's nothing to repeat, 1 if there is, 2 for bad input, 3 if the report
couldn't be written, and 4 if the C module's loops are wrong. Even with 0, readings may still be
unchecked, or a tree loop may fail. It means only that there's nothing to repeat.

A square grid of 20,000 readings takes about a second and 100 MB, and one of 135,000 about 30 s and
1.6 GB. A long, narrow survey costs more, since its tree loops are long and all are printed. Two
lines tied at every mark, with 15,000 readings in all, take 1.7 GB and give a report of 300 MB.

## How sure it is
**Checked on every run,** before anything is printed. Neither search is proved, so an answer that
fails these checks is refused. It's proved that they can't be skipped, and that passing them means
what's said here.
- Every loop in either set closes on its starting mark, and uses no reading twice.
- No loop can be made from the others in its set, and every loop that could be walked in the survey
  can be made from either set. Loops are combined by dropping the readings that they use an even
  number of times.
- Both sets have the same number of loops, and the new total length is no greater.

**Proved,** of the survey as it was read, in any run that gets as far as a report
- No two marks have names that differ only in capitals or in how an accent is stored, going by the
  `unicode` library's `name_key` and `nfc`. Turkish capitals, which files are refused, and that each
  name finds the right mark, are only tested.
- No reading that's used is a copy of another, and there are as many readings and copies as rows
  that were read. That just the copies are left out, each matched with its first row, and that they
  change nothing else in the report, is only tested.
- A loop's length and misclosure are the exact sums of its readings. It fails exactly when it misses
  by more than its allowance, whatever the rounding, so perfect readings leave nothing to repeat.
- A reading is unchecked exactly when no loop at all could be walked through it.
- Failed loops that share readings are taken together. If correcting one reading that's on them all
  would close all of its loops, just such readings are named, each with exactly the range of errors
  that would do. Otherwise all of their readings are named, with no range. No other reading is
  named.
- So each failed loop has a reading to repeat. If some short loops fail, and none would once a
  single blunder was corrected, that reading is named, with a range that holds its error.
- Blunders that lie far apart are each named in the same way. That's when they account for all the
  failed loops, each fails some that share no reading with another's, and correcting each would
  close its own loops. Any other reading that's named is on just the same failed loops as one of
  them.
- The report's tables are given just those readings, each with its own line and marks, and each loop
  with its verdict. "Too high" and "too low" are worded the right way round. The proof stops at the
  cells: the other cells, and laying them out as text, are only tested.
- If any reading is given a range, that list ends with the warning that it assumes one bad reading.
  Its wording, and that it appears nowhere else, are only tested.
- Once there's a report, the command prints just that, and exits with 1 if a short loop fails and 0
  if none does, or with 3 if the write failed. A survey that can't be read exits with 2, and wrong
  loops from C with 4, with no report.

**Only tested**
- No full set is shorter than the new one. That's compared with trying every set of readings in
  small surveys, and with Horton's method on drawn sites of up to 120 marks with uneven lengths.
- Both searches finish and pass the checks, so that a valid survey gets a report.
- Reading the file, and the printed routes, numbers and totals. For drawn sites of up to 40 marks,
  with blunders and pasted rows, the whole report and the exit code are read back and checked
  against the file. Drawn files also show that blank rows, other columns and spaces change no
  reading, and that stray quotes lose none. Drawn names in four alphabets are compared with a model
  of their letters.

Errors on the same loop can cancel, or look like a third, so run the command again after you repeat
any.

Nothing is proved about the C in src/tree_loops.c. It runs in a sandbox, with no access to your
files.
