# Short Loops Find Blunders

Heights added around a loop should come back to zero. A long loop is allowed to miss by more, so it
can hide a small mistake. This command chooses the shortest loops from which all others can be made
(a minimum cycle basis), in place of the loops that an older C module forms from a spanning tree. It
prints both sets, the readings worth repeating, and the readings that no loop checks. Given
benchmarks, it checks those too, and works out each mark's height.

## Running it
Building needs a C compiler. Keep the folder out/ together, since the C module is in it.

    stet release -o out/short-loops
    out/short-loops examples/site.csv
    out/short-loops --tolerance 30 < examples/site.csv
    out/short-loops --benchmarks known.csv survey.csv
    out/short-loops --set-aside 13 examples/site.csv

A survey is CSV in UTF-8. Each line says how far `to` is above `from`, and the distance levelled,
both in metres. Other columns are ignored. With semicolons, write decimal commas: `A1;A2;0,8753;160`.

    from,to,rise,length
    BM1,A1,0.4121,40
    BM1,B1,-0.2304,150

A row is one line. A cell may be in quotes, but if a quote is still open at the end of a line, the
file is refused, even in the header or an honest note. So remove any ditto marks (`"`), and keep
each cell on one line.

A name must have a visible letter or digit, of any alphabet, or the file is refused with its line.
So a ditto mark or a dash can't stand for a name, though other columns may hold one, such as the
`""""` that a spreadsheet saves.

Names are one mark, spelled as it first appears, if they differ only in how an accented letter is
stored, in the kind of a space, or in invisible characters (Unicode's default ignorable ones). If
two differ in capitals too, as `Peña` and `PEÑA` do, the file is refused, with the line of each. No
other slip is caught: `Pena` and `Peña` are two marks, and so are `BM1` and `BM 1`, and names with
look-alike letters, such as a Latin and a Cyrillic `B`. Such a slip can hide a blunder, so check the
count of marks and the unchecked readings.

A row with the same `from`, `to`, rise and length as an earlier one is a copy, whatever its other
columns say. It's left out, and listed with the line that it copies. The file can't show whether an
exact match was honestly levelled again, so enter such a reading the other way round: `B,A,-1.25,40`
is never a copy of `A,B,1.25,40`.

A loop fails if it misses zero by more than 12 mm times the square root of its length in km, and
`--tolerance` changes the 12. In the example, line 13 is 8 mm out, and only a short loop shows it:

                       loops  total m  longest m  failed
    Short loops (new)      4     1500        600       1
    Tree loops (old)       4     2700        880       0

    Readings to repeat: 4
    line  from  to  likely error                       failed loops
      10  A3    A4  rise is 4.21 to 11.79 mm too high  S1
      11  B3    B4  rise is 4.21 to 11.79 mm too low   S1
      12  A3    B3  rise is 4.21 to 8.62 mm too low    S1
      13  A4    B4  rise is 4.21 to 11.79 mm too high  S1
    A likely error assumes one bad reading. If the repeats agree, level their failed loops again.

Any one of those errors would explain the failure. [examples/site.txt](examples/site.txt) has the
whole report, where a route such as `A4 (10) A3` goes from A4 to A3 by the reading on line 10.

The exit code is 0 if every short loop passes, 1 if any fails, 2 for bad input, 3 if the report
couldn't be written, and 4 if the C module's loops are wrong. Even with 0, readings may still be
unchecked, or a tree loop may fail. It means only that there's nothing to repeat or check.

A square grid of 20,000 readings takes a second or two and 100 MB, heights included, and one of
135,000 about 30 s and 1.7 GB. A long, narrow survey costs more, since its tree loops are long and
all are printed. Two lines tied at every mark, with 15,000 readings in all, take up to about 4 s and
1.8 GB in any order of rows, and give a report of up to 340 MB.

## Benchmarks and heights
`--benchmarks FILE` gives known heights, in metres. They all go in one file, and the option is
refused if it's given twice. The file is read as a survey is, and the rules on names hold across
both. A mark may be given only once. Any that no reading touches may be mistyped, so they're listed
under "Benchmarks not in the survey".

    mark,height
    BM1,512.000
    BM2,513.300

A loop may then step from one benchmark to another, which adds no length. So a line between two is
checked like any loop: `BM1 (2) A (3) BM2 (known) BM1`. A benchmark's height is judged as a reading
is, and any that could explain a failure are listed under "Benchmarks to check", with their lines in
their own file.

Adjusting would smear a blunder over the site, so no height is given until every short loop passes.
Then benchmarks keep their heights, and the others are adjusted by least squares, with each reading
weighted by one over its length. Each mark's basis is the first of these that fits:
- `known, unchecked`: the only benchmark in its connected part. If it's wrong, so is every height
  there.
- `known`: any other benchmark.
- `no benchmark`: no readings lead from it to one, so its height is `-`.
- `unchecked`: every way from it to a benchmark uses an unchecked reading.
- `adjusted`: any other mark.

## Setting a reading aside
`--set-aside 13,27` leaves out the readings on those lines of the survey, so that you can have
heights before you level them again. The option may be repeated. The report and the exit code are
as if those rows were blank, so the other rows keep their lines, and a mark that only they touch is
no longer in the survey. They're listed after the unchecked readings:

    Rows set aside: 1
    line  from  to
      13  A4    B4

A copy of such a row doesn't take its place. It's still left out, and listed as a copy.

A number that isn't a reading's line, even a copy's, exits with 2. So does any other form, such as
`3-5`, and any file that would be refused without the option.

Setting a good reading aside can hide a bad one, by breaking the loop that showed it. The bad one
may then be listed as unchecked. But it may instead pass in a longer loop, and spoil heights that
are called adjusted, as `--set-aside 12` does in the example. So if several readings were named, a
pass doesn't show that you set the right one aside.

## How sure it is
The checks and proofs start from the rows as they were read. Reading the options and the files,
with each row's names, numbers and line, is only tested.

The checks and proofs take each benchmark's height as one more reading, of no length, up from a
common zero. A step goes down one of those and up another. So what's said here of loops, and of
naming a bad reading, covers steps and wrong benchmarks too.

**Checked on every run,** before anything is printed. Neither search is proved, so an answer that
fails these checks is refused. It's proved that they can't be skipped, and that passing them means
what's said here.
- Every loop in either set closes on its starting mark, and uses no reading twice.
- No loop can be made from the others in its set, and every loop that could be walked in the survey
  can be made from either set. Loops are combined by dropping the readings that they use an even
  number of times.
- Both sets have the same number of loops, and the new total length is no greater.

**Proved,** in any run that gets as far as a report
- No two marks' names are the same once they're put in a standard form. That this form removes just
  the differences of capitals, stored accents, kinds of space and invisible characters is only
  tested. So are Turkish capitals, the names in rows that are set aside, and that each name finds
  the right mark.
- No reading that's used is a copy of another, and there are as many readings, copies and rows set
  aside as rows that were read. That only real copies are taken for copies, each matched with its
  first row, and that they change nothing else in the report, is only tested.
- Just the lines that were asked for are listed as set aside. No reading that's used, in a loop or
  for a height, is on one of them or is a copy of one. The list's order is only tested, as is that
  the rest of the report is as if those rows were blank.
- No mark has two known heights, and none that's listed as not in the survey has a mark's name, in
  that standard form. There are as many benchmarks, used or listed, as rows that were read. That
  each has its own row's mark and height is only tested.
- A loop's length and misclosure are the exact sums of its readings. It fails exactly when it misses
  by more than its allowance, whatever the rounding, so perfect readings and benchmarks leave
  nothing to repeat or check.
- A reading is unchecked exactly when no loop at all could be walked through it.
- Failed loops that share readings are taken together. If correcting one reading that's on them all
  would close all of its loops, just such readings are named, each with exactly the range of errors
  that would do. Otherwise all of their readings are named, with no range. No other reading is
  named.
- So each failed loop has a reading to repeat. If some short loops fail, and none would once a
  single blunder was corrected, that reading is named, with a range that holds its error.
- Several blunders are each named in the same way, if they lie far apart. That means that each fails
  some loop, correcting them would leave none failing, and no failed loop of one shares a reading
  with a failed loop of another. Any other reading that's named is on just the same failed loops as
  one of them.
- No heights are listed while a short loop fails. Otherwise, given a file of benchmarks, every mark
  is listed.
- Just the benchmarks are called known, and they keep their heights. A benchmark is
  `known, unchecked` just when no loop could step to it. That it's then the only one in its part is
  only tested.
- Any other mark has a height just when readings lead from it to a benchmark, and is called adjusted
  just when they do so without an unchecked reading.
- If the readings and benchmarks are perfect, every height that's given is exact.
- In the report's tables, each reading or benchmark that's named has its own line and marks, each
  loop has its verdict, and each mark has its height and basis. "Too high" and "too low" are worded
  the right way round. The rest of the printing is only tested: dividing what's named between
  "Readings to repeat" and "Benchmarks to check", the other cells, and the layout.
- If any reading or benchmark is given a range, the last list that has one ends with the warning
  that it assumes one bad reading. Its wording, and that it appears nowhere else, are only tested.
- Once there's a report, the command prints just that, and exits with 1 if a short loop fails and 0
  if none does, or with 3 if the write failed. It prints no report if a file is refused (exit
  code 2), or if the C module's loops are wrong (4).

**Only tested**
- No full set is shorter than the new one. That's compared with trying every set of readings in
  small surveys, and with Horton's method on drawn sites of up to 120 marks with uneven lengths,
  or up to 60 with benchmarks.
- Adjusted heights are within 0.01 mm of the least-squares answer. They're worked out in floating
  point, and compared with exact fractions on drawn networks, with lengths from 1 mm to 1,000 km.
- The old tree grows from all the benchmarks at once, and a route ends with its step.
- Both searches finish and pass the checks, so that a valid survey gets a report.
- A long road's time depends little on the order of its rows, beyond the size of its report. It's
  timed in 37 orders, with and without benchmarks.
- Reading the files, which ones are refused, and the printed routes, numbers and totals. For drawn
  sites of up to 40 marks, 30 with benchmarks or 15 with rows set aside, with blunders and pasted
  rows, the whole report and the exit code are read back and checked against the files. Drawn files
  also show that blank rows, other columns and spaces change no reading, and that with quotes
  in any columns of either file, each line is read as itself or the file is refused. Drawn names in
  four alphabets, with odd spaces and invisible characters, are compared with a model of their
  letters.

Errors on the same loop can cancel, or look like a third, so run the command again after you repeat
any.

Nothing is proved about the C in src/tree_loops.c. It runs in a sandbox, with no access to your
files.
