# Short Loops Find Blunders

This command finds the bad readings in a height survey. Heights that are added around a loop should
come back to zero, but a long loop is allowed to miss by more, so it can hide a small mistake. An
older C module forms its loops from a spanning tree, and they wander across the site. This command
chooses the shortest loops from which all others can be made, which are called a minimum cycle
basis. It prints both sets of loops, the readings worth repeating, and the readings that no loop
checks. If you give it benchmarks, it checks those too, and works out each mark's height.

## Checking a survey
A survey is a CSV file. Each line says how far the mark `to` is above the mark `from`, and the
distance that was levelled, both in metres. [examples/site.csv](examples/site.csv) begins like this:

    from,to,rise,length
    BM1,A1,0.4121,40
    BM1,B1,-0.2304,150

Build the command, which needs a C compiler, and run it on that file. Keep the folder out/ together,
since the C module is in it.

    stet release -o out/short-loops
    out/short-loops examples/site.csv

A loop fails if it misses zero by more than 12 mm times the square root of its length in km. In the
example, line 13 is 8 mm out, and only a short loop shows it:

                       loops  total m  longest m  failed
    Short loops (new)      4     1500        600       1
    Tree loops (old)       4     2700        880       0

    Readings to repeat: 4
    line  from  to  likely error                       failed loops
      10  A3    A4  rise is 4.21 to 11.79 mm too high  S1
      11  B3    B4  rise is 4.21 to 11.79 mm too low   S1
      12  A3    B3  rise is 4.21 to 8.62 mm too low    S1
      13  A4    B4  rise is 4.21 to 11.79 mm too high  S1
    A likely error assumes one bad reading. If the repeats agree, level their failed loops again.

Any one of those errors would explain the failure. [examples/site.txt](examples/site.txt) has the
whole report, where a route such as `A4 (10) A3` goes from A4 to A3 by the reading on line 10.

The option `--tolerance` changes the 12 mm, and if you give it twice, the last one counts. With no
file, the survey is read from standard input.

    out/short-loops --tolerance 30 < examples/site.csv

The exit code is 0 if every short loop passes, 1 if any fails, 2 for bad input, 3 if the report
couldn't be written, and 4 if the C module's loops are wrong. A 0 means only that there's nothing to
repeat or check. Readings may still be unchecked, or a tree loop may fail.

## Setting a reading aside
The option `--set-aside` leaves out the readings on some lines of the survey, so that you can have
heights before you level them again. It takes a list such as `13,27`, and may be repeated.

    out/short-loops --set-aside 13 examples/site.csv

The report and the exit code are as if those rows were blank. So the other rows keep their lines,
and a mark that only those rows touch is no longer in the survey. They're listed after the unchecked
readings:

    Rows set aside: 1
    line  from  to
      13  A4    B4

A copy of such a row doesn't take its place. It's still left out, and listed as a copy.

The command exits with 2 if a number isn't a reading's line, even if it's a copy's. It does the same
for any other form, such as `3-5`, and for any file that would be refused without the option.

## Benchmarks and heights
The option `--benchmarks` names a file of known heights, in metres.
[examples/known.csv](examples/known.csv) has just one:

    mark,height
    BM1,512.000

Adjusting would smear a blunder over the site, so no height is given until every short loop passes.
The example passes once its bad reading is set aside:

    out/short-loops --benchmarks examples/known.csv --set-aside 13 examples/site.csv

Its report then has the heights:

    Heights: 10
    mark   height m  basis
    BM1   512.00000  known, unchecked
    A1    512.41213  adjusted
    B1    511.76948  adjusted
    A2    513.28738  adjusted
    B2    512.67073  adjusted
    A3    514.40810  adjusted
    B3    513.73502  adjusted
    A4    514.55830  unchecked
    B4    513.94482  unchecked
    TANK  516.26182  unchecked

Benchmarks keep their heights, and the others are adjusted by least squares, with each reading
weighted by one over its length. Each mark's basis is the first of these that fits:
- `known, unchecked` means that it's the only benchmark in its connected part. If it's wrong, so is
  every height there.
- `known` means that it's any other benchmark.
- `no benchmark` means that no readings lead from it to one, so its height is `-`.
- `unchecked` means that every way from it to a benchmark uses an unchecked reading.
- `adjusted` is for any other mark.

If there are several benchmarks, a loop may step from one to another, which adds no length. So a
line between two is checked like any loop, and has a route such as `BM1 (2) A (3) BM2 (known) BM1`.
A benchmark's height is judged as a reading is, and any that could explain a failure are listed
under "Benchmarks to check", with their lines in their own file.

All the benchmarks go in one file, and the option is refused if it's given twice. A mark may be
given only once. A benchmark that no reading touches may be mistyped, so it's listed under
"Benchmarks not in the survey".

## Writing the files
Both files are CSV in UTF-8, and are read by the same rules. Other columns are ignored. If the cells
are separated by semicolons, write decimal commas, as in `A1;A2;0,8753;160`. Decimal commas need
semicolons, so they're refused between tabs.

**Quotes.** A row is one line. A cell may be in quotes, but if a quote is still open at the end of a
line, the file is refused, even if that's in the header or an honest note. So remove any ditto marks
(`"`), and keep each cell on one line.

**Names.** A name must have a visible letter or digit, of any alphabet, or the file is refused with
its line. So a ditto mark or a dash can't stand for a name, though other columns may hold one, such
as the `""""` that a spreadsheet saves.

Across both files, names are one mark if they differ only in how an accented letter is stored, in
the kind of a space, or in invisible characters (Unicode's default ignorable ones). The mark is
spelled as it first appears. If two names differ in capitals too, as `Peña` and `PEÑA` do, the file
is refused, with the line of each.

**Copies.** A row of the survey with the same `from`, `to`, rise and length as an earlier one is a
copy, whatever its other columns say. It's left out, and listed with the line that it copies. The
file can't show whether an exact match was honestly levelled again, so enter such a reading the
other way round. `B,A,-1.25,40` is never a copy of `A,B,1.25,40`.

## Limits
- Errors on the same loop can cancel, or look like a third, so run the command again after you
  repeat any readings.
- Where lengths tie, any shortest set of loops will do, so the order of the rows can decide a
  verdict near the allowance. A to B three times over 100 m, rising 1.000, 1.005 and 0.995, passes,
  but fails with the first two rows swapped.
- A length that's typed too long widens the allowance, and can hide a blunder, as 3000 for 30 does
  on line 13 of the example.
- No slip in a name is caught but those above. `Pena` and `Peña` are two marks, and so are `BM1` and
  `BM 1`, and names with look-alike letters, such as a Latin and a Cyrillic `B`. Such a slip can
  hide a blunder, so check the count of marks and the unchecked readings.
- Setting a good reading aside can hide a bad one, by breaking the loop that showed it. The bad one
  may then be listed as unchecked. But it may instead pass in a longer loop, and spoil heights that
  are called adjusted, as `--set-aside 12` does in the example. So if several readings were named, a
  pass doesn't show that you set the right one aside.
- A square grid of 20,000 readings takes a second or two and 100 MB, heights included, and one of
  135,000 takes about 30 s and 1.7 GB. A long, narrow survey costs more, since its tree loops are
  long and all are printed. Two lines tied at every mark, with 15,000 readings in all, take up to
  about 4 s and 1.8 GB in any order of rows, and give a report of up to 340 MB.

## How sure it is
The checks and proofs start from the rows as they were read. They take each benchmark's height as a
link of no length, up from a common zero, and treat it just as they do a reading. A step goes down
one such link and up another. So what's said here of loops, and of naming a bad reading, covers
steps and wrong benchmarks too.

### Checked on every run
Neither search for loops is proved, so their answers are checked before anything is printed, and one
that fails is refused. It's proved that the checks can't be skipped, and that passing them means
what's said here.
- Every loop in either set closes on its starting mark, and uses no reading twice.
- No loop can be made from the others in its set, and every loop that could be walked in the survey
  can be made from either set. Loops are combined by dropping the readings that they use an even
  number of times.
- Both sets have the same number of loops, and the new total length is no greater.

### Proved
These hold in any run that gets as far as a report. Names are compared here in a standard form.

**The rows**
- No two of the survey's marks have the same name, and no benchmark that's listed as not in the
  survey has the name of one of them.
- Each reading that's used has its own row's marks, rise and length, and none is a copy of another.
  There are as many readings, copies and rows set aside as rows that were read.
- Just the lines that were asked for are listed as set aside. No reading that's used, in a loop or
  for a height, is on one of them or is a copy of one.
- No mark has two known heights. There are as many benchmarks, used or listed, as rows that were
  read.

**The loops, and what to repeat**
- A loop's length and misclosure are the exact sums of its readings. It fails exactly when it misses
  by more than its allowance, whatever the rounding, so perfect readings and benchmarks leave
  nothing to repeat or check.
- A reading is unchecked exactly when no loop at all could be walked through it.
- Failed loops that share readings are taken together. If correcting one reading that's on them all
  would close all of its loops, just such readings are named, each with exactly the range of errors
  that would do. Otherwise all of their readings are named, with no range. No other reading is
  named.
- So each failed loop has a reading to repeat. If some short loops fail, and none would once a
  single blunder was corrected, that reading is named, with a range that holds its error.
- Several blunders are each named in the same way, if they lie far apart. That means that each fails
  some loop, correcting them would leave none failing, and no failed loop of one shares a reading
  with a failed loop of another. Any other reading that's named is on just the same failed loops as
  one of them.

**The heights**
- No heights are listed while a short loop fails. Otherwise, given a file of benchmarks, every mark
  is listed.
- Just the benchmarks are called known, and they keep their heights. A benchmark is
  `known, unchecked` just when no loop could step to it.
- Any other mark has a height just when readings lead from it to a benchmark, and is called adjusted
  just when they do so without an unchecked reading.
- If the readings and benchmarks are perfect, every height that's given is exact.

**The report**
- In the report's tables, each reading or benchmark that's named has its own line and marks, each
  loop has its verdict, and each mark has its height and basis. "Too high" and "too low" are worded
  the right way round.
- If any reading or benchmark is given a range, the last list that has one ends with the warning
  that it assumes one bad reading.
- Once there's a report, the command prints just that, and exits with 1 if a short loop fails and 0
  if none does, or with 3 if the write failed. It prints no report if a file is refused (exit
  code 2), or if the C module's loops are wrong (4).

### Only tested
**The rows**
- The options and the files are read rightly, with each row's names, numbers and line, and the right
  ones are refused. Drawn files show that blank rows, other columns and spaces change no reading,
  and that with quotes in any columns of either file, each line is read as itself or the file is
  refused.
- The standard form of a name removes just the differences of capitals, stored accents, kinds of
  space and invisible characters. Turkish capitals clash too, and each mark is spelled in one way,
  even in the rows that are set aside. Drawn names in four alphabets, with odd spaces and invisible
  characters, are compared with a model of their letters.
- Only real copies are taken for copies, each is matched with its first row, and they change nothing
  else in the report.
- Rows that are set aside are listed in order, and the rest of the report is as if they were blank.
- Each benchmark has its own row's mark and height.

**The loops**
- No full set is shorter than the new one. That's compared with trying every set of readings in
  small surveys, and with Horton's method on drawn sites of up to 120 marks with uneven lengths,
  or up to 60 with benchmarks.
- The old tree grows from all the benchmarks at once, and a route ends with its step.
- Both searches finish and pass the checks, so that a valid survey gets a report.
- A long road's time depends little on the order of its rows, beyond the size of its report. It's
  timed in 37 orders, with and without benchmarks.

**The heights**
- Adjusted heights are within 0.01 mm of the least-squares answer. They're worked out in floating
  point, and compared with exact fractions on drawn networks, with lengths from 1 mm to 1,000 km.
- A benchmark that's `known, unchecked` is the only one in its part.

**The report**
- What's named is divided rightly between "Readings to repeat" and "Benchmarks to check". The
  warning about one bad reading is worded rightly, and appears only once, and only with a range.
- The routes, numbers, totals, other cells and layout are right. For drawn sites of up to 40 marks,
  30 with benchmarks or 15 with rows set aside, with blunders and pasted rows, the whole report and
  the exit code are read back and checked against the files.

Nothing is proved about the C in src/tree_loops.c, which stands in for the old module. It runs in a
sandbox, with no access to your files.
