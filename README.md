# Short Loops Find Blunders

Heights added around a loop should come back to zero. A long loop is allowed to miss by more, so it
can hide a small mistake. This command chooses the shortest loops from which all others can be made
(a minimum cycle basis), in place of the loops that an older C module forms from a spanning tree. It
prints both sets, the readings worth repeating, and the readings that no loop checks.

## Running it
Building needs a C compiler. Keep the folder out/ together, since the C module is in it.

    stet release -o out/short-loops
    out/short-loops examples/site.csv
    out/short-loops --tolerance 30 < examples/site.csv

A survey is CSV in UTF-8. Each line says how far `to` is above `from`, and the distance levelled,
both in metres. Other columns are ignored. With semicolons, write decimal commas: `A1;A2;0,8753;160`.

    from,to,rise,length
    BM1,A1,0.4121,40
    BM1,B1,-0.2304,150

A loop fails if it misses zero by more than 12 mm times the square root of its length in km, and
`--tolerance` changes the 12. In the example, line 13 is 8 mm out, and only a short loop shows it:

                       loops  total m  longest m  failed
    Short loops (new)      4     1500        600       1
    Tree loops (old)       4     2700        880       0

    Readings to repeat: 4
    line  from  to  likely error                       failed loops
      10  A3    A4  rise is 4.21 to 11.79 mm too high  S1
      11  B3    B4  rise is 4.21 to 11.79 mm too low   S1
      12  A3    B3  rise is 4.21 to 8.62 mm too low    S1
      13  A4    B4  rise is 4.21 to 11.79 mm too high  S1

Any one of those errors would explain the failure. [examples/site.txt](examples/site.txt) has the
whole report, where a route such as `A4 (10) A3` goes from A4 to A3 by the reading on line 10.

The exit code is 0 if there's nothing to repeat, 1 if there is, 2 for bad input, 3 if the report
couldn't be written, and 4 if the C module's loops are wrong.

A grid of 20,000 readings takes about a second and 100 MB, and one of 135,000 about 40 s and 700 MB.

## How sure it is
**Proved**
- Every loop in either set closes on its starting mark and uses no reading twice, since a route that
  doesn't is refused. Its length and misclosure are the exact sums of its readings, and perfect
  readings add up to zero.
- The unchecked readings are exactly those on none of the short loops. So a reading that lies on no
  loop is always among them.
- A loop fails exactly when it misses by more than its allowance, whatever the rounding.
- If short loops fail, and correcting one reading would close them all, that reading is among those
  to repeat, with a range that holds the correction. Each reading to repeat is on a failed loop.

**Checked on every run,** before anything is printed
- Both sets have the same number of loops, and the new total length is no greater. It's proved that
  these two checks can't be skipped.
- Each set's loops are independent, and are as many as the survey has.

**Only tested**
- Both searches give a full set, no full set is shorter than the new one, and a reading that lies on
  some loop is never unchecked. These are compared with trying every set of readings in small surveys.
- With several bad readings, each failed loop has a reading to repeat. Two errors can cancel, or look
  like a third, so run the command again after you repeat any.
- Reading the file, printing the report and the exit codes.

Nothing is proved about the C in src/tree_loops.c. It runs in a sandbox, with no access to your files.
