# Notes

## Open questions
None.

## Rules that must always hold
1. Every loop closes on its starting mark, and uses no reading twice.
2. The old and new sets have exactly the same number of independent loops, and every other loop can
   be made from either set.
3. The new set's total length is never greater than the old one's, or than any other full set's.
4. A reading that lies on no loop is always reported as unchecked, and no other reading is.
5. A loop fails just when it misses zero by more than its allowance, so perfect readings never fail.
6. If one bad reading is all that makes short loops fail, I'm told to repeat that reading.
7. No report has two marks whose names differ only in capitals or in how an accent is stored.
8. Pasting any of a file's readings again at its end changes nothing but the list of copied rows.
9. Below the header, every row that isn't blank is either used as a reading or listed as a copy,
   unless the file is refused.

## Other rules
- A loop is as short as the distance levelled around it, however many readings it has.
- The old loops come from a breadth-first tree. src/tree_loops.c stands in for the old C module.
- Only the short loops decide what to repeat, and the exit code. If tree loops fail and no short
  loop does, the report says so and names no reading.
- Failed loops that share readings are taken together. If an error in one reading could explain them
  all without failing a loop that passed, just such readings are listed. Otherwise all of theirs
  are.
- If any reading to repeat has a range, one line under that table says that a likely error assumes
  one bad reading.
- The readings on the most failed loops come first, and each set of loops is listed shortest first.
- Unchecked readings don't change the exit code.
- Copied rows are listed after the unchecked readings, in file order, and only if there are any.
- Two readings between the same marks make a loop, unless one is a copy, and so does one from a mark
  to itself. A survey may be in several unconnected parts. No mark has a known height, so a line
  between two benchmarks is unchecked unless their published difference is added as a reading.
- Spaces around a cell are dropped, even no-break and zero-width ones.
- Capitals are matched by Unicode's full case folding, which takes ß for ss, so `Straße` clashes
  with `STRASSE` and with `Strasse`. Turkish capitals count too, so `KIR` clashes with `kir` and
  with `kır`, though those are two marks. Of several clashes, the first met is given, reading each
  row's `from` before its `to`.
- Column names may be in any case and order, and only the four that are read have to be unique.
  Blank rows are skipped, even above the header, and every other row has as many cells as the
  header. The header alone decides whether commas, semicolons, tabs or bars separate the cells.
- A cell in quotes may take several lines, unless that hides a line that looks like a reading, as
  two ditto marks (`"`) in a column would. Such a file is refused.
- A rise has at most 5 decimal places and is within 100 km of zero. A length has at most 3, is above
  zero and is at most 1,000 km. A tolerance has at most 2, after a point, and is from 0 to 10,000
  mm. Anything else is refused, and never rounded.
