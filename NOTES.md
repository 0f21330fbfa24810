# Notes

## Open questions
- **Where is the old C module?** SPEC.md speaks of one, but none was supplied. src/tree_loops.c is
  written from its description, with a breadth-first tree. The real one can take its place behind
  the same port, since its answers are checked before they're used.
- **What misclosure is too much?** SPEC.md doesn't say. A loop is allowed 12 mm times the square
  root of its length in km, a usual figure for site levelling, and `--tolerance` changes the 12.
- **What makes a loop short?** This takes it to be the distance levelled, and not the number of
  readings, since the allowance grows with distance.
- **Should exit code 0 mean that all is well?** It only means that no short loop fails. It's also
  given when a tree loop fails, when every reading is unchecked, and for a file with just a header.
  The report says so each time, but a script wouldn't see it. Those could have a code of their own.
- **Should every tree loop be printed, however large the report?** SPEC.md asks for both sets, so
  they are, at the cost that README.md gives. An option could leave out their routes.

## Rules that must always hold
1. Every loop closes on its starting mark, and uses no reading twice.
2. The old and new sets have exactly the same number of independent loops, and every other loop can
   be made from either set.
3. The new set's total length is never greater than the old one's, or than any other full set's.
4. A reading that lies on no loop is always reported as unchecked, and no other reading is.
5. A loop fails just when it misses zero by more than its allowance, so perfect readings never fail.
6. If one bad reading is all that makes short loops fail, I'm told to repeat that reading.
7. No report has two marks whose names differ only in capitals or in how an accent is stored.
8. Pasting any of a file's readings again at its end changes nothing but the list of copied rows.
9. Below the header, every row that isn't blank is either used as a reading or listed as a copy,
   unless the file is refused.

## Other rules
- Only the short loops decide what to repeat, and the exit code. If tree loops fail and no short
  loop does, the report says so and names no reading.
- Failed loops that share readings are taken together. If an error in one reading could explain them
  all without failing a loop that passed, just such readings are listed. Otherwise all of theirs
  are.
- If any reading to repeat has a range, one line under that table says that a likely error assumes
  one bad reading.
- The readings on the most failed loops come first, and each set of loops is listed shortest first.
- Unchecked readings don't change the exit code.
- Copied rows are listed after the unchecked readings, in file order, and only if there are any.
- Two readings between the same marks make a loop, and so does one from a mark to itself. A survey
  may be in several unconnected parts. No mark has a known height, so a line between two benchmarks
  is unchecked unless their published difference is added as a reading.
- Spaces around a cell are dropped, even no-break and zero-width ones.
- Capitals are matched by Unicode's full case folding, which takes ß for ss, so `Straße` clashes
  with `STRASSE` and with `Strasse`. Turkish capitals count too, so `KIR` clashes with `kir` and
  with `kır`, though those are two marks. Of several clashes, the first met is given, reading each
  row's `from` before its `to`.
- Column names may be in any case and order, and only the four that are read have to be unique.
  Blank rows are skipped, even above the header, and every other row has as many cells as the
  header. The header alone decides whether commas, semicolons, tabs or bars separate the cells.
- A cell in quotes may take several lines, unless that hides a line that looks like a reading, as
  two ditto marks (`"`) in a column would. Such a file is refused.
- A rise has at most 5 decimal places and is within 100 km of zero. A length has at most 3, is above
  zero and is at most 1,000 km. A tolerance has at most 2, after a point, and is from 0 to 10,000
  mm. Anything else is refused, and never rounded.
