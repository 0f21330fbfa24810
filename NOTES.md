# Notes

## Open questions
None.

## Rules that must always hold
1. Every loop closes on its starting mark, and uses no reading twice.
2. The old and new sets have exactly the same number of independent loops, and every other loop can
   be made from either set.
3. The new set's total length is never greater than the old one's, or than any other full set's.
4. A reading that lies on no loop is always reported as unchecked, and no other reading is.
5. A loop fails just when it misses zero by more than its allowance, so perfect readings never fail.
6. If one bad reading is all that makes short loops fail, I'm told to repeat that reading.
7. No report has two marks whose names differ only in capitals, stored accents, kinds of space or
   invisible characters.
8. Pasting any of a file's readings again at its end changes nothing but the list of copied rows.
9. Below either file's header, every line that isn't blank is used or listed under its own number,
   unless the file is refused.
10. If one wrong benchmark height is all that makes short loops fail, I'm told to check that
    benchmark.
11. No height is given while a short loop fails, and none that rests on an unchecked reading is
    called adjusted.
12. If the readings and any benchmarks are perfect, no loop fails, and every height given is exact.
13. A row that's set aside is never used, in a loop or for a height.

## Other rules
- A loop is as short as the distance levelled around it, however many readings it has. Where lengths
  tie, any shortest set will do, so the order of the rows may decide which is printed and judged.
- In both sets, a loop may step from one benchmark to another by their known heights. The step adds
  no length, and isn't counted as a reading. Such a route starts at whichever of its two benchmarks
  comes first in their file, and ends with the step.
- The old loops come from a breadth-first tree, which grows from all the benchmarks at once, in
  their file's order. src/tree_loops.c stands in for the old C module.
- Only the short loops decide what to repeat, and the exit code. If tree loops fail and no short
  loop does, the report says so and names no reading.
- Failed loops that share readings are taken together. If an error in one reading could explain them
  all without failing a loop that passed, just such readings are listed. Otherwise all of theirs
  are.
- A benchmark's height is judged as a reading is, as if it lay on every loop that steps to or from
  it. So failed loops that step at the same benchmark are taken together too. Benchmarks to check
  are listed after the readings to repeat, and only if there are any.
- One line, under the last of those two tables that has a range, says that a likely error assumes
  one bad reading.
- In each, those on the most failed loops come first, and then they go by line. Each set of loops is
  listed shortest first.
- Unchecked readings don't change the exit code.
- Rows that are set aside are listed after the unchecked readings, in file order, and only if there
  are any. Copied rows come next, in the same way, and then benchmarks that no reading touches,
  which change nothing else.
- Heights come next, whenever `--benchmarks` is given, even if no benchmark is in the survey. Marks
  are in order of first appearance in the survey.
- A copy of a row that's set aside stays a listed copy, wherever it is in the file, and its own line
  can't be set aside. A line number has no sign, spaces or leading zeros.
- A second `--benchmarks` is refused first. The form of `--set-aside` is checked next, then both
  files, and then that each number is a reading's line. Of several that aren't, the lowest is given.
- If `--tolerance` is repeated, the last one counts, as the report's first line shows.
- A row that's set aside, or a copy of one, spells a mark as the rest of the report does.
- Two readings between the same marks make a loop, unless one is a copy, and so does one from a mark
  to itself. A survey may be in several unconnected parts.
- The benchmarks' file is read by the survey's rules, and a height has a rise's limits. A mark
  that's given twice there is refused, even with the same height, or if no reading touches it. The
  rules on names hold across both files, and the survey's spelling is printed. If both files have
  faults, the survey's is given.
- Spaces around a cell are dropped, even no-break and zero-width ones.
- In a name, a space is any of Unicode's White_Space, so a tab is one. A zero-width space is
  invisible, and isn't. Two spaces aren't the same as one, but none at either end of a name counts,
  even behind an invisible character.
- A letter or digit is whatever Unicode classes as a letter or a number, so `①` is a name.
- Capitals are matched by Unicode's full case folding, which takes ß for ss, so `Straße` clashes
  with `STRASSE` and with `Strasse`. Turkish capitals count too, so `KIR` clashes with `kir` and
  with `kır`, though those are two marks. Of several clashes, the first met is given, reading each
  row's `from` before its `to`.
- Column names may be in any case and order, and only those that are read have to be unique.
  Blank rows are skipped, even above the header, and every other row has as many cells as the
  header. The header alone decides whether commas, semicolons, tabs or bars separate the cells.
  Decimal commas are read only with semicolons.
- A line ends with LF or CR LF. A quote opens only at the start of a cell, so a lone one elsewhere,
  as in `5" pipe`, is refused with a message of its own.
- A rise has at most 5 decimal places and is within 100 km of zero. A length has at most 3, is above
  zero and is at most 1,000 km. A tolerance has at most 2, after a point, and is from 0 to 10,000
  mm. Anything else is refused, and never rounded.
