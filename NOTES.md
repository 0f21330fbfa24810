# Notes

## Open questions
None.

## Rules that must always hold
1. Every loop closes on its starting mark, and uses no reading twice.
2. The old and new sets have exactly the same number of independent loops, and every other loop can
   be made from either set.
3. The new set's total length is never greater than the old one's, or than any other full set's.
4. A reading that lies on no loop is always reported as unchecked, and no other reading is.
5. A loop fails just when it misses zero by more than its allowance. If the readings and any
   benchmarks are perfect, no loop fails, and every height given is exact.
6. If one bad reading or one wrong benchmark is all that makes short loops fail, I'm told to repeat
   that reading or check that benchmark.
7. No report has two marks whose names differ only in capitals, stored accents, kinds of space or
   invisible characters.
8. Pasting any of a file's readings again at its end changes nothing but the list of copied rows.
9. Below either file's header, every line that isn't blank is used or listed under its own number,
   unless the file is refused.
10. No height is given while a short loop fails, and none that rests on an unchecked reading is
    called adjusted.
11. A row that's set aside is never used, in a loop or for a height.

## Other rules

### Loops
- A loop is as short as the distance levelled around it, however many readings it has.
- Two readings between the same marks make a loop, unless one is a copy, and so does one from a mark
  to itself. A survey may be in several unconnected parts.
- In both sets, a step between benchmarks isn't counted as a reading. A route with one starts at
  whichever of its two benchmarks comes first in their file.
- Failed loops that step at the same benchmark are taken together, as if they shared a reading.
- The old tree grows breadth first, and takes the benchmarks in their file's order.

### The report
- If tree loops fail and no short loop does, the report says so and names no reading.
- The lists come in this order, and those in brackets only if they aren't empty: readings to repeat,
  (benchmarks to check), unchecked readings, (rows set aside), (copied rows), (benchmarks not in the
  survey), heights, short loops and tree loops. Heights are there whenever `--benchmarks` is given,
  even if no benchmark is in the survey.
- Among the readings to repeat, or the benchmarks to check, those on the most failed loops come
  first, and then they go by line. Loops go shortest first, heights by each mark's first appearance
  in the survey, and the other lists by line.
- A benchmark that no reading touches changes nothing but its own list.
- Each mark is spelled in one way throughout: as it first is in the readings that are used, or else
  in the benchmarks' file, or else in the rows that are set aside.

### The files
- Column names may be in any case and order, and only those that are read have to be unique.
  Blank rows are skipped, even above the header, and every other row has as many cells as the
  header. The header alone decides whether commas, semicolons, tabs or bars separate the cells.
- A line ends with LF or CR LF. A quote in the middle of a cell, as in `5" pipe`, is refused.
- Spaces around a cell are dropped, even no-break and zero-width ones.
- A rise or a height has at most 5 decimal places and is within 100 km of zero. A length has at
  most 3, is above zero and is at most 1,000 km. Anything else is refused, and never rounded.
- A benchmark that's given twice is refused even with the same height, or if no reading touches it.

### Names
- In a name, a space is any of Unicode's White_Space, so a tab is one. A zero-width space is
  invisible, and isn't. Two spaces aren't the same as one, but none at either end of a name counts,
  even behind an invisible character.
- A letter or digit is whatever Unicode classes as a letter or a number, so `①` is a name.
- Capitals are matched by Unicode's full case folding, which takes ß for ss, so `Straße` clashes
  with `STRASSE` and with `Strasse`. Turkish capitals count too, so `KIR` clashes with `kir` and
  with `kır`, though those are two marks.

### The options
- A tolerance has at most 2 decimal places, after a point, and is from 0 to 10,000 mm. Anything else
  is refused, and never rounded.
- A line number has no sign, spaces or leading zeros.

### Which fault is given
- A second `--benchmarks` is refused first. The form of `--set-aside` is checked next, then the
  survey, then the benchmarks' file, and last that each number is a reading's line. Of several that
  aren't, the lowest is given.
- Of several clashes of capitals, the first met is given, reading each row's `from` before its `to`.
