# Notes

## Open questions
- **Where is the old C module?** SPEC.md speaks of one, but none was supplied. src/tree_loops.c is
  written from its description, with a breadth-first tree. The real one can take its place behind
  the same port, since its answers are checked before they're used.
- **What misclosure is too much?** SPEC.md doesn't say. A loop is allowed 12 mm times the square
  root of its length in km, a usual figure for site levelling, and `--tolerance` changes the 12.
- **What makes a loop short?** This takes it to be the distance levelled, and not the number of
  readings, since the allowance grows with distance.

## Rules that must always hold
1. Every loop closes on its starting mark, and uses no reading twice.
2. The old and new sets have exactly the same number of independent loops, and every other loop can
   be made from either set.
3. The new set's total length is never greater than the old one's, or than any other full set's.
4. A reading that lies on no loop is always reported as unchecked, and no other reading is.
5. A loop fails just when it misses zero by more than its allowance, so perfect readings never fail.
6. If one bad reading is all that makes short loops fail, I'm told to repeat that reading.
