# Notes

## Open questions
- SPEC.md says nothing about how the operations or the distance behave, but the tables can only be
  joined quickly if they keep order. So the search assumes nothing unless the caller promises it
  (`is_commutative`, `is_monotonic`), and it believes those promises. Is that trade acceptable?
- SPEC.md doesn't say how many parts a recipe may have. The work grows exponentially with that
  number, so the caller has to give one.

## Rules that must always hold
1. No recipe uses more of a part than I have in stock.
2. Evaluating a recipe gives exactly the value that's reported for it.
3. A recipe with more parts is listed only if it comes strictly closer than every shorter one listed.
4. Nothing that I could build, within my limit on parts, is closer than what's listed for that many
   parts or fewer, as long as my promises about the operations and the distance are true.
