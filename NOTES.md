# Notes

## Open questions
- SPEC.md says nothing about how the operations or the distance behave, but the tables can only be
  joined quickly if they keep order. So the search assumes nothing unless the caller promises it
  (`is_commutative`, `is_associative`, `is_monotonic`), and it believes those promises.
  Is that trade acceptable?
- SPEC.md doesn't say how many parts a recipe may have. The work grows exponentially with that
  number, so the caller has to give one.

## Rules that must always hold
1. No recipe uses more of a part than I have in stock.
2. Evaluating a recipe gives exactly the value that's reported for it.
3. A recipe with more parts is listed only if it comes strictly closer than every shorter one listed.
4. Nothing that I could build, within my limit on parts, is closer than what's listed for that many
   parts or fewer, as long as my promises about the operations and the distance are true.
5. No recipe has more parts than my limit. If I have a part, and allow one, the list starts with a
   one-part recipe.

## Other rules
- Two entries in the stock with equal values are separate parts, each with its own quantity.
- Values that compare equal, such as 0.0 and -0.0, are merged, so the operations and the distance
  have to treat them alike for rule 4 to hold. The other rules hold either way.
- A NaN distance is only refused if the stock can make that value. With a monotonic goal, the search
  may never meet it, and then lists the closest of the rest.
- A join that gives NaN counts as having no result. Infinity is an ordinary value.
- If recipes of one length tie, just one is listed. The same input always gives the same one.
- With nothing in stock, or a limit of 0 parts, the list is empty.
- Evaluating or formatting an expression whose positions aren't in the kit is a panic.
