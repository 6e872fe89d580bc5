# Notes

## Open questions
- SPEC.md says nothing about how the operations or the distance behave, but the tables can only be
  joined quickly if they keep order. So the search assumes nothing unless the caller promises it
  (`is_commutative`, `is_associative`, `is_monotonic`), and it believes those promises.
  Is that trade acceptable?
- SPEC.md doesn't say how many parts a recipe may have. The work grows exponentially with that
  number, so the caller has to give one.
- Should the search check the stock before it calls the caller's functions? It doesn't, which is
  several times faster. But a function that's safe for all that the stock can make may then panic,
  as a distance that divides by the value does with one 3, one 7 and subtraction.
- Is it acceptable to miss the closest when a function tells 0.0 from -0.0? From 0.0, -0.0 and -1.0,
  `atan2` gets no nearer to -3.14 than -1.57, though `atan2(-0.0, -1.0)` is -3.1416. To find that,
  the caller would have to say which values are really the same, or the tables couldn't merge any.
- Should equal entries in the stock be pooled? They aren't, so ten parts from three values of
  resistor take 0.15 s as three entries, and over three minutes as thirty. Pooling would need a
  further step, to share each recipe's pieces out among the entries again.
- Do large sets of gears matter? Six out of 40 take two minutes, since the search can't tell that a
  loose gear never joins a train. To skip those, a caller would have to say which kinds of value an
  operation takes.

## Rules that must always hold
1. No recipe uses more of a part than I have in stock.
2. Evaluating a recipe gives exactly the value that's reported for it.
3. A recipe with more parts is listed only if it comes strictly closer than every shorter one listed.
4. Nothing that I could build, within my limit on parts, is closer than what's listed for that many
   parts or fewer, as long as my promises about the operations and the distance are true.
5. No recipe has more parts than my limit. If I have a part, and allow one, the list starts with a
   one-part recipe.

## Other rules
- Two entries in the stock with equal values are separate parts, each with its own quantity.
- Values that compare equal, such as 0.0 and -0.0, are merged, so the operations and the distance
  have to treat them alike for rule 4 to hold. The other rules hold either way.
- A NaN distance is only refused if the stock can make that value. With a monotonic goal, the search
  may never meet it, and then lists the closest of the rest.
- A join that gives NaN counts as having no result. Infinity is an ordinary value.
- If recipes of one length tie, just one is listed. The same input always gives the same one.
- With nothing in stock, or a limit of 0 parts, the list is empty.
- Evaluating or formatting an expression whose positions aren't in the kit is a panic.
