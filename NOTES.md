# Notes

## Open questions
None.

## Rules that must always hold
1. No recipe uses more of a part than I have in stock.
2. Evaluating a recipe gives exactly the value that's reported for it.
3. A recipe with more parts is listed only if it comes strictly closer than every shorter one listed.
4. Nothing that I could build, within my limit on parts, is closer than what's listed for that many
   parts or fewer, as long as my promises about the operations and the distance are true.
5. No recipe has more parts than my limit. If I have a part, and allow one, the list starts with a
   one-part recipe.
6. A plan's recipes together, with every copy, never use more of a part than I have, and the pick
   list and what's left add up to my stock.
7. Every copy of a need is built from the same recipe. That recipe meets the need, and evaluates to
   exactly its reported value.
8. If my promises are true, I'm told that a job can't be done only when it can't, and no plan has
   fewer parts than the one I get, counting every copy. A plan never gives that up to be quick.
9. Among the plans with the fewest parts, the first need in my list is as close as it can be, then
   the second, and so on. Where recipes or plans tie exactly, I may get any of them, but the same
   input always gives the same one.
10. If my promises are true, a need is never called out of reach when a longer recipe within its
    limit would meet it.

## Other rules
- Two entries in the stock with equal values are separate parts, each with its own quantity.
- Values that compare equal, such as 0.0 and -0.0, are merged, so the operations and the distance
  have to treat them alike for rules 4 and 8 to hold. The other rules hold either way.
- A NaN distance is only refused if the stock can make that value. With a monotonic goal, the search
  may never meet it, and then lists the closest of the rest.
- A join that gives NaN counts as having no result. Infinity is an ordinary value.
- If recipes of one length tie, just one is listed.
- With nothing in stock, or a limit of 0 parts, the list is empty.
- Evaluating or formatting an expression whose positions aren't in the kit is a panic.
- A NaN in the stock is refused even if a job has no needs.
- If several needs hold a NaN, the first is named, and its target comes before its tolerance.
- A job only fails for a NaN distance that its search meets, and names the need that it was for. It
  may be done before it reaches a need's limit, and looks at no need after one that's out of reach.
- A part that a plan uses up stays in the kit that's left, with a quantity of 0.
- A need is out of reach if no one recipe can be built for all of its copies from the whole stock,
  even if fewer copies could be, or a mix of recipes would do.
- Copies give a need no more weight when plans tie on parts. The first need is still the closest.
- A need for 0 copies is refused after any NaN in the stock, a target or a tolerance, and before the
  other failures. The first such need is named.
