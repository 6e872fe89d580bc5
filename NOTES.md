# Notes

## Rules that must always hold
1. No recipe uses more of a part than I have in stock, and nor do a plan's recipes together, with
   every copy. The pick list and what's left add up to my stock.
2. Evaluating a recipe gives exactly the value that's reported for it.
3. A recipe with more parts is listed only if it comes strictly closer than every shorter one listed.
4. Nothing that I could build, within my limit on parts, is closer than what's listed for that many
   parts or fewer, as long as my promises about the operations and the distance are true.
5. No recipe has more parts than my limit. If I have a part, and allow one, the list starts with a
   one-part recipe.
6. Every copy of a need is built from the same recipe, and that recipe meets the need.
7. If my promises are true, I'm told that a need is out of reach, or that a job can't be done, only
   when no recipes within my limits would do, however long. No plan has fewer parts than the one I
   get, counting every copy. A plan never gives that up to be quick.
8. Among the plans with the fewest parts, the first need in my list is as close as it can be, then
   the second, and so on, whatever their numbers of copies.
9. Where recipes of one length or plans tie exactly, I get just one. It may be any of them, but the
   same input always gives the same one.

## Other rules
- With nothing in stock, or a limit of 0 parts, the list is empty.
- A join that gives NaN counts as having no result. Infinity is an ordinary value.
- `closest` names a NaN in the target before one in the stock.
- If several needs hold a NaN, the first is named, and its target comes before its tolerance.
- A search may never meet a NaN distance that the stock can make. With a monotonic goal, `closest`
  then lists the closest of the rest. A job may be done before it reaches a need's limit, and looks
  at no need after one that's out of reach.
- Evaluating or formatting an expression whose positions aren't in the kit is a panic.
