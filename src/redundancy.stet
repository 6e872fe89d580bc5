// Decides when one more way to make a value adds nothing to the ways that are already kept.

import ./groups { GroupId, Groups }

// True only if, whichever `spare` other pieces a recipe uses beside `way`, one of its rivals would
// be in stock in its place. It may miss such a case, which only leaves a table larger.
//
// To shut a rival out, the other pieces have to use up a part that it needs more of than `way`
// does. Rivals with no such part in common have to be shut out separately, and that can take more
// pieces than there are to spare.
pub fn is_redundant(
  groups: Groups,
  quantities: [Int],
  way: GroupId,
  rivals: [GroupId],
  spare: Size,
) -> Bool {
  ours = groups.pieces(way)

  // This is by far the commonest case, and is much quicker to test.
  if rivals.any(rival => groups.pieces(rival) == ours) { return true }

  var spent = 0, counted = List<Size>()
  for rival in reverse rivals {
    theirs = groups.pieces(rival)
    earlier = counted.size
    var cost = spare + 1
    for part in theirs {
      needed = theirs.count(piece => piece == part)
      to_exhaust = quantities[part] - needed + 1
      if to_exhaust <= spare and needed > ours.count(piece => piece == part) {
        cost = min(cost, to_exhaust)
        counted.push(part)
      }
    }

    if counted[earlier..].any(part => counted[..earlier].has(part)) {
      counted.truncate(earlier)
    } else {
      spent += cost
      if spent > spare { return true }
    }
  }

  false
}
