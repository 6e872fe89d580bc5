// Decides when one more way to make a value adds nothing to the ways that are already kept. Those
// are its alternatives.

part proofs/redundancy

import ./groups { GroupId, Groups }

// The stock covers both lists of pieces at once.
pub spec fn fit_together(quantities: [Int], ours: [Int], others: [Int]) -> Bool {
  every part in 0..quantities.size {
    ours.count_of(part) + others.count_of(part) <= quantities[part]
  }
}

// A recipe with these other pieces could use `way`, and none of its alternatives.
pub spec fn is_needed_beside(
  groups: Groups,
  quantities: [Int],
  way: GroupId,
  alternatives: [GroupId],
  others: [Int],
) -> Bool {
  fit_together(quantities, groups.contents(Int(way)), others)
    and every alternative in alternatives {
      not fit_together(quantities, groups.contents(Int(alternative)), others)
    }
}

// True only if, whichever `spare` other pieces a recipe uses beside `way`, one of its alternatives
// would be in stock in its place. It may miss such a case, which only leaves a table larger.
//
// To shut an alternative out, the other pieces have to use up a part that it needs more of than
// `way` does. Alternatives with no such part in common have to be shut out separately, and that can
// take more pieces than there are to spare.
pub fn is_redundant(
  groups: Groups,
  quantities: [Int],
  way: GroupId,
  alternatives: [GroupId],
  spare: Size,
) -> Bool {
  claim every others: List<Int> {
    if others.size <= spare and is_needed_beside(groups, quantities, way, alternatives, others) {
      not result
    }
  }

  claim if alternatives.is_empty() { not result }

  ours = groups.pieces(way)

  // This is by far the commonest case, and is much quicker to test.
  if alternatives.any(alternative => groups.pieces(alternative) == ours) { return true }

  var spent = 0, counted = List<Size>()
  for alternative in reverse alternatives {
    // A recipe that needs `way` has spent at least this many pieces on the counted parts.
    invariant every others: List<Int> {
      if others.size <= spare and is_needed_beside(groups, quantities, way, alternatives, others) {
        spent <= pieces_among(others, counted)
      }
    }

    spec before = counted
    theirs = groups.pieces(alternative)
    earlier = counted.size
    var cost = spare + 1
    for done, part in theirs {
      invariant earlier <= counted.size and counted[..earlier] == before
      invariant is_cheapest(quantities, ours, theirs, spare, done, counted[earlier..], cost)

      needed = theirs.count(piece => piece == part)
      to_exhaust = quantities[part] - needed + 1
      if to_exhaust <= spare and needed > ours.count(piece => piece == part) {
        cost = min(cost, to_exhaust)
        counted.push(part)
      }
    }

    if counted[earlier..].any(part => counted[..earlier].has(part)) {
      counted.truncate(earlier)
    } else {
      prove every others: List<Int> {
        if others.size <= spare
            and is_needed_beside(groups, quantities, way, alternatives, others) {
          pieces_among(others, before) + cost <= pieces_among(others, counted)
        }
      } by {
        shutting_out_costs(quantities, ours, theirs, spare, others, counted, earlier, cost)
      }

      spent += cost
      if spent > spare { return true }
    }
  }

  false
}
