part of redundancy

// How many of the pieces are of one of these parts.
spec fn pieces_among(pieces: [Int], parts: [Int]) -> Int {
  claim 0 <= result <= pieces.size

  pieces.count(piece => parts.has(piece))
}

// Among the first `done` of their pieces, each part that could run out for them and not for us is
// in `scarce`, and takes at least `cost` other pieces to use up.
spec fn is_cheapest(
  quantities: [Int],
  ours: [Int],
  theirs: [Int],
  spare: Int,
  done: Int,
  scarce: [Int],
  cost: Int,
) -> Bool {
  every at, part in theirs {
    if at < done and 0 <= part < quantities.size {
      to_exhaust = quantities[part] - theirs.count_of(part) + 1
      if to_exhaust <= spare and theirs.count_of(part) > ours.count_of(part) {
        cost <= to_exhaust and scarce.has(part)
      }
    }
  }
}

// Shutting an alternative out takes `cost` pieces more, if its scarce parts, counted[earlier..],
// are new.
proof fn shutting_out_costs(
  quantities: [Int],
  ours: [Int],
  theirs: [Int],
  spare: Int,
  others: [Int],
  counted: [Int],
  earlier: Int,
  cost: Int,
) {
  require 0 <= earlier <= counted.size, others.size <= spare
  require fit_together(quantities, ours, others), not fit_together(quantities, theirs, others)
  require is_cheapest(quantities, ours, theirs, spare, theirs.size, counted[earlier..], cost)
  require every part in counted[earlier..] { not counted[..earlier].has(part) }

  claim pieces_among(others, counted[..earlier]) + cost <= pieces_among(others, counted)

  // Some part has run out for them, and that one costs enough.
  prove every part in 0..quantities.size {
    if theirs.count_of(part) + others.count_of(part) > quantities[part] {
      pieces_among(others, counted[..earlier]) + cost <= pieces_among(others, counted)
    }
  }
}
