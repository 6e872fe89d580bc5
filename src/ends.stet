// Keeps the tables small for a kit that only stacks. Most of its values can be made in a great many
// ways, and with a scarce stock nearly every one is needed beside some choice of other pieces.
//
// But a stack can be put in the order of the stock, and then each of its halves has all the other
// pieces to one side. So it's enough to keep the way to make a value that ends earliest in the
// stock, and the one that starts latest. Each is one piece more than such a way in the table
// before. src/proofs/ends.stet proves that no value is lost by that.

import ./drawer { covers }
import ./groups { GroupId, Groups }
import ./redundancy { fit_together, is_redundant }

// The bottom of a sorted stack has the pieces that are earliest in the stock.
pub type End = bottom | top

pub spec fn is_at(end: End, ours: [Int], others: [Int]) -> Bool {
  if end is :bottom { comes_before(ours, others) } else { comes_before(others, ours) }
}

// Their pieces can replace `size` pieces at this end of a stack. They're in stock beside the
// others, and they either keep the stack sorted or make it shorter.
pub spec fn stands_in(
  quantities: [Int],
  end: End,
  theirs: [Int],
  size: Int,
  others: [Int],
) -> Bool {
  fit_together(quantities, theirs, others)
    and (theirs.size < size or (theirs.size == size and is_at(end, theirs, others)))
}

// None of the first pieces is later in the stock than one of the second.
spec fn comes_before(first: [Int], second: [Int]) -> Bool {
  every earlier in first {
    every later in second { earlier <= later }
  }
}

// True only if, whichever `spare` other pieces lie to one side of `way`, one of its alternatives
// could stand in for it. Alternatives with fewer pieces come first.
pub fn is_redundant_at_ends(
  groups: Groups,
  quantities: [Int],
  way: GroupId,
  alternatives: [GroupId],
  spare: Size,
) -> Bool {
  spec pieces = groups.contents(Int(way))
  proved require every alternative in alternatives {
    covers(quantities, groups.contents(Int(alternative)))
      and groups.contents(Int(alternative)).size <= pieces.size
  }

  claim every end: End {
    every others: List<Int> {
      if result
          and others.size <= spare
          and is_at(end, pieces, others)
          and fit_together(quantities, pieces, others) {
        any alternative in alternatives {
          stands_in(quantities, end, groups.contents(Int(alternative)), pieces.size, others)
        }
      }
    }
  }

  claim if alternatives.is_empty() { not result }

  ours = groups.pieces(way)
  if alternatives.any(alternative => ends_no_later(groups.pieces(alternative), ours))
      and alternatives.any(alternative => starts_no_earlier(groups.pieces(alternative), ours)) {
    return true
  }

  // Any other alternative may spoil the order. That's only harmless if it makes the stack shorter,
  // since that can't happen to the shortest stack for a value.
  shorter = alternatives.find_where(alternative => groups.pieces(alternative).size == ours.size)
    else alternatives.size
  is_redundant(groups, quantities, way, alternatives[..shorter], spare)
}

fn ends_no_later(theirs: [Size], ours: [Size]) -> Bool {
  claim every others: List<Int> {
    if result and comes_before(ours, others) {
      comes_before(theirs, others) and leaves_room(theirs, ours, others)
    }
  }

  last = ours[ours.size - 1]
  theirs.all(part => part <= last) and uses_no_more(theirs, ours, last)
}

fn starts_no_earlier(theirs: [Size], ours: [Size]) -> Bool {
  claim every others: List<Int> {
    if result and comes_before(others, ours) {
      comes_before(others, theirs) and leaves_room(theirs, ours, others)
    }
  }

  first = ours[0]
  theirs.all(part => part >= first) and uses_no_more(theirs, ours, first)
}

fn uses_no_more(theirs: [Size], ours: [Size], part: Size) -> Bool {
  claim result == (theirs.count_of(part) <= ours.count_of(part))

  theirs.count(piece => piece == part) <= ours.count(piece => piece == part)
}

// They take no more than we do of any part that the other pieces need.
spec fn leaves_room(theirs: [Int], ours: [Int], others: [Int]) -> Bool {
  every part in others { theirs.count_of(part) <= ours.count_of(part) }
}
