part of ends

// The conditions of `ends_are_enough` that stay the same all through its proof.
spec fn Kept.is_asked_for<T: Owned + Copy + Equal>(
  self,
  value: T,
  size: Int,
  sizes: (Int, Int, Int),
) -> Bool {
  really_stacks(@kit)
    and @has_every_part()
    and @has_every_join()
    and size <= @max_parts
    and size <= 1 << 48
    and @takes_at_least(value, size)
    and 0 <= sizes.0 <= @largest
    and 0 <= sizes.1
    and 0 <= sizes.2 <= @largest
    and sizes.0 + sizes.1 + sizes.2 == size
}

// First each piece from `done` on is swapped for a kept part, since that may change their order.
proof fn swap_in_kept_parts<T: Owned + Copy + Equal>(
  kept: Kept<T>,
  value: T,
  pieces: [Int],
  done: Int,
  sizes: (Int, Int, Int),
) {
  require kept.is_asked_for(value, pieces.size, sizes), kept.makes(pieces, value)
  require 0 <= done <= pieces.size, every at in 0..done { kept.ways.has([pieces[at]]) }
  decreases pieces.size - done

  claim kept.can_make(value, sizes)

  if done == pieces.size {
    grow_ends(kept, value, [], pieces, [], sizes)
  } else {
    (part, others) = (pieces[done], pieces.without(done))
    reorder(kept, value, pieces, [part] + others)
    has_kept_part(kept, part, others)
    if kept.ways.first_where(way => is_like_part(kept, way, part, others)) is some(way) {
      substitute(kept, value, [part], way, others)
      reorder(kept, value, way + others, pieces.with_item_at(done, way[0]))
      prove way == [way[0]]
      swap_in_kept_parts(kept, value, pieces.with_item_at(done, way[0]), done + 1, sizes)
    }
  }
}

spec fn is_like_part<T: Owned + Copy + Equal>(
  kept: Kept<T>,
  way: [Int],
  part: Int,
  others: [Int],
) -> Bool {
  way.size == 1
    and stacked(kept.kit, way) == stacked(kept.kit, [part])
    and fit_together(kept.kit.supply(), way, others)
}

proof fn has_kept_part<T: Owned + Copy + Equal>(kept: Kept<T>, part: Int, others: [Int]) {
  require kept.has_every_part(), covers(kept.kit.supply(), [part] + others)
  require others.size < kept.max_parts, others.size <= 1 << 48

  claim any way in kept.ways { is_like_part(kept, way, part, others) }

  prove fit_together(kept.kit.supply(), [part], others)
}

// Then the earliest piece of the middle moves to the bottom, or the latest to the top, until both
// ends have their sizes. Each time, a kept way stands in for the longer end.
proof fn grow_ends<T: Owned + Copy + Equal>(
  kept: Kept<T>,
  value: T,
  bottom: [Int],
  middle: [Int],
  top: [Int],
  sizes: (Int, Int, Int),
) {
  require kept.is_asked_for(value, bottom.size + middle.size + top.size, sizes)
  require kept.makes(bottom + middle + top, value), kept.are_kept(bottom, middle, top)
  require is_at(:bottom, bottom, middle + top), is_at(:top, top, bottom + middle)
  require bottom.size <= sizes.0, top.size <= sizes.2
  decreases middle.size

  claim kept.can_make(value, sizes)

  if bottom.size < sizes.0 {
    if middle.find_min_by(part => part) is some(at) {
      (part, rest) = (middle[at], middle.without(at))
      reorder(kept, value, bottom + middle + top, [part] + bottom + (rest + top))
      grow_end(kept, value, :bottom, part, bottom, rest + top)
      if kept.ways.first_where(way => is_longer_end(kept, value, :bottom, way, bottom, rest + top))
          is some(way) {
        prove way + (rest + top) == way + rest + top
        grow_ends(kept, value, way, rest, top, sizes)
      }
    }
  } else if top.size < sizes.2 {
    if middle.find_max_by(part => part) is some(at) {
      (part, rest) = (middle[at], middle.without(at))
      reorder(kept, value, bottom + middle + top, [part] + top + (bottom + rest))
      grow_end(kept, value, :top, part, top, bottom + rest)
      if kept.ways.first_where(way => is_longer_end(kept, value, :top, way, top, bottom + rest))
          is some(way) {
        reorder(kept, value, way + (bottom + rest), bottom + rest + way)
        grow_ends(kept, value, bottom, rest, way, sizes)
      }
    }
  }
}

spec fn is_longer_end<T: Owned + Copy + Equal>(
  kept: Kept<T>,
  value: T,
  end: End,
  way: [Int],
  before: [Int],
  others: [Int],
) -> Bool {
  way.size == before.size + 1 and is_at(end, way, others) and kept.makes(way + others, value)
}

// A stand-in can't be shorter than the end that it replaces, so it keeps the stack sorted.
proof fn grow_end<T: Owned + Copy + Equal>(
  kept: Kept<T>,
  value: T,
  end: End,
  part: Int,
  before: [Int],
  others: [Int],
) {
  spec pieces = [part] + before
  spec size = pieces.size + others.size

  require really_stacks(kept.kit), kept.has_every_join()
  require size <= kept.max_parts, size <= 1 << 48, kept.takes_at_least(value, size)
  require kept.ways.has([part]), kept.is_end(before), before.size < kept.largest
  require kept.makes(pieces + others, value), is_at(end, pieces, others)

  claim any way in kept.ways { is_longer_end(kept, value, end, way, before, others) }

  // The first piece of an end is a kept way already.
  if before.size > 0 {
    if others.size > 0 { split_anywhere(kept.kit, pieces, others) }
    prove stacked(kept.kit, pieces) is not none
    prove kept.has_stand_ins(pieces)
    prove fit_together(kept.kit.supply(), pieces, others)
    if kept.ways.first_where(
      way => stacked(kept.kit, way) == stacked(kept.kit, pieces)
        and stands_in(kept.kit.supply(), end, way, pieces.size, others)
    ) is some(way) {
      substitute(kept, value, pieces, way, others)

      // Nothing shorter makes the value, so the stand-in is as long as what it replaces.
      prove (way + others).size >= size
    }
  }
}

proof fn reorder<T: Owned + Copy + Equal>(kept: Kept<T>, value: T, ours: [Int], theirs: [Int]) {
  require really_stacks(kept.kit), kept.makes(ours, value), is_permutation(ours, theirs)

  claim kept.makes(theirs, value)

  order_is_ignored(kept.kit, ours, theirs)
}

proof fn substitute<T: Owned + Copy + Equal>(
  kept: Kept<T>,
  value: T,
  ours: [Int],
  theirs: [Int],
  others: [Int],
) {
  require really_stacks(kept.kit), kept.makes(ours + others, value), ours.size > 0
  require stacked(kept.kit, theirs) == stacked(kept.kit, ours),
    fit_together(kept.kit.supply(), theirs, others)

  claim kept.makes(theirs + others, value)

  if others.size > 0 { split_anywhere(kept.kit, ours, others) }
}
