// The proof that the ends of a stack are enough.
//
// In a scarce stack, `Tables.add_if_needed` only proves that a join has a stand-in at either end.
// This shows that no value is lost by that. Whatever the shortest recipe for a value uses, one as
// short can be made of kept ways, split as the search splits it.
//
// It supposes that `add_if_needed` was offered every part and every join, each with alternatives of
// the same value. As for every other kit, that's only tested.

part ends_steps

import ../drawer { covers }
import ../ends { End, is_at, stands_in }
import ../expression { Expression }
import ../kit { Kit }
import ../redundancy { fit_together }
import ./stacking { grouping_is_ignored, order_is_ignored, really_stacks, split_anywhere, stacked }

// The pieces of each way in a kit's tables, which go up to `largest` parts.
pub data Kept<T: Owned> { kit: Kit<T>, max_parts: Size, largest: Size, ways: List<List<Int>> }

// What `add_if_needed` claims of a single part holds for every part.
pub spec fn Kept.has_every_part<T: Owned + Copy + Equal>(self) -> Bool {
  every part in 0..@kit.supply().size {
    every others: List<Int> {
      if 1 + others.size <= @max_parts and fit_together(@kit.supply(), [part], others) {
        any way in @ways {
          way.size == 1
            and stacked(@kit, way) == stacked(@kit, [part])
            and fit_together(@kit.supply(), way, others)
        }
      }
    }
  }
}

// What it claims of a join holds for every join of a kept part with a kept way.
pub spec fn Kept.has_every_join<T: Owned + Copy + Equal>(self) -> Bool {
  every single in @ways {
    every way in @ways {
      if single.size == 1 and way.size < @largest and stacked(@kit, single + way) is not none {
        @has_stand_ins(single + way)
      }
    }
  }
}

pub spec fn Kept.has_stand_ins<T: Owned + Copy + Equal>(self, pieces: [Int]) -> Bool {
  every end: End {
    every others: List<Int> {
      if pieces.size + others.size <= @max_parts
          and fit_together(@kit.supply(), pieces, others)
          and is_at(end, pieces, others) {
        any way in @ways {
          stacked(@kit, way) == stacked(@kit, pieces)
            and stands_in(@kit.supply(), end, way, pieces.size, others)
        }
      }
    }
  }
}

// The pieces are in stock, and make the value.
pub spec fn Kept.makes<T: Owned + Copy + Equal>(self, pieces: [Int], value: T) -> Bool {
  covers(@kit.supply(), pieces) and stacked(@kit, pieces) == some(value)
}

pub spec fn Kept.takes_at_least<T: Owned + Copy + Equal>(self, value: T, size: Int) -> Bool {
  every pieces: List<Int> {
    if @makes(pieces, value) { pieces.size >= size }
  }
}

// The value is made by a kept way at each end, with single kept parts between them. Each of the
// three has the given number of pieces, and an end that has none is left out.
pub spec fn Kept.can_make<T: Owned + Copy + Equal>(self, value: T, sizes: (Int, Int, Int)) -> Bool {
  any bottom: List<Int> {
    any middle: List<Int> {
      any top: List<Int> {
        (bottom.size, middle.size, top.size) == sizes
          and @are_kept(bottom, middle, top)
          and @makes(bottom + middle + top, value)
      }
    }
  }
}

pub spec fn Kept.are_kept(self, bottom: [Int], middle: [Int], top: [Int]) -> Bool {
  @is_end(bottom) and @is_end(top) and every part in middle { @ways.has([part]) }
}

pub spec fn Kept.is_end(self, pieces: [Int]) -> Bool { pieces.size == 0 or @ways.has(pieces) }

pub proof fn ends_are_enough<T: Owned + Copy + Equal>(
  kept: Kept<T>,
  recipe: Expression,
  value: T,
  bottom_size: Size,
  top_size: Size,
) {
  spec size = recipe.leaves().size

  require really_stacks(kept.kit), kept.has_every_part(), kept.has_every_join()

  // The recipe is in stock and within the limit, and nothing shorter has its value.
  require kept.kit.value_of(recipe) == some(value), covers(kept.kit.supply(), recipe.leaves())
  require size <= kept.max_parts, size <= 1 << 48, kept.takes_at_least(value, size)

  // The search may split it anywhere that its tables reach.
  require bottom_size <= kept.largest, top_size <= kept.largest, bottom_size + top_size <= size

  claim kept.can_make(value, (bottom_size, size - bottom_size - top_size, top_size))

  grouping_is_ignored(kept.kit, recipe)
  swap_in_kept_parts(
    kept,
    value,
    recipe.leaves(),
    0,
    (bottom_size, size - bottom_size - top_size, top_size),
  )
}
