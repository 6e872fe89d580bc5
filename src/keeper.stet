// Keeps the tables for a search that tries one number of parts after another.
//
// If a part can run out, tables keep more ways the longer the recipes that they're made for, and
// that can cost far more than the search does. A search may stop well short of its limit, so its
// tables are made for little more than its present size, and made again when it passes that.

import ./goal { Goal }
import ./kit { Kit }
import ./table_sizes { horizon, least_table, most_useful_table }
import ./tables { Tables }

pub type TableKeeper<T: Owned> {
  pub readonly tables: Tables<T>,
  // The most parts that will ever be tried.
  pub readonly longest: Size,
  // If the search can't stop at a recipe that it finds, the tables are made for `longest` at once.
  may_stop_early: Bool,
  extra_table_size: Size,
  // The number of parts whose extra table was too large. Making it again would only add to it.
  too_large: Int? = none,
  lengths_tried: Int = 0,
}

// No table is made until a search needs it.
pub fn TableKeeper.new(
  longest: Size,
  may_stop_early: Bool,
  extra_table_size: Size,
) -> TableKeeper<T> {
  TableKeeper { tables: Tables<T>.empty(), longest, may_stop_early, extra_table_size }
}

// Gets the tables ready for recipes of `size` parts. Returns false if no recipe of that many parts
// or more can make anything new.
pub fn TableKeeper.prepare<T: Owned + Copy + Ordered, D: Owned>(
  edit self,
  kit: Kit<T>,
  goal: Goal<T, D>,
  size: Size,
) -> Bool {
  require 1 <= size <= @longest

  // The tables are large enough, and what they leave out is only what longer recipes could need.
  claim size / 2 <= @tables.largest() and size <= @tables.max_parts

  // If there's any part, a first search for a single one goes ahead.
  claim if size == 1 and (old @tables).max_parts == 0 and kit.stock.any(part => part.quantity > 0) {
    result and @tables.has_parts_of(kit)
  }

  @lengths_tried += 1
  if size > @tables.max_parts {
    max_parts = if @may_stop_early { horizon(kit, size, @longest) } else { @longest }
    @tables = Tables<T>.new(kit, max_parts)
  }

  @grow(kit, goal, size)

  // They may only seem complete, since they leave out what a longer recipe could need.
  if @tables.is_complete() and @tables.max_parts < @longest {
    @tables = Tables<T>.new(kit, @longest)
    @grow(kit, goal, size)
  }

  not @tables.is_complete()
}

// Adds the tables that the search can't do without, and then any that would save it time.
fn TableKeeper.grow<T: Owned + Copy + Ordered, D: Owned>(
  edit self,
  kit: Kit<T>,
  goal: Goal<T, D>,
  size: Size,
) {
  claim size / 2 <= @tables.largest()
  claim if size == 1 { identical(@tables, old @tables) }

  while @tables.largest() < least_table(size) { _ = @tables.grow(kit, max_groups: none) }

  useful = most_useful_table(kit, goal, size, @lengths_tried)
  while @tables.largest() < useful {
    next = @tables.largest() + 1
    if @too_large is some(too_large) and next >= too_large { break }
    if not @tables.grow(kit, @extra_table_size) { @too_large = next }
  }
}
