// One of the values that a job calls for, and the search for it alone.

import ./goal { Goal, NotANumber }
import ./height
import ./kit { Kit }
import ./recipe { Recipe }
import ./search
import ./tables { Tables }

// A recipe meets it if it has at most `max_parts` parts, and its distance is at most `tolerance`.
pub data Need<T: Owned, D: Owned> {
  goal: Goal<T, D>,
  max_parts: Size,
  tolerance: D,
  // How many to build, all from one recipe. The limit and the tolerance are for a single copy.
  copies: Size = 1,
}

internal type Attempt<T: Owned, D: Owned> = met(Recipe<T, D>) | try_longer | hopeless

// Looks for the closest recipe of `size` parts that meets the need, given that no shorter one does.
// The kit has what a single copy may use.
//
// The tables are made for just that size. Any that were made for the need's limit would keep more
// ways the more generous it was.
internal fn Need.attempt<T: Owned + Copy + Ordered, D: Owned + Copy + Ordered>(
  self,
  kit: Kit<T>,
  size: Size,
  extra_table_size: Size,
) -> Attempt<T, D> fails NotANumber {
  require size >= 1

  longest = kit.usable_pieces(@max_parts)
  if size > longest { return :hopeless }
  if height.least_distance(kit, @goal, size) is some(least) and least > @tolerance {
    return :hopeless
  }

  var tables = half_tables(kit, size, max_parts: size)

  // A stack is split in just one place, so larger tables would cost it more than they'd save.
  while not kit.only_stacks() and tables.largest() < search.most_useful_table(kit, @goal, size) {
    if not tables.grow(kit, extra_table_size) { break }
  }

  if search.best_of_size(kit, @goal, tables, size, to_beat: none) is some(recipe) {
    if recipe.distance <= @tolerance { return :met(recipe) }
    if @goal.is_unbeatable(recipe.distance) { return :hopeless }
  }

  // These tables may only seem complete, since they leave out what a longer recipe could need.
  is_last = size == longest
    or (tables.is_complete() and half_tables(kit, size, max_parts: longest).is_complete())
  if is_last { :hopeless } else { :try_longer }
}

// The tables that a search for `size` parts can't do without.
fn half_tables<T: Owned + Copy + Ordered>(kit: Kit<T>, size: Size, max_parts: Size) -> Tables<T> {
  var tables = Tables<T>.new(kit, max_parts)
  while tables.largest() < size / 2 { _ = tables.grow(kit, max_groups: none) }
  tables
}
