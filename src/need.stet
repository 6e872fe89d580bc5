// One of the values that a job calls for, and the search for it alone.

import ./goal { Goal, NotANumber }
import ./height
import ./kit { Kit }
import ./recipe { Recipe }
import ./search
import ./sweep { Sweep }

// A recipe meets it if it has at most `max_parts` parts, and its distance is at most `tolerance`.
pub data Need<T: Owned, D: Owned> {
  goal: Goal<T, D>,
  max_parts: Size,
  tolerance: D,
  // How many to build, all from one recipe. The limit and the tolerance are for a single copy.
  copies: Size = 1,
}

internal type Attempt<T: Owned, D: Owned> = met(Recipe<T, D>) | try_longer | hopeless

// What the attempts at a need so far have left for the next.
internal type Trail<T: Owned, D: Owned> { sweep: Sweep<T>, to_beat: D? = none }

// Looks for the closest recipe of `size` parts that meets the need, given that no shorter one does.
// The kit has what a single copy may use. Any trail has to be from shorter attempts with that kit.
internal fn Need.attempt<T: Owned + Copy + Ordered, D: Owned + Copy + Ordered>(
  self,
  kit: Kit<T>,
  size: Size,
  extra_table_size: Size,
  edit trail: Trail<T, D>?,
) -> Attempt<T, D> fails NotANumber {
  require size >= 1

  longest = kit.usable_pieces(@max_parts)
  if size > longest { return :hopeless }
  if height.least_distance(kit, @goal, size) is some(least) and least > @tolerance {
    return :hopeless
  }

  var so_far = trail.take()
    else Trail<T, D> { sweep: Sweep<T>.new(kit, size, longest, extra_table_size) }
  if not so_far.sweep.prepare(kit, @goal, size) { return :hopeless }

  if search.best_of_size(kit, @goal, so_far.sweep.tables, size, so_far.to_beat) is some(recipe) {
    if recipe.distance <= @tolerance { return :met(recipe) }
    if @goal.is_unbeatable(recipe.distance) { return :hopeless }
    so_far.to_beat = recipe.distance
  }

  if size == longest { return :hopeless }
  trail = so_far
  :try_longer
}
