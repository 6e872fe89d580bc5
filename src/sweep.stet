// The search for one goal, from one number of parts to the next. `closest` and the planner both go
// through it, so all the reasons to stop before the limit are here.

import ./goal { Goal, NotANumber }
import ./height
import ./keeper { TableKeeper }
import ./kit { Kit }
import ./recipe { Recipe, can_meet_nan, is_sound }
import ./search

pub type Sweep<T: Owned, D: Owned> {
  // The number of parts to try next, or none once no longer recipe is worth a search.
  pub readonly next_size: Size?,
  // If there's a tolerance, only a recipe that's within it is wanted, and the first one will do.
  pub readonly tolerance: D?,
  // The distance of the closest recipe so far, whether or not it was wanted.
  pub readonly to_beat: D? = none,
  pub readonly keeper: TableKeeper<T>,
}
  claim if @next_size is some(size) { 1 <= size <= @keeper.longest }

// It's about to look for the closest single part, and will take one at any distance.
pub spec fn Sweep.wants_any_part(self) -> Bool {
  @next_size == 1 and @tolerance is none and @to_beat is none and @keeper.tables.max_parts == 0
}

// It begins at `first_size` parts, so shorter recipes have to be ruled out already.
pub fn Sweep.new(
  kit: Kit<T>,
  goal: Goal<T, D>,
  first_size: Size,
  max_parts: Size,
  take tolerance: D?,
  extra_table_size: Size,
) -> Sweep<T, D> {
  require first_size >= 1

  longest = kit.usable_pieces(max_parts)

  // Only a monotonic goal lets the search stop at an exact hit.
  may_stop_early = goal.is_monotonic or tolerance is not none
  Sweep {
    next_size: if first_size <= longest { first_size } else { none },
    tolerance,
    keeper: TableKeeper<T>.new(longest, may_stop_early, extra_table_size),
  }
}

// Tries the next number of parts. Returns its closest recipe, if that's closer than every one
// before it, and is within any tolerance. The kit and the goal have to be those that the sweep
// began with.
pub fn Sweep.step<T: Owned + Copy + Ordered, D: Owned + Copy + Ordered>(
  edit self,
  kit: Kit<T>,
  goal: Goal<T, D>,
) -> Recipe<T, D>? fails NotANumber {
  // It goes up one part at a time, within the same limit.
  claim @keeper.longest == old @keeper.longest and identical(@tolerance, old @tolerance)
  claim if @next_size is some(next) { (old @next_size) == next - 1 }

  // A recipe has the size that was next, and is the one to beat from then on.
  claim if succeeds and result is some(recipe) {
    is_sound(kit, goal, recipe)
      and (old @next_size) == recipe.part_count
      and identical(@to_beat, some(recipe.distance))
      and if (old @to_beat) is some(bar) { recipe.distance < bar }
  }

  claim if succeeds and result is none and @tolerance is none { identical(@to_beat, old @to_beat) }
  claim if fails { fails :distance and can_meet_nan(kit, goal, @keeper.longest) }

  // If there's any part, the search for a single one finds it.
  claim if succeeds and (old self).wants_any_part() and kit.stock.any(part => part.quantity > 0) {
    result is not none
  }

  size = @next_size.take() else return none
  if @is_too_tall(kit, goal, size) or not @keeper.prepare(kit, goal, size) { return none }
  if size < @keeper.longest { @next_size = size + 1 }

  recipe = try search.best_of_size(kit, goal, @keeper.tables, size, @to_beat)
  @to_beat = recipe.distance
  is_tolerated = @tolerance is some(most) and recipe.distance <= most
  if is_tolerated or goal.is_unbeatable(recipe.distance) { @next_size = none }
  if is_tolerated or @tolerance is none { recipe } else { none }
}

// True if the kit only stacks, and no stack of `size` or more parts is close enough to be wanted.
fn Sweep.is_too_tall<T: Owned + Copy + Ordered, D: Owned + Copy + Ordered>(
  self,
  kit: Kit<T>,
  goal: Goal<T, D>,
  size: Size,
) -> Bool {
  least = height.least_distance(kit, goal, size) else return false
  if @tolerance is some(most) { least > most } else { @to_beat is some(bar) and least >= bar }
}
