// Combines a limited stock of values with your operations to land as near a target as possible.

pub module

import ./src/expression as expressions
import ./src/goal as goals
import ./src/kit as kits
import ./src/need as wanted
import ./src/plan as plans
import ./src/planner
import ./src/recipe as checked
import ./src/sweep as sweeping

pub type Expression = expressions.Expression
pub type Goal<T: Owned, D: Owned> = goals.Goal<T, D>
pub type Kit<T: Owned> = kits.Kit<T>
pub type Need<T: Owned, D: Owned> = wanted.Need<T, D>
pub type NoPlan = plans.NoPlan
pub type NotANumber = goals.NotANumber
pub type Operation<T: Owned> = kits.Operation<T>
pub type Part<T: Owned> = kits.Part<T>
pub type Pick = plans.Pick
pub type Plan<T: Owned, D: Owned> = plans.Plan<T, D>
pub type Recipe<T: Owned, D: Owned> = checked.Recipe<T, D>

// Returns the closest recipe for each number of parts up to `max_parts`, shortest first. A number
// is left out if it gets no closer than a smaller one, so the last recipe is the best of all.
//
// It needs tables for up to half of `max_parts`. Larger ones only save time, so it builds them
// while each has at most `extra_table_size` entries. If your promises are true, that never changes
// how close the answers are.
pub fn closest<T: Owned + Copy + Ordered, D: Owned + Copy + Ordered>(
  kit: Kit<T>,
  goal: Goal<T, D>,
  max_parts: Size,
  extra_table_size: Size = 250_000,
) -> List<Recipe<T, D>> fails NotANumber {
  // No recipe uses more of a part than is in stock.
  claim if succeeds {
    every recipe in result { checked.is_in_stock(kit, recipe.expression) }
  }

  // Nor more parts than were asked for.
  claim if succeeds {
    every recipe in result { recipe.expression.leaves().size <= max_parts }
  }

  // What's reported about a recipe is true of its expression.
  claim if succeeds {
    every recipe in result {
      identical(kit.value_of(recipe.expression), some(recipe.value))
        and identical(recipe.distance, goal.distance(recipe.value, goal.target))
        and recipe.part_count == recipe.expression.leaves().size
    }
  }

  // Each recipe has more parts than every one before it, and is strictly closer.
  claim if succeeds {
    every later in 0..result.size {
      every earlier in 0..later {
        result[earlier].part_count < result[later].part_count
          and result[later].distance < result[earlier].distance
      }
    }
  }

  // If there's anything to use, the list starts with a single part.
  spec has_parts = max_parts > 0 and kit.stock.any(part => part.quantity > 0)
  claim if succeeds and has_parts { result.size > 0 and result[0].part_count == 1 }

  // A NaN in the target or the stock is always refused, and it only fails for a NaN that's real.
  claim (fails :target) == (goal.target != goal.target)
  claim if succeeds {
    every part in kit.stock { part.value == part.value }
  }

  claim if fails :part(at) {
    at < kit.stock.size and kit.stock[at].value != kit.stock[at].value
  }

  claim if fails :distance { checked.can_meet_nan(kit, goal, max_parts) }

  if kits.is_nan(goal.target) { fail :target }
  if kit.stock.find_where(part => kits.is_nan(part.value)) is some(at) { fail :part(at) }

  var sweep = sweeping.Sweep<T, D>.new(kit, goal, 1, max_parts, none, extra_table_size)
  var recipes = List<Recipe<T, D>>()
  while sweep.next_size is not none {
    invariant sweep.keeper.longest <= max_parts and sweep.tolerance is none
    invariant every recipe in recipes {
      checked.is_sound(kit, goal, recipe)
        and recipe.part_count <= max_parts
        and if sweep.next_size is some(size) { recipe.part_count < size }
    }

    invariant if recipes.last() is some(last) { identical(sweep.to_beat, some(last.distance)) }
    invariant if has_parts {
      if recipes.size == 0 { sweep.wants_any_part() } else { recipes[0].part_count == 1 }
    }

    if sweep.step(kit, goal) is some(recipe) { recipes.push(recipe) }
  }

  recipes
}

// Returns a recipe for each need, such that every copy can be built at once from the fewest parts
// in total. Among such plans, the first need is as close as it can be, then the second, and so on.
//
// `extra_table_size` is as for `closest`.
pub fn plan<T: Owned + Copy + Ordered, D: Owned + Copy + Ordered>(
  kit: Kit<T>,
  needs: [Need<T, D>],
  extra_table_size: Size = 250_000,
) -> Plan<T, D> fails NoPlan {
  // Each recipe meets its need, and what's reported about it is true of its expression.
  claim if succeeds { result.meets(kit, needs) }

  // All the copies of the recipes together use no more of a part than is in stock.
  claim if succeeds {
    every position, part in kit.stock {
      plans.total_used(needs, result.recipes, position) <= part.quantity
    }
  }

  // The pick list is just what they use, and the rest of the stock is left.
  claim if succeeds {
    result.picks_what_is_used(kit, needs) and result.leaves_rest_of(kit, needs)
  }

  // A NaN in the stock is always refused, and failing that so is one in a need.
  spec has_nan_part = kit.stock.any(part => part.value != part.value)
  spec has_nan_need =
    needs.any(need => need.goal.target != need.goal.target or need.tolerance != need.tolerance)
  claim (fails :nan_part(_)) == has_nan_part
  claim (fails :nan_target(_) or fails :nan_tolerance(_)) == (has_nan_need and not has_nan_part)

  // What it names really is a NaN.
  claim if fails :nan_part(at) { kit.stock[at].value != kit.stock[at].value }
  claim if fails :nan_target(at) { needs[at].goal.target != needs[at].goal.target }
  claim if fails :nan_tolerance(at) { needs[at].tolerance != needs[at].tolerance }

  // Failing those, a need for no copies is always refused, and the first is named.
  claim (fails :no_copies(_))
    == (needs.any(need => need.copies == 0) and not has_nan_part and not has_nan_need)
  claim if fails :no_copies(at) {
    needs[at].copies == 0 and every earlier in needs[..at] { earlier.copies > 0 }
  }

  if kit.stock.find_where(part => kits.is_nan(part.value)) is some(at) { fail :nan_part(at) }
  for at, need in needs {
    if kits.is_nan(need.goal.target) { fail :nan_target(at) }
    if kits.is_nan(need.tolerance) { fail :nan_tolerance(at) }
  }

  if needs.find_where(need => need.copies == 0) is some(at) { fail :no_copies(at) }

  plans.plan_for(kit, needs, planner.best_expressions(kit, needs, extra_table_size))
}
