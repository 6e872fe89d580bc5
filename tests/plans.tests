// Compares plans with a model that tries every recipe for every need, and ignores every promise.

import random
import spareparts { Goal, Kit, Need, NoPlan, Pick, Plan }
import /src/samples { plus }
import ./floats
import ./model { Spelled, all_made, build, expect_true_recipes, random_stock }
import ./whole_numbers

// Returns the fewest parts that the job can take, and then the distances of its best plan.
fn model_plan<T: Owned + Copy + Equal + Spelled, D: Owned + Copy + Ordered>(
  kit: Kit<T>,
  needs: [Need<T, D>],
) -> (Int, List<D>) fails NoPlan {
  options = needs.map(need => options_for(kit, need))
  if options.find_where(of_need => of_need.is_empty()) is some(at) { fail :out_of_reach(at) }

  // The best distances so far, for each way that the needs so far can draw on the stock.
  var best = Map.of_pairs([(List.filled(kit.stock.size, 0), List<D>())])
  for at, of_need in options {
    var next = Map<List<Int>, List<D>>()
    for drawn, distances in best {
      for (used, distance) in of_need {
        total = List.filled_by(used.size, part => drawn[part] + used[part])
        if any part in 0..total.size { total[part] > kit.stock[part].quantity } { continue }
        longer = distances + [distance]
        if next.get(total) is some(rival) and rival <= longer { continue }
        next[total] = longer
      }
    }

    if next.is_empty() { fail :runs_short(at) }
    best = next
  }

  best.map((drawn, distances) => (drawn.sum(), distances)).min() else panic("there's a plan")
}

// Each recipe that meets the need, as how many of each part it uses and its distance.
fn options_for<T: Owned + Copy + Equal + Spelled, D: Owned + Copy + Ordered>(
  kit: Kit<T>,
  need: Need<T, D>,
) -> List<(List<Int>, D)> {
  all_made(kit, need.max_parts)
    .flat_map(
      of_size => of_size.map(made => (made.used, need.goal.distance(made.value, need.goal.target)))
    )
    .filter(((_, distance)) => distance <= need.tolerance)
}

// Builds the recipes one after another from one stock, and compares what's left with the plan.
pub fn expect_true_plan<T: Owned + Copy + Equal + Spelled, D: Owned + Copy + Ordered>(
  kit: Kit<T>,
  needs: [Need<T, D>],
  plan: Plan<T, D>,
) {
  expect plan.recipes.size == needs.size
  var rest = copy kit, picks = List<Pick>()
  for at, recipe in plan.recipes {
    expect recipe.part_count <= needs[at].max_parts and recipe.distance <= needs[at].tolerance
    expect_true_recipes(rest, needs[at].goal, [recipe])
    _ = build(edit rest, recipe.expression)
  }

  for position, part in kit.stock {
    quantity = part.quantity - rest.stock[position].quantity
    if quantity > 0 { picks.push(Pick { position, quantity }) }
  }

  expect plan.picks == picks and plan.left.stock == rest.stock
}

pub fn expect_best_plan<T: Owned + Copy + Ordered + Spelled, D: Owned + Copy + Ordered>(
  kit: Kit<T>,
  needs: [Need<T, D>],
) {
  extra_table_size = each(0, 1_000_000)
  (part_count, distances) = model_plan(kit, needs) catch reason {
    expect spareparts.plan(kit, needs, extra_table_size) fails found and found == reason
    return
  }

  plan = spareparts.plan(kit, needs, extra_table_size)
  expect plan.recipes.sum(recipe => recipe.part_count) == part_count
  expect plan.recipes.map(recipe => recipe.distance) == distances
  expect_true_plan(kit, needs, plan)
}

// Nearly every need can be met by itself, so that it's the sharing that's tested. Some are repeats.
pub fn random_needs<T: Owned + Copy + Equal + Spelled, D: Owned + Copy>(
  edit rng: random.Rng,
  kit: Kit<T>,
  count: Int,
  max_parts: Int,
  random_goal: fn(edit random.Rng) -> Goal<T, D>,
) -> List<Need<T, D>> {
  by_size = all_made(kit, max_parts)
  var needs = List<Need<T, D>>()
  for _ in 0..count {
    if rng.below(5) == 0 and rng.choice(needs) is some(repeat) {
      needs.push(repeat)
      continue
    }

    var goal = random_goal(edit rng)
    size = 1 + rng.below(max_parts)
    near_enough = rng.choice(by_size[size - 1])?.value else goal.target
    if rng.below(4) > 0 { goal.target = near_enough }
    farthest = if rng.below(3) == 0 {
      rng.choice(by_size[0])?.value else near_enough
    } else {
      near_enough
    }

    tolerance = goal.distance(farthest, goal.target)
    limit = if rng.below(2) == 0 { size } else { max_parts }
    needs.push(Need { goal, max_parts: limit, tolerance })
  }

  needs
}

test "jobs of whole numbers match the model" (seed: u64) {
  var rng = random.new(seed)
  (kinds, max_quantity) = [(8, 1), (6, 2), (4, 4)][rng.below(3)]
  kit = whole_numbers.random_kit(edit rng, kinds, max_quantity, operation_count: 2)
  expect_best_plan(kit, random_needs(edit rng, kit, 2 + rng.below(4), 3, whole_numbers.random_goal))
}

test "jobs of floats match the model" (seed: u64) {
  var rng = random.new(seed)
  kit = floats.random_kit(edit rng, kinds: 4, operation_count: 2)
  expect_best_plan(kit, random_needs(edit rng, kit, 2 + rng.below(3), 4, floats.random_goal))
}

test "jobs of stacks match the model" (seed: u64) {
  var rng = random.new(seed)
  (kinds, max_quantity) = [(9, 1), (6, 2), (3, 7)][rng.below(3)]
  stock = random_stock(edit rng, List.filled_by(14, at => at + 1), kinds, max_quantity)
  kit = Kit<Int> { stock, operations: [plus()] }
  expect_best_plan(kit, random_needs(edit rng, kit, 2 + rng.below(3), 5, whole_numbers.random_goal))
}
