// Compares plans with a model that tries every recipe for every need, and ignores every promise.

import random
import spareparts { Goal, Kit, Need, NoPlan, Pick, Plan }
import /src/samples { plus }
import ./floats
import ./model { Spelled, all_made, build, expect_true_recipes, random_stock }
import ./whole_numbers

// Returns the fewest parts that the job can take, and then the distances of its best plan.
pub fn model_plan<T: Owned + Copy + Equal + Spelled, D: Owned + Copy + Ordered>(
  kit: Kit<T>,
  needs: [Need<T, D>],
) -> (Int, List<D>) fails NoPlan {
  if needs.find_where(need => need.copies == 0) is some(at) { fail :no_copies(at) }

  options = needs.map(need => options_for(kit, need))
  if options.find_where(of_need => of_need.is_empty()) is some(at) { fail :out_of_reach(at) }

  // The best distances so far, for each way that the needs so far can draw on the stock.
  var best = Map.of_pairs([(List.filled(kit.stock.size, 0), List<D>())])
  for at, of_need in options {
    var next = Map<List<Int>, List<D>>()
    for drawn, distances in best {
      for used, distance in of_need {
        total = List.filled_by(used.size, part => drawn[part] + used[part])
        if not is_within(kit, total) { continue }
        longer = distances + [distance]
        if next.get(total) is some(known) and known <= longer { continue }
        next[total] = longer
      }
    }

    if next.is_empty() { fail :runs_short(at) }
    best = next
  }

  best.map((drawn, distances) => (drawn.sum(), distances)).min() else panic("there's a plan")
}

// For each way that a need's copies can draw on the stock, the closest recipe that meets the need.
// The keys say how many of each part all the copies use, and the values are distances.
fn options_for<T: Owned + Copy + Equal + Spelled, D: Owned + Copy + Ordered>(
  kit: Kit<T>,
  need: Need<T, D>,
) -> Map<List<Int>, D> {
  var options = Map<List<Int>, D>()
  for of_size in all_made(kit, need.max_parts) {
    for made in of_size {
      used = made.used.map(count => count * need.copies)
      distance = need.goal.distance(made.value, need.goal.target)
      if options.get(used) is some(known) and known <= distance { continue }
      if distance <= need.tolerance and is_within(kit, used) { options[used] = distance }
    }
  }

  options
}

fn is_within<T: Owned>(kit: Kit<T>, used: [Int]) -> Bool {
  every part in 0..used.size { used[part] <= kit.stock[part].quantity }
}

// Builds the copies one after another from one stock, and compares what's left with the plan.
pub fn expect_true_plan<T: Owned + Copy + Equal + Spelled, D: Owned + Copy + Ordered>(
  kit: Kit<T>,
  needs: [Need<T, D>],
  plan: Plan<T, D>,
) {
  expect plan.recipes.size == needs.size
  var rest = copy kit, picks = List<Pick>()
  for at, recipe in plan.recipes {
    expect recipe.part_count <= needs[at].max_parts and recipe.distance <= needs[at].tolerance
    for _ in 0..needs[at].copies {
      expect_true_recipes(rest, needs[at].goal, [recipe])
      _ = build(edit rest, recipe.expression)
    }
  }

  for position, part in kit.stock {
    quantity = part.quantity - rest.stock[position].quantity
    if quantity > 0 { picks.push(Pick { position, quantity }) }
  }

  expect plan.picks == picks and plan.left.stock == rest.stock
}

// `planning` has to fail as the model does for this job, or else return as good a plan. This
// returns that plan, for any further checks.
pub fn plan_like_model<T: Owned + Copy + Ordered + Spelled, D: Owned + Copy + Ordered>(
  kit: Kit<T>,
  needs: [Need<T, D>],
  planning: fn() -> Plan<T, D> fails NoPlan,
) -> Plan<T, D>? {
  (part_count, distances) = model_plan(kit, needs) catch reason {
    expect planning() fails found and found == reason
    return none
  }

  plan = planning()
  expect plan.picks.sum(pick => Int(pick.quantity)) == part_count
  expect plan.recipes.map(recipe => recipe.distance) == distances
  plan
}

pub fn expect_best_plan<T: Owned + Copy + Ordered + Spelled, D: Owned + Copy + Ordered>(
  kit: Kit<T>,
  needs: [Need<T, D>],
) {
  extra_table_size = each(0, 1_000_000)
  plan =
    plan_like_model(kit, needs, () => spareparts.plan(kit, needs, extra_table_size)) else return
  expect_true_plan(kit, needs, plan)
}

pub fn written<T: Owned + Shown, D: Owned>(plan: Plan<T, D>) -> List<Text> {
  plan.recipes.map(recipe => plan.left.format(recipe.expression))
}

// Each pair is a position in the stock, and how many to take.
pub fn picked<T: Owned, D: Owned>(plan: Plan<T, D>) -> List<(Int, Int)> {
  plan.picks.map(pick => (Int(pick.position), Int(pick.quantity)))
}

// Nearly every need can be met by itself, so that it's the sharing that's tested. Some are repeats.
pub fn random_needs<T: Owned + Copy + Equal + Spelled, D: Owned + Copy>(
  edit rng: random.Rng,
  kit: Kit<T>,
  count: Int,
  max_parts: Int,
  random_goal: fn(edit random.Rng) -> Goal<T, D>,
) -> List<Need<T, D>> {
  by_size = all_made(kit, max_parts)
  var needs = List<Need<T, D>>()
  for _ in 0..count {
    if rng.below(5) == 0 and rng.choice(needs) is some(repeat) {
      needs.push(repeat)
      continue
    }

    var goal = random_goal(edit rng)
    size = 1 + rng.below(max_parts)
    near_enough = rng.choice(by_size[size - 1])?.value else goal.target
    if rng.below(4) > 0 { goal.target = near_enough }
    farthest = if rng.below(3) == 0 {
      rng.choice(by_size[0])?.value else near_enough
    } else {
      near_enough
    }

    tolerance = goal.distance(farthest, goal.target)
    limit = if rng.below(2) == 0 { size } else { max_parts }
    needs.push(Need { goal, max_parts: limit, tolerance })
  }

  needs
}

// Asks for up to `max_copies` of each need, and adds to the stock so that there may be enough.
pub fn add_copies<T: Owned, D: Owned>(
  edit rng: random.Rng,
  edit kit: Kit<T>,
  edit needs: List<Need<T, D>>,
  max_copies: Int,
) {
  for edit need in needs {
    need.copies = if rng.below(3) == 0 { 1 } else { 1 + rng.below(max_copies) }
  }

  largest = needs.map(need => Int(need.copies)).max() else 1
  for edit part in kit.stock {
    part.quantity = max(part.quantity * largest + rng.below(2 * largest) - largest / 2, 0)
  }
}

test "jobs of whole numbers match the model" (seed: u64) {
  var rng = random.new(seed)
  (kinds, max_quantity) = [(8, 1), (6, 2), (4, 4)][rng.below(3)]
  kit = whole_numbers.random_kit(edit rng, kinds, max_quantity, operation_count: 2)
  expect_best_plan(kit, random_needs(edit rng, kit, 2 + rng.below(4), 3, whole_numbers.random_goal))
}

test "jobs of floats match the model" (seed: u64) {
  var rng = random.new(seed)
  kit = floats.random_kit(edit rng, kinds: 4, operation_count: 2)
  expect_best_plan(kit, random_needs(edit rng, kit, 2 + rng.below(3), 4, floats.random_goal))
}

test "jobs of stacks match the model" (seed: u64) {
  var rng = random.new(seed)
  (kinds, max_quantity) = [(9, 1), (6, 2), (3, 7)][rng.below(3)]
  stock = random_stock(edit rng, List.filled_by(14, at => at + 1), kinds, max_quantity)
  kit = Kit<Int> { stock, operations: [plus()] }
  expect_best_plan(kit, random_needs(edit rng, kit, 2 + rng.below(3), 5, whole_numbers.random_goal))
}

test "jobs of whole numbers with copies match the model" (seed: u64) {
  set_time_limit(120s)
  var rng = random.new(seed)
  (kinds, max_quantity) = [(7, 1), (5, 2), (4, 3)][rng.below(3)]
  var kit = whole_numbers.random_kit(edit rng, kinds, max_quantity, operation_count: 2)
  var needs = random_needs(edit rng, kit, 2 + rng.below(3), 3, whole_numbers.random_goal)
  add_copies(edit rng, edit kit, edit needs, [2, 4, 50][rng.below(3)])
  if rng.below(20) == 0 { needs[rng.below(needs.size)].copies = 0 }
  expect_best_plan(kit, needs)
}

test "jobs of floats with copies match the model" (seed: u64) {
  var rng = random.new(seed)
  var kit = floats.random_kit(edit rng, kinds: 4, operation_count: 2)
  var needs = random_needs(edit rng, kit, 2 + rng.below(3), 3, floats.random_goal)
  add_copies(edit rng, edit kit, edit needs, [2, 4, 50][rng.below(3)])
  expect_best_plan(kit, needs)
}

test "jobs of stacks with copies match the model" (seed: u64) {
  set_time_limit(120s)
  var rng = random.new(seed)
  (kinds, max_quantity) = [(7, 1), (5, 2), (3, 5)][rng.below(3)]
  stock = random_stock(edit rng, List.filled_by(14, at => at + 1), kinds, max_quantity)
  var kit = Kit<Int> { stock, operations: [plus()] }
  var needs = random_needs(edit rng, kit, 2 + rng.below(3), 4, whole_numbers.random_goal)
  add_copies(edit rng, edit kit, edit needs, [2, 4, 50][rng.below(3)])
  expect_best_plan(kit, needs)
}

// There are too many to build one by one, and a search that counted up to them would never end.
test "jobs with a great many copies match the model" (seed: u64) {
  set_time_limit(120s)
  var rng = random.new(seed)
  (kinds, max_quantity, max_parts) = [(6, 1, 3), (4, 2, 4), (3, 4, 4)][rng.below(3)]
  var kit = whole_numbers.random_kit(edit rng, kinds, max_quantity, operation_count: 2)
  var needs = random_needs(edit rng, kit, 2 + rng.below(2), max_parts, whole_numbers.random_goal)
  add_copies(edit rng, edit kit, edit needs, max_copies: 1 << 50)
  _ = plan_like_model(kit, needs, () => spareparts.plan(kit, needs))
}
