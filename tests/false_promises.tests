// A caller's functions may not do what was promised. The closest recipe can then be missed, but
// the other rules still have to hold.

import random
import spareparts { Goal, Kit, Need, Operation }
import /src/float_samples { divide, gap, multiply }
import ./floats
import ./model { Spelled, expect_true_recipes, random_stock, some_of }
import ./plans { add_copies, expect_true_plan, random_needs }
import ./whole_numbers

// Makes most promises, whether or not they're true.
fn overpromise<T: Owned, D: Owned>(edit rng: random.Rng, edit kit: Kit<T>, edit goal: Goal<T, D>) {
  goal.is_monotonic = rng.below(4) > 0
  for edit operation in kit.operations {
    operation.is_commutative = rng.below(2) > 0
    operation.is_associative = rng.below(2) > 0
    operation.is_monotonic = rng.below(4) > 0
  }
}

fn expect_other_rules<T: Owned + Copy + Ordered + Spelled, D: Owned + Copy + Ordered>(
  kit: Kit<T>,
  goal: Goal<T, D>,
  max_parts: Int,
) {
  recipes = spareparts.closest(kit, goal, max_parts, each(0, 100, 1_000_000))
  expect_true_recipes(kit, goal, recipes)
  expect recipes.all(recipe => recipe.part_count <= max_parts)
  expect recipes.first()?.part_count
    == if kit.stock.any(part => part.quantity > 0) { some(1) } else { none }

  for at, later in recipes {
    for earlier in recipes[..at] {
      expect earlier.part_count < later.part_count and later.distance < earlier.distance
    }
  }
}

test "false promises about whole numbers keep the other rules" (seed: u64) {
  var rng = random.new(seed)
  var kit = whole_numbers.random_kit(edit rng, kinds: 4, max_quantity: 3, operation_count: 2)
  var goal = whole_numbers.random_goal(edit rng)
  overpromise(edit rng, edit kit, edit goal)
  expect_other_rules(kit, goal, 1 + rng.below(6))
}

test "false promises about floats keep the other rules" (seed: u64) {
  var rng = random.new(seed)
  var kit = floats.random_kit(edit rng, kinds: 4, operation_count: 2)
  var goal = floats.random_goal(edit rng)
  overpromise(edit rng, edit kit, edit goal)
  expect_other_rules(kit, goal, 1 + rng.below(6))
}

test "false promises can't make a plan overdraw the stock or miss a need" (seed: u64) {
  var rng = random.new(seed)
  var kit = whole_numbers.random_kit(edit rng, kinds: 5, max_quantity: 3, operation_count: 2)
  var needs = random_needs(edit rng, kit, count: 3, max_parts: 3, whole_numbers.random_goal)
  for edit need in needs { overpromise(edit rng, edit kit, edit need.goal) }
  if each(false, true) { add_copies(edit rng, edit kit, edit needs, max_copies: 4) }
  plan = spareparts.plan(kit, needs) catch :out_of_reach(_) | :runs_short(_) { return }
  expect_true_plan(kit, needs, plan)
}

fn angle(y: F64, x: F64) -> F64? { y.atan2(x) }

fn add_if_same_sign(a: F64, b: F64) -> F64? {
  if is_negative(a) == is_negative(b) { a + b + 1.0 } else { none }
}

fn is_negative(value: F64) -> Bool { (value.bits() >> 63) == 1 }

fn signed_gap(value: F64, target: F64) -> F64 {
  gap(value, target) + if is_negative(value) { 0.5 } else { 0.0 }
}

test "functions that tell 0.0 from -0.0 keep the other rules" (seed: u64) {
  var rng = random.new(seed)
  operations: List<Operation<F64>> = [
    Operation { symbol: "*", apply: multiply },
    Operation { symbol: "/", apply: divide },
    Operation { symbol: "angle", apply: angle },
    Operation { symbol: "same", apply: add_if_same_sign },
  ]

  var kit = Kit<F64> {
    stock: random_stock(edit rng, [0.0, -0.0, -1.0, 2.0], kinds: 3, max_quantity: 2),
    operations: some_of(edit rng, operations, 2),
  }

  var goal = Goal<F64, F64> { target: F64(rng.below(9) - 4), distance: signed_gap }
  if rng.below(2) == 0 { overpromise(edit rng, edit kit, edit goal) }
  expect_other_rules(kit, goal, 1 + rng.below(5))

  needs = List.filled(2, Need { goal, max_parts: 3, tolerance: F64(rng.below(4)) })
  plan = spareparts.plan(kit, needs) catch :out_of_reach(_) | :runs_short(_) { return }
  expect_true_plan(kit, needs, plan)
}
