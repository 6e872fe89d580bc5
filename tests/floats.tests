// Compares the package with the model on floats, which round, overflow, and can be NaN.

import random
import spareparts { Goal, Kit, Operation }
import /src/float_samples { adding, divide, gap, multiply, parallel, subtract }
import ./model {
  all_distances, expect_agreement, expect_true_recipes, is_number, random_stock, some_of, to_list,
}

fn larger(a: F64, b: F64) -> F64? { max(a, b) }
fn root_of_difference(a: F64, b: F64) -> F64? { (a - b).sqrt() }
fn product_over_sum(a: F64, b: F64) -> F64? { a * b / (a + b) }

fn divide_by_positive(a: F64, b: F64) -> F64? {
  if b > 0.0 { divide(a, b) } else { none }
}

fn parallel_if_positive(a: F64, b: F64) -> F64? {
  if a > 0.0 and b > 0.0 { parallel(a, b) } else { none }
}

// Each promise is true even after rounding, and each operation treats 0.0 and -0.0 alike. All but
// "||" and "max" can give NaN.
fn all_operations() -> List<Operation<F64>> {
  [
    adding(),
    Operation { symbol: "-", apply: subtract, is_monotonic: true },
    Operation { symbol: "*", apply: multiply, is_commutative: true, is_monotonic: true },
    Operation { symbol: "/", apply: divide_by_positive, is_monotonic: true },
    Operation {
      symbol: "||",
      apply: parallel_if_positive,
      is_commutative: true,
      is_monotonic: true,
    },
    Operation { symbol: "root", apply: root_of_difference, is_monotonic: true },
    Operation { symbol: "blend", apply: product_over_sum, is_commutative: true },
    Operation {
      symbol: "max",
      apply: larger,
      is_commutative: true,
      is_associative: true,
      is_monotonic: true,
    },
  ]
}

const infinity = F64.infinity()

// Sums of these differ in their last digit, by how they're grouped.
const tenths = [0.1, 0.2, 0.3, 0.4, 0.6, 0.7, 1.1, -0.1, -0.3]

// These swallow small values, underflow and overflow.
const extremes = [0.0, -0.0, 1.0, -1.0, 3.0, 1e16, 5e-324, 1e308, -1e308, infinity, -infinity]

pub fn random_kit(edit rng: random.Rng, kinds: Int, operation_count: Int) -> Kit<F64> {
  values = match rng.below(3) {
    0 => tenths.list()
    1 => extremes.list()
    else => List.filled_by(kinds, _ => rng.float() * 10.0)
  }

  Kit {
    stock: random_stock(edit rng, values, kinds, max_quantity: 3),
    operations: some_of(edit rng, all_operations(), operation_count),
  }
}

fn random_target(edit rng: random.Rng) -> F64 {
  match rng.below(3) {
    0 => tenths[rng.below(tenths.size)] * 3.0
    1 => extremes[rng.below(extremes.size)]
    else => rng.float() * 40.0 - 10.0
  }
}

// Unlike `gap`, it isn't NaN from infinity to itself.
fn gap_or_zero(value: F64, target: F64) -> F64 {
  if value == target { 0.0 } else { gap(value, target) }
}

fn hundredths(value: F64, target: F64) -> F64 { (gap_or_zero(value, target) * 100.0).round() }

fn at_least(value: F64, target: F64) -> F64 {
  if value < target { infinity } else { gap_or_zero(value, target) }
}

fn out_of_phase(value: F64, target: F64) -> F64 { min(gap_or_zero(value, target), 1e6).cos() }

pub fn random_goal(edit rng: random.Rng) -> Goal<F64, F64> {
  target = random_target(edit rng)
  match rng.below(5) {
    0 => Goal { target, distance: hundredths, is_monotonic: true }
    1 => Goal { target, distance: at_least, is_monotonic: true }
    2 => Goal { target, distance: out_of_phase }
    else => Goal { target, distance: gap_or_zero, is_monotonic: true }
  }
}

test "short recipes of floats match the model" (seed: u64) {
  var rng = random.new(seed)
  kit = random_kit(edit rng, kinds: 4, operation_count: 3)
  expect_agreement(kit, random_goal(edit rng), 2 + rng.below(3))
}

test "long recipes of floats match the model" (seed: u64) {
  var rng = random.new(seed)
  operation_count = 1 + rng.below(2)
  kit = random_kit(edit rng, kinds: 3, operation_count: operation_count)
  expect_agreement(kit, random_goal(edit rng), 7 - operation_count)
}

// It's NaN for a value on the far side of zero, and for a target that's zero or infinite it can be
// NaN at the target itself.
fn log_ratio(value: F64, target: F64) -> F64 {
  if target == 0.0 { value.abs() / value.abs() } else { (value / target).ln().abs() }
}

test "a search with no promise fails just when something in reach has a NaN distance" (seed: u64) {
  var rng = random.new(seed)
  kit = random_kit(edit rng, kinds: 3, operation_count: 2)
  goal = Goal<F64, F64> { target: random_target(edit rng), distance: log_ratio }
  max_parts = 1 + rng.below(4)
  if all_distances(kit, goal, max_parts).all(of_size => of_size.all(is_number)) {
    expect_agreement(kit, goal, max_parts)
  } else {
    expect spareparts.closest(kit, goal, max_parts, each(0, 1_000_000)) fails :distance
  }
}

test "a binary search that passes by a NaN distance still finds the closest" (seed: u64) {
  var rng = random.new(seed)
  kit = random_kit(edit rng, kinds: 3, operation_count: 2)
  goal = Goal<F64, F64> { target: random_target(edit rng), distance: log_ratio, is_monotonic: true }
  distances = all_distances(kit, goal, 4)
  recipes = spareparts.closest(kit, goal, 4, each(0, 1_000_000)) catch problem {
    expect problem is :distance and not distances.all(of_size => of_size.all(is_number))
    return
  }

  expect recipes.map(recipe => (recipe.part_count, recipe.distance)) == to_list(distances)
  expect_true_recipes(kit, goal, recipes)
}
