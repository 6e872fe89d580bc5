// Compares the package with the model, on whole numbers.

import random
import spareparts { Expression, Goal, Kit, Operation }
import /src/samples { minus, near, over, plus, times }
import ./model { build, expect_agreement, random_stock, some_of }

fn mean(a: Int, b: Int) -> Int? { (a + b).floor_div(2) }

fn cut(a: Int, b: Int) -> Int? {
  if a > b { a - b } else { none }
}

fn apart(a: Int, b: Int) -> Int? { (a - b).abs() }

// Reads each number as a linear map modulo 7. Composing those is associative but not commutative.
fn compose(a: Int, b: Int) -> Int? {
  (scale, shift) = (a.floor_div(7), a.floor_mod(7))
  (scale * b.floor_div(7)).floor_mod(7) * 7 + (scale * b + shift).floor_mod(7)
}

fn scramble(a: Int, b: Int) -> Int? { (a * 7 + b.floor_mod(101).pow(2)).floor_mod(101) }

// There's one of each kind: rising, falling, level, with gaps, and with no order at all.
fn all_operations() -> List<Operation<Int>> {
  [
    plus(),
    minus(),
    times(),
    over(),
    Operation { symbol: "mean", apply: mean, is_commutative: true, is_monotonic: true },
    Operation { symbol: "cut", apply: cut, is_monotonic: true },
    Operation { symbol: "apart", apply: apart, is_commutative: true },
    Operation { symbol: "compose", apply: compose, is_associative: true },
    Operation { symbol: "scramble", apply: scramble },
  ]
}

fn lopsided(value: Int, target: Int) -> Int { max(target - value, 9 * (value - target)) }
fn coarse(value: Int, target: Int) -> Int { (value - target).abs() / 5 + 1 }
fn around_dial(value: Int, target: Int) -> Int { (value - target - 1).floor_mod(997) }

pub fn random_goal(edit rng: random.Rng) -> Goal<Int, Int> {
  target = rng.below([60, 300, 5000][rng.below(3)]) - 20
  match rng.below(5) {
    0 => Goal { target, distance: lopsided, is_monotonic: true }
    1 => Goal { target, distance: coarse, is_monotonic: true }
    2 => Goal { target, distance: around_dial }
    else => near(target)
  }
}

pub fn random_kit(
  edit rng: random.Rng,
  kinds: Int,
  max_quantity: Int,
  operation_count: Int,
) -> Kit<Int> {
  operations = some_of(edit rng, all_operations(), operation_count)

  // A narrow spread makes many results equal.
  values = List.filled_by([9, 20, 60][rng.below(3)], at => at - 3)
  Kit { stock: random_stock(edit rng, values, kinds, max_quantity), operations }
}

test "short recipes with many operations match the model" (seed: u64) {
  var rng = random.new(seed)
  kit = random_kit(edit rng, kinds: 4, max_quantity: 4, operation_count: 4)
  expect_agreement(kit, random_goal(edit rng), 1 + rng.below(4))
}

test "recipes from one of each part match the model" (seed: u64) {
  var rng = random.new(seed)
  kit = random_kit(edit rng, kinds: 6, max_quantity: 1, operation_count: 2)
  expect_agreement(kit, random_goal(edit rng), 4 + rng.below(3))
}

test "long recipes from a few kinds of part match the model" (seed: u64) {
  var rng = random.new(seed)
  operation_count = 1 + rng.below(2)
  kit = random_kit(edit rng, kinds: 3, max_quantity: 4, operation_count: operation_count)
  expect_agreement(kit, random_goal(edit rng), 10 - 2 * operation_count)
}

fn random_expression(edit rng: random.Rng, pieces: [Int], operation_count: Int) -> Expression {
  if pieces.size == 1 { return :part(pieces[0]) }

  split = 1 + rng.below(pieces.size - 1)
  left = random_expression(edit rng, pieces[..split], operation_count)
  right = random_expression(edit rng, pieces[split..], operation_count)
  :join(rng.below(operation_count), left, right)
}

// A random target is often met by a short recipe, but these tend to need the whole stock.
fn expect_planted_target_is_hit(seed: u64) {
  var rng = random.new(seed), pieces = List<Int>()
  kit = random_kit(edit rng, kinds: 4, max_quantity: 2, operation_count: 2)
  for position, part in kit.stock { pieces.grow_by(part.quantity, position) }
  if pieces.is_empty() { return }

  rng.shuffle(edit pieces)
  var rest = copy kit
  target = build(edit rest, random_expression(edit rng, pieces, 2)) else return
  recipes = spareparts.closest(kit, near(target), pieces.size, each(0, 1_000_000))
  expect recipes.last()?.value == target
}

test "a target that's made from all of the stock is hit exactly" (seed: u64) {
  expect_planted_target_is_hit(seed)
}

test "a planted target is hit among products that are too large to square" {
  expect_planted_target_is_hit(14196808708683098480)
}

// Its gaps are scattered all through a table, and differ for each value that's held still.
fn add_if_keyed(a: Int, b: Int) -> Int? {
  if (a * a + 3 * b + a * b).floor_mod(7) < 3 { 2 * a + b } else { none }
}

test "a binary search goes on past the pairs that can't be joined" (seed: u64) {
  var rng = random.new(seed)
  kit = Kit<Int> {
    stock: random_stock(edit rng, List.filled_by(100, at => at), kinds: 8, max_quantity: 2),
    operations: [Operation { symbol: "keyed", apply: add_if_keyed, is_monotonic: true }],
  }

  expect_agreement(kit, near(rng.below(400)), 3)
}
