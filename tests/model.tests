// Compares the package with a model that tries everything, and ignores every promise.

import random
import spareparts { Expression, Goal, Kit, Operation, Part }
import /src/samples { minus, near, over, plus, times }

// A value, and how many of each part went into it.
type Made = (Int, List<Int>)

// Returns the number of parts and the distance of each recipe that should be listed.
fn model(kit: Kit<Int>, goal: Goal<Int, Int>, max_parts: Int) -> List<(Int, Int)> {
  var by_size: List<Set<Made>> = [Set()], listed = List<(Int, Int)>()
  for size in 1..=max_parts {
    var made = Set<Made>()
    for position, part in kit.stock {
      used = List.filled_by(kit.stock.size, at => Int(at == position))
      if size == 1 and part.quantity > 0 { made.add((part.value, used)) }
    }

    for left_size in 1..size {
      for left in by_size[left_size] {
        for right in by_size[size - left_size] { add_joins(kit, left, right, edit made) }
      }
    }

    if made.map(((value, _)) => goal.distance(value, goal.target)).min() is some(least) {
      if listed.all(((_, distance)) => least < distance) { listed.push((size, least)) }
    }

    by_size.push(made)
  }

  listed
}

fn add_joins(kit: Kit<Int>, left: Made, right: Made, edit made: Set<Made>) {
  for at, part in kit.stock {
    if left.1[at] + right.1[at] > part.quantity { return }
  }

  used = List.filled_by(kit.stock.size, at => left.1[at] + right.1[at])
  for operation in kit.operations {
    if operation.apply(left.0, right.0) is some(value) { made.add((value, used)) }
  }
}

// Follows a recipe as its user would, taking each piece out of the stock.
fn build(edit kit: Kit<Int>, expression: Expression) -> Int? {
  match expression {
    :part(position) => {
      if kit.stock[position].quantity == 0 { return none }
      kit.stock[position].quantity -= 1
      kit.stock[position].value
    }
    :join(operation, left, right) => {
      (a, b) = (try build(edit kit, left), try build(edit kit, right))
      kit.operations[operation].apply(a, b)
    }
  }
}

fn expect_agreement(kit: Kit<Int>, goal: Goal<Int, Int>, max_parts: Int) {
  recipes = spareparts.closest(kit, goal, max_parts, extra_table_size: each(0, 100, 1_000_000))
  expect recipes.map(recipe => (recipe.part_count, recipe.distance)) == model(kit, goal, max_parts)
  for recipe in recipes {
    var rest = copy kit
    expect build(edit rest, recipe.expression) == recipe.value
    expect goal.distance(recipe.value, goal.target) == recipe.distance
    expect piece_total(kit) - piece_total(rest) == recipe.part_count
  }
}

fn piece_total(kit: Kit<Int>) -> Int { kit.stock.sum(part => Int(part.quantity)) }

fn mean(a: Int, b: Int) -> Int? { (a + b).floor_div(2) }

fn cut(a: Int, b: Int) -> Int? {
  if a > b { a - b } else { none }
}

fn apart(a: Int, b: Int) -> Int? { (a - b).abs() }

// Reads each number as a linear map modulo 7. Composing those is associative but not commutative.
fn compose(a: Int, b: Int) -> Int? {
  (scale, shift) = (a.floor_div(7), a.floor_mod(7))
  (scale * b.floor_div(7)).floor_mod(7) * 7 + (scale * b + shift).floor_mod(7)
}

fn scramble(a: Int, b: Int) -> Int? { (a * 7 + b.floor_mod(101).pow(2)).floor_mod(101) }

// There's one of each kind: rising, falling, level, with gaps, and with no order at all.
fn all_operations() -> List<Operation<Int>> {
  [
    plus(),
    minus(),
    times(),
    over(),
    Operation { symbol: "mean", apply: mean, is_commutative: true, is_monotonic: true },
    Operation { symbol: "cut", apply: cut, is_monotonic: true },
    Operation { symbol: "apart", apply: apart, is_commutative: true },
    Operation { symbol: "compose", apply: compose, is_associative: true },
    Operation { symbol: "scramble", apply: scramble },
  ]
}

fn lopsided(value: Int, target: Int) -> Int { max(target - value, 9 * (value - target)) }
fn coarse(value: Int, target: Int) -> Int { (value - target).abs() / 5 + 1 }
fn around_dial(value: Int, target: Int) -> Int { (value - target - 1).floor_mod(997) }

fn random_goal(edit rng: random.Rng) -> Goal<Int, Int> {
  target = rng.below([60, 300, 5000][rng.below(3)]) - 20
  match rng.below(5) {
    0 => Goal { target, distance: lopsided, is_monotonic: true }
    1 => Goal { target, distance: coarse, is_monotonic: true }
    2 => Goal { target, distance: around_dial }
    else => near(target)
  }
}

fn random_kit(
  edit rng: random.Rng,
  kinds: Int,
  max_quantity: Int,
  operation_count: Int,
) -> Kit<Int> {
  var operations = all_operations()
  rng.shuffle(edit operations)

  // A narrow spread makes many results equal.
  spread = [9, 20, 60][rng.below(3)]
  stock = List.filled_by(kinds, _ => Part<Int> {
    value: rng.below(spread) - 3,
    quantity: if rng.below(10) == 0 { 0 } else { 1 + rng.below(max_quantity) },
  })

  Kit { stock, operations: operations[..operation_count] }
}

test "short recipes with many operations match the model" (seed: u64) {
  var rng = random.new(seed)
  kit = random_kit(edit rng, kinds: 4, max_quantity: 4, operation_count: 4)
  expect_agreement(kit, random_goal(edit rng), 1 + rng.below(4))
}

test "recipes from one of each part match the model" (seed: u64) {
  var rng = random.new(seed)
  kit = random_kit(edit rng, kinds: 6, max_quantity: 1, operation_count: 2)
  expect_agreement(kit, random_goal(edit rng), 4 + rng.below(3))
}

test "long recipes from a few kinds of part match the model" (seed: u64) {
  var rng = random.new(seed)
  operation_count = 1 + rng.below(2)
  kit = random_kit(edit rng, kinds: 3, max_quantity: 4, operation_count: operation_count)
  expect_agreement(kit, random_goal(edit rng), 10 - 2 * operation_count)
}

fn random_expression(edit rng: random.Rng, pieces: [Int], operation_count: Int) -> Expression {
  if pieces.size == 1 { return :part(pieces[0]) }

  split = 1 + rng.below(pieces.size - 1)
  left = random_expression(edit rng, pieces[..split], operation_count)
  right = random_expression(edit rng, pieces[split..], operation_count)
  :join(rng.below(operation_count), left, right)
}

// A random target is often met by a short recipe, but these tend to need the whole stock.
fn expect_planted_target_is_hit(seed: u64) {
  var rng = random.new(seed), pieces = List<Int>()
  kit = random_kit(edit rng, kinds: 4, max_quantity: 2, operation_count: 2)
  for position, part in kit.stock { pieces.grow_by(part.quantity, position) }
  if pieces.is_empty() { return }

  rng.shuffle(edit pieces)
  var rest = copy kit
  target = build(edit rest, random_expression(edit rng, pieces, 2)) else return
  recipes = spareparts.closest(kit, near(target), pieces.size, each(0, 1_000_000))
  expect recipes.last()?.value == target
}

test "a target that's made from all of the stock is hit exactly" (seed: u64) {
  expect_planted_target_is_hit(seed)
}

test "a planted target is hit among products that are too large to square" {
  expect_planted_target_is_hit(14196808708683098480)
}
