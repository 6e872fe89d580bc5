// Limits that are far beyond the point where every stack is too tall. A search that went on to the
// limit would run out of steps here, and one that stopped too soon would miss a recipe.

import random
import spareparts { Goal, Kit, Need, Operation }
import /src/float_samples { multiply }
import /src/samples { add_up_to, copies_of, kit_of, most, near, need_of, plus, times }
import ./model { random_stock, to_list }
import ./plans { plan_like_model }
import ./stacks { expect_closest_stacks, stack_distances }
import ./stocks { gauge_blocks, ohms, resistors }

test "a stack that's too thin to build is out of reach" {
  expect spareparts.plan(gauge_blocks(), [need_of(700, 0, each(20, 87))]) fails :out_of_reach(0)
}

test "the closest to a stack that's too thin is one block" {
  recipes = spareparts.closest(gauge_blocks(), near(700), each(20, 87))
  expect recipes.map(recipe => recipe.value) == [500]
}

test "a stack that's taller than its target still counts, if it's close enough" {
  kit = kit_of([(10, 50)], [plus()])
  expect spareparts.closest(kit, near(27), 87).map(recipe => recipe.value) == [10, 20, 30]
  expect parts_for(kit, need_of(27, 3, 87)) == 3
  expect spareparts.plan(kit, [need_of(27, 2, 87)]) fails :out_of_reach(0)
}

test "a need that can't do without a thin block gets it, though many copies want it" {
  needs = [need_of(1005, 0, 87), copies_of(24, need_of(11_005, 0, 87))]
  plan = spareparts.plan(gauge_blocks(24), needs)
  expect plan.recipes.map(recipe => (recipe.value, recipe.part_count)) == [(1005, 1), (11_005, 3)]
  expect plan.picks.sum(pick => Int(pick.quantity)) == 73
}

// There's no end of the thickest part. No target is over 20, so any six parts are too tall.
fn endless_kit(edit rng: random.Rng) -> Kit<Int> {
  stock = random_stock(edit rng, List.filled_by(9, at => at + 5), rng.below(5), max_quantity: 3)
  var kit = Kit<Int> { stock, operations: [plus()] }
  kit.stock += kit_of([(14, most)], []).stock
  if rng.below(3) == 0 {
    // These two are so thick that they join one size of part, or none.
    kit.operations[0].apply = add_up_to(_, _, most)
    thinnest = kit.stock.filter(part => part.quantity > 0).map(part => part.value).min() else 0
    kit.stock += kit_of([(most - thinnest, 1), (most, 1)], []).stock
  }

  rng.shuffle(edit kit.stock)
  kit
}

test "the closest stacks are found, however far the limit is beyond them" (seed: u64) {
  var rng = random.new(seed)
  (kit, goal) = (endless_kit(edit rng), near(rng.below(21)))
  var few = copy kit
  for edit part in few.stock { part.quantity = min(part.quantity, 6) }
  expect spareparts.closest(kit, goal, most).map(recipe => (recipe.part_count, recipe.distance))
    == to_list(stack_distances(few, goal, 6))
}

test "jobs of stacks are settled, however far the limits are beyond them" (seed: u64) {
  var rng = random.new(seed)
  kit = endless_kit(edit rng)
  needs = List.filled_by(1 + rng.below(3), _ => {
    copies_of([1, 1, 2][rng.below(3)], need_of(5 + rng.below(16), rng.below(5), 6))
  })

  generous = needs.map(need => Need { ..need, max_parts: most })
  _ = plan_like_model(kit, needs, () => spareparts.plan(kit, generous))
}

fn parts_for<T: Owned + Copy + Ordered, D: Owned + Copy + Ordered>(
  kit: Kit<T>,
  need: Need<T, D>,
) -> Int {
  spareparts.plan(kit, [need]).recipes[0].part_count
}

test "a need is met by a long recipe that comes back down to it" {
  var in_parallel = resistors([(1000.0, 4), (2200.0, 4)])
  _ = in_parallel.operations.remove(0)
  in_parallel.operations[0].is_associative = each(false, true)
  expect parts_for(in_parallel, ohms(250.0, 0.0, 20)) == 4

  expect parts_for(kit_of([(1000, 1), (2000, 1), (-30, 10)], [plus()]), need_of(700, 0, 20)) == 11

  scaling = Operation<F64> { ..in_parallel.operations[0], apply: multiply, is_associative: true }
  expect parts_for(kit_of([(1000.0, 2), (0.5, 4)], [scaling]), ohms(62.5, 0.0, 20)) == 5
}

fn larger(a: Int, b: Int) -> Int? { max(a, b) }
fn add_with_overlap(a: Int, b: Int) -> Int? { a + b - 5 }

fn add_if_no_carry(a: Int, b: Int) -> Int? {
  if a >= 0 and b >= 0 and (a & b) == 0 { a + b } else { none }
}

// Even numbers multiply, odd ones add with an overlap, and the two kinds don't mix.
fn by_kind(a: Int, b: Int) -> Int? {
  match (a.floor_mod(2), b.floor_mod(2)) {
    (0, 0) => a * b
    (1, 1) => a + b - 1
    else => none
  }
}

// Every promise is true of each. But some stacks shrink, some grow and then shrink, as products of
// negative numbers do, and with gaps the thinnest parts may not make the thinnest stack.
fn tricky_operations() -> List<Operation<Int>> {
  [
    plus(),
    times(),
    Operation { ..plus(), apply: larger },
    Operation { ..plus(), apply: add_with_overlap },
    Operation { ..plus(), apply: add_up_to(_, _, 12) },
    Operation { ..plus(), apply: add_if_no_carry },
    Operation { ..plus(), apply: by_kind },
  ]
}

test "no stack is missed because shorter ones were too tall" (seed: u64) {
  var rng = random.new(seed)
  least = [-9, -3, 0, 2][rng.below(4)]
  stock = random_stock(edit rng, List.filled_by(8, at => least + at), 1 + rng.below(4), 4)
  for operation in tricky_operations() {
    kit = Kit<Int> { stock, operations: [operation] }
    heights = stack_distances(kit, Goal { target: 0, distance: height }, 7)
    for at, of_size in heights {
      target = of_size.min() else continue
      expect_closest_stacks(kit, near(target), 7)
      expect parts_for(kit, need_of(target, 0, 7)) <= at + 1
    }
  }
}

fn height(value: Int, _target: Int) -> Int { value }
