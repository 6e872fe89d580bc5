// Jobs whose plans were worked out by hand.

import spareparts { Goal, Kit, Need, Operation, Part, Pick, Plan }
import /src/float_samples { add, gap, nan }
import /src/samples { copies_of, kit_of, need_of, plus }
import ./plans { picked, written }
import ./stocks { ohms, primes, resistors }

fn one_of_each(values: [Int]) -> Kit<Int> { kit_of(values.map(value => (value, 1)), [plus()]) }

fn left<T: Owned, D: Owned>(plan: Plan<T, D>) -> List<Int> {
  plan.left.stock.map(part => Int(part.quantity))
}

test "an early need leaves the parts that a later one can't do without" {
  plan = spareparts.plan(one_of_each([2, 3, 5, 7]), [need_of(5, 0, 2), need_of(12, 0, 2)])
  expect written(plan) == ["2 + 3", "5 + 7"]
  expect left(plan) == [0, 0, 0, 0]
}

test "no needs give an empty plan" {
  plan = spareparts.plan<Int, Int>(one_of_each([2, 3, 5, 7]), [])
  expect plan.recipes.is_empty() and plan.picks.is_empty()
  expect left(plan) == [1, 1, 1, 1]
}

test "fewer parts come before being closer" {
  plan = spareparts.plan(one_of_each([4, 6, 10, 11]), [need_of(10, 1, 2), need_of(9, 1, 2)])
  expect written(plan) == ["11", "10"]
}

test "the first need is the closest, even if it's the more tolerant" {
  plan = spareparts.plan(one_of_each([10, 11]), [need_of(10, 2, 1), need_of(10, 1, 1)])
  expect written(plan) == ["10", "11"]
}

test "the order of the list decides which needs come closest" {
  kit = one_of_each([10, 20, 30, 40])
  needs = [need_of(20, 10, 1), need_of(30, 10, 1), need_of(25, 5, 1)]
  expect written(spareparts.plan(kit, needs)) == ["20", "40", "30"]
  expect written(spareparts.plan(kit, needs.reversed())) == ["20", "30", "10"]
}

test "the stock runs short at the first need that can't join those before it" {
  needs = [5, 12, 7, 2].map(target => need_of(target, 0, 2))
  expect spareparts.plan(one_of_each([2, 3, 5, 7]), needs) fails :runs_short(2)
}

test "a need that's out of reach is reported before the stock running short" {
  kit = one_of_each([2, 3, 5, 7])
  expect spareparts.plan(kit, [
    need_of(7, 0, 1),
    need_of(7, 0, 1),
    need_of(15, 0, 2),
  ]) fails :out_of_reach(2)
  expect spareparts.plan(kit, [need_of(7, 0, 0)]) fails :out_of_reach(0)
}

fn drawer() -> Kit<F64> {
  resistors([(100.0, 2), (470.0, 3), (1000.0, 1), (2200.0, 2)])
}

test "a distance that's equal to the tolerance meets the need" {
  expect written(spareparts.plan(drawer(), [ohms(1234.0, 810.0, 6)])) == ["1000 + (470 || 470)"]
  plan = spareparts.plan(drawer(), [ohms(1234.0, 809.0, 6)])
  expect plan.recipes.map(recipe => (recipe.part_count, recipe.distance)) == [(6, 8.0)]
}

test "a plan has a pick list, and leaves a kit for the next job" {
  var needs: List<Need<F64, F64>> = [ohms(1234.0, 10_000.0, 4), ohms(1100.0, 0.0, 4)]

  // Asking for one copy is the same as not saying.
  if each(false, true) { needs = needs.map(need => copies_of(1, need)) }
  plan = spareparts.plan(drawer(), needs)
  expect written(plan) == ["1000 + (470 || 470)", "2200 || 2200"]
  expect plan.recipes.map(recipe => recipe.value.to_fixed(2)) == ["1235.00", "1100.00"]
  expect plan.picks
    == [(1, 2), (2, 1), (3, 2)].map(((position, quantity)) => Pick { position, quantity })
  expect left(plan) == [2, 1, 0, 0]
  expect written(spareparts.plan(plan.left, [ohms(520.0, 0.0, 4)])) == ["470 + (100 || 100)"]
  expect spareparts.plan(plan.left, [ohms(1000.0, 0.0, 4)]) fails :out_of_reach(0)
}

fn exactly(copies: Size, target: Int) -> Need<Int, Int> { copies_of(copies, need_of(target, 0, 2)) }

test "the recipe is for one copy, and the pick list is for them all" {
  plan = spareparts.plan(primes(20), [exactly(3, 12)])
  expect written(plan) == ["5 + 7"]
  expect plan.recipes[0].value == 12 and plan.recipes[0].part_count == 2
  expect picked(plan) == [(2, 3), (3, 3)]
  expect left(plan) == [20, 20, 17, 17]
}

test "a need that doesn't say how many is for one copy" {
  plan = spareparts.plan(primes(20), [exactly(3, 12), exactly(2, 9), need_of(3, 0, 2)])
  expect written(plan) == ["5 + 7", "2 + 7", "3"]
  expect picked(plan) == [(0, 2), (1, 1), (2, 3), (3, 5)]
}

test "the limit and the tolerance are for one copy" {
  kit = resistors([100.0, 470.0, 1000.0, 2200.0].map(value => (value, 100)))
  plan = spareparts.plan(kit, [copies_of(8, ohms(1234.0, 810.0, 3))])
  expect written(plan) == ["1000 + (470 || 470)"]
  expect plan.recipes[0].part_count == 3 and plan.recipes[0].distance == 810.0
  expect picked(plan) == [(1, 16), (2, 8)]
}

test "a failure names a need by its position, however many copies come before it" {
  expect spareparts.plan(primes(20), [exactly(2, 12), exactly(2, 100)]) fails :out_of_reach(1)
  expect spareparts.plan(primes(20), [exactly(12, 12), exactly(9, 9)]) fails :runs_short(1)
}

test "copies come out alike, where equal needs needn't" {
  expect written(spareparts.plan(primes(2), [exactly(2, 7), exactly(1, 7)])) == ["7", "2 + 5"]
  expect spareparts.plan(primes(2), [exactly(3, 7)]) fails :out_of_reach(0)

  kit = kit_of([(7, 2), (2, 3), (5, 3)], [plus()])
  expect written(spareparts.plan(kit, [exactly(3, 7)])) == ["2 + 5"]
}

test "the fewest parts are counted over every copy" {
  expect written(spareparts.plan(primes(3), [exactly(2, 7), exactly(3, 7)])) == ["2 + 5", "7"]
  expect written(spareparts.plan(primes(3), [exactly(3, 7), exactly(2, 7)])) == ["7", "2 + 5"]
}

test "copies give a need no more weight when plans tie on parts" {
  kit = kit_of([(10, 2), (11, 2)], [plus()])
  (single, pair) = (need_of(10, 1, 1), copies_of(2, need_of(10, 1, 1)))
  expect written(spareparts.plan(kit, [single, pair])) == ["10", "11"]
  expect written(spareparts.plan(kit, [pair, single])) == ["10", "11"]
}

test "a recipe can be spread over equal entries, but copies can't" {
  plan = spareparts.plan(one_of_each([5, 5]), [exactly(1, 10)])
  expect written(plan) == ["5 + 5"]
  expect picked(plan) == [(0, 1), (1, 1)]
  expect spareparts.plan(one_of_each([5, 5]), [exactly(2, 5)]) fails :out_of_reach(0)
  expect picked(spareparts.plan(kit_of([(5, 2)], [plus()]), [exactly(2, 5)])) == [(0, 2)]
}

fn length(target: F64, tolerance: F64) -> Need<F64, F64> {
  Need { goal: Goal { target, distance: gap }, max_parts: 2, tolerance }
}

fn floats(values: [F64]) -> Kit<F64> {
  kit_of(values.map(value => (value, 1)), [Operation { symbol: "+", apply: add }])
}

test "a NaN in a need is reported before one that's out of reach" {
  kit = floats([2.0, 3.0, 5.0, 7.0])
  expect spareparts.plan(kit, [length(100.0, 0.0), length(5.0, nan)]) fails :nan_tolerance(1)
  expect spareparts.plan(kit, [length(100.0, 0.0), length(nan, nan)]) fails :nan_target(1)
  expect spareparts.plan(kit, [length(5.0, nan), length(nan, 0.0)]) fails :nan_tolerance(0)
}

test "a NaN in the stock is reported first, even with no needs" {
  expect spareparts.plan(floats([2.0, nan]), [length(nan, 0.0)]) fails :nan_part(1)
  expect spareparts.plan<F64, F64>(floats([2.0, nan]), []) fails :nan_part(1)
}

test "a NaN distance is refused, and names its need" {
  kit = floats([2.0, F64.infinity()])
  expect spareparts.plan(kit, [length(2.0, 0.0), length(F64.infinity(), 0.0)]) fails :nan_distance(
    1
  )
}

test "a NaN distance isn't met if an earlier need is out of reach" {
  kit = floats([2.0, F64.infinity()])
  (far, endless) = (length(100.0, 0.0), length(F64.infinity(), 0.0))
  expect spareparts.plan(kit, [far, endless]) fails :out_of_reach(0)
  expect spareparts.plan(kit, [endless, far]) fails :nan_distance(0)
}

test "a job that's met early doesn't fail for a NaN distance that the closest recipes meet" {
  var kit = floats([1e308])
  kit.stock[0].quantity = 2
  need = length(F64.infinity(), tolerance: F64.infinity())
  expect spareparts.closest(kit, need.goal, 2) fails :distance
  expect spareparts.plan(kit, [need]).recipes.map(recipe => recipe.part_count) == [1]
}

test "a NaN part that can't be used is refused, and only a job names it before a NaN target" {
  var kit = floats([3.0, nan])
  kit.stock[1].quantity = 0
  expect spareparts.closest(kit, length(5.0, 0.0).goal, 0) fails :part(1)

  need = Need { ..length(nan, 0.0), max_parts: 0 }
  expect spareparts.closest(kit, need.goal, 0) fails :target
  expect spareparts.plan(kit, [need]) fails :nan_part(1)
}

test "the first need for no copies is refused, before one that's out of reach" {
  needs = [exactly(1, 100), exactly(0, 12), exactly(0, 9)]
  expect spareparts.plan(primes(20), needs) fails :no_copies(1)
}

test "a need for no copies is refused after any NaN but a distance" {
  kit = Kit<F64> {
    ..floats([]),
    stock: [2.0, 3.0, 5.0, 7.0].map(value => Part { value, quantity: 20 }),
  }

  needs: List<Need<F64, F64>> = [length(100.0, 0.0), copies_of(0, length(12.0, 0.0))]
  expect spareparts.plan(kit, needs + [copies_of(0, length(9.0, nan))]) fails :nan_tolerance(2)
  expect spareparts.plan(kit, needs + [length(nan, 0.0)]) fails :nan_target(2)
  expect spareparts.plan(floats([nan]), needs) fails :nan_part(0)

  endless = length(F64.infinity(), 0.0)
  expect spareparts.plan(floats([F64.infinity()]), [endless] + needs) fails :no_copies(2)
}
