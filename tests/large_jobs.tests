// Jobs with a large stock, a generous limit or a great many copies. They test speed as well as
// answers, since a planner that did needless work would run out of steps here.

import spareparts
import /src/samples { copies_of, kit_of, most, need_of, plus, times }
import ./plans { expect_true_plan, picked, written }
import ./stocks { all_resistors, gauge_blocks, ohms, primes }

test "three stacks come from one set of gauge blocks" {
  set_time_limit(120s)
  needs = [68_315, 68_325, 68_335].map(target => need_of(target, 0, 6))
  plan = spareparts.plan(gauge_blocks(), needs)
  expect plan.picks.size == 16
  expect_true_plan(gauge_blocks(), needs, plan)
}

test "a ladder of eight resistances takes 22 parts, however generous its limits" {
  max_parts = each(8, most)
  needs = List.filled_by(8, at => ohms(F64(1234 << at), 100.0, max_parts))
  plan = spareparts.plan(all_resistors(10), needs)
  expect plan.recipes.sum(recipe => recipe.part_count) == 22
  expect plan.recipes.map(recipe => recipe.distance) == [0.0, 0.0, 0.0, 0.0, 2.0, 0.0, 3.0, 21.0]
}

test "equal needs aren't tried in every order" {
  plan = spareparts.plan(all_resistors(10), List.filled(30, ohms(1000.0, 0.0, most)))
  expect plan.recipes.sum(recipe => recipe.part_count) == 50
}

// Without the 7, the search for an odd length would never end.
test "a need isn't searched at length while another could give way" {
  kit = kit_of([(7, 1), (10, most), (8, 1), (2, most)], [plus()])
  (odd, either) = (need_of(17, 0, most), need_of(7, 1, most))
  expect written(spareparts.plan(kit, [odd, either])) == ["7 + 10", "8"]
  expect written(spareparts.plan(kit, [either, odd])) == ["8", "7 + 10"]
}

test "a shortage is found without searching a generous need at length" {
  kit = kit_of([(7, 1), (10, most), (2, most)], [plus()])
  (seven, even) = (need_of(7, 0, 1), need_of(22, 0, most))
  expect spareparts.plan(kit, [even, seven, even, seven, even]) fails :runs_short(3)
}

// The last need is short of both the 7 and the 1000, and only the 1000 settles the matter.
test "a shortage is found even if another would send a generous need on a long search" {
  kit = kit_of([(7, 1), (10, most), (2, most), (1000, 1)], [plus()])
  needs = [need_of(17, 0, most), need_of(1000, 0, 1), need_of(1007, 0, 2)]
  expect spareparts.plan(kit, needs) fails :runs_short(2)
}

test "a job ends when nothing new can be made, however much is allowed" {
  kit = kit_of([(7, 1), (1, most)], [times()])
  expect spareparts.plan(kit, [need_of(8, 0, most)]) fails :out_of_reach(0)
  expect spareparts.plan(kit, [need_of(7, 0, most), need_of(7, 0, most)]) fails :runs_short(1)
}

test "a million copies are planned at once" {
  plan =
    spareparts.plan(primes(10_000_000), [copies_of(1_000_000, need_of(12, 0, 2)), need_of(9, 0, 2)])
  expect written(plan) == ["5 + 7", "2 + 7"]
  expect picked(plan) == [(0, 1), (2, 1_000_000), (3, 1_000_001)]
}

test "copies that want the same parts are shared out at once, however many they are" {
  copies = each(10, 1_000_000, most - 10)
  kit = kit_of([(7, copies + 1), (2, most), (5, most)], [plus()])
  needs = [copies, copies + 1].map(count => copies_of(count, need_of(7, 0, most)))
  expect written(spareparts.plan(kit, needs)) == ["2 + 5", "7"]
}

test "copies can give up some of a part, and keep the rest" {
  copies = each(3, 1_000_000)
  kit = kit_of([(5, 2 * copies), (2, copies), (3, copies)], [plus()])
  needs = [copies_of(copies, need_of(5, 0, 1)), copies_of(copies, need_of(10, 0, 3))]
  expect spareparts.plan(kit, needs).recipes.map(recipe => recipe.part_count) == [1, 3]
}

// The many could have 33 + 38 in place of a 70, but the one has to be exact.
test "one copy takes a long recipe, to save a part on each of many" {
  kit = kit_of([(70, 1_000_000), (7, most), (33, most), (38, most)], [plus()])
  (one, many) = (need_of(70, 0, most), copies_of(1_000_000, need_of(70, 1, most)))
  expect spareparts.plan(kit, [one, many]).recipes.map(recipe => recipe.part_count) == [10, 1]
}

test "a job can take more parts in all than an Int can count" {
  kit = kit_of(List.filled_by(200, at => (at, most)), [plus()])
  plan = spareparts.plan(kit, List.filled_by(200, at => copies_of(most, need_of(at, 0, most))))
  expect picked(plan) == List.filled_by(200, at => (at, most))
  expect spareparts.plan(primes(20), [copies_of(most, need_of(7, 0, most))]) fails :out_of_reach(0)
}

// A job that made its tables afresh for each length would run out of steps.
test "a job's only need can be one long stack" {
  (quantity, max_parts, target, part_count) = each((50, 100, 21_785, 98), (1000, 300, 88_235, 282))
  kit = kit_of([10, 25, 80, 125, 318].map(value => (value, quantity)), [plus()])
  plan = spareparts.plan(kit, [need_of(target, 0, max_parts)])
  expect plan.recipes.map(recipe => (recipe.value, recipe.part_count)) == [(target, part_count)]
}

test "a need that loses its one part can take a long stack instead" {
  kit = kit_of([(21_785, 1)][..] + [10, 25, 80, 125, 318].map(value => (value, 50)), [plus()])
  plan = spareparts.plan(kit, [need_of(21_785, 0, 100), need_of(21_785, 0, 1)])
  expect plan.recipes.map(recipe => recipe.part_count) == [98, 1]
}

// Trying every way to share the parts among the needs that compete would run out of steps.
test "a job runs short once it takes more parts than there are, counting every need's" {
  values = [19, 26, 25, 34, 17, 12, 29, 7, 3, 30, 20, 5, 22, 15, 32]
  quantities = [1, 3, 1, 2, 3, 1, 2, 2, 2, 1, 1, 1, 1, 1, 3]
  kit = kit_of(List.filled_by(15, at => (values[at], quantities[at])), [plus()])
  wanted = [(97, 1), (97, 1), (3, 3), (6, 0), (111, 1), (139, 0), (49, 1), (44, 1), (3, 0), (44, 1)]
  var needs = wanted.map(((target, tolerance)) => need_of(target, tolerance, 5))
  for edit need in needs { need.goal.is_monotonic = false }
  expect spareparts.plan(kit, needs) fails :runs_short(7)
}
