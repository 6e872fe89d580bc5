// Limits that are far beyond the point where every stack is too tall. A search that went on to the
// limit would run out of steps here.

import spareparts
import /src/samples { copies_of, near, need_of }
import ./jobs { gauge_blocks }

test "a stack that's too thin to build is out of reach" {
  expect spareparts.plan(gauge_blocks(), [need_of(700, 0, each(20, 87))]) fails :out_of_reach(0)
}

test "the closest to a stack that's too thin is one block" {
  recipes = spareparts.closest(gauge_blocks(), near(700), each(20, 87))
  expect recipes.map(recipe => recipe.value) == [500]
}

test "a need that can't do without a thin block gets it, though many copies want it" {
  needs = [need_of(1005, 0, 87), copies_of(24, need_of(11_005, 0, 87))]
  plan = spareparts.plan(gauge_blocks(24), needs)
  expect plan.recipes.map(recipe => (recipe.value, recipe.part_count)) == [(1005, 1), (11_005, 3)]
  expect plan.picks.sum(pick => Int(pick.quantity)) == 73
}
