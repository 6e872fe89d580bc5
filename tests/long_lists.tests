// Long lists of needs that hardly compete for parts. A planner whose work doubled with each pair
// that's listed apart would run out of time here.

import spareparts { Need }
import ./jobs { all_resistors, ohms }

fn two_channels(targets: [Int], tolerance: F64, max_parts: Size) -> List<Need<F64, F64>> {
  (targets + targets).map(target => ohms(F64(target), tolerance, max_parts))
}

const filters = [180, 240, 330, 430, 560, 750, 1000, 1300, 1800, 2400, 3300, 4300]

test "twelve values are planned for one channel, and then for the other" {
  plan = spareparts.plan(all_resistors(1), two_channels(filters, 10_000.0, 3))
  expect plan.picks.size == 36
  expect plan.recipes.map(recipe => recipe.distance)
    == List.filled_by(24, at => if at == 22 { 1280.0 } else { 0.0 })
}

test "the first channel gets its own values, and the second their nearest neighbors" {
  targets = [10, 13, 18, 24, 33, 43, 56, 75, 100, 130] + filters[..10]
  plan = spareparts.plan(all_resistors(1), two_channels(targets, 120_000.0, 1))
  expect plan.picks.size == 40
  expect plan.recipes[..20].map(recipe => recipe.value) == targets.map(value => F64(value))
  expect plan.recipes[20..22].map(recipe => recipe.value) == [11.0, 12.0]
  for at, target in targets {
    goal = ohms(F64(target), 0.0, 1).goal
    distances = all_resistors(1).stock.map(part => goal.distance(part.value, goal.target))
    expect plan.recipes[20 + at].distance == distances.sorted()[1]
  }
}
