// Long lists of needs that hardly compete for parts. A planner whose work doubled with each pair
// that's listed apart would run out of time here.

import random
import spareparts { Kit, Need, NoPlan }
import /src/samples { copies_of, kit_of, need_of, plus }
import ./model { random_stock }
import ./plans { expect_true_plan, model_plan }
import ./stocks { all_resistors, ohms }

fn two_channels(targets: [Int], tolerance: F64, max_parts: Size) -> List<Need<F64, F64>> {
  (targets + targets).map(target => ohms(F64(target), tolerance, max_parts))
}

const filters = [180, 240, 330, 430, 560, 750, 1000, 1300, 1800, 2400, 3300, 4300]

test "twelve values are planned for one channel, and then for the other" {
  plan = spareparts.plan(all_resistors(1), two_channels(filters, 10_000.0, 3))
  expect plan.picks.size == 36
  expect plan.recipes.map(recipe => recipe.distance)
    == List.filled_by(24, at => if at == 22 { 1280.0 } else { 0.0 })
}

test "the first channel gets its own values, and the second their nearest neighbors" {
  targets = [10, 13, 18, 24, 33, 43, 56, 75, 100, 130] + filters[..10]
  plan = spareparts.plan(all_resistors(1), two_channels(targets, 120_000.0, 1))
  expect plan.picks.size == 40
  expect plan.recipes[..20].map(recipe => recipe.value) == targets.map(value => F64(value))
  expect plan.recipes[20..22].map(recipe => recipe.value) == [11.0, 12.0]
  for at, target in targets {
    goal = ohms(F64(target), 0.0, 1).goal
    distances = all_resistors(1).stock.map(part => goal.distance(part.value, goal.target))
    expect plan.recipes[20 + at].distance == distances.sorted()[1]
  }
}

test "two channels take as few parts in any order" (seed: u64) {
  var rng = random.new(seed), needs = two_channels(filters, 10_000.0, 3)
  rng.shuffle(edit needs)
  expect spareparts.plan(all_resistors(1), needs).picks.size == 36
}

// Its parts are all near `base`, and its needs take one or two of them.
fn small_job(edit rng: random.Rng, base: Int) -> (Kit<Int>, List<Need<Int, Int>>) {
  stock = random_stock(edit rng, List.filled_by(5, at => base + at), kinds: 5, max_quantity: 2)
  needs = List.filled_by(2 + rng.below(2), _ => {
    need = need_of((1 + rng.below(2)) * (base + rng.below(5)), rng.below(8), 2)
    copies_of(if rng.below(8) == 0 { 2 } else { 1 }, need)
  })

  (Kit { stock, operations: [plus()] }, needs)
}

test "thirty jobs that are shuffled into one list each get their own best plan" (seed: u64) {
  var rng = random.new(seed), kit = kit_of<Int>([], [plus()])
  var jobs = List<(Kit<Int>, List<Need<Int, Int>>)>(), turns = List<Int>()
  may_run_short = rng.below(3) == 0
  while jobs.size < 30 {
    // The bases are so far apart that no job has a use for another's parts.
    (own_kit, own_needs) = small_job(edit rng, base: 100 * 3.pow(jobs.size))
    _ = model_plan(own_kit, own_needs) catch reason {
      if not (may_run_short and reason is :runs_short(_)) { continue }
    }

    kit.stock += own_kit.stock
    turns.grow_by(own_needs.size, jobs.size)
    jobs.push((own_kit, own_needs))
  }

  rng.shuffle(edit turns)
  var needs = List<Need<Int, Int>>(), positions = List.filled(jobs.size, List<Int>())
  for at, job in turns {
    needs.push(jobs[job].1[positions[job].size])
    positions[job].push(at)
  }

  var total = 0, distances = List.filled(needs.size, 0), shortages = List<Int>()
  for job, (own_kit, own_needs) in jobs {
    (part_count, own_distances) = model_plan(own_kit, own_needs) catch reason {
      if reason is :runs_short(at) { shortages.push(positions[job][at]) }
      continue
    }

    total += part_count
    for at, distance in own_distances { distances[positions[job][at]] = distance }
  }

  if shortages.min() is some(first) {
    expect spareparts.plan(kit, needs) fails found and found == NoPlan.runs_short(first)
    return
  }

  plan = spareparts.plan(kit, needs)
  expect plan.picks.sum(pick => Int(pick.quantity)) == total
  expect plan.recipes.map(recipe => recipe.distance) == distances
  expect_true_plan(kit, needs, plan)
}

// The parts are 10 apart, and between each two is a need that could take either. So one part is
// left over, and each need takes the neighbor that's away from it.
test "needs that are linked in one long chain are planned in any order" (seed: u64) {
  var rng = random.new(seed), targets = List.filled_by(60, at => 10 * at + 3 + rng.below(5))
  rng.shuffle(edit targets)
  kit = kit_of(List.filled_by(61, at => (10 * at, 1)), [plus()])
  plans = kit.stock.map(spare => {
    targets.map(target => if target < spare.value { target % 10 } else { 10 - target % 10 })
  })

  plan = spareparts.plan(kit, targets.map(target => need_of(target, 7, 1)))
  expect plan.recipes.map(recipe => recipe.distance) == plans.min()
}

// Each need is a washer and a spacer. Two needs suit each two spacers, and the closer washer is
// the scarce one.
test "a part that every need wants doesn't hide which of them are rivals" (seed: u64) {
  var rng = random.new(seed), bases = List.filled_by(60, at => 1_000_000 + 1000 * (at / 2))
  washers = 1 + rng.below(59)
  spacers = List.filled_by(60, at => (bases[at] + at % 2, 1))
  rng.shuffle(edit bases)
  kit = kit_of(spacers + [(100, washers), (103, 60)], [plus()])
  plan = spareparts.plan(kit, bases.map(base => need_of(base + 100, 5, 2)))
  expect plan.recipes.map(recipe => recipe.distance)
    == List.filled_by(60, at => Int(bases[..at].has(bases[at])) + 3 * Int(at >= washers))
}
