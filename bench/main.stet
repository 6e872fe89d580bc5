// Times the search on stocks of a real size. Give it words to run only the cases that contain them.

import spareparts { Goal, Kit, Need }
import ./kits { error_ppm, gap, gauge_blocks, kit_of, resistors, shims, spacers, stacking, tiles }

const million = 1_000_000

fn main() {
  time_closest_table()
  time_job_table()
  time_other_cases()
}

// The rows of README.md's table for `closest`, in order. None of the targets can be hit exactly, so
// none of the searches ends early.
fn time_closest_table() {
  ohms = 3141.59265358979
  time("144 resistors, 10 of each, with a goal that isn't monotonic", resistors(10), ohms, 4, false)
  time("144 resistors, 10 of each", resistors(10), ohms, 4)
  time("144 resistors, 10 of each", resistors(10), ohms, 5)
  time("72 resistors, 10 of each", resistors(10, first: 24, count: 72), ohms, 6)
  time("10 resistors, one of each", resistors(1, first: 40, count: 10), 314.159265358979, 8)
  time("87 gauge blocks, one of each", gauge_blocks(), 238_763.4, 6)
  time("32 shims, one of each", shims(32), 500.4, 32)
  time("5 spacers, 20 of each", spacers(20), 9001.4, 60)
  time("5 spacers, 100 of each", spacers(100), 30_001.4, 100)
}

// The rows of README.md's table for `plan`, in order.
fn time_job_table() {
  time_job("144 resistors, 10 of each: doubling", resistors(10), doubling(limit: 8))
  time_job("144 resistors, 10 of each: doubling", resistors(10), doubling(limit: 1000))
  time_job("144 resistors, 10 of each: all different", resistors(10), all_different())
  time_job("144 resistors, one of each: the same 12", resistors(1), two_channels())
  time_job("144 resistors, one of each: 8 of 1,234", resistors(1), all_alike(8))
  time_job("144 resistors, one of each: 10 of 1,234", resistors(1), all_alike(10))
  time_job("144 resistors, a million of each", resistors(million), all_alike(8, copies: million))
  time_job("5 spacers, 50 of each: 21,785", spacers(50), exactly([21_785], limit: 100))
  time_job("87 gauge blocks, one of each: 700", gauge_blocks(), exactly([700], limit: 87))

  three: List<Int> = [68_315, 68_325, 68_335]
  four = three + [68_345]
  time_job("87 gauge blocks, one of each: to 68,335", gauge_blocks(), exactly(three, limit: 6))
  time_job("87 gauge blocks, one of each: to 68,335", gauge_blocks(), exactly(three, limit: 87))
  time_job("87 gauge blocks, one of each: to 68,345", gauge_blocks(), exactly(four, limit: 6))
  time_job("87 gauge blocks, one of each: to 68,345", gauge_blocks(), exactly(four, limit: 7))
}

// README.md has no row for these.
fn time_other_cases() {
  time("16 shims, one of each", shims(16), 110.4, 10)
  eight_spacers = kit_of([10, 15, 25, 40, 80, 125, 200, 318], 3, [stacking()])
  time("8 spacers, 3 of each", eight_spacers, 2001.4, 12)
  time("6 tiles, one of each", tiles(), 314.159265358979, 6)

  // The one copy can't do without a 7, which is known once its stacks are all too tall.
  var odd_one_out = kit_of([7, 4, 10], 10 * million, [stacking()])
  odd_one_out.stock[0].quantity = million
  for limit in [100, 1000] {
    needs = exactly([17], limit) + needs_for([7], gap, 1.0, 2, copies: million)
    time_job("3 spacers: one copy against a million", odd_one_out, needs)
  }
}

type Job = List<Need<F64, F64>>

fn doubling(limit: Size) -> Job {
  needs_for(List.filled_by(8, i => 1234 << i), error_ppm, 100.0, limit)
}

fn all_different() -> Job {
  needs_for(List.filled_by(100, i => 100 + 137 * i), error_ppm, 1000.0, 8)
}

fn two_channels() -> Job {
  channel = [180, 240, 330, 430, 560, 750, 1000, 1300, 1800, 2400, 3300, 4300]
  needs_for(channel[..] + channel, error_ppm, 10_000.0, 3)
}

fn all_alike(count: Size, copies: Size = 1) -> Job {
  needs_for(List.filled(count, 1234), error_ppm, 1000.0, 8, copies)
}

fn exactly(targets: [Int], limit: Size) -> Job { needs_for(targets, gap, 0.0, limit) }

fn needs_for(
  targets: [Int],
  take distance: fn(F64, F64) -> F64,
  tolerance: F64,
  max_parts: Size,
  copies: Size = 1,
) -> Job {
  targets.map(target => Need<F64, F64> {
    goal: Goal { target: F64(target), distance, is_monotonic: true },
    max_parts,
    tolerance,
    copies,
  })
}

fn is_asked_for(title: Str) -> Bool { Env.args().all(word => title.contains("{word}")) }

fn time(name: Str, kit: Kit<F64>, target: F64, max_parts: Size, is_monotonic: Bool = true) {
  title = "closest: {name}, limit {max_parts}"
  if not is_asked_for(title) { return }

  start = Clock.monotonic()
  recipes = spareparts.closest(kit, Goal { target, distance: gap, is_monotonic }, max_parts)
  best = recipes.last() else panic("the stock isn't empty")
  elapsed = (Clock.monotonic() - start).ms()
  Console.print("{title}: {elapsed} ms, {best.value} = {kit.format(best.expression)}")
}

fn time_job(name: Str, kit: Kit<F64>, needs: [Need<F64, F64>]) {
  title = "job: {name}, limit {needs[0].max_parts}"
  if not is_asked_for(title) { return }

  start = Clock.monotonic()
  outcome = {
    "{spareparts.plan(kit, needs).recipes.sum(recipe => recipe.part_count)} parts"
  } catch reason {
    "{reason}"
  }

  Console.print("{title}: {(Clock.monotonic() - start).ms()} ms, {outcome}")
}
