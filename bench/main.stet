// Times the search on stocks of a real size. Give it a word to run only the cases that contain it.

import spareparts { Goal, Kit, Need, Operation, Part }

const e24 = [
  10, 11, 12, 13, 15, 16, 18, 20, 22, 24, 27, 30, 33, 36, 39, 43, 47, 51, 56, 62, 68, 75, 82, 91,
]

fn add(a: F64, b: F64) -> F64? { a + b }
fn subtract(a: F64, b: F64) -> F64? { a - b }
fn multiply(a: F64, b: F64) -> F64? { a * b }

fn divide(a: F64, b: F64) -> F64? {
  if b > 0.0 { a / b } else { none }
}

fn parallel(a: F64, b: F64) -> F64? { 1.0 / (1.0 / a + 1.0 / b) }
fn gap(value: F64, target: F64) -> F64 { (value - target).abs() }

fn operation(take symbol: Text, take apply: fn(F64, F64) -> F64?) -> Operation<F64> {
  is_commutative = symbol != "-" and symbol != "/"
  Operation { symbol, apply, is_commutative, is_monotonic: true }
}

fn kit_of(values: [Int], quantity: Size, operations: [Operation<F64>]) -> Kit<F64> {
  Kit { stock: values.map(value => Part { value: F64(value), quantity }), operations }
}

fn time(name: Str, kit: Kit<F64>, target: F64, max_parts: Size, is_monotonic: Bool = true) {
  title = "{name}, {max_parts} parts"
  if not Env.args().all(word => title.contains("{word}")) { return }

  start = Clock.monotonic()
  recipes = spareparts.closest(kit, Goal { target, distance: gap, is_monotonic }, max_parts)
  best = recipes.last() else panic("the stock isn't empty")
  elapsed = (Clock.monotonic() - start).ms()
  Console.print("{title}: {elapsed} ms, {best.value} = {kit.format(best.expression)}")
}

fn error_ppm(value: F64, target: F64) -> F64 { ((value / target - 1.0).abs() * 1e6).round() }

fn needs_for(
  targets: [Int],
  take distance: fn(F64, F64) -> F64,
  tolerance: F64,
  max_parts: Size,
  copies: Size = 1,
) -> List<Need<F64, F64>> {
  targets.map(target => Need<F64, F64> {
    goal: Goal { target: F64(target), distance, is_monotonic: true },
    max_parts,
    tolerance,
    copies,
  })
}

fn time_job(name: Str, kit: Kit<F64>, needs: [Need<F64, F64>]) {
  title = "job: {name}, {needs.size} needs of {needs[0].max_parts} parts"
  if not Env.args().all(word => title.contains("{word}")) { return }

  start = Clock.monotonic()
  outcome = {
    "{spareparts.plan(kit, needs).recipes.sum(recipe => recipe.part_count)} parts"
  } catch reason {
    "{reason}"
  }

  Console.print("{title}: {(Clock.monotonic() - start).ms()} ms, {outcome}")
}

// None of the targets for `closest` can be hit exactly, so none of its searches ends early.
fn main() {
  ohms = [1, 10, 100, 1000, 10_000, 100_000].flat_map(decade => e24.map(value => value * decade))
  wiring = [operation("+", add), operation("||", parallel)]
  time("144 resistors x 10, no promises", kit_of(ohms, 10, wiring), 3141.59265358979, 4, false)
  for max_parts in 4..=5 {
    time("144 resistors x 10", kit_of(ohms, 10, wiring), 3141.59265358979, max_parts)
  }

  time("72 resistors x 10", kit_of(ohms[24..96], 10, wiring), 3141.59265358979, 6)
  time("10 resistors x 1", kit_of(ohms[40..50], 1, wiring), 314.159265358979, 8)

  // A metric set of gauge blocks, in microns.
  blocks = List.filled_by(9, i => 1001 + i)
    + List.filled_by(49, i => 1010 + 10 * i)
    + List.filled_by(19, i => 500 + 500 * i)
    + List.filled_by(10, i => 10_000 + 10_000 * i)

  // Sums of whole numbers aren't rounded, so these are associative.
  stacking = [Operation { ..operation("+", add), is_associative: true }]
  time("87 gauge blocks x 1", kit_of(blocks, 1, stacking), 238_763.4, 6)
  time("16 shims x 1", kit_of(List.filled_by(16, i => i + 1), 1, stacking), 110.4, 10)
  time("32 shims x 1", kit_of(List.filled_by(32, i => i + 1), 1, stacking), 500.4, 32)
  time("8 spacers x 3", kit_of([10, 15, 25, 40, 80, 125, 200, 318], 3, stacking), 2001.4, 12)
  time("5 spacers x 20", kit_of([10, 25, 80, 125, 318], 20, stacking), 9001.4, 60)
  time("5 spacers x 100", kit_of([10, 25, 80, 125, 318], 100, stacking), 30_001.4, 100)

  arithmetic = [
    operation("+", add),
    operation("-", subtract),
    operation("*", multiply),
    operation("/", divide),
  ]
  time("6 tiles x 1", kit_of([25, 50, 75, 100, 3, 6], 1, arithmetic), 314.159265358979, 6)

  ladder = List.filled_by(8, i => 1234 << i)
  for max_parts in [8, 1000] {
    time_job(
      "144 resistors x 10",
      kit_of(ohms, 10, wiring),
      needs_for(ladder, error_ppm, 100.0, max_parts),
    )
  }

  spread = List.filled_by(100, i => 100 + 137 * i)
  time_job("144 resistors x 10", kit_of(ohms, 10, wiring), needs_for(spread, error_ppm, 1000.0, 8))
  channel = [180, 240, 330, 430, 560, 750, 1000, 1300, 1800, 2400, 3300, 4300]
  stereo = needs_for(channel[..] + channel, error_ppm, 10_000.0, 3)
  time_job("144 resistors x 1, two channels", kit_of(ohms, 1, wiring), stereo)
  for count in [8, 10] {
    equal = needs_for(List.filled(count, 1234), error_ppm, 1000.0, 8)
    time_job("144 resistors x 1, equal needs", kit_of(ohms, 1, wiring), equal)
  }

  million = 1_000_000
  boards = needs_for(List.filled(8, 1234), error_ppm, 1000.0, 8, copies: million)
  time_job("144 resistors x 1,000,000, a million copies", kit_of(ohms, million, wiring), boards)

  spacers = kit_of([10, 25, 80, 125, 318], 50, stacking)
  time_job("5 spacers x 50", spacers, needs_for([21_785], gap, 0.0, 100))

  // The one copy can't do without a 7, which is known once its stacks are all too tall.
  var odd_one_out = kit_of([7, 4, 10], 10 * million, stacking)
  odd_one_out.stock[0].quantity = million
  for max_parts in [100, 1000] {
    needs = needs_for([17], gap, 0.0, max_parts) + needs_for([7], gap, 1.0, 2, copies: million)
    time_job("3 spacers, one copy against a million", odd_one_out, needs)
  }

  time_job(
    "87 gauge blocks x 1, too thin",
    kit_of(blocks, 1, stacking),
    needs_for([700], gap, 0.0, 87),
  )
  for (count, max_parts) in [(3, 6), (3, 87), (4, 6), (4, 7)] {
    lengths = needs_for(List.filled_by(count, i => 68_315 + 10 * i), gap, 0.0, max_parts)
    time_job("87 gauge blocks x 1", kit_of(blocks, 1, stacking), lengths)
  }
}
