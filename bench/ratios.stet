// Compares the times of searches that should cost about the same, and exits with 1 if they don't.
// test/ratios.sh runs it. Only ratios are checked, so it doesn't matter how fast the machine is.

import random
import spareparts { Goal, Kit, Need, Operation }
import ./kits { adding, gap, kit_of, stacking, subtracting }

// Stacking is adding that's promised to be associative.
type Joins = stacking | adding | stacking_or_subtracting

// The target can be hit exactly, and that takes `part_count` parts.
type Case { joins: Joins, values: List<Int>, quantity: Size, target: Int, part_count: Size }

fn Case.kit(self) -> Kit<F64> {
  operations: List<Operation<F64>> = match @joins {
    :stacking => [stacking()]
    :adding => [adding()]
    :stacking_or_subtracting => [stacking(), subtracting()]
  }

  kit_of(@values, @quantity, operations)
}

fn Case.goal(self) -> Goal<F64, F64> {
  Goal { target: F64(@target), distance: gap, is_monotonic: true }
}

fn Case.title(self) -> Text {
  "{@target} by {@joins} from {@values.size} sizes x {@quantity}, in {@part_count} parts"
}

fn Case.time_closest(self, max_parts: Size) -> Duration {
  start = Clock.monotonic()
  recipes = spareparts.closest(@kit(), @goal(), max_parts) catch _ { panic("there's no NaN") }
  if not (recipes.last() is some(hit) and hit.distance == 0.0 and hit.part_count == @part_count) {
    panic("the closest recipes end with the hit")
  }

  Clock.monotonic() - start
}

fn Case.time_job(self, max_parts: Size) -> Duration {
  start = Clock.monotonic()
  need = Need { goal: @goal(), max_parts, tolerance: 0.0 }
  plan = spareparts.plan(@kit(), [need]) catch _ { panic("the target can be hit") }
  if plan.recipes[0].part_count != @part_count { panic("the plan has the fewest parts") }
  Clock.monotonic() - start
}

// The target is the tallest that so many parts can make, so no fewer will do.
fn random_case(edit rng: random.Rng, joins: Joins) -> Case {
  (kinds, quantity, part_count) = match joins {
    :stacking => (5, 10 + rng.below(30), 40 + rng.below(10))
    :adding => (20 + rng.below(10), 1 + rng.below(2), 6 + rng.below(3))
    :stacking_or_subtracting => (15 + rng.below(10), 1 + rng.below(2), 6 + rng.below(2))
  }

  step = if joins is :stacking { 60 } else { 2 }
  values = List.filled_by(kinds, at => step * at + 1 + rng.below(step))
  pieces = values.flat_map(value => List.filled(quantity, value))
  Case { joins, values, quantity, target: pieces.last_items(part_count).sum(), part_count }
}

// Another program can hold up any one run, so a ratio has three tries.
fn is_within(
  factor: Int,
  title: Str,
  time_usual: fn() -> Duration,
  time_other: fn() -> Duration,
) -> Bool {
  for _ in 0..3 {
    (usual, other) = (time_usual(), time_other())
    Console.print("{title}: {other.ms()} ms against {usual.ms()} ms")
    if other <= usual * factor + 50ms { return true }
  }

  Console.print("FAILED: that's over {factor} times as long")
  false
}

fn Case.ignores_limit(self, max_parts: Size) -> Bool {
  is_within(
    3,
    "{@title()}, with limit {max_parts}",
    () => @time_closest(@part_count),
    () => @time_closest(max_parts),
  )
}

fn Case.is_as_quick_in_a_job(self, max_parts: Size) -> Bool {
  is_within(
    2,
    "{@title()}, as a job with limit {max_parts}",
    () => @time_closest(max_parts),
    () => @time_job(max_parts),
  )
}

fn main() -> u8 {
  var rng = random.new(1)
  for joins in Joins.all {
    for _ in 0..4 {
      drawn = random_case(edit rng, joins)
      if not drawn.ignores_limit(1000) { return 1 }
      if not drawn.is_as_quick_in_a_job(drawn.part_count) { return 1 }
      if not drawn.is_as_quick_in_a_job(1000) { return 1 }
    }
  }

  shims = List.filled_by(40, at => at + 1)
  for joins in [Joins.adding, :stacking_or_subtracting] {
    seven = Case { joins, values: copy shims, quantity: 1, target: 240, part_count: 7 }
    if not [9, 12, 40].all(max_parts => seven.ignores_limit(max_parts)) { return 1 }
  }

  runs = [(50, 100, 21_785, 98), (100, 200, 43_935, 198), (1000, 300, 88_235, 282)]
  for (quantity, max_parts, target, part_count) in runs {
    long = Case { joins: :stacking, values: [10, 25, 80, 125, 318], quantity, target, part_count }
    if not long.is_as_quick_in_a_job(max_parts) { return 1 }
  }

  0
}
