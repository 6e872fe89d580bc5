// Finds the closest expression with a given number of parts.

import ./expression { Expression }
import ./goal { Goal, NotANumber }
import ./tables { Tables }

// Returns none if nothing of this size is strictly closer than `to_beat`.
pub fn best_of_size<T: Owned + Copy + Ordered, D: Owned + Copy + Ordered>(
  goal: Goal<T, D>,
  tables: Tables<T>,
  size: Int,
  to_beat: D?,
) -> Expression? fails NotANumber {
  best = try tables.rows(size).min_by(row => goal.measure(row.value))
  if to_beat is some(bar) and goal.measure(best.value) >= bar { return none }
  tables.groups.expression(best.ways[0])
}
