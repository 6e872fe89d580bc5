// Limits that are well above the length of an exact hit. A search whose tables were made for its
// limit would run out of steps here.

import spareparts { Goal, Kit, Operation }
import /src/samples { kit_of }

fn add(a: F64, b: F64) -> F64? { a + b }
fn gap(value: F64, target: F64) -> F64 { (value - target).abs() }

test "the closest to 240 from forty shims ends at seven parts, whatever the limit" {
  adding = Operation<F64> { symbol: "+", apply: add, is_commutative: true, is_monotonic: true }
  kit = kit_of(List.filled_by(40, at => (F64(at + 1), 1)), [adding])
  goal = Goal<F64, F64> { target: 240.0, distance: gap, is_monotonic: true }
  expect spareparts.closest(kit, goal, each(7, 9, 12, 40)).map(recipe => recipe.value)
    == [40.0, 79.0, 117.0, 154.0, 190.0, 225.0, 240.0]
}
