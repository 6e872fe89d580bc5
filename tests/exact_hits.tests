// Limits that are well above the length of an exact hit. A search whose tables were made for its
// limit would run out of steps here.

import spareparts { Goal }
import /src/float_samples { adding, gap }
import /src/samples { kit_of }

test "the closest to 240 from forty shims ends at seven parts, whatever the limit" {
  kit = kit_of(List.filled_by(40, at => (F64(at + 1), 1)), [adding()])
  goal = Goal<F64, F64> { target: 240.0, distance: gap, is_monotonic: true }
  expect spareparts.closest(kit, goal, each(7, 9, 12, 40)).map(recipe => recipe.value)
    == [40.0, 79.0, 117.0, 154.0, 190.0, 225.0, 240.0]
}
