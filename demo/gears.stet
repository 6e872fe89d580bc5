// Picks a lathe's change gears to cut a metric thread, without the usual 127-tooth gear. It shows
// values of your own type, operations that refuse some pairs, and your own names for parts.

import spareparts { Goal, Kit, Operation, Part }

// A loose gear, whose ratio is its number of teeth, or a train of meshed pairs.
data Gearing { is_train: Bool, ratio: F64 }
Gearing is Ordered

fn mesh(driver: Gearing, driven: Gearing) -> Gearing? {
  if driver.is_train or driven.is_train { return none }
  Gearing { is_train: true, ratio: driver.ratio / driven.ratio }
}

fn compound(first: Gearing, second: Gearing) -> Gearing? {
  if not (first.is_train and second.is_train) { return none }
  Gearing { is_train: true, ratio: first.ratio * second.ratio }
}

fn error_ppm(gearing: Gearing, target: Gearing) -> F64 {
  if not gearing.is_train { return F64.infinity() }
  ((gearing.ratio / target.ratio - 1.0).abs() * 1e6).round()
}

const teeth = [20, 24, 28, 30, 35, 37, 40, 44, 47, 50, 55, 57, 60, 65, 80]

fn main() {
  kit = Kit<Gearing> {
    stock: teeth.map(count => Part {
      value: Gearing { is_train: false, ratio: F64(count) },
      quantity: 1,
    }),
    operations: [
      Operation { symbol: ":", apply: mesh, is_monotonic: true },
      Operation { symbol: "x", apply: compound, is_commutative: true, is_monotonic: true },
    ],
  }

  target = Gearing { is_train: true, ratio: 50.0 / 127.0 }
  goal = Goal<Gearing, F64> { target, distance: error_ppm, is_monotonic: true }
  for recipe in spareparts.closest(kit, goal, max_parts: 6) {
    if not recipe.value.is_train { continue }

    train = kit.format_with(recipe.expression, position => "{teeth[position]}T")
    Console.print("{recipe.part_count} gears, {recipe.distance} ppm off: {train}")
  }
}
