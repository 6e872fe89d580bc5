// Makes 1,234 ohms from the resistors in a drawer.

import spareparts { Goal, Kit, Operation, Part }

fn series(a: F64, b: F64) -> F64? { a + b }

// Unlike a * b / (a + b), this form stays monotonic when it's rounded.
fn parallel(a: F64, b: F64) -> F64? { 1.0 / (1.0 / a + 1.0 / b) }

// It's rounded so that a float's last digit doesn't count as coming closer.
fn error_ppm(ohms: F64, target: F64) -> F64 { ((ohms / target - 1.0).abs() * 1e6).round() }

fn main() {
  kit = Kit<F64> {
    stock: [
      Part { value: 100.0, quantity: 2 },
      Part { value: 470.0, quantity: 3 },
      Part { value: 1000.0, quantity: 1 },
      Part { value: 2200.0, quantity: 2 },
    ],
    operations: [
      Operation { symbol: "+", apply: series, is_commutative: true, is_monotonic: true },
      Operation { symbol: "||", apply: parallel, is_commutative: true, is_monotonic: true },
    ],
  }

  goal = Goal<F64, F64> { target: 1234.0, distance: error_ppm, is_monotonic: true }
  for recipe in spareparts.closest(kit, goal, max_parts: 6) {
    Console.print("{recipe.value.to_fixed(2)} = {kit.format(recipe.expression)}")
  }
}
