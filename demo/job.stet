// Plans two resistances from one drawer.

import spareparts { Goal, Kit, Need, Operation, Part }

fn series(a: F64, b: F64) -> F64? { a + b }
fn parallel(a: F64, b: F64) -> F64? { 1.0 / (1.0 / a + 1.0 / b) }
fn error_ppm(ohms: F64, target: F64) -> F64 { ((ohms / target - 1.0).abs() * 1e6).round() }

fn ohms(target: F64) -> Goal<F64, F64> { Goal { target, distance: error_ppm, is_monotonic: true } }

fn main() {
  kit = Kit<F64> {
    stock: [
      Part { value: 100.0, quantity: 2 },
      Part { value: 470.0, quantity: 3 },
      Part { value: 1000.0, quantity: 1 },
      Part { value: 2200.0, quantity: 2 },
    ],
    operations: [
      Operation { symbol: "+", apply: series, is_commutative: true, is_monotonic: true },
      Operation { symbol: "||", apply: parallel, is_commutative: true, is_monotonic: true },
    ],
  }

  plan = spareparts.plan(kit, [
    Need { goal: ohms(1234.0), max_parts: 4, tolerance: 10_000.0 },
    Need { goal: ohms(1100.0), max_parts: 4, tolerance: 0.0 },
  ])

  for recipe in plan.recipes {
    Console.print("{recipe.value.to_fixed(2)} = {kit.format(recipe.expression)}")
  }

  for pick in plan.picks {
    Console.print("take {pick.quantity} of {kit.stock[pick.position].value}")
  }

  Console.print("left: {plan.left.stock.map(part => part.quantity)}")
}
