// Plans a run of eight boards, which all get the same recipe.

import spareparts { Goal, Kit, Need, Operation, Part }

fn series(a: F64, b: F64) -> F64? { a + b }
fn parallel(a: F64, b: F64) -> F64? { 1.0 / (1.0 / a + 1.0 / b) }
fn error_ppm(ohms: F64, target: F64) -> F64 { ((ohms / target - 1.0).abs() * 1e6).round() }

fn ohms(target: F64) -> Goal<F64, F64> { Goal { target, distance: error_ppm, is_monotonic: true } }

fn main() {
  kit = Kit<F64> {
    stock: [100.0, 470.0, 1000.0, 2200.0].map(value => Part { value, quantity: 100 }),
    operations: [
      Operation { symbol: "+", apply: series, is_commutative: true, is_monotonic: true },
      Operation { symbol: "||", apply: parallel, is_commutative: true, is_monotonic: true },
    ],
  }

  plan =
    spareparts.plan(kit, [Need { goal: ohms(1234.0), max_parts: 3, tolerance: 810.0, copies: 8 }])

  for recipe in plan.recipes {
    Console.print("{recipe.value.to_fixed(2)} = {kit.format(recipe.expression)}")
  }

  for pick in plan.picks {
    Console.print("take {pick.quantity} of {kit.stock[pick.position].value}")
  }

  Console.print("left: {plan.left.stock.map(part => part.quantity)}")
}
