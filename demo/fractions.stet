// Stacks spacers whose sizes are exact fractions of an inch.

import spareparts { Goal, Kit, Need, Operation, Part }

// A record compares field by field, so the size has to come first for the promises to be true.
data Fraction { size: F64, top: Int, bottom: Int }
Fraction is Ordered

Fraction is Shown {
  fn text(self) -> Text {
    if @bottom == 1 { "{@top}" } else { "{@top}/{@bottom}" }
  }
}

// It's put in lowest terms, so that equal fractions compare equal.
fn fraction(top: Int, bottom: Int) -> Fraction {
  common = top.gcd(bottom)
  Fraction { size: F64(top) / F64(bottom), top: top / common, bottom: bottom / common }
}

fn add(a: Fraction, b: Fraction) -> Fraction? {
  fraction(a.top * b.bottom + b.top * a.bottom, a.bottom * b.bottom)
}

fn gap(value: Fraction, target: Fraction) -> Fraction {
  top = value.top * target.bottom - target.top * value.bottom
  fraction(top.abs(), value.bottom * target.bottom)
}

fn main() {
  inches = [(1, 16), (1, 8), (3, 16), (1, 4), (3, 8), (1, 2), (3, 4)]
  kit = Kit<Fraction> {
    stock: inches.map(((top, bottom)) => Part { value: fraction(top, bottom), quantity: 1 }),
    operations: [
      Operation {
        symbol: "+",
        apply: add,
        is_commutative: true,
        is_associative: true,
        is_monotonic: true,
      },
    ],
  }

  goal = Goal<Fraction, Fraction> { target: fraction(1, 1), distance: gap, is_monotonic: true }
  for recipe in spareparts.closest(kit, goal, max_parts: 2) {
    Console.print("{recipe.value} = {kit.format(recipe.expression)}")
  }

  plan = spareparts.plan(kit, [Need { goal, max_parts: 2, tolerance: fraction(0, 1) }])
  Console.print("build {kit.format(plan.recipes[0].expression)}")
}
