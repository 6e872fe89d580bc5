// The check that stands between the search and the caller. The search only proposes expressions,
// and all that's reported about one is worked out afresh here.

import ./expression { Expression }
import ./goal { Goal, NotANumber }
import ./kit { Kit }

pub data Recipe<T: Owned, D: Owned> {
  expression: Expression,
  part_count: Int,
  value: T,
  distance: D,
}

// It uses only parts that are in the stock, and no more of each than its quantity.
pub spec fn is_in_stock<T: Owned>(kit: Kit<T>, expression: Expression) -> Bool {
  every position in expression.leaves() {
    0 <= position < kit.stock.size
      and expression.leaves().count(leaf => leaf == position) <= kit.stock[position].quantity
  }
}

// It's in stock, and all that it reports is true of its expression.
pub spec fn is_sound<T: Owned + Copy + Equal, D: Owned>(
  kit: Kit<T>,
  goal: Goal<T, D>,
  recipe: Recipe<T, D>,
) -> Bool {
  is_in_stock(kit, recipe.expression)
    and recipe.part_count == recipe.expression.leaves().size
    and identical(kit.value_of(recipe.expression), some(recipe.value))
    and identical(recipe.distance, goal.distance(recipe.value, goal.target))
}

// Something that can be built from at most `max_parts` parts is at a distance that's NaN.
pub spec fn can_meet_nan<T: Owned + Copy + Equal, D: Owned + Equal>(
  kit: Kit<T>,
  goal: Goal<T, D>,
  max_parts: Int,
) -> Bool {
  any expression: Expression {
    is_in_stock(kit, expression)
      and expression.leaves().size <= max_parts
      and kit.value_of(expression) is some(value)
      and goal.distance(value, goal.target) != goal.distance(value, goal.target)
  }
}

pub fn has_stock_for<T: Owned>(kit: Kit<T>, expression: Expression) -> Bool {
  claim result == is_in_stock(kit, expression)

  pieces = expression.pieces()
  pieces.all(position => {
    part = kit.stock.get(position) else return false
    pieces.count(piece => piece == position) <= part.quantity
  })
}

// Returns none if one of the expression's joins has no result.
pub fn recipe_for<T: Owned + Copy + Equal, D: Owned + Equal>(
  kit: Kit<T>,
  goal: Goal<T, D>,
  expression: Expression,
) -> Recipe<T, D>? fails NotANumber {
  require has_stock_for(kit, expression)

  claim if succeeds and result is some(recipe) {
    is_sound(kit, goal, recipe) and identical(recipe.expression, expression)
  }

  claim if succeeds { (result is none) == (kit.value_of(expression) is none) }
  claim if fails {
    fails :distance and can_meet_nan(kit, goal, expression.leaves().size)
  }

  value = try kit.evaluate(expression)
  Recipe { expression, part_count: expression.pieces().size, value, distance: goal.measure(value) }
}
