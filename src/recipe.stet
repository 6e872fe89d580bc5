// The check that stands between the search and the caller. The search only proposes expressions,
// and all that's reported about one is worked out afresh here.

import ./expression { Expression }
import ./goal { Goal, NotANumber }
import ./kit { Kit }

pub data Recipe<T: Owned, D: Owned> {
  expression: Expression,
  part_count: Int,
  value: T,
  distance: D,
}

// It uses only parts that are in the stock, and no more of each than its quantity.
pub spec fn is_in_stock<T: Owned>(kit: Kit<T>, expression: Expression) -> Bool {
  every position in expression.leaves() {
    0 <= position < kit.stock.size
      and expression.leaves().count(leaf => leaf == position) <= kit.stock[position].quantity
  }
}

// Returns none if the expression can't be built, for lack of stock or of a join's result.
pub fn recipe_for<T: Owned + Copy + Equal, D: Owned + Equal>(
  kit: Kit<T>,
  goal: Goal<T, D>,
  expression: Expression,
) -> Recipe<T, D>? fails NotANumber {
  claim if succeeds and result is some(recipe) {
    is_in_stock(kit, recipe.expression)
      and recipe.part_count == recipe.expression.leaves().size
      and identical(kit.evaluate(recipe.expression), some(recipe.value))
      and identical(recipe.distance, goal.distance(recipe.value, goal.target))
  }

  pieces = expression.pieces()
  for position in pieces {
    part = try kit.stock.get(position)
    if pieces.count(piece => piece == position) > part.quantity { return none }
  }

  value = try kit.evaluate(expression)
  Recipe { expression, part_count: pieces.size, value, distance: goal.measure(value) }
}

// Adds a recipe, which has to be longer and strictly closer than all of those before it.
pub fn append<T: Owned, D: Owned + Ordered>(
  edit recipes: List<Recipe<T, D>>,
  take recipe: Recipe<T, D>,
) {
  require recipes.all(shorter => shorter.part_count < recipe.part_count)
  require recipes.all(shorter => recipe.distance < shorter.distance)

  recipes.push(recipe)
}
