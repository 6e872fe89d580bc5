// The check that stands between the planner and the caller. The planner only proposes expressions,
// and all that's reported about a plan is worked out afresh here.

import ./drawer { Drawer }
import ./expression { Expression }
import ./kit { Kit, Part }
import ./need { Need }
import ./recipe { Recipe, is_sound, recipe_for }

// How many to take from one position of the stock.
pub data Pick { position: Size, quantity: Size }

pub data Plan<T: Owned, D: Owned> {
  // One for each need, in the same order, however many copies it has.
  recipes: List<Recipe<T, D>>,
  // Each position that's used, once, in ascending order, with enough for every copy.
  picks: List<Pick>,
  // The kit without the picks. Its positions and operations are as they were.
  left: Kit<T>,
}

// Why a job has no plan. `nan_part` has a position in the stock, and the rest have a need's.
pub type NoPlan =
  | nan_part(Size)
  | nan_target(Size)
  | nan_tolerance(Size)
  | no_copies(Size)
  | nan_distance(Size)
  | out_of_reach(Size)
  | runs_short(Size)

pub NoPlan is Shown {
  fn text(self) -> Text {
    match self {
      :nan_part(position) => "the part at position {position} of the stock isn't a number"
      :nan_target(need) => "the target of need {need} isn't a number"
      :nan_tolerance(need) => "the tolerance of need {need} isn't a number"
      :no_copies(need) => "need {need} asks for no copies"
      :nan_distance(need) => "the distance from a value to the target of need {need} isn't a number"
      :out_of_reach(need) => "need {need} is out of reach, even with the whole stock to itself"
      :runs_short(need) =>
        "the stock runs short at need {need}, which can't be met together with those before it"
    }
  }
}

// How many of one part it takes to build each recipe as many times as its need asks.
pub spec fn total_used<T: Owned, D: Owned>(
  needs: [Need<T, D>],
  recipes: [Recipe<T, D>],
  position: Int,
) -> Int {
  last = recipes.size - 1
  recipe = recipes.get(last) else return 0
  need = needs.get(last) else return 0
  total_used(needs, recipes[..last], position)
    + need.copies * recipe.expression.leaves().count_of(position)
}

// Each need has a recipe that meets it, and all that the recipe reports is true.
pub spec fn Plan.meets<T: Owned + Copy + Equal, D: Owned + Ordered>(
  self,
  kit: Kit<T>,
  needs: [Need<T, D>],
) -> Bool {
  @recipes.size == needs.size and every at, need in needs {
    is_sound(kit, need.goal, @recipes[at])
      and @recipes[at].part_count <= need.max_parts
      and @recipes[at].distance <= need.tolerance
  }
}

// What's left is the same kit, less what the recipes use. A quantity is never negative.
pub spec fn Plan.leaves_rest_of(self, kit: Kit<T>, needs: [Need<T, D>]) -> Bool {
  identical(@left.operations, kit.operations)
    and @left.stock.size == kit.stock.size
    and every position, part in kit.stock {
      identical(@left.stock[position].value, part.value)
        and @left.stock[position].quantity + total_used(needs, @recipes, position) == part.quantity
    }
}

// The picks are just the positions that the recipes use, in order, each with the right quantity.
pub spec fn Plan.picks_what_is_used(self, kit: Kit<T>, needs: [Need<T, D>]) -> Bool {
  (every pick in @picks {
    0 < pick.quantity == total_used(needs, @recipes, pick.position)
  })
    and (every at in 1..@picks.size { @picks[at - 1].position < @picks[at].position })
    and every position in 0..kit.stock.size {
      if total_used(needs, @recipes, position) > 0 { @picks.any(pick => pick.position == position) }
    }
}

// Panics unless the expressions meet their needs, and every copy of them can be built at once.
pub fn plan_for<T: Owned + Copy + Equal, D: Owned + Ordered>(
  kit: Kit<T>,
  needs: [Need<T, D>],
  expressions: [Expression],
) -> Plan<T, D> {
  require expressions.size == needs.size

  claim result.meets(kit, needs)
    and result.leaves_rest_of(kit, needs)
    and result.picks_what_is_used(kit, needs)

  var recipes = List<Recipe<T, D>>(), drawer = Drawer(kit.quantities())
  for at, need in needs {
    invariant drawer.unused.size == kit.stock.size and every position, part in kit.stock {
      drawer.unused[position] + total_used(needs, recipes, position) == part.quantity
    }

    recipe = recipe_meeting(kit, need, expressions[at]) else panic("a plan meets its needs")
    drawer.remove_copies(expressions[at].pieces(), need.copies)
    recipes.push(recipe)
  }

  var picks = List<Pick>(), left = copy kit
  for position, unused in drawer.unused {
    invariant every pick in picks {
      pick.position < position and 0 < pick.quantity == total_used(needs, recipes, pick.position)
    }

    invariant every at in 1..picks.size { picks[at - 1].position < picks[at].position }
    invariant every at in 0..position {
      if total_used(needs, recipes, at) > 0 { picks.any(pick => pick.position == at) }
    }

    quantity = kit.stock[position].quantity - unused
    if quantity > 0 { picks.push(Pick { position, quantity }) }
    left.stock[position].quantity = unused
  }

  Plan { recipes, picks, left }
}

// Returns none if the expression doesn't meet the need.
fn recipe_meeting<T: Owned + Copy + Equal, D: Owned + Ordered>(
  kit: Kit<T>,
  need: Need<T, D>,
  expression: Expression,
) -> Recipe<T, D>? {
  recipe = try (recipe_for(kit, need.goal, expression) catch _ { return none })
  if recipe.part_count <= need.max_parts and recipe.distance <= need.tolerance {
    recipe
  } else {
    none
  }
}
