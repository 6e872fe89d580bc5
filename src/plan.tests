import ./samples { kit_of, need_of, plus }

const ten_and_five = Expression.join(0, :part(2), :part(0))

fn sample_kit() -> Kit<Int> { kit_of([(5, 3), (7, 1), (10, 1)], [plus()]) }

test "a plan adds up what its recipes use, and leaves the rest" {
  plan = plan_for(sample_kit(), [need_of(16, 1, 2), need_of(5, 0, 1)], [ten_and_five, :part(0)])
  expect plan.recipes.map(recipe => (recipe.value, recipe.distance)) == [(15, 1), (5, 0)]
  expect plan.picks == [Pick { position: 0, quantity: 2 }, Pick { position: 2, quantity: 1 }]
  expect plan.left.stock.map(part => (part.value, part.quantity)) == [(5, 1), (7, 1), (10, 0)]
  expect plan.left.evaluate(ten_and_five) == 15
}

test "a recipe that's too far or too long doesn't pass the check" {
  expect recipe_meeting(sample_kit(), need_of(17, 1, 2), ten_and_five) is none
  expect recipe_meeting(sample_kit(), need_of(15, 0, 1), ten_and_five) is none
}

test "a failure says which part or need is at fault" {
  expect "{NoPlan.nan_part(3)}" == "the part at position 3 of the stock isn't a number"
  expect "{NoPlan.nan_target(1)}" == "the target of need 1 isn't a number"
  expect "{NoPlan.nan_tolerance(1)}" == "the tolerance of need 1 isn't a number"
  expect "{NoPlan.no_copies(1)}" == "need 1 asks for no copies"
  expect "{NoPlan.nan_distance(1)}"
    == "the distance from a value to the target of need 1 isn't a number"
  expect "{NoPlan.out_of_reach(2)}" == "need 2 is out of reach, even with the whole stock to itself"
  expect "{NoPlan.runs_short(2)}"
    == "the stock runs short at need 2, which can't be met together with those before it"
}
