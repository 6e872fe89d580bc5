import ./samples { kit_of, near, over, plus }

fn check(expression: Expression) -> Recipe<Int, Int>? {
  recipe_for(kit_of([(4, 2), (3, 1), (9, 0)], [plus(), over()]), near(20), expression)
}

test "a recipe may use up the stock" {
  expression = Expression.join(0, :part(0), :join(0, :part(1), :part(0)))
  expect check(expression) == Recipe { expression, part_count: 3, value: 11, distance: 9 }
}

test "an expression that needs more than the stock is refused" {
  expect check(:join(0, :part(1), :join(0, :part(0), :part(1)))) is none
  expect check(:part(2)) is none
  expect check(:part(3)) is none
}

test "an expression with no value is refused" { expect check(:join(1, :part(0), :part(1))) is none }
