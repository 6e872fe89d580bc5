import ./samples { kit_of, near, over, plus }

fn sample_kit() -> Kit<Int> { kit_of([(4, 2), (3, 1), (9, 0)], [plus(), over()]) }

fn check(expression: Expression) -> Recipe<Int, Int>? {
  recipe_for(sample_kit(), near(20), expression)
}

test "a recipe may use up the stock" {
  expression = Expression.join(0, :part(0), :join(0, :part(1), :part(0)))
  expect check(expression) == Recipe { expression, part_count: 3, value: 11, distance: 9 }
}

test "an expression that needs more than the stock is refused" {
  expect not has_stock_for(sample_kit(), :join(0, :part(1), :join(0, :part(0), :part(1))))
  expect not has_stock_for(sample_kit(), :part(2))
  expect not has_stock_for(sample_kit(), :part(3))
}

test "an expression with no value is refused" { expect check(:join(1, :part(0), :part(1))) is none }
