import ./float_samples { divide }
import ./samples { kit_of, minus, over }

fn sample_kit() -> Kit<Int> { kit_of([(12, 1), (3, 1), (5, 1)], [minus(), over()]) }

test "an expression is evaluated and written with its operands in order" {
  expression = Expression.join(0, :join(1, :part(0), :part(1)), :part(2))
  expect sample_kit().evaluate(expression) == -1
  expect sample_kit().format(expression) == "(12 / 3) - 5"
  expect sample_kit().format_with(expression, position => "R{position}") == "(R0 / R1) - R2"
  expect sample_kit().format(:part(2)) == "5"
}

test "a join with no result leaves the whole expression without one" {
  expect sample_kit().evaluate(:join(0, :part(1), :join(1, :part(0), :part(2)))) is none
}

test "a NaN is no result" {
  division = Operation<F64> { symbol: "/", apply: divide }
  expect division.join(0.0, 0.0) is none
  expect division.join(1.0, 0.0) == F64.infinity()
}
