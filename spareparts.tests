import ./src/float_samples { gap, nan, subtract }
import ./src/samples { kit_of, minus, most, near, over, plus, times }

fn answers(kit: Kit<Int>, target: Int, max_parts: Size) -> List<Text> {
  closest(kit, near(target), max_parts).map(it => "{it.value} = {kit.format(it.expression)}")
}

test "each extra part comes closer, until the stock runs out" {
  expect answers(kit_of([(10, 2), (1, 1)], [plus()]), 100, 9)
    == ["10 = 10", "20 = 10 + 10", "21 = 1 + (10 + 10)"]
}

test "no recipe has more parts than were asked for" {
  expect answers(kit_of([(10, 9)], [plus()]), 100, 2) == ["10 = 10", "20 = 10 + 10"]
}

test "a longer recipe that only ties isn't listed" {
  expect answers(kit_of([(10, 2)], [plus()]), 15, 2) == ["10 = 10"]
}

test "a number of parts that doesn't help is skipped, and the search goes on" {
  recipes = closest(kit_of([(10, 3)], [plus(), over()]), near(11), 3)
  expect recipes.map(recipe => (recipe.part_count, recipe.value)) == [(1, 10), (3, 11)]
}

test "two entries for one value are both used" {
  expect answers(kit_of([(5, 1), (5, 1)], [plus()]), 100, 3) == ["5 = 5", "10 = 5 + 5"]
}

test "with nothing to use there are no recipes" {
  expect answers(kit_of<Int>([], [plus()]), 5, 3).is_empty()
  expect answers(kit_of([(5, 0)], [plus()]), 5, 3).is_empty()
  expect answers(kit_of([(5, 1)], [plus()]), 5, 0).is_empty()
}

test "with no operations the nearest part is the answer" {
  expect answers(kit_of([(3, 2), (8, 2)], []), 6, 4) == ["8 = 8"]
}

test "Countdown's famous 952 takes all six tiles" {
  tiles = [25, 50, 75, 100, 3, 6].map(tile => (tile, 1))
  recipes = closest(kit_of(tiles, [plus(), minus(), times(), over()]), near(952), 6)
  expect recipes.last() is some(best) and best.value == 952 and best.part_count == 6
}

fn relative_error(value: F64, target: F64) -> F64 { ((value - target) / target).abs() }

fn about(target: F64) -> Goal<F64, F64> {
  Goal { target, distance: relative_error, is_monotonic: true }
}

test "a NaN in the stock, the target or a distance is refused" {
  expect closest(kit_of([(1.0, 1), (nan, 1)], []), about(1.0), 2) fails :part(1)
  expect closest(kit_of([(1.0, 1)], []), about(nan), 2) fails :target
  expect closest(kit_of([(0.0, 1)], []), about(0.0), 2) fails :distance
}

test "an exact hit ends the search, however much is allowed" {
  kit = kit_of([(3, most), (5, most)], [plus(), times()])
  expect answers(kit, 15, most) == ["5 = 5", "15 = 3 * 5"]
}

// Some of the first recipes of three parts hit the target, and there are billions more to try.
test "an exact hit ends the search of its own number of parts too" {
  unordered_plus = Operation { ..plus(), is_associative: false, is_monotonic: false }
  stock = List.filled_by(2000, at => (10_000 * at * at + at, 3))
  target = 2 * stock[1999].0 + stock[1].0
  recipes = closest(kit_of(stock, [unordered_plus]), near(target), 3)
  expect recipes.last()?.value == target
}

test "an associative operation makes long stacks affordable" {
  recipes = closest(kit_of([(2, 50), (6, 50), (14, 30)], [plus()]), near(481), 50)
  expect recipes.size == 40 and recipes[39].value == 480
}

test "long stacks are affordable with no extra tables" {
  recipes = closest(kit_of([(2, 50), (6, 50), (14, 30)], [plus()]), near(481), 50, 0)
  expect recipes.size == 40 and recipes[39].value == 480
}

test "long stacks are affordable from one of each shim" {
  shims = List.filled_by(20, at => (2 * at + 2, 1))
  recipes = closest(kit_of(shims, [plus()]), near(401), 20)
  expect recipes.size == 16 and recipes[15].value == 400
}

test "long stacks are affordable when equal washers are listed one by one" {
  recipes = closest(kit_of(List.filled(20, (10, 1)), [plus()]), near(999), 20)
  expect recipes.size == 20 and recipes[19].value == 200
}

test "the search ends when nothing new can be made, however much is allowed" {
  expect answers(kit_of([(3, most)], []), 15, most) == ["3 = 3"]
  expect answers(kit_of([(-1, most)], [times()]), 15, most) == ["-1 = -1", "1 = -1 * -1"]
}

test "a distance that's NaN only matters if the stock can make that value" {
  subtraction = Operation<F64> { symbol: "-", apply: subtract, is_monotonic: each(false, true) }
  expect closest(kit_of([(3.0, 1), (4.0, 1)], [subtraction]), about(0.0), 2).size == 1
  expect closest(kit_of([(3.0, 2), (4.0, 1)], [subtraction]), about(0.0), 2) fails :distance
}

// The search also tries joins that the stock can't cover, and here 2003 to the sixth overflows.
fn product(a: Int, b: Int) -> Int? { a.checked_mul(b) }

test "a recipe of two equal halves is found, whatever the tables hold" {
  checked_times = Operation<Int> { symbol: "*", apply: product, is_monotonic: true }
  kit = kit_of([(1009, 3), (2003, 3)], [plus(), checked_times])
  recipes = closest(kit, near(3027 * 6009), 6, extra_table_size: each(0, 1_000_000))
  expect recipes.last()?.value == 3027 * 6009
}

fn pair_up(a: Int, b: Int) -> Int? {
  if a == b { a + b } else { none }
}

test "the search goes on past numbers of parts that make nothing" {
  kit = kit_of([(1, 20)], [Operation<Int> { symbol: "&", apply: pair_up }])
  expect closest(kit, near(99), 20).map(recipe => recipe.part_count) == [1, 2, 4, 8, 16]
}

// 0.0 and -0.0 compare equal, so they share a row in the tables, but this tells them apart.
fn by_signs(a: F64, b: F64, if_same: F64?, if_opposite: F64?) -> F64? {
  if 1.0 / a == 1.0 / b { if_same } else { if_opposite }
}

// The tables expect the two zeros to make `if_same`, though they really make `if_opposite`.
fn from_both_zeros(if_same: F64, if_opposite: F64?, target: F64) -> List<F64> {
  operation = Operation<F64> { symbol: "?", apply: by_signs(_, _, if_same, if_opposite) }
  kit = kit_of([(0.0, 1), (-0.0, 1)], [operation])
  closest(kit, Goal { target, distance: gap }, 2).map(recipe => recipe.value)
}

test "a recipe that only seems closer, through values that compare equal, isn't listed" {
  expect from_both_zeros(10.0, -10.0, target: 10.0) == [0.0]
  expect from_both_zeros(10.0, 20.0, target: 10.0) == [0.0]
}

test "a recipe that only seems to have a value isn't listed" {
  expect from_both_zeros(10.0, none, target: 10.0) == [0.0]
}

test "a recipe that's closer, though less than it seemed, is listed with its real value" {
  expect from_both_zeros(10.0, 7.0, target: 10.0) == [0.0, 7.0]
}

test "a distance that only seems to be NaN is no reason to fail" {
  expect from_both_zeros(F64.infinity(), 7.0, target: F64.infinity()) == [0.0]
}

test "a failure says where the NaN is" {
  expect "{NotANumber.part(3)}" == "the part at position 3 of the stock isn't a number"
  expect "{NotANumber.target}" == "the target isn't a number"
  expect "{NotANumber.distance}" == "the distance from a value to the target isn't a number"
}
