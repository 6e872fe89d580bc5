import ./kit { Operation }
import ./need { Need }
import ./samples { kit_of, most, need_of, plus, times }

fn sweep_for(kit: Kit<Int>, need: Need<Int, Int>, size: Size, extra: Size) -> Sweep<Int, Int> {
  Sweep<Int, Int>.new(kit, need.goal, size, need.max_parts, need.tolerance, extra)
}

// What one step makes of a need, in a sweep that begins at `size` parts.
fn outcome(kit: Kit<Int>, need: Need<Int, Int>, size: Size) -> Text {
  var sweep = sweep_for(kit, need, size, each(0, 1000))
  if sweep.step(kit, need.goal) is some(recipe) { return kit.format(recipe.expression) }
  next_size = sweep.next_size else return "hopeless"
  expect next_size == size + 1
  "try longer"
}

test "a need is met by the closest recipe, if that's within its tolerance" {
  kit = kit_of([(10, 1), (20, 1), (23, 1)], [plus()])
  expect outcome(kit, need_of(32, tolerance: 2, max_parts: 3), 1) == "try longer"
  expect outcome(kit, need_of(32, tolerance: 2, max_parts: 3), 2) == "10 + 23"
  expect outcome(kit, need_of(32, tolerance: 1, max_parts: 3), 2) == "10 + 23"
  expect outcome(kit, need_of(32, tolerance: 0, max_parts: 3), 2) == "try longer"
}

test "a need is hopeless at its limit, or at the end of the stock" {
  kit = kit_of([(10, 3)], [plus()])
  expect outcome(kit, need_of(10, tolerance: 0, max_parts: 0), 1) == "hopeless"
  expect outcome(kit, need_of(30, tolerance: 0, max_parts: 2), 2) == "hopeless"
  expect outcome(kit, need_of(40, tolerance: 0, max_parts: most), 3) == "hopeless"
}

test "a need is hopeless if an exact hit doesn't meet it, or nothing new can be made" {
  expect outcome(kit_of([(5, most)], [plus()]), need_of(5, -1, most), 1) == "hopeless"
  expect outcome(kit_of([(1, most)], [times()]), need_of(5, 0, most), 4) == "hopeless"
}

// Making 77 takes three 1s. There are only two, but four 100s make another.
fn by_rule(a: Int, b: Int) -> Int? {
  match (a, b) {
    (1, 1) => 10
    (10, 1) => 77
    (100, 100) => 200
    (200, 200) => 1
    else => none
  }
}

test "a need isn't hopeless just because the tables for one size have nothing new" {
  kit = kit_of([(1, 2), (100, 4)], [Operation<Int> { symbol: "&", apply: by_rule }])
  need = need_of(77, 0, 6)
  expect outcome(kit, need, 5) == "try longer"
  var sweep = sweep_for(kit, need, 5, 1000)
  expect sweep.step(kit, need.goal) is none and sweep.next_size == 6
  expect sweep.step(kit, need.goal)?.value == 77
}
