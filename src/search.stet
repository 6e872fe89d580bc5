// Finds the closest recipe with a given number of parts, which may be up to twice as many as
// the tables hold, and one more.
//
// The tables were built up from the parts, and the search comes down from the target to meet them.
// One operand of every join has at most half of its parts, so it's in a table. The search tries
// each such operand for the outermost join, and then does the same inside the other operand, until
// what remains is small enough to be in a table too.

part proofs/search

import ./crossing
import ./drawer { Drawer, covers }
import ./expression { Expression }
import ./goal { Goal, NotANumber }
import ./groups { GroupId, Groups }
import ./kit { Kit, is_nan }
import ./recipe { Recipe, can_meet_nan, is_in_stock, is_sound, recipe_for }
import ./tables { Row, Tables, are_rows, are_ways }

// A join that has one operand, and is waiting for the other.
type Step<T: Owned> { operation: Size, operand: T, is_operand_left: Bool }

type Verdict = kept | passed_over | too_far

type Search<T: Owned + Copy + Ordered, D: Owned + Copy + Ordered> {
  kit: read Kit<T>,
  goal: read Goal<T, D>,
  tables: read Tables<T>,
  // How many parts the recipe is to have.
  size: ProofOnly<Int>,
  drawer: Drawer,
  // The outermost comes first.
  steps: List<Step<T>> = [],
  // The ways to make each step's operand, and after them those of the innermost value.
  choices: List<[GroupId]> = [],
  // One way from each of the choices, as `pick_ways` last found them.
  picked: List<GroupId> = [],
  to_beat: D?,
  best: Recipe<T, D>? = none,
}
  claim if @best is some(recipe) { is_sound(@kit, @goal, recipe) and recipe.part_count == @size }

// Returns none if nothing of this size is strictly closer than `to_beat`.
pub fn best_of_size<T: Owned + Copy + Ordered, D: Owned + Copy + Ordered>(
  kit: Kit<T>,
  goal: Goal<T, D>,
  tables: Tables<T>,
  size: Int,
  take to_beat: D?,
) -> Recipe<T, D>? fails NotANumber {
  require size / 2 <= tables.largest()

  claim if succeeds and result is some(recipe) {
    is_sound(kit, goal, recipe)
      and recipe.part_count == size
      and if to_beat is some(bar) { recipe.distance < bar }
  }

  claim if fails { fails :distance and can_meet_nan(kit, goal, size) }

  // If there's any part, and nothing to beat, one is found.
  claim if succeeds and size == 1 and to_beat is none and tables.has_parts_of(kit) {
    result is not none
  }

  var search = Search<T, D> {
    kit,
    goal,
    tables,
    size: proof_only(size),
    drawer: Drawer(kit.quantities()),
    to_beat,
  }

  search.fill(size)
  search.best
}

// Tries every way to complete the steps with `size` more parts, until one is an exact hit.
fn Search.fill(edit self, size: Int) fails NotANumber {
  proved require @is_ready(@steps.size, size) and not @has_hit()

  claim if succeeds { @is_restored(old self) }
  claim if fails { fails :distance and can_meet_nan(@kit, @goal, @size) }
  claim if succeeds and (old self).wants_one_part() and @tables.has_parts_of(@kit) {
    @to_beat is not none
  }

  tables = @tables
  if size <= tables.largest() { return @fill_from(tables.rows(size)) }

  // A stack can be split anywhere, so one split is enough. This one leaves the least to search.
  stack_split = min(size - tables.largest(), size / 2)
  for smaller in 1..=size / 2 {
    if @kit.only_stacks() and smaller != stack_split { continue }

    for row in tables.rows(smaller) {
      @choices.push(row.ways)
      prove @parts_left() == size - smaller

      // allow(may-not-terminate): each step leaves fewer parts to place.
      if @pick_ways() { @join_to(row.value, smaller, size - smaller) }
      _ = @choices.pop()
      if @has_hit() { return }
    }
  }
}

// Tries each join of `operand` with `rest` more parts.
fn Search.join_to(edit self, operand: T, operand_size: Int, rest: Int) fails NotANumber {
  proved require @is_ready(@steps.size + 1, rest) and not @has_hit()

  claim if succeeds { @is_restored(old self) }
  claim if fails { fails :distance and can_meet_nan(@kit, @goal, @size) }

  for operation in 0..@kit.operations.size {
    for is_operand_left in [true, false] {
      @steps.push(Step { operation, operand, is_operand_left })
      @fill(rest)
      _ = @steps.pop()
      if @has_hit() { return }

      // Operands of the same size each get their own turn on the left.
      if @kit.operations[operation].is_commutative or operand_size == rest { break }
    }
  }
}

// Completes the steps from a table.
fn Search.fill_from(edit self, rows: [Row<T>]) fails NotANumber {
  from rows
  proved require @is_ready(@steps.size, @parts_left())
  proved require are_rows(@tables.groups, @tables.quantities, rows, @parts_left())

  // No table is searched after an exact hit.
  proved require not @has_hit()

  claim if succeeds { @is_restored(old self) }
  claim if fails { fails :distance and can_meet_nan(@kit, @goal, @size) }
  claim if succeeds and (old self).wants_one_part() and rows.size > 0 { @to_beat is not none }

  if not @keeps_order() {
    for row in rows { _ = @offer(row) }
    return
  }

  // The outcomes only get farther on each side of where they cross the target. So walk out from
  // there both ways, past any rows that have no outcome or aren't in stock.
  found = crossing.find(rows.size, @goal.target, at => @outcome(rows[at].value)) else return
  for done, row in rows[found.at..found.end] {
    invariant if (old self).wants_one_part() and done > 0 { @to_beat is not none }

    if @offer(row) is :too_far { break }
  }

  for left, row in reverse rows[found.start..found.at] {
    invariant if (old self).wants_one_part() and (found.at < found.end or left < found.at) {
      @to_beat is not none
    }

    if @offer(row) is :too_far { break }
  }
}

fn Search.keeps_order(self) -> Bool {
  @goal.is_monotonic and @steps.all(step => @kit.operations[step.operation].is_monotonic)
}

// Completes the steps with a row, and keeps that if it's the best so far and is in stock.
// A search with no promises spends nearly all of its time here.
inline fn Search.offer(edit self, row: Row<T>) -> Verdict fails NotANumber {
  from row
  proved require @is_ready(@steps.size, @parts_left())
  proved require row.ways.size > 0
    and are_ways(@tables.groups, @tables.quantities, row.ways, @parts_left())

  claim if succeeds { @is_restored(old self) }
  claim if fails { fails :distance and can_meet_nan(@kit, @goal, @size) }
  claim if succeeds and (old self).wants_one_part() { @to_beat is not none }

  prove if @wants_one_part() {
    is_pick(@tables.groups, @choices + [row.ways], @drawer.unused, 0, [row.ways[0]])
  }

  value = @outcome(row.value) else return :passed_over
  distance = @goal.distance(value, @goal.target)

  // A NaN is left for `recipe_for` to refuse, since it only matters if the stock can make it.
  if not (@is_closer(distance) or is_nan(distance)) { return :too_far }
  if not @pick_ways_with(row) { return :passed_over }

  proof pick_size(@tables.groups, @choices + [row.ways], 0, @picked)
  @keep_if_closer(@picked_expression())
}

// Values that compare equal share a row, even if they behave differently, as 0.0 and -0.0 can. So
// an expression may make something other than its row's outcome, and it's that which counts.
fn Search.keep_if_closer(edit self, expression: Expression) -> Verdict fails NotANumber {
  // With this, the check in `recipe_for` never panics.
  proved require is_in_stock(@kit, expression)
  proved require expression.leaves().size == @size

  recipe = recipe_for(@kit, @goal, expression) else return :passed_over
  if not @is_closer(recipe.distance) { return :passed_over }

  @to_beat = recipe.distance
  @best = recipe
  :kept
}

// The best recipe so far can't be beaten.
fn Search.has_hit(self) -> Bool {
  @best is some(recipe) and @goal.is_unbeatable(recipe.distance)
}

fn Search.is_closer(self, distance: D) -> Bool {
  if @to_beat is some(bar) { distance < bar } else { true }
}

// What the steps make of an innermost value.
fn Search.outcome(self, innermost: T) -> T? {
  claim if @steps.size == 0 { result is not none }

  var value = copy innermost
  for step in reverse @steps {
    operation = @kit.operations[step.operation]
    value = try if step.is_operand_left {
      operation.join(step.operand, value)
    } else {
      operation.join(value, step.operand)
    }
  }

  value
}

// From `done` on, there's one way from each of the choices, and `unused` covers them all at once.
spec fn is_pick(
  groups: Groups,
  choices: [[GroupId]],
  unused: [Int],
  done: Int,
  ways: [GroupId],
) -> Bool {
  ways.size == choices.size
    and every at in max(done, 0)..ways.size { choices[at].has(ways[at]) }
    and covers(unused, pieces_from(groups, ways, done))
}

// All the pieces of ways[start..].
spec fn pieces_from(groups: Groups, ways: [GroupId], start: Int) -> [Int] {
  decreases ways.size - start

  way = ways.get(start) else return []
  groups.contents(Int(way)) + pieces_from(groups, ways, start + 1)
}

// Looks for one way from each of the choices, such that the stock covers them all at once.
fn Search.pick_ways(edit self, done: Size = 0) -> Bool {
  proved require done <= @choices.size,
    if done == 0 { @choices.size > 0 } else { @picked.size == done }

  claim @drawer.unused == old @drawer.unused
  claim done <= @picked.size and @picked[..done] == (old @picked)[..done]
  claim if result {
    is_pick(@tables.groups, @choices, @drawer.unused, done, @picked)
  }

  // It only gives up if there's no such pick.
  claim every ways: List<GroupId> {
    if is_pick(@tables.groups, @choices, @drawer.unused, done, ways) { result }
  }

  if done == @choices.size { return true }

  groups = @tables.groups
  spec unused = @drawer.unused
  for tried, way in @choices[done] {
    invariant @drawer.unused == unused
    invariant done <= @picked.size and @picked[..done] == (old @picked)[..done]
    invariant every ways: List<GroupId> {
      if is_pick(groups, @choices, unused, done, ways) {
        not @choices[done][..tried].has(ways[done])
      }
    }

    pieces = groups.pieces(way)
    if not @drawer.remove(pieces) { continue }

    @picked.truncate(done)
    @picked.push(way)

    // allow(may-not-terminate): it goes one level down for each of the choices.
    is_found = @pick_ways(done + 1)
    @drawer.put_back(pieces)
    if is_found { return true }
  }

  false
}

// The same, with `row` as the innermost value.
fn Search.pick_ways_with(edit self, row: Row<T>) -> Bool {
  from row

  claim @drawer.unused == old @drawer.unused and @choices == old @choices
  claim if result {
    is_pick(@tables.groups, @choices + [row.ways], @drawer.unused, 0, @picked)
  }

  claim every ways: List<GroupId> {
    if is_pick(@tables.groups, @choices + [row.ways], @drawer.unused, 0, ways) { result }
  }

  @choices.push(row.ways)
  is_found = @pick_ways()
  _ = @choices.pop()
  is_found
}

fn Search.picked_expression(self) -> Expression {
  proved require @picked.size == @steps.size + 1
  proved require covers(@kit.supply(), pieces_from(@tables.groups, @picked, 0))

  claim is_in_stock(@kit, result)
  claim is_permutation(result.leaves(), pieces_from(@tables.groups, @picked, 0))

  var inner = @tables.groups.expression(@picked[@steps.size])
  for at, step in reverse @steps {
    invariant is_permutation(inner.leaves(), pieces_from(@tables.groups, @picked, at))

    operand = @tables.groups.expression(@picked[at])
    inner = if step.is_operand_left {
      :join(step.operation, operand, inner)
    } else {
      :join(step.operation, inner, operand)
    }
  }

  inner
}
