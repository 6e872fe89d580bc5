// Finds the closest recipe with a given number of parts, which may be up to twice as many as
// the tables hold, and one more.
//
// The tables were built up from the parts, and the search comes down from the target to meet them.
// One operand of every join has at most half of its parts, so it's in a table. The search tries
// each such operand for the outermost join, and then does the same inside the other operand, until
// what remains is small enough to be in a table too.

import ./crossing
import ./drawer { Drawer }
import ./expression { Expression }
import ./goal { Goal, NotANumber }
import ./groups { GroupId }
import ./kit { Kit, is_nan }
import ./recipe { Recipe, is_sound, recipe_for }
import ./tables { Row, Tables }

// A join that has one operand, and is waiting for the other.
type Step<T: Owned> { operation: Size, operand: T, is_operand_left: Bool }

type Verdict = kept | passed_over | too_far

type Search<T: Owned + Copy + Ordered, D: Owned + Copy + Ordered> {
  kit: read Kit<T>,
  goal: read Goal<T, D>,
  tables: read Tables<T>,
  drawer: Drawer,
  // The outermost comes first.
  steps: List<Step<T>> = [],
  // The ways to make each step's operand, and after them those of the innermost value.
  choices: List<[GroupId]> = [],
  // One way from each of the choices, as `pick_ways` last found them.
  picked: List<GroupId> = [],
  to_beat: D?,
  best: Recipe<T, D>? = none,
}
  claim if @best is some(recipe) { is_sound(@kit, @goal, recipe) }

// Returns none if nothing of this size is strictly closer than `to_beat`.
pub fn best_of_size<T: Owned + Copy + Ordered, D: Owned + Copy + Ordered>(
  kit: Kit<T>,
  goal: Goal<T, D>,
  tables: Tables<T>,
  size: Int,
  take to_beat: D?,
) -> Recipe<T, D>? fails NotANumber {
  require size / 2 <= tables.largest()

  claim if succeeds and result is some(recipe) { is_sound(kit, goal, recipe) }

  var search = Search<T, D> { kit, goal, tables, drawer: Drawer(kit.quantities()), to_beat }
  search.fill(size)
  search.best
}

// Tries every way to complete the steps with `size` more parts.
fn Search.fill(edit self, size: Int) fails NotANumber {
  tables = @tables
  if size <= tables.largest() { return @fill_from(tables.rows(size)) }

  for smaller in 1..=size / 2 {
    for row in tables.rows(smaller) {
      @choices.push(row.ways)

      // allow(may-not-terminate): each step leaves fewer parts to place.
      if @pick_ways() { @join_to(row.value, smaller, size - smaller) }
      _ = @choices.pop()
    }
  }
}

// Tries each join of `operand` with `rest` more parts.
fn Search.join_to(edit self, operand: T, operand_size: Int, rest: Int) fails NotANumber {
  for operation in 0..@kit.operations.size {
    for is_operand_left in [true, false] {
      @steps.push(Step { operation, operand, is_operand_left })
      @fill(rest)
      _ = @steps.pop()

      // Operands of the same size each get their own turn on the left.
      if @kit.operations[operation].is_commutative or operand_size == rest { break }
    }
  }
}

// Completes the steps from a table.
fn Search.fill_from(edit self, rows: [Row<T>]) fails NotANumber {
  from rows

  if not @keeps_order() {
    for row in rows { _ = @offer(row) }
    return
  }

  // The outcomes only get farther on each side of where they cross the target. So walk out from
  // there both ways, past any rows that have no outcome or aren't in stock.
  found = crossing.find(rows.size, @goal.target, at => @outcome(rows[at].value)) else return
  for row in rows[found.at..found.end] {
    if @offer(row) is :too_far { break }
  }

  for row in reverse rows[found.start..found.at] {
    if @offer(row) is :too_far { break }
  }
}

fn Search.keeps_order(self) -> Bool {
  @goal.is_monotonic and @steps.all(step => @kit.operations[step.operation].is_monotonic)
}

// Completes the steps with a row, and keeps that if it's the best so far and is in stock.
fn Search.offer(edit self, row: Row<T>) -> Verdict fails NotANumber {
  from row

  value = @outcome(row.value) else return :passed_over
  distance = @goal.distance(value, @goal.target)

  // A NaN is left for `recipe_for` to refuse, since it only matters if the stock can make it.
  if not (@is_closer(distance) or is_nan(distance)) { return :too_far }
  if not @pick_ways_with(row) { return :passed_over }

  // Values that compare equal share a row, even if they behave differently, as 0.0 and -0.0 can.
  // So the picked ways may make something other than the outcome, and it's that which counts.
  recipe = recipe_for(@kit, @goal, @picked_expression()) else return :passed_over
  if not @is_closer(recipe.distance) { return :passed_over }

  @to_beat = recipe.distance
  @best = recipe
  :kept
}

fn Search.is_closer(self, distance: D) -> Bool {
  if @to_beat is some(bar) { distance < bar } else { true }
}

// What the steps make of an innermost value.
fn Search.outcome(self, innermost: T) -> T? {
  var value = copy innermost
  for step in reverse @steps {
    operation = @kit.operations[step.operation]
    value = try if step.is_operand_left {
      operation.join(step.operand, value)
    } else {
      operation.join(value, step.operand)
    }
  }

  value
}

// Looks for one way from each of the choices, such that the stock covers them all at once.
fn Search.pick_ways(edit self, done: Size = 0) -> Bool {
  if done == @choices.size { return true }

  groups = @tables.groups
  for way in @choices[done] {
    pieces = groups.pieces(way)
    if not @drawer.remove(pieces) { continue }

    @picked.truncate(done)
    @picked.push(way)

    // allow(may-not-terminate): it goes one level down for each of the choices.
    is_found = @pick_ways(done + 1)
    @drawer.put_back(pieces)
    if is_found { return true }
  }

  false
}

// The same, with `row` as the innermost value.
fn Search.pick_ways_with(edit self, row: Row<T>) -> Bool {
  from row

  @choices.push(row.ways)
  is_found = @pick_ways()
  _ = @choices.pop()
  is_found
}

fn Search.picked_expression(self) -> Expression {
  var inner = @tables.groups.expression(@picked[@steps.size])
  for at, step in reverse @steps {
    operand = @tables.groups.expression(@picked[at])
    inner = if step.is_operand_left {
      :join(step.operation, operand, inner)
    } else {
      :join(step.operation, inner, operand)
    }
  }

  inner
}
