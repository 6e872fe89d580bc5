// Shares one stock among the needs of a job.
//
// The last need and those before it are first solved apart, as if each side had the stock to
// itself. If the two answers fit together, nothing is better. If a part runs short, then either the
// last need takes less of it, or the others have to leave it that much, and both are tried.
//
// The work is done in steps, each of which tries one more number of parts. So a long recipe isn't
// looked for while shorter ones might still do.
//
// Stocks and numbers of parts here count every copy. A step goes straight to the next total that
// could work, and doesn't count up to it. But while a need with many copies could give way, one
// with few is tried at every length that would cost less in all.

import ./expression { Expression }
import ./kit { Kit }
import ./need { Need }
import ./plan { NoPlan }
import ./solution { Progress, Solution, Total }

// One need, by its position, or that many needs from the start of the job.
type Task = one(Size) | first(Size)

// A task, and how many of each part it may use.
type Problem<T: Owned, D: Owned> { task: Task, stock: List<Int>, progress: Progress<T, D> }

type ProblemId = index of Planner.problems

// How much of a stock a need may use, and how much all those before it may. The two can overlap.
type Division {
  need: Size,
  stock: [Int],
  for_need: List<Int>,
  // The rest is reserved for the need. If it uses less than that, another division has the plan.
  for_earlier: List<Int>,
}

type NanDistance { need: Size }

// A part that hasn't been short yet ranks above the rest, since it may show at once that the job is
// impossible, where another would only ever lead to longer searches.
const untried = Int.max_value()

type Planner<T: Owned + Copy + Ordered, D: Owned + Copy + Ordered> {
  kit: read Kit<T>,
  needs: [Need<T, D>],
  extra_table_size: Size,
  // For each part, how many searches have failed while it was short. The part with the most is
  // settled first, as that rules out the most. Any order would give as good a plan.
  setbacks: List<Int>,
  problems: List<Problem<T, D>> = [],
  ids: Map<(Task, List<Int>), ProblemId> = Map(),
}

// Returns an expression for each need. Each has to ask for at least one copy.
pub fn best_expressions<T: Owned + Copy + Ordered, D: Owned + Copy + Ordered>(
  kit: Kit<T>,
  needs: [Need<T, D>],
  extra_table_size: Size,
) -> List<Expression> fails NoPlan {
  claim if fails {
    fails :nan_distance(_) or fails :out_of_reach(_) or fails :runs_short(_)
  }

  setbacks = List.filled(kit.stock.size, untried)
  var planner = Planner<T, D> { kit, needs, extra_table_size, setbacks }
  for at in 0..needs.size { _ = planner.solve(:one(at)) else fail :out_of_reach(at) }

  var best = Frozen.of(Solution<T, D>.empty(kit.stock.size))
  for at in 0..needs.size {
    best = planner.solve(:first(at + 1)) else fail :runs_short(at)
  }

  best.recipes.map(recipe => recipe.expression)
}

// Returns none if the task can't be done with the whole stock.
fn Planner.solve(edit self, task: Task) -> Frozen<Solution<T, D>>? fails NoPlan {
  claim if fails { fails :nan_distance(_) }

  id = @problem(task, @kit.quantities(), least: 1)
  while @problems[id].progress is :at_least(_) {
    @advance(id) catch nan { fail :nan_distance(nan.need) }
  }

  if @problems[id].progress is :solved(solution) { solution } else { none }
}

// Finds a problem, or adds it. It's known to take at least `least` parts, if it has any needs.
fn Planner.problem(edit self, task: Task, stock: [Int], least: Total) -> ProblemId {
  key = (task, copy stock)
  if @ids.get(key) is some(id) { return id }

  progress: Progress<T, D> = if task is :first(0) {
    :solved(Frozen.of(Solution<T, D>.empty(stock.size)))
  } else {
    :at_least(least)
  }

  id = ProblemId(@problems.size)
  @problems.push(Problem { task, stock, progress })
  @ids[key] = id
  id
}

// Returns a problem whose progress is also true of doing the task with only `stock`. It starts from
// the whole stock, and only counts a shortage that gets in the way of a solution. So one problem
// serves for all the stocks that differ in parts that don't matter to it.
fn Planner.look_up(edit self, task: Task, stock: [Int]) -> ProblemId {
  // A need's copies take a part in equal shares, so a remainder doesn't matter to it either.
  shares = if task is :one(need) { @needs[need].copies } else { 1 }
  var allowed = @kit.quantities(), least: Total = 1
  loop {
    id = @problem(task, allowed, least)
    :solved(solution) = @problems[id].progress else return id
    part = solution.shortage(stock, @setbacks) else return id
    allowed[part] = stock[part] - stock[part] % shares
    least = solution.part_count
  }
}

// Tries the fewest parts that haven't been ruled out. That settles the problem, or rules those out.
fn Planner.advance(edit self, id: ProblemId) fails NanDistance {
  :at_least(size) = @problems[id].progress else return
  stock = copy @problems[id].stock
  var best: Progress<T, D> = :impossible
  match @problems[id].task {
    :one(need) => best = @attempt(need, stock, size)
    :first(_) if size > stock.sum(quantity => Total(quantity)) => {}
    :first(count) => {
      whole = Division { need: count - 1, stock, for_need: stock, for_earlier: stock }

      // allow(may-not-terminate): the problems that it advances in turn have fewer needs.
      @divide(whole, size, edit best)
    }
  }

  @problems[id].progress = best
}

fn Planner.attempt(edit self, need: Size, stock: [Int], size: Total) -> Progress<T, D>
    fails NanDistance {
  // The copies are alike, so each has an equal share of the stock.
  copies = @needs[need].copies
  var share = copy @kit
  for part, quantity in stock { share.stock[part].quantity = quantity / copies }
  length = Size((size + copies - 1) / copies)
  attempt = @needs[need].attempt(share, length, @extra_table_size) catch _ {
    fail NanDistance { need }
  }

  for part, quantity in stock {
    if quantity == @kit.stock[part].quantity { continue }
    if @setbacks[part] == untried { @setbacks[part] = 0 }
    if attempt is not :met(_) { @setbacks[part] += 1 }
  }

  match attempt {
    :met(recipe) => :solved(Frozen.of(Solution<T, D>.of(recipe, copies, stock.size)))
    :try_longer => :at_least(Total(length + 1) * copies)
    :hopeless => :impossible
  }
}

// Improves on `best` with the best solution of `size` parts that keeps to the division. If there's
// none, it does so with the next number of parts that's worth trying.
fn Planner.divide(edit self, division: Division, size: Total, edit best: Progress<T, D>)
    fails NanDistance {
  apart = @solve_apart(division, size)
  if not apart.is_better_than(best) { return }

  if apart is :solved(both) and both.shortage(division.stock, @setbacks) is some(part) {
    taken = both.recipes[division.need].expression.pieces().count(piece => piece == part)
    copies = @needs[division.need].copies
    var giving_up = copy division, keeping = copy division
    giving_up.for_need[part] = (taken - 1) * copies
    keeping.for_earlier[part] = division.stock[part] - taken * copies
    @divide(giving_up, size, edit best)
    @divide(keeping, size, edit best)
  } else {
    best = apart
  }
}

// Solves each side of a division by itself, but stops once they take more than `size` parts in all.
fn Planner.solve_apart(edit self, division: Division, size: Total) -> Progress<T, D>
    fails NanDistance {
  var reserved: Total = 0
  for part, quantity in division.stock { reserved += quantity - division.for_earlier[part] }
  if reserved > Total(@needs[division.need].max_parts) * @needs[division.need].copies {
    return :impossible
  }

  loop {
    ours = @look_up(:one(division.need), division.for_need)
    theirs = @look_up(:first(division.need), division.for_earlier)
    our_least = @problems[ours].progress.least() else return :impossible
    their_least = @problems[theirs].progress.least() else return :impossible
    least = max(our_least, reserved) + their_least
    if least > size { return :at_least(least) }

    if @problems[ours].progress is :solved(last)
        and @problems[theirs].progress is :solved(earlier) {
      return :solved(Frozen.of(earlier.followed_by(last)))
    }

    // Both sides take a step, since one may go on for ever where the other soon proves impossible.
    @advance(ours)
    if @problems[ours].progress is not :impossible { @advance(theirs) }
  }
}
