// Shares one stock among the needs of a job.
//
// Each need starts out in a team of its own. If the teams' best solutions all fit together, nothing
// is better. Teams that run short of a part are merged, and solved as one.
//
// In a team, one need is set aside, and it and the others are first solved apart, as if each side
// had the stock to itself. If a part then runs short, either that need takes less of it, or the
// others have to leave it that much, and both are tried.
//
// The work is done in steps, each of which tries one more number of parts. So a long recipe isn't
// looked for while shorter ones might still do.
//
// Stocks and numbers of parts here count every copy. A step goes straight to the next total that
// could work, and doesn't count up to it. But while a need with many copies could give way, one
// with few is tried at every length that would cost less in all.

import ./expression { Expression }
import ./kit { Kit }
import ./need { Need }
import ./plan { NoPlan }
import ./rivalry { Rivalry }
import ./solution { Choice, Progress, Solution, Total }
import ./sweep { Sweep }

// One need, by its position, either alone or with the needs of a problem that has the whole stock.
type Task { need: Size, others: ProblemId? = none }

// A part that a task may use less of than there is in the whole stock.
type Cap { part: Size, quantity: Int }

// The caps are in the order of the stock.
type Problem<T: Owned, D: Owned> { task: Task, caps: List<Cap>, progress: Progress<T, D> }

type ProblemId = index of Planner.problems

// How much of a stock a need may use, and how much the others may. The two can overlap.
type Division {
  need: Size,
  others: Task,
  stock: [Int],
  for_need: List<Int>,
  // The rest is reserved for the need. If it uses less than that, another division has the plan.
  for_others: List<Int>,
}

type NanDistance { need: Size }

// A part that hasn't been short yet ranks above the rest, since it may show at once that the job is
// impossible, where another would only ever lead to longer searches.
const untried = Int.max_value()

type Planner<T: Owned + Copy + Ordered, D: Owned + Copy + Ordered> {
  kit: read Kit<T>,
  needs: [Need<T, D>],
  extra_table_size: Size,
  // For each part, how many searches have failed while it was short. The part with the most is
  // settled first, as that rules out the most. Any order would give as good a plan.
  setbacks: List<Int>,
  rivalry: Rivalry,
  problems: List<Problem<T, D>> = [],
  ids: Map<(Task, List<Cap>), ProblemId> = Map(),
  // The best solution for each team so far, and the stock that they leave between them.
  teams: List<Frozen<Solution<T, D>>> = [],
  unused: List<Int>,
  // Tables can be large, so this only ever has the sweep of the last problem that was searched.
  sweeps: Map<ProblemId, Sweep<T, D>> = Map(),
}

// Returns an expression for each need. Each has to ask for at least one copy.
pub fn best_expressions<T: Owned + Copy + Ordered, D: Owned + Copy + Ordered>(
  kit: Kit<T>,
  needs: [Need<T, D>],
  extra_table_size: Size,
) -> List<Expression> fails NoPlan {
  claim if fails {
    fails :nan_distance(_) or fails :out_of_reach(_) or fails :runs_short(_)
  }

  var planner = Planner<T, D> {
    kit,
    needs,
    extra_table_size,
    setbacks: List.filled(kit.stock.size, untried),
    rivalry: Rivalry(needs.size, kit.stock.size),
    unused: kit.quantities(),
  }

  for at in 0..needs.size { _ = planner.solve([at]) else fail :out_of_reach(at) }
  for at in 0..needs.size {
    if not planner.admit(at) { fail :runs_short(at) }
  }

  choices = planner.teams.flat_map(team => copy team.choices)
  choices.sorted_by(choice => choice.need).map(choice => choice.recipe.expression)
}

// Adds the next need to the teams. Returns false if it can't be met together with those before it.
fn Planner.admit(edit self, need: Size) -> Bool fails NoPlan {
  claim if fails { fails :nan_distance(_) }

  var members: List<Size> = [need]
  loop {
    // The new need stays last. The others are known to fit, so it's the likeliest to show at once
    // that the team can't be done.
    best =
      @solve(@rivalry.arrange(members, member => copy @needs[member].goal.target)) else return false
    short =
      List.filled_by(@unused.size, part => part).filter(part => best.used[part] > @unused[part])
    if short.is_empty() {
      for part, count in best.used { @unused[part] -= count }
      @teams.push(best)
      return true
    }

    for at in reverse 0..@teams.size {
      if short.all(part => @teams[at].used[part] == 0) { continue }

      rivals = @teams.swap_remove(at)
      for part, count in rivals.used { @unused[part] += count }
      members.extend(rivals.choices.map(choice => choice.need))
    }

    members.sort()
  }
}

// Solves the first of the needs, then the first two, and so on. Returns none if they can't all be
// met from the whole stock, or it's found that they'd leave too few parts for the other teams.
fn Planner.solve(edit self, needs: [Size]) -> Frozen<Solution<T, D>>? fails NoPlan {
  claim if fails { fails :nan_distance(_) }

  // The other teams might take different parts, but they can't take fewer.
  room = @unused.sum(quantity => Total(quantity))
  var others: ProblemId? = none, best: Frozen<Solution<T, D>>? = none
  for need in needs {
    id = @problem(Task { need, others }, caps: [], least: 1)
    while @problems[id].progress is :at_least(size) and size <= room {
      @advance(id) catch nan { fail :nan_distance(nan.need) }
    }

    :solved(solution) = @problems[id].progress else return none
    (others, best) = (id, solution)
  }

  best
}

// Finds a problem, or adds it. It's known to take at least `least` parts.
fn Planner.problem(edit self, task: Task, caps: [Cap], least: Total) -> ProblemId {
  key = (task, copy caps)
  if @ids.get(key) is some(id) { return id }

  id = ProblemId(@problems.size)
  @problems.push(Problem { task, caps, progress: :at_least(least) })
  @ids[key] = id
  id
}

// Returns a problem whose progress is also true of doing the task with only `stock`. It starts from
// the whole stock, and only counts a shortage that gets in the way of a solution. So one problem
// serves for all the stocks that differ in parts that don't matter to it.
fn Planner.look_up(edit self, task: Task, stock: [Int]) -> ProblemId {
  // A need's copies take a part in equal shares, so a remainder doesn't matter to it either.
  shares = if task.others is none { @needs[task.need].copies } else { 1 }
  var caps = List<Cap>(), least: Total = 1
  loop {
    id = @problem(task, caps, least)
    :solved(solution) = @problems[id].progress else return id
    part = solution.shortage(stock, @setbacks) else return id
    cap = Cap { part, quantity: stock[part] - stock[part] % shares }
    caps.insert(caps.partition_point(other => other.part < part), cap)
    least = solution.part_count
  }
}

// Tries the fewest parts that haven't been ruled out. That settles the problem, or rules those out.
fn Planner.advance(edit self, id: ProblemId) fails NanDistance {
  :at_least(size) = @problems[id].progress else return
  var stock = @kit.quantities(), best: Progress<T, D> = :impossible
  for cap in @problems[id].caps { stock[cap.part] = cap.quantity }
  need = @problems[id].task.need
  match @problems[id].task.others {
    none => best = @attempt(id, stock, size)
    some(_) if size > stock.sum(quantity => Total(quantity)) => {}
    some(rest) => {
      others = @problems[rest].task
      whole = Division { need, others, stock, for_need: stock, for_others: stock }

      // allow(may-not-terminate): the problems that it advances in turn have fewer needs.
      @divide(whole, size, edit best)
    }
  }

  @problems[id].progress = best
}

// Takes one step in the search for a need that's alone in its problem.
fn Planner.attempt(edit self, id: ProblemId, stock: [Int], size: Total) -> Progress<T, D>
    fails NanDistance {
  // The copies are alike, so each has an equal share of the stock.
  need = @problems[id].task.need
  Need { goal, max_parts, tolerance, copies } = @needs[need]
  var share = copy @kit
  for part, quantity in stock { share.stock[part].quantity = quantity / copies }

  if not @sweeps.has(id) { @sweeps.clear() }
  edit sweep = @sweeps.get_or_insert_by(id, () => {
    length = Size((size + copies - 1) / copies)
    Sweep<T, D>.new(share, goal, length, max_parts, tolerance, @extra_table_size)
  })

  found = sweep.step(share, goal) catch _ { fail NanDistance { need } }
  next_size = sweep.next_size
  for part, quantity in stock {
    if quantity == @kit.stock[part].quantity { continue }
    if @setbacks[part] == untried { @setbacks[part] = 0 }
    if found is none { @setbacks[part] += 1 }
  }

  if found is some(recipe) {
    @rivalry.note_recipe(need, recipe.expression.pieces())
    return :solved(Frozen.of(Solution<T, D>.of(Choice { need, recipe }, copies, stock.size)))
  }

  if next_size is some(longer) { :at_least(Total(longer) * copies) } else { :impossible }
}

// Improves on `best` with the best solution of `size` parts that keeps to the division. If there's
// none, it does so with the next number of parts that's worth trying.
fn Planner.divide(edit self, division: Division, size: Total, edit best: Progress<T, D>)
    fails NanDistance {
  apart = @solve_apart(division, size)
  if not apart.is_better_than(best) { return }

  if apart is :solved(both) and both.shortage(division.stock, @setbacks) is some(part) {
    taken = both.taken_by(division.need, part)
    copies = @needs[division.need].copies
    var giving_up = copy division, keeping = copy division
    giving_up.for_need[part] = (taken - 1) * copies
    keeping.for_others[part] = division.stock[part] - taken * copies
    @divide(giving_up, size, edit best)

    // If giving the part up cost nothing, keeping it can't be better.
    if apart.is_better_than(best) { @divide(keeping, size, edit best) }
  } else {
    best = apart
  }
}

// Solves each side of a division by itself, but stops once they take more than `size` parts in all.
fn Planner.solve_apart(edit self, division: Division, size: Total) -> Progress<T, D>
    fails NanDistance {
  var reserved: Total = 0
  for part, quantity in division.stock { reserved += quantity - division.for_others[part] }
  if reserved > Total(@needs[division.need].max_parts) * @needs[division.need].copies {
    return :impossible
  }

  loop {
    ours = @look_up(Task { need: division.need }, division.for_need)
    theirs = @look_up(division.others, division.for_others)
    our_least = @problems[ours].progress.least() else return :impossible
    their_least = @problems[theirs].progress.least() else return :impossible
    least = max(our_least, reserved) + their_least
    if least > size { return :at_least(least) }

    if @problems[ours].progress is :solved(one) and @problems[theirs].progress is :solved(rest) {
      return :solved(Frozen.of(rest.plus(one)))
    }

    // Both sides take a step, since one may go on for ever where the other soon proves impossible.
    @advance(ours)
    if @problems[ours].progress is not :impossible { @advance(theirs) }
  }
}
