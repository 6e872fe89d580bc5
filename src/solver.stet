// Finds the best solution for one team of needs.
//
// One need is set aside, and it and the others are first solved apart, as if each side
// had the stock to itself. If a part then runs short, either that need takes less of it, or the
// others have to leave it that much, and both are tried.
//
// The work is done in steps, each of which tries one more number of parts. So a long recipe isn't
// looked for while shorter ones might still do.
//
// A `size` is the parts of one recipe, but stocks and totals here count every copy. A step goes
// straight to the next total that could work, and doesn't count up to it. But while a need with
// many copies could give way, one with few is tried at every length that would cost less in all.

import ./kit { Kit }
import ./need { Need }
import ./plan { NoPlan }
import ./setbacks { Setbacks }
import ./solution { Choice, Progress, Solution, Total, total_of }
import ./sweep { Sweep }

// One need, by its position, either alone or with the needs of a problem that has the whole stock.
type Task { need: Size, others: ProblemId? = none }

// A part that a task may use less of than there is in the whole stock.
type Cap { part: Size, quantity: Int }

// The caps are in the order of the stock.
type Problem<T: Owned, D: Owned> { task: Task, caps: List<Cap>, progress: Progress<T, D> }

type ProblemId = index of Solver.problems

// How much of a stock a need may use, and how much the others may. The two can overlap.
type Division {
  need: Size,
  others: Task,
  stock: [Int],
  for_need: List<Int>,
  // The rest is reserved for the need. If it uses less than that, another division has the plan.
  for_others: List<Int>,
}

type NanDistance { need: Size }

pub type Solver<T: Owned + Copy + Ordered, D: Owned + Copy + Ordered> {
  kit: read Kit<T>,
  needs: [Need<T, D>],
  extra_table_size: Size,
  setbacks: Setbacks,
  problems: List<Problem<T, D>> = [],
  ids: Map<(Task, List<Cap>), ProblemId> = Map(),
  // Tables can be large, so this only ever has the sweep of the last problem that was searched.
  sweeps: Map<ProblemId, Sweep<T, D>> = Map(),
  // The recipes that were found since `take_found` was last called, oldest first.
  found: List<Frozen<Choice<T, D>>> = [],
}

// Each need has to ask for at least one copy.
pub fn Solver.new(kit: Kit<T>, needs: [Need<T, D>], extra_table_size: Size) -> Solver<T, D> {
  from kit, needs

  Solver { kit, needs, extra_table_size, setbacks: Setbacks(kit.stock.size) }
}

// True if the need can be met with the whole stock to itself.
pub fn Solver.is_in_reach(edit self, need: Size) -> Bool fails NoPlan {
  claim if fails { fails :nan_distance(_) }

  @solve([need], room: total_of(@kit.quantities())) is :solved(_)
}

// Solves the first of the needs, then the first two, and so on, each time from the whole stock. It
// tries no more than `room` parts in all, and returns `:at_least` if it would have to.
pub fn Solver.solve(edit self, team: [Size], room: Total) -> Progress<T, D> fails NoPlan {
  require team.size > 0

  claim if fails { fails :nan_distance(_) }

  var id = @problem(Task { need: team[0] }, caps: [], least: 1), joining = team[1..]
  loop {
    while @problems[id].progress is :at_least(total) and total <= room {
      @advance(id) catch nan { fail :nan_distance(nan.need) }
    }

    progress = @problems[id].progress
    if joining.is_empty() or progress is not :solved(_) { return progress }
    id = @problem(Task { need: joining[0], others: id }, caps: [], least: 1)
    joining = joining[1..]
  }
}

// Returns each recipe that has been found for a need since the last call, even if it was given up.
pub fn Solver.take_found(edit self) -> List<Frozen<Choice<T, D>>> { replace(edit @found, []) }

// Finds a problem, or adds it. It's known to take at least `least` parts.
fn Solver.problem(edit self, task: Task, caps: [Cap], least: Total) -> ProblemId {
  key = (task, copy caps)
  if @ids.get(key) is some(id) { return id }

  id = ProblemId(@problems.size)
  @problems.push(Problem { task, caps, progress: :at_least(least) })
  @ids[key] = id
  id
}

// Returns a problem whose progress is also true of doing the task with only `stock`. It starts from
// the whole stock, and only counts a shortage that gets in the way of a solution. So one problem
// serves for all the stocks that differ in parts that don't matter to it.
fn Solver.look_up(edit self, task: Task, stock: [Int]) -> ProblemId {
  // A need's copies take a part in equal shares, so a remainder doesn't matter to it either.
  shares = if task.others is none { @needs[task.need].copies } else { 1 }
  var caps = List<Cap>(), least: Total = 1
  loop {
    id = @problem(task, caps, least)
    :solved(solution) = @problems[id].progress else return id
    part = @setbacks.worst_shortage(solution.used, stock) else return id
    cap = Cap { part, quantity: stock[part] - stock[part] % shares }
    caps.insert(caps.partition_point(other => other.part < part), cap)
    least = solution.part_count
  }
}

// Tries the fewest parts that haven't been ruled out. That settles the problem, or rules those out.
fn Solver.advance(edit self, id: ProblemId) fails NanDistance {
  :at_least(total) = @problems[id].progress else return
  var stock = @kit.quantities()
  for cap in @problems[id].caps { stock[cap.part] = cap.quantity }

  Task { need, others } = @problems[id].task
  progress = match others {
    none => @attempt(id, stock, total)
    some(_) if total > total_of(stock) => :impossible
    some(rest) => {
      whole = Division {
        need,
        others: @problems[rest].task,
        stock,
        for_need: stock,
        for_others: stock,
      }

      // allow(may-not-terminate): the problems that it advances in turn have fewer needs.
      @divide(whole, total, best: :impossible)
    }
  }

  @problems[id].progress = progress
}

// Takes one step in the search for a need that's alone in its problem.
fn Solver.attempt(edit self, id: ProblemId, stock: [Int], total: Total) -> Progress<T, D>
    fails NanDistance {
  // The copies are alike, so each has an equal share of the stock.
  need = @problems[id].task.need
  Need { goal, max_parts, tolerance, copies } = @needs[need]
  var share = copy @kit
  for part, quantity in stock { share.stock[part].quantity = quantity / copies }

  if not @sweeps.has(id) { @sweeps.clear() }
  edit sweep = @sweeps.get_or_insert_by(id, () => {
    size = Size((total + copies - 1) / copies)
    Sweep<T, D>.new(share, goal, size, max_parts, tolerance, @extra_table_size)
  })

  found = sweep.step(share, goal) catch _ { fail NanDistance { need } }
  next_size = sweep.next_size
  for part, quantity in stock {
    if quantity < @kit.stock[part].quantity {
      @setbacks.note_search(part, has_failed: found is none)
    }
  }

  if found is some(recipe) {
    solution = Solution<T, D>.of(Choice { need, recipe }, copies, stock.size)
    @found.extend(solution.choices)
    return :solved(Frozen.of(solution))
  }

  if next_size is some(longer) { :at_least(Total(longer) * copies) } else { :impossible }
}

// Returns the best solution of `total` parts that keeps to the division, or if there's none, the
// next number of parts that's worth trying. If that's no better than `best`, it returns `best`.
fn Solver.divide(
  edit self,
  division: Division,
  total: Total,
  take best: Progress<T, D>,
) -> Progress<T, D> fails NanDistance {
  apart = @solve_apart(division, total)
  if not apart.is_better_than(best) { return best }

  :solved(both) = apart else return apart
  part = @setbacks.worst_shortage(both.used, division.stock) else return apart
  taken = both.taken_by(division.need, part)
  copies = @needs[division.need].copies
  var giving_up = copy division, keeping = copy division
  giving_up.for_need[part] = (taken - 1) * copies
  keeping.for_others[part] = division.stock[part] - taken * copies
  so_far = @divide(giving_up, total, best)

  // If giving the part up cost nothing, keeping it can't be better.
  if apart.is_better_than(so_far) { @divide(keeping, total, so_far) } else { so_far }
}

// Solves each side of a division by itself, but stops once they take more than `total` parts in
// all.
fn Solver.solve_apart(edit self, division: Division, total: Total) -> Progress<T, D>
    fails NanDistance {
  var reserved: Total = 0
  for part, quantity in division.stock { reserved += quantity - division.for_others[part] }
  if reserved > Total(@needs[division.need].max_parts) * @needs[division.need].copies {
    return :impossible
  }

  loop {
    ours = @look_up(Task { need: division.need }, division.for_need)
    theirs = @look_up(division.others, division.for_others)
    our_least = @problems[ours].progress.least() else return :impossible
    their_least = @problems[theirs].progress.least() else return :impossible
    least = max(our_least, reserved) + their_least
    if least > total { return :at_least(least) }

    if @problems[ours].progress is :solved(one) and @problems[theirs].progress is :solved(rest) {
      return :solved(Frozen.of(rest.plus(one)))
    }

    // Both sides take a step, since one may go on for ever where the other soon proves impossible.
    @advance(ours)
    if @problems[ours].progress is not :impossible { @advance(theirs) }
  }
}
