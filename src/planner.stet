// Shares one stock among the needs of a job, by forming teams for the solver.
//
// Each need starts out in a team of its own. If the teams' best solutions all fit together, nothing
// is better. Teams that run short of a part are merged, and solved as one.

import ./expression { Expression }
import ./kit { Kit }
import ./need { Need }
import ./plan { NoPlan }
import ./rivalry { Rivalry }
import ./solution { Solution, total_of }
import ./solver { Solver }

type Planner<T: Owned + Copy + Ordered, D: Owned + Copy + Ordered> {
  needs: [Need<T, D>],
  solver: Solver<T, D>,
  rivalry: Rivalry,
  // The best solution for each team so far, and the stock that they leave between them.
  teams: List<Frozen<Solution<T, D>>> = [],
  unused: List<Int>,
}

// Returns an expression for each need. Each has to ask for at least one copy.
pub fn best_expressions<T: Owned + Copy + Ordered, D: Owned + Copy + Ordered>(
  kit: Kit<T>,
  needs: [Need<T, D>],
  extra_table_size: Size,
) -> List<Expression> fails NoPlan {
  claim if fails {
    fails :nan_distance(_) or fails :out_of_reach(_) or fails :runs_short(_)
  }

  var solver = Solver<T, D>.new(kit, needs, extra_table_size)
  for at in 0..needs.size {
    if not solver.is_in_reach(at) { fail :out_of_reach(at) }
  }

  rivalry = Rivalry(needs.size, kit.stock.size)
  var planner = Planner<T, D> { needs, solver, rivalry, unused: kit.quantities() }
  for at in 0..needs.size {
    if not planner.admit(at) { fail :runs_short(at) }
  }

  choices = planner.teams.flat_map(team => copy team.choices)
  choices.sorted_by(choice => choice.need).map(choice => choice.recipe.expression)
}

// Adds the next need to the teams. Returns false if it can't be met together with those before it.
fn Planner.admit(edit self, need: Size) -> Bool fails NoPlan {
  claim if fails { fails :nan_distance(_) }

  var members: List<Size> = [need]
  loop {
    team = @arrange(members)
    best = match @solver.solve(team, room: total_of(@unused)) {
      :solved(solution) => solution
      :impossible => return false
      // The other teams might take different parts, but they can't take fewer.
      :at_least(_) => return false
    }

    short =
      List.filled_by(@unused.size, part => part).filter(part => best.used[part] > @unused[part])
    if short.is_empty() {
      for part, count in best.used { @unused[part] -= count }
      @teams.push(best)
      return true
    }

    members.append(@disband_users_of(short))
    members.sort()
  }
}

// Puts a team in order for the solver, by all that it has found so far.
fn Planner.arrange(edit self, members: [Size]) -> List<Size> {
  for found in @solver.take_found() {
    @rivalry.note_recipe(found.need, found.recipe.expression.pieces())
  }

  // The new need stays last. The others are known to fit, so it's the likeliest to show at once
  // that the team can't be done.
  @rivalry.arrange(members, member => copy @needs[member].goal.target)
}

// Breaks up each team that uses one of these parts, and returns all of their needs.
fn Planner.disband_users_of(edit self, parts: [Int]) -> List<Size> {
  var freed = List<Size>()
  for at in reverse 0..@teams.size {
    if parts.all(part => @teams[at].used[part] == 0) { continue }

    rivals = @teams.swap_remove(at)
    for part, count in rivals.used { @unused[part] += count }
    freed.extend(rivals.choices.map(choice => choice.need))
  }

  freed
}
