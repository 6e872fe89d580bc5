// Learns which needs compete for which parts, so that the planner can deal with rivals together.
//
// The planner sets one need aside at a time. Each part that's in dispute between the needs that are
// set aside and the rest can double its work on the rest. So it pays to set a need's rivals aside
// soon after it. Any order would give as good a plan.

pub type Rivalry { wishes: List<Wishes>, kinds: Size }

// A need's keenness is 1 for the parts of the first recipe that was found for it, 1/2 for those
// that are new in the second, and so on, since it's less and less likely to fall back on them.
type Wishes { recipe_count: Int = 0, keenness: Map<Int, F64> = Map() }

// The total keenness on one part of the needs that are set aside, and of the rest.
type Demand { aside: F64 = 0.0, rest: F64 = 0.0 }

// A new order loses the work that was done in the old one, so it has to be clearly better.
const tolerated_dispute = 1.25

// `kinds` is the number of positions in the stock.
pub fn Rivalry.new(need_count: Size, kinds: Size) -> Rivalry {
  Rivalry { wishes: List.filled(need_count, Wishes {}), kinds }
}

pub fn Rivalry.note_recipe(edit self, need: Size, pieces: [Int]) {
  edit wishes = @wishes[need]
  wishes.recipe_count += 1
  for part in pieces {
    _ = wishes.keenness.get_or_insert(part, 1.0 / F64(wishes.recipe_count))
  }
}

// Puts some needs in an order for setting them aside, which goes from last to first. The last one
// stays last. It's the first of three orders that's nearly as good as the third.
//
// Sorting by target foresees disputes that haven't come up yet, since needs with similar targets
// tend to want the same parts. But that isn't so of every kit.
pub fn Rivalry.arrange<T: Ordered>(self, needs: [Size], target_of: fn(Size) -> T) -> List<Size> {
  require needs.size > 0

  last = needs.size - 1
  by_target = needs[..last].sorted_by(need => target_of(need)) + needs[last..]
  by_rivals = @rivals_together(needs)
  bar = @total_dispute(by_rivals) * tolerated_dispute
  if @total_dispute(needs) <= bar { return needs }
  if @total_dispute(by_target) <= bar { by_target } else { by_rivals }
}

// After the last need, each one that's set aside is the one that adds least to the dispute.
fn Rivalry.rivals_together(self, needs: [Size]) -> List<Size> {
  var demands = @demands(needs), rest = needs.reversed(), order = List<Size>(), next: Int? = 0
  while next is some(at) {
    need = rest.remove(at)
    order.push(need)
    @set_aside(need, edit demands)
    next = rest.find_min_by(other => @added_dispute(other, demands))
  }

  order.reversed()
}

// Adds up how much is in dispute after each need is set aside.
fn Rivalry.total_dispute(self, order: [Size]) -> F64 {
  var demands = @demands(order), dispute = 0.0, total = 0.0
  for need in reverse order {
    dispute += @added_dispute(need, demands)
    total += dispute
    @set_aside(need, edit demands)
  }

  total
}

// The demand for each part, before any of the needs is set aside.
fn Rivalry.demands(self, needs: [Size]) -> List<Demand> {
  var demands = List.filled(@kinds, Demand {})
  for need in needs {
    for part, keenness in @wishes[need].keenness { demands[part].rest += keenness }
  }

  demands
}

fn Rivalry.set_aside(self, need: Size, edit demands: List<Demand>) {
  for part, keenness in @wishes[need].keenness { demands[part] = demands[part].moved(keenness) }
}

// Setting a need aside starts disputes with the rest, and may end some with those before it.
fn Rivalry.added_dispute(self, need: Size, demands: [Demand]) -> F64 {
  var added = 0.0
  for part, keenness in @wishes[need].keenness {
    added += demands[part].moved(keenness).dispute() - demands[part].dispute()
  }

  added
}

fn Demand.moved(self, keenness: F64) -> Demand {
  Demand { aside: @aside + keenness, rest: @rest - keenness }
}

// A part counts once at most, or one that every need wants would hide all of their other disputes.
fn Demand.dispute(self) -> F64 { min(@aside, 1.0) * min(@rest, 1.0) }
