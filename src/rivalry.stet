// Learns which needs compete for which parts, so that the planner can deal with rivals together.
//
// The planner sets one need aside at a time. Each part that's in dispute between the needs that are
// set aside and the rest can double its work on the rest. So it pays to set a need's rivals aside
// soon after it. Any order would give as good a plan.

pub type Rivalry { wishes: List<Wishes>, kinds: Size }

// A need's keenness is 1 for the parts of the first recipe that was found for it, 1/2 for those
// that are new in the second, and so on, since it's less and less likely to fall back on them.
type Wishes { recipe_count: Int = 0, keenness: Map<Int, F64> = Map() }

// The total keenness on one part of the needs that are set aside, and of the rest.
type Demand { aside: F64 = 0.0, rest: F64 = 0.0 }

// A new order loses the work that was done in the old one, so it has to be clearly better.
const worthwhile_share = 0.8

// `kinds` is the number of positions in the stock.
pub fn Rivalry.new(need_count: Size, kinds: Size) -> Rivalry {
  Rivalry { wishes: List.filled(need_count, Wishes {}), kinds }
}

pub fn Rivalry.note_recipe(edit self, need: Size, pieces: [Int]) {
  edit wishes = @wishes[need]
  wishes.recipe_count += 1
  for part in pieces {
    _ = wishes.keenness.get_or_insert(part, 1.0 / F64(wishes.recipe_count))
  }
}

// Puts some needs in an order for setting them aside, which goes from last to first. The last one
// stays last.
pub fn Rivalry.arrange(self, needs: [Size]) -> List<Size> {
  require needs.size > 0

  var demands = @demands(needs), rest = needs.reversed(), order = List<Size>(), next: Int? = 0
  while next is some(at) {
    need = rest.remove(at)
    order.push(need)
    @set_aside(need, edit demands)
    next = rest.find_min_by(other => @added_dispute(other, demands))
  }

  order.reverse()
  if @total_dispute(order) < worthwhile_share * @total_dispute(needs) { order } else { needs }
}

// Adds up how much is in dispute after each need is set aside.
fn Rivalry.total_dispute(self, order: [Size]) -> F64 {
  var demands = @demands(order), dispute = 0.0, total = 0.0
  for need in reverse order {
    dispute += @added_dispute(need, demands)
    total += dispute
    @set_aside(need, edit demands)
  }

  total
}

// The demand for each part, before any of the needs is set aside.
fn Rivalry.demands(self, needs: [Size]) -> List<Demand> {
  var demands = List.filled(@kinds, Demand {})
  for need in needs {
    for part, keenness in @wishes[need].keenness { demands[part].rest += keenness }
  }

  demands
}

fn Rivalry.set_aside(self, need: Size, edit demands: List<Demand>) {
  for part, keenness in @wishes[need].keenness { demands[part] = demands[part].moved(keenness) }
}

// Setting a need aside starts disputes with the rest, and may end some with those before it.
fn Rivalry.added_dispute(self, need: Size, demands: [Demand]) -> F64 {
  var added = 0.0
  for part, keenness in @wishes[need].keenness {
    added += demands[part].moved(keenness).dispute() - demands[part].dispute()
  }

  added
}

fn Demand.moved(self, keenness: F64) -> Demand {
  Demand { aside: @aside + keenness, rest: @rest - keenness }
}

// A part counts once at most, or one that every need wants would hide all of their other disputes.
fn Demand.dispute(self) -> F64 { min(@aside, 1.0) * min(@rest, 1.0) }
