// Tells when every longer stack is too tall to be worth a search.
//
// Values can be of any type, so there's no zero to compare a part with. Instead the parts are tried
// on one another, and the promises say what follows from that for every stack.

import ./goal { Goal }
import ./kit { Kit, Operation }

// Returns a distance that no recipe of `size` or more parts is closer than. It's none unless the
// kit only stacks, every promise is made, and all such stacks are at least as tall as the target.
pub fn least_distance<T: Owned + Copy + Ordered, D: Owned>(
  kit: Kit<T>,
  goal: Goal<T, D>,
  size: Size,
) -> D? {
  // Shorter recipes are searched in less time than it takes to try the parts.
  if size < 3 or not kit.only_stacks() { return none }

  stacking = kit.operations[0]
  if not (stacking.is_monotonic and goal.is_monotonic) { return none }

  parts = kit.stock.filter(part => part.quantity > 0).sorted_by(part => copy part.value)
  values = parts.map(part => part.value)

  // Put a stack's pieces in order. Its nth is then no thinner than the nth in the whole stock.
  var floor: T? = none, placed = 0
  for at, part in parts {
    for _ in 0..min(part.quantity, size - placed) {
      floor = if floor is some(below) { raised(stacking, below, values[at..]) } else { part.value }
      placed += 1
    }
  }

  thinnest = try floor
  if thinnest < goal.target or not only_grows(stacking, values) { return none }
  goal.distance(thinnest, goal.target)
}

// The least that a stack can be, if it's one of `tops` on a stack that's at least `floor`.
fn raised<T: Owned + Copy + Ordered>(stacking: Operation<T>, floor: T, tops: [T]) -> T? {
  // A gap says nothing of the taller stacks beyond it, except that they don't shrink.
  tops.map(top => stacking.join(floor, top) else max(floor, top)).min()
}

// True if, in a stack of three or more of these values, adding a piece or swapping one for a
// thicker one never makes it thinner. The values are in ascending order.
//
// It isn't enough that every pair is taller than its pieces, as the product of two negative numbers
// is. Each value also has to keep the order of what it's put on, and so then does any stack of
// them.
fn only_grows<T: Owned + Copy + Ordered>(stacking: Operation<T>, values: [T]) -> Bool {
  // With this, there are two heights to compare even if the parts are all alike.
  var bases = copy values
  if stacking.join(values[0], values[0]) is some(pair) { bases.push(pair) }
  bases.sort()

  values.all(value => {
    results = bases.filter_map(base => stacking.join(base, value))
    if results.any(result => result < value) { return false }

    // The promise is that the results move in one direction, so two that differ show which.
    first = results.first() else return true
    last = results[results.size - 1]
    first < last or (first == last and values.all(other => stacking.join(first, other) is none))
  })
}
