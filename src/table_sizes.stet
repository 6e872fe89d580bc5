// Decides which tables a search gets, and how long a recipe they're made for.
//
// The answers depend on just two things: that the tables reach `least_table`, and that they're made
// for recipes at least as long as the one that's searched for. Every other number here only saves
// time. If the promises are true, changing one can't change how close the answers are, though it
// may change which of two tied recipes is returned.

import ./goal { Goal }
import ./kit { Kit }

// The largest table that a search for `size` parts can't do without. One operand of every join has
// at most half of its parts.
pub fn least_table(size: Size) -> Size { size / 2 }

// How many of a recipe's parts are best left to the search, outside its largest table.
table parts_left_to_search(can_bisect: Bool, only_stacks: Bool) -> Int {
  // A search that tries every row gains from each table that it can have.
  false | _     => 1
  // A table that's one part short of a recipe costs more to build than a binary search would save.
  true  | false => 2
  // A stack is split in just one place, so a few parts on the other side cost it little.
  true  | true  => 4
}

// A stack's extra tables only pay for themselves over many lengths, and a job may try just one.
const stack_tables_per_length = 2

// The largest table that's worth building, to search for a recipe of `size` parts. This length is
// one of the `lengths_tried`.
pub fn most_useful_table<T: Owned, D: Owned>(
  kit: Kit<T>,
  goal: Goal<T, D>,
  size: Size,
  lengths_tried: Int,
) -> Int {
  can_bisect = goal.is_monotonic and kit.operations.all(operation => operation.is_monotonic)
  useful = size - parts_left_to_search(can_bisect, kit.only_stacks())
  if kit.only_stacks() { min(useful, stack_tables_per_length * lengths_tried) } else { useful }
}

// A stack's tables hardly change with a part that has run out this many times over.
const times_over = 3

// The longest recipe to make tables for, once a search has reached `size` parts.
pub fn horizon<T: Owned>(kit: Kit<T>, size: Size, longest: Size) -> Size {
  require size <= longest

  claim size <= result <= longest

  // Looking further is free until another part could run out.
  spent = if kit.only_stacks() { size / times_over } else { 0 }
  scarcest = kit.quantities().filter(quantity => quantity > spent).min() else longest
  if size <= scarcest { min(scarcest, longest) } else { next_rung(size, longest) }
}

// Up to about this length, each part more can treble the tables' cost, so no length is skipped.
const short_recipe = 8

// Beyond that a part adds little, and making the tables again for each length would cost more. So
// each rung is below the last by one in this many of the parts that it has over a short recipe.
const rung_divisor = 4

// Tables are made for a ladder of lengths, and this is the lowest rung that reaches `size`.
// Counting down from the limit keeps the last step from being a small one.
fn next_rung(size: Size, longest: Size) -> Size {
  require size <= longest

  claim size <= result <= longest

  var rung = longest
  loop {
    lower = rung - max((rung - short_recipe) / rung_divisor, 1)
    if lower < size { return rung }
    rung = lower
  }
}

test "the rungs are one part apart for short recipes, and further for long ones" {
  expect [5, 6, 15, 16].map(size => next_rung(size, 100)) == [5, 6, 15, 17]
  expect [77, 78, 100].map(size => next_rung(size, 100)) == [77, 100, 100]
}
