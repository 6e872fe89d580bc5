// Recipes for some of a job's needs, and how one set of them is ranked against another.

import ./recipe { Recipe }

// A number of parts, with every copy counted. A stock can hold more in all than an Int can.
pub type Total = i128

pub fn total_of(quantities: [Int]) -> Total { quantities.sum(quantity => Total(quantity)) }

// The recipe for one need, which is given by its position in the job.
pub data Choice<T: Owned, D: Owned> { need: Size, recipe: Recipe<T, D> }

// A recipe for each of some needs, and how many of each part all their copies use between them.
pub type Solution<T: Owned, D: Owned> {
  // These are in the order of the job, whatever order they were made in.
  pub readonly choices: List<Frozen<Choice<T, D>>>,
  pub readonly used: List<Int>,
  pub readonly part_count: Total,
}

// What's known so far of the best solution. `at_least` has a total.
pub type Progress<T: Owned, D: Owned> =
  | solved(Frozen<Solution<T, D>>)
  | at_least(Total)
  | impossible

// `kinds` is the number of positions in the stock.
pub fn Solution.of(take choice: Choice<T, D>, copies: Size, kinds: Size) -> Solution<T, D> {
  var used = List.filled(kinds, 0)
  for piece in choice.recipe.expression.pieces() { used[piece] += copies }
  part_count = Total(choice.recipe.part_count) * copies
  Solution { choices: [Frozen.of(choice)], used, part_count }
}

// Adds the solution for one more need.
pub fn Solution.plus(self, one: Solution<T, D>) -> Solution<T, D> {
  require one.choices.size == 1

  at = @place_of(one.choices[0].need)
  Solution {
    choices: @choices[..at] + one.choices + @choices[at..],
    used: List.filled_by(@used.size, part => @used[part] + one.used[part]),
    part_count: @part_count + one.part_count,
  }
}

// How many of a part go into each copy of one of its needs.
pub fn Solution.taken_by(self, need: Size, part: Size) -> Int {
  @choices[@place_of(need)].recipe.expression.pieces().count(piece => piece == part)
}

// Where a need's choice is, or would go.
fn Solution.place_of(self, need: Size) -> Int {
  @choices.partition_point(choice => choice.need < need)
}

// The fewest parts that it could take, or none if it's impossible.
pub fn Progress.least(self) -> Total? {
  match self {
    :solved(solution) => solution.part_count
    :at_least(total) => total
    :impossible => none
  }
}

// Fewer parts are better. After that it's the first recipe's distance, then the second's, and so
// on.
pub fn Progress.is_better_than<T: Owned, D: Owned + Copy + Ordered>(
  self,
  other: Progress<T, D>,
) -> Bool {
  ours = @least() else return false
  theirs = other.least() else return true
  if ours == theirs and self is :solved(a) and other is :solved(b) {
    return a.choices.map(it => it.recipe.distance) < b.choices.map(it => it.recipe.distance)
  }

  ours < theirs
}
