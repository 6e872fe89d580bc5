// Recipes for some of a job's needs, and how one set of them is ranked against another.

import ./recipe { Recipe }

// A number of parts, with every copy counted. A stock can hold more in all than an Int can.
pub type Total = i128

// A recipe for each of some needs, and how many of each part all their copies use between them.
pub type Solution<T: Owned, D: Owned> {
  pub readonly recipes: List<Frozen<Recipe<T, D>>>,
  used: List<Int>,
  pub readonly part_count: Total,
}

// What's known so far of the best solution. `at_least` has a number of parts.
pub type Progress<T: Owned, D: Owned> =
  | solved(Frozen<Solution<T, D>>)
  | at_least(Total)
  | impossible

// `kinds` is the number of positions in the stock.
pub fn Solution.empty(kinds: Size) -> Solution<T, D> {
  Solution { recipes: [], used: List.filled(kinds, 0), part_count: 0 }
}

pub fn Solution.of(take recipe: Recipe<T, D>, copies: Size, kinds: Size) -> Solution<T, D> {
  var used = List.filled(kinds, 0)
  for piece in recipe.expression.pieces() { used[piece] += copies }
  part_count = Total(recipe.part_count) * copies
  Solution { recipes: [Frozen.of(recipe)], used, part_count }
}

pub fn Solution.followed_by(self, later: Solution<T, D>) -> Solution<T, D> {
  Solution {
    recipes: @recipes + later.recipes,
    used: List.filled_by(@used.size, part => @used[part] + later.used[part]),
    part_count: @part_count + later.part_count,
  }
}

// Returns a part that it uses more of than `stock` has. If there are several, it's the one that
// ranks highest.
pub fn Solution.shortage(self, stock: [Int], ranks: [Int]) -> Size? {
  var found: Size? = none
  for part, count in @used {
    if count <= stock[part] { continue }
    if found is some(other) and ranks[other] >= ranks[part] { continue }
    found = part
  }

  found
}

// The fewest parts that it could take, or none if it's impossible.
pub fn Progress.least(self) -> Total? {
  match self {
    :solved(solution) => solution.part_count
    :at_least(size) => size
    :impossible => none
  }
}

// Fewer parts are better. After that it's the first recipe's distance, then the second's, and so
// on.
pub fn Progress.is_better_than<T: Owned, D: Owned + Copy + Ordered>(
  self,
  other: Progress<T, D>,
) -> Bool {
  ours = @least() else return false
  theirs = other.least() else return true
  if ours == theirs and self is :solved(a) and other is :solved(b) {
    return a.recipes.map(recipe => recipe.distance) < b.recipes.map(recipe => recipe.distance)
  }

  ours < theirs
}
