part of search

// The drawer has the whole stock, there's a choice of ways for each of `operands` operands, and
// they leave `parts_left` parts to place.
spec fn Search.is_ready(self, operands: Int, parts_left: Int) -> Bool {
  @drawer.unused == @kit.supply()
    and @choices.size == operands
    and are_uniform(@tables.groups, @choices)
    and @parts_left() == parts_left
}

spec fn Search.parts_left(self) -> Int {
  @size - @choices.sum(ways => way_size(@tables.groups, ways))
}

// Whatever was tried since `before` has been undone, though it may have found a closer recipe.
spec fn Search.is_restored(self, before: Search<T, D>) -> Bool {
  @drawer.unused == before.drawer.unused
    and @choices == before.choices
    and identical(@steps, before.steps)
    and (identical((@best, @to_beat), (before.best, before.to_beat)) or @has_beaten(before.to_beat))
}

spec fn Search.has_beaten(self, to_beat: D?) -> Bool {
  @best is some(recipe)
    and identical(@to_beat, some(recipe.distance))
    and if to_beat is some(bar) { recipe.distance < bar }
}

// It's looking for a single part, in tables that were made from its own stock.
spec fn Search.wants_one_part(self) -> Bool {
  @size == 1 and @steps.size == 0 and @tables.quantities == @kit.supply()
}

spec fn way_size(groups: Groups, ways: [GroupId]) -> Int {
  if ways.first() is some(way) { groups.contents(Int(way)).size } else { 0 }
}

// Within each choice, all the ways have the same number of pieces.
spec fn are_uniform(groups: Groups, choices: [[GroupId]]) -> Bool {
  every ways in choices {
    every way in ways { groups.contents(Int(way)).size == way_size(groups, ways) }
  }
}

// So the number of pieces doesn't depend on which are picked.
proof fn pick_size(groups: Groups, choices: [[GroupId]], start: Int, picked: [GroupId]) {
  require 0 <= start <= picked.size, picked.size == choices.size, are_uniform(groups, choices)
  require every at in 0..picked.size { choices[at].has(picked[at]) }
  decreases picked.size - start

  claim pieces_from(groups, picked, start).size
    == choices[start..].sum(ways => way_size(groups, ways))

  if start < picked.size { pick_size(groups, choices, start + 1, picked) }
}
