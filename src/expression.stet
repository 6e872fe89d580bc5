// How parts are put together. The numbers are positions in a Kit's stock and in its operations.
pub type Expression = part(Size) | join(Size, Expression, Expression)

pub fn Expression.part_count(self) -> Int {
  claim result == @leaves().size

  match self {
    :part(_) => 1
    :join(_, left, right) => left.part_count() + right.part_count()
  }
}

// Returns how many pieces it takes from one position in the stock.
pub fn Expression.count_of(self, part: Int) -> Int {
  claim result == @leaves().count(leaf => leaf == part)

  match self {
    :part(position) => Int(position == part)
    :join(_, left, right) => left.count_of(part) + right.count_of(part)
  }
}

// The stock position of each piece, from left to right.
pub spec fn Expression.leaves(self) -> [Int] {
  match self {
    :part(position) => [position]
    :join(_, left, right) => left.leaves() + right.leaves()
  }
}

test "each piece is counted, however deep it is" {
  expression = Expression.join(0, :part(2), :join(1, :part(0), :part(2)))
  expect expression.part_count() == 3
  expect [0, 1, 2].map(part => expression.count_of(part)) == [1, 0, 2]
}
