// How parts are put together. The numbers are positions in a Kit's stock and in its operations.
pub type Expression = part(Size) | join(Size, Expression, Expression)

// Returns the stock position of each piece that it uses, from left to right.
pub fn Expression.pieces(self) -> List<Int> {
  claim result == @leaves()

  match self {
    :part(position) => [position]
    :join(_, left, right) => left.pieces() + right.pieces()
  }
}

// The same list, for claims.
pub spec fn Expression.leaves(self) -> [Int] {
  claim result.size >= 1 and (result.size == 1) == (self is :part(_))

  match self {
    :part(position) => [position]
    :join(_, left, right) => left.leaves() + right.leaves()
  }
}

expect Expression.join(0, :part(2), :join(1, :part(0), :part(2))).pieces() == [2, 0, 2]
