import ./kit { is_nan }

// What to aim for. D is the type of a distance, where less is closer.
pub data Goal<T: Owned, D: Owned> {
  target: T,
  // Takes a value and then the target. Like an operation, it may be tried on a value that the stock
  // can't make, which may be the target itself.
  distance: fn(T, T) -> D,
  // Promises that the distance never shrinks as a value moves away from the target, up or down.
  // The two sides needn't be measured alike. That goes by each type's own `<`, which compares a
  // record field by field.
  is_monotonic: Bool = false,
}

// Where a NaN turned up. It's neither closer nor farther than anything, so no answer would be
// right.
pub type NotANumber = part(Size) | target | distance

pub NotANumber is Shown {
  fn text(self) -> Text {
    match self {
      :part(position) => "the part at position {position} of the stock isn't a number"
      :target => "the target isn't a number"
      :distance => "the distance from a value to the target isn't a number"
    }
  }
}

pub fn Goal.measure<T: Owned, D: Owned + Equal>(self, value: T) -> D fails NotANumber {
  distance = @distance(value, @target)
  if is_nan(distance) { fail :distance }
  distance
}

// True if nothing can be closer. Only a monotonic distance is known to be least at the target.
pub fn Goal.is_unbeatable<T: Owned, D: Owned + Ordered>(self, distance: D) -> Bool {
  @is_monotonic and distance <= @distance(@target, @target)
}
