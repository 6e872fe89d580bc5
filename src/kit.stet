// What there is to build with, and what an expression means.

import ./expression { Expression }

pub data Part<T: Owned> { value: T, quantity: Size }

// A way of joining two values.
pub data Operation<T: Owned> {
  symbol: Text,
  // Returns none if the two can't be joined this way, as in a division by zero or an overflow.
  // It may be tried on values that the stock can't supply together, since checking the stock before
  // each try makes a search several times slower.
  apply: fn(T, T) -> T?,
  // Promises that swapping the two values never changes the result.
  is_commutative: Bool = false,
  // Promises that (a op b) op c is always the same as a op (b op c), even in having no result.
  is_associative: Bool = false,
  // Promises that, with either value held still, the results move in only one direction as the
  // other grows. They may rise or fall, stay level, and have gaps where there's no result. All of
  // that goes by T's own `<`, which compares a record field by field.
  is_monotonic: Bool = false,
}

pub data Kit<T: Owned> { stock: List<Part<T>>, operations: List<Operation<T>> }

// A NaN counts as no result, since it can't be sorted or be near anything.
pub fn Operation.join<T: Owned + Equal>(self, left: T, right: T) -> T? {
  value = try @apply(left, right)
  if is_nan(value) { none } else { value }
}

// True of a float that isn't a number, and of any value that holds one.
pub fn is_nan<T: Equal>(value: T) -> Bool { value != value }

pub fn Kit.quantities(self) -> List<Int> {
  claim result == @supply()

  @stock.map(part => Int(part.quantity))
}

// How many there are of each part, for claims.
internal spec fn Kit.supply(self) -> [Int] { @stock.map(part => Int(part.quantity)) }

// True if a recipe is just a stack of pieces, whose order and grouping make no difference.
pub fn Kit.only_stacks(self) -> Bool {
  @operations is [only] and only.is_commutative and only.is_associative
}

// The most pieces that one recipe can have.
pub fn Kit.usable_pieces(self, max_parts: Size) -> Size {
  claim result == min(max_parts, @stock.sum(part => part.quantity))

  var total: Size = 0
  for part in @stock { total = min(total + part.quantity, max_parts) }
  total
}

// What an expression makes, for claims. It calls the caller's functions and none of this package's.
pub spec fn Kit.value_of<T: Owned + Copy + Equal>(self, expression: Expression) -> T? {
  match expression {
    :part(position) => @stock.get(position)?.value
    :join(at, left, right) => {
      operation = try @operations.get(at)
      value = try operation.apply(try @value_of(left), try @value_of(right))
      if value == value { value } else { none }
    }
  }
}

// Returns none if one of the joins has no result. The expression's positions must be in this kit.
pub fn Kit.evaluate<T: Owned + Copy + Equal>(self, expression: Expression) -> T? {
  claim identical(result, @value_of(expression))

  match expression {
    :part(position) => @stock[position].value
    :join(operation, left, right) =>
      @operations[operation].join(try @evaluate(left), try @evaluate(right))
  }
}

// Writes an expression out, as in "100 + (220 || 330)".
pub fn Kit.format<T: Owned + Shown>(self, expression: Expression) -> Text {
  @format_with(expression, position => "{@stock[position].value}")
}

// The same, with your own name for each position in the stock.
pub fn Kit.format_with(self, expression: Expression, name: fn(Size) -> Text) -> Text {
  match expression {
    :part(position) => name(position)
    :join(operation, left, right) => {
      symbol = @operations[operation].symbol
      "{@format_operand(left, name)} {symbol} {@format_operand(right, name)}"
    }
  }
}

// The caller's operations have no precedence, so every inner join gets parentheses.
fn Kit.format_operand(self, operand: Expression, name: fn(Size) -> Text) -> Text {
  text = @format_with(operand, name)
  if operand is :part(_) { text } else { "({text})" }
}
