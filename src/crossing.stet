// Binary search in a sequence that may rise or fall, and may have gaps.

// The values in start..at haven't reached the target, and those in at..end have. There are only
// gaps outside those.
pub data Crossing { start: Int, at: Int, end: Int }

// Returns none if the sequence is all gaps.
pub fn find<T: Ordered>(count: Size, target: T, value_at: fn(Int) -> T?) -> Crossing? {
  (start, first) = try first_value(0, count, value_at)
  (last_at, last) = try last_value(start, count, value_at)
  end = last_at + 1
  is_rising = first <= last
  if has_reached(first, target, is_rising) { return Crossing { start, at: start, end } }
  if not has_reached(last, target, is_rising) { return Crossing { start, at: end, end } }

  var low = start + 1, high = last_at
  while low < high {
    middle = (low + high) / 2
    if first_value(middle, high, value_at) is some((at, value))
        and not has_reached(value, target, is_rising) {
      low = at + 1
    } else {
      high = middle
    }
  }

  Crossing { start, at: low, end }
}

fn has_reached<T: Ordered>(value: T, target: T, is_rising: Bool) -> Bool {
  if is_rising { value >= target } else { value <= target }
}

fn first_value<T>(start: Int, end: Int, value_at: fn(Int) -> T?) -> (Int, T)? {
  for at in start..end {
    if value_at(at) is some(value) { return (at, value) }
  }

  none
}

fn last_value<T>(start: Int, end: Int, value_at: fn(Int) -> T?) -> (Int, T)? {
  for at in reverse start..end {
    if value_at(at) is some(value) { return (at, value) }
  }

  none
}
