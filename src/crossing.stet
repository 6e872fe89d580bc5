// Binary search in a sequence that may rise or fall, and may have gaps.

// The values in start..at haven't reached the target, and those in at..end have. There are only
// gaps outside those.
pub data Crossing { start: Int, at: Int, end: Int }

pub spec fn are_gaps<T>(start: Int, end: Int, value_at: fn(Int) -> T?) -> Bool {
  every at in start..end { value_at(at) is none }
}

// Apart from its gaps, the sequence never falls, or if not `is_rising`, never rises.
pub spec fn is_in_order<T: Ordered>(count: Int, value_at: fn(Int) -> T?, is_rising: Bool) -> Bool {
  every later in 0..count {
    every earlier in 0..=later {
      if value_at(earlier) is some(a) and value_at(later) is some(b) {
        if is_rising { a <= b } else { a >= b }
      }
    }
  }
}

// The values before `split` are all short of the target, and the rest are at it or past it.
pub spec fn crosses_at<T: Ordered>(
  count: Int,
  value_at: fn(Int) -> T?,
  is_rising: Bool,
  target: T,
  split: Int,
) -> Bool {
  every at in 0..count {
    if value_at(at) is some(value) {
      (at < split) == if is_rising { value < target } else { value > target }
    }
  }
}

// Returns none if the sequence is all gaps.
pub fn find<T: Ordered>(count: Size, target: T, value_at: fn(Int) -> T?) -> Crossing? {
  // No value is left out, even if the sequence isn't in order.
  claim (result is none) == are_gaps(0, count, value_at)
  claim if result is some(found) {
    0 <= found.start <= found.at <= found.end <= count
      and are_gaps(0, found.start, value_at)
      and are_gaps(found.end, count, value_at)
  }

  // If it is in order, and the target isn't NaN, each value is on the right side of the crossing.
  spec rises = is_in_order(count, value_at, true)
  spec falls = is_in_order(count, value_at, false)
  claim if result is some(found) and target == target and (rises or falls) {
    crosses_at(count, value_at, rises, target, found.at)
  }

  (start, first) = try first_value(0, count, value_at)
  (last_at, last) = try last_value(start, count, value_at)
  end = last_at + 1
  is_rising = first <= last
  if has_reached(first, target, is_rising) { return Crossing { start, at: start, end } }
  if not has_reached(last, target, is_rising) { return Crossing { start, at: end, end } }

  var low = start + 1, high = last_at
  while low < high {
    invariant start < low <= high <= last_at
    invariant if is_in_order(count, value_at, is_rising) and target == target {
      every at in 0..low {
        if value_at(at) is some(value) { not has_reached(value, target, is_rising) }
      }
    }

    invariant if is_in_order(count, value_at, is_rising) and target == target {
      every at in high..count {
        if value_at(at) is some(value) { has_reached(value, target, is_rising) }
      }
    }

    decreases high - low

    middle = (low + high) / 2
    if first_value(middle, high, value_at) is some((at, value))
        and not has_reached(value, target, is_rising) {
      low = at + 1
    } else {
      high = middle
    }
  }

  Crossing { start, at: low, end }
}

fn has_reached<T: Ordered>(value: T, target: T, is_rising: Bool) -> Bool {
  if is_rising { value >= target } else { value <= target }
}

fn first_value<T>(start: Int, end: Int, value_at: fn(Int) -> T?) -> (Int, T)? {
  claim match result {
    some((at, value)) =>
      start <= at < end and identical(value_at(at), some(value)) and are_gaps(start, at, value_at)
    none => are_gaps(start, end, value_at)
  }

  for at in start..end {
    if value_at(at) is some(value) { return (at, value) }
  }

  none
}

fn last_value<T>(start: Int, end: Int, value_at: fn(Int) -> T?) -> (Int, T)? {
  claim match result {
    some((at, value)) =>
      start <= at < end and identical(value_at(at), some(value)) and are_gaps(at + 1, end, value_at)
    none => are_gaps(start, end, value_at)
  }

  for at in reverse start..end {
    if value_at(at) is some(value) { return (at, value) }
  }

  none
}
