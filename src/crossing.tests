type Small = Int where 0 <= it <= 12

test "every value is on the right side of the crossing" (
  items: List<(Small, Bool)>,
  target: Small,
) {
  var values = items.sorted().map(((value, is_gap)) => if is_gap { none } else { some(Int(value)) })
  if each(false, true) { values.reverse() }

  present = values.filter_map(value => value)
  found = find(values.size, Int(target), at => values[at]) else {
    expect present.is_empty()
    return
  }

  sign = if present.is_sorted() { 1 } else { -1 }
  for at, item in values {
    value = item else continue
    expect found.start <= at < found.end
    expect (at < found.at) == (sign * value < sign * target)
  }
}

test "a million values take about twenty looks" {
  var looks = 0
  found = find(1_000_000, -700_001, at => {
    looks += 1
    some(-2 * at)
  })

  expect found == Crossing { start: 0, at: 350_001, end: 1_000_000 }
  expect looks <= 22
}
