// Decides which shortage to settle first. Any order would give as good a plan.

// For each part, how many searches have failed while it was short. It's none until there has been a
// search with that part short.
pub type Setbacks { failures: List<Int?> }

// `kinds` is the number of positions in the stock.
pub fn Setbacks.new(kinds: Size) -> Setbacks { Setbacks { failures: List.filled(kinds, none) } }

// Notes a search that had less of this part than the whole stock has.
pub fn Setbacks.note_search(edit self, part: Size, has_failed: Bool) {
  @failures[part] = (@failures[part] else 0) + Int(has_failed)
}

// Returns a part that more is used of than `stock` has. If there are several, it's the most urgent,
// and the earliest of those.
pub fn Setbacks.worst_shortage(self, used: [Int], stock: [Int]) -> Size? {
  require used.size == stock.size

  var worst: Size? = none
  for part, count in used {
    if count <= stock[part] { continue }
    if worst is some(other) and not @is_more_urgent(part, other) { continue }
    worst = part
  }

  worst
}

// The part with the most failures rules out the most. But one that hasn't been short yet comes
// first, since it may show at once that the job is impossible, where another would only ever lead
// to longer searches.
fn Setbacks.is_more_urgent(self, part: Size, other: Size) -> Bool {
  theirs = @failures[other] else return false
  ours = @failures[part] else return true
  ours > theirs
}

test "an untried part is settled first, and then the one with the most failures" {
  var setbacks = Setbacks(3)
  expect setbacks.worst_shortage([1, 1, 1], [1, 1, 1]) is none
  expect setbacks.worst_shortage([1, 1, 1], [1, 0, 0]) == 1

  setbacks.note_search(0, has_failed: false)
  setbacks.note_search(1, has_failed: true)
  expect setbacks.worst_shortage([1, 1, 1], [0, 0, 0]) == 2

  setbacks.note_search(2, has_failed: true)
  expect setbacks.worst_shortage([1, 1, 1], [0, 0, 0]) == 1
}
