import random

fn add_group(edit groups: Groups, pieces: [Int]) -> GroupId {
  first = groups.add(:part(pieces[0]))
  if pieces.size == 1 { return first }
  rest = add_group(edit groups, pieces[1..])
  groups.add(:join(0, first, rest))
}

fn drops(quantities: [Int], way: [Int], alternatives: [List<Int>], spare: Size) -> Bool {
  var groups = Groups()
  ids = alternatives.map(alternative => add_group(edit groups, alternative))
  id = add_group(edit groups, way)
  is_redundant(groups, quantities, id, ids, spare)
}

test "the first way is always kept" { expect not drops([9], [0], [], 0) }

test "an alternative with the same pieces, or some of them, always does as well" {
  expect drops([1, 1], [0, 1], [[1, 0]], 99)
  expect drops([1, 1], [0, 1], [[1]], 99)
}

test "an alternative does as well only while its parts can't run out" {
  expect drops([1, 4], [0], [[1, 1]], 2)
  expect not drops([1, 4], [0], [[1, 1]], 3)
}

test "one spare piece can't shut out two alternatives, unless they share a part" {
  expect drops([1; 6], [0, 1], [[2, 3], [4, 5]], 1)
  expect not drops([1; 6], [0, 1], [[2, 3], [3, 4]], 1)
}

// Tries every choice of up to `spare` more pieces, for one that leaves room for `way` alone.
fn is_ever_needed(unused: [Int], way: [Int], alternatives: [List<Int>], spare: Int) -> Bool {
  if not fits(unused, way) { return false }
  if not alternatives.any(alternative => fits(unused, alternative)) { return true }
  for part in 0..unused.size {
    if spare == 0 or unused[part] == 0 { continue }
    var rest = copy unused
    rest[part] -= 1
    if is_ever_needed(rest, way, alternatives, spare - 1) { return true }
  }

  false
}

fn fits(unused: [Int], pieces: [Int]) -> Bool {
  pieces.all(part => pieces.count(piece => piece == part) <= unused[part])
}

test "a way that some recipe would need is never dropped" {
  var rng = random.new(1), dropped = 0
  for _ in 0..20_000 {
    quantities = List.filled_by(6, _ => 1 + rng.below(3))
    ways = List
      .filled_by(5, _ => List.filled_by(2 + rng.below(2), _ => rng.below(6)))
      .filter(pieces => fits(quantities, pieces))

    spare = rng.below(5)
    if ways.size > 0 and drops(quantities, ways[0], ways[1..], spare) {
      expect not is_ever_needed(quantities, ways[0], ways[1..], spare)
      dropped += 1
    }
  }

  expect dropped > 5000
}
