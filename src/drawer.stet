// How many of each part are still unused, while a recipe is being tried.
pub type Drawer { pub readonly unused: List<Int> }

// There's enough of each part for all of the pieces.
pub spec fn covers(quantities: [Int], pieces: [Int]) -> Bool {
  every part in pieces {
    0 <= part < quantities.size and pieces.count_of(part) <= quantities[part]
  }
}

// Taking the pieces out of `before` leaves `after`.
pub spec fn leaves_over(before: [Int], pieces: [Int], after: [Int]) -> Bool {
  after.size == before.size
    and every part in 0..before.size { after[part] == before[part] - pieces.count_of(part) }
}

// Two lists of pieces fit together just when the second fits in what the first leaves.
pub proof fn covers_rest(quantities: [Int], first: [Int], rest: [Int], second: [Int]) {
  require covers(quantities, first), leaves_over(quantities, first, rest)

  claim covers(quantities, first + second) == covers(rest, second)
}

pub fn Drawer.new(take quantities: List<Int>) -> Drawer { Drawer { unused: quantities } }

// Takes out all of the pieces, or else leaves them all and returns false.
pub fn Drawer.remove(edit self, pieces: [Size]) -> Bool {
  claim result == covers(old @unused, pieces)
  claim if result { leaves_over(old @unused, pieces, @unused) } else { @unused == old @unused }

  for taken, part in pieces {
    invariant leaves_over(old @unused, pieces[..taken], @unused)

    if @unused[part] <= 0 {
      @put_back(pieces[..taken])
      return false
    }

    @unused[part] -= 1
  }

  true
}

// Takes out all of the pieces `copies` times over, and panics if there aren't enough.
pub fn Drawer.remove_copies(edit self, pieces: [Int], copies: Size) {
  claim @unused.size == (old @unused).size and every part in 0..@unused.size {
    @unused[part] == (old @unused)[part] - copies * pieces.count_of(part)
  }

  for part in pieces {
    if @unused[part] < copies { panic("there are enough parts for every copy") }
    @unused[part] -= copies
  }
}

pub fn Drawer.put_back(edit self, pieces: [Size]) {
  claim leaves_over(@unused, pieces, old @unused)

  for part in pieces { @unused[part] += 1 }
}

pub fn Drawer.has(self, pieces: [Size]) -> Bool {
  claim result == covers(@unused, pieces)

  for at, part in pieces {
    // A long group is mostly runs of one part, and counting for each piece would be slow.
    if at > 0 and pieces[at - 1] == part { continue }
    if pieces.count(piece => piece == part) > @unused[part] { return false }
  }

  true
}

test "pieces are taken all together or not at all" {
  var drawer = Drawer([2, 1])
  expect not drawer.has([0, 1, 1]) and not drawer.remove([0, 1, 1])
  expect drawer.unused == [2, 1]
  expect drawer.has([0, 1, 0]) and drawer.remove([0, 1, 0])
  expect drawer.unused == [0, 0]
  drawer.put_back([1, 0])
  expect drawer.unused == [1, 1]
}
