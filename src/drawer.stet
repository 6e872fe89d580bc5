// How many of each part are still unused, while a recipe is being tried.
pub type Drawer { unused: List<Int> }

pub fn Drawer.new(take quantities: List<Int>) -> Drawer { Drawer { unused: quantities } }

// Takes out all of the pieces, or else leaves them all and returns false.
pub fn Drawer.remove(edit self, pieces: [Size]) -> Bool {
  for taken, part in pieces {
    if @unused[part] == 0 {
      @put_back(pieces[..taken])
      return false
    }

    @unused[part] -= 1
  }

  true
}

pub fn Drawer.put_back(edit self, pieces: [Size]) {
  for part in pieces { @unused[part] += 1 }
}

pub fn Drawer.has(self, pieces: [Size]) -> Bool {
  pieces.all(part => pieces.count(piece => piece == part) <= @unused[part])
}

test "pieces are taken all together or not at all" {
  var drawer = Drawer([2, 1])
  expect not drawer.has([0, 1, 1]) and not drawer.remove([0, 1, 1])
  expect drawer.unused == [2, 1]
  expect drawer.has([0, 1, 0]) and drawer.remove([0, 1, 0])
  expect drawer.unused == [0, 0]
  drawer.put_back([1, 0])
  expect drawer.unused == [1, 1]
}
