// A group is some pieces, joined in one particular way. There can be millions, so each refers to
// its two halves by id, and an Expression is only made for one that wins.

import ./expression { Expression }

pub type Groups { groups: List<Group> = [], all_pieces: List<Size> = [] }
  claim every group in @groups { group.start < group.end <= @all_pieces.size }
  claim every later in 0..@groups.size {
    every earlier in 0..later { @groups[earlier].end <= @groups[later].start }
  }
  // A group has the pieces of its two halves, and those came before it.
  claim every id, group in @groups {
    match group.origin {
      :part(position) => @contents(id) == [position]
      :join(_, left, right) => Int(left) < id
        and Int(right) < id
        and is_permutation(@contents(id), @contents(Int(left)) + @contents(Int(right)))
    }
  }

pub type GroupId = index of Groups.groups
pub type Origin = part(Size) | join(Size, GroupId, GroupId)

// Its pieces are all_pieces[start..end].
type Group { origin: Origin, start: Size, end: Size }

// A group's pieces, for claims. There are none if there's no such group.
pub spec fn Groups.contents(self, id: Int) -> [Int] {
  group = @groups.get(id) else return []
  if group.start <= group.end <= @all_pieces.size {
    @all_pieces[group.start..group.end]
  } else {
    []
  }
}

// The first `count` groups have the same pieces in both.
pub spec fn Groups.agrees_with(self, other: Groups, count: Int) -> Bool {
  every id in 0..count { @contents(id) == other.contents(id) }
}

// The pieces that a group with this origin would have.
pub spec fn Groups.contents_from(self, origin: Origin) -> [Int] {
  match origin {
    :part(position) => [position]
    :join(_, left, right) => @contents(Int(left)) + @contents(Int(right))
  }
}

// The groups that it refers to exist.
pub spec fn Groups.has_halves(self, origin: Origin) -> Bool {
  if origin is :join(_, left, right) { Int(left) < @groups.size and Int(right) < @groups.size }
}

pub fn Groups.new() -> Groups { Groups {} }

pub fn Groups.add(edit self, origin: Origin) -> GroupId {
  claim Int(result) == (old self).count() and @count() == (old self).count() + 1
  claim @agrees_with(old self, (old self).count())
  claim is_permutation(@contents(Int(result)), (old self).contents_from(origin))

  start = @all_pieces.size
  match origin {
    :part(position) => @all_pieces.push(position)
    :join(_, left, right) => {
      repeat_pieces(edit @all_pieces, @groups[left])
      repeat_pieces(edit @all_pieces, @groups[right])
    }
  }

  prove @all_pieces[start..] == (old self).contents_from(origin)
  spec unsorted = @all_pieces[start..]
  @all_pieces[start..].sort()
  spec sorted = @all_pieces[start..]
  prove is_permutation(sorted, unsorted)
  @groups.push(Group { origin, start, end: @all_pieces.size })
  prove @agrees_with(old self, (old self).count())
  prove is_permutation(@contents(@groups.size - 1), (old self).contents_from(origin))
  GroupId(@groups.size - 1)
}

// Adds a copy of a group's pieces at the end.
fn repeat_pieces(edit all_pieces: List<Size>, group: Group) {
  proved require group.start <= group.end <= all_pieces.size

  claim all_pieces == old all_pieces + (old all_pieces)[group.start..group.end]

  for at in group.start..group.end { all_pieces.push(all_pieces[at]) }
}

pub fn Groups.count(self) -> Int { @groups.size }

// Forgets all but the first `count` groups.
pub fn Groups.truncate(edit self, count: Size) {
  claim @count() == min(count, (old self).count()) and @agrees_with(old self, count)

  if @groups.get(count) is some(group) { @all_pieces.truncate(group.start) }
  @groups.truncate(count)
}

// Returns the stock position of each of its pieces, in ascending order.
pub fn Groups.pieces(self, id: GroupId) -> [Size] {
  claim result == @contents(Int(id))

  @all_pieces[@groups[id].start..@groups[id].end]
}

// True if its outermost join uses this operation.
pub fn Groups.is_joined_by(self, id: GroupId, operation: Size) -> Bool {
  @groups[id].origin is :join(outermost, _, _) and outermost == operation
}

pub fn Groups.expression(self, id: GroupId) -> Expression {
  claim is_permutation(result.leaves(), @contents(Int(id)))

  match @groups[id].origin {
    :part(position) => :part(position)
    // allow(may-not-terminate): a group's halves were added before it.
    :join(operation, left, right) => :join(operation, @expression(left), @expression(right))
  }
}

test "a group knows its pieces and its expression" {
  var groups = Groups()
  (five, two) = (groups.add(:part(5)), groups.add(:part(2)))
  pair = groups.add(:join(0, five, two))
  _ = groups.add(:join(0, two, two))
  groups.truncate(3)
  triple = groups.add(:join(1, five, pair))
  expect groups.pieces(triple) == [2, 5, 5]
  expect groups.expression(triple) == :join(1, :part(5), :join(0, :part(5), :part(2)))
}
