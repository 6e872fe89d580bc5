// A group is some pieces, joined in one particular way. There can be millions, so each refers to
// its two halves by id, and an Expression is only made for one that wins.

import ./expression { Expression }

pub type Groups { groups: List<Group> = [], all_pieces: List<Size> = [] }
pub type GroupId = index of Groups.groups
pub type Origin = part(Size) | join(Size, GroupId, GroupId)

// Its pieces are all_pieces[start..end].
type Group { origin: Origin, start: Size, end: Size }

pub fn Groups.new() -> Groups { Groups {} }

pub fn Groups.add(edit self, origin: Origin) -> GroupId {
  start = @all_pieces.size
  match origin {
    :part(position) => @all_pieces.push(position)
    :join(_, left, right) => for half in [left, right] {
      for at in @groups[half].start..@groups[half].end { @all_pieces.push(@all_pieces[at]) }
    }
  }

  @all_pieces[start..].sort()
  @groups.push(Group { origin, start, end: @all_pieces.size })
  GroupId(@groups.size - 1)
}

pub fn Groups.count(self) -> Int { @groups.size }

// Forgets all but the first `count` groups.
pub fn Groups.truncate(edit self, count: Size) {
  if @groups.get(count) is some(group) { @all_pieces.truncate(group.start) }
  @groups.truncate(count)
}

// Returns the stock position of each of its pieces, in ascending order.
pub fn Groups.pieces(self, id: GroupId) -> [Size] {
  @all_pieces[@groups[id].start..@groups[id].end]
}

// True if its outermost join uses this operation.
pub fn Groups.is_joined_by(self, id: GroupId, operation: Size) -> Bool {
  @groups[id].origin is :join(outermost, _, _) and outermost == operation
}

pub fn Groups.expression(self, id: GroupId) -> Expression {
  match @groups[id].origin {
    :part(position) => :part(position)
    // allow(may-not-terminate): a group's halves were added before it.
    :join(operation, left, right) => :join(operation, @expression(left), @expression(right))
  }
}

test "a group knows its pieces and its expression" {
  var groups = Groups()
  (five, two) = (groups.add(:part(5)), groups.add(:part(2)))
  pair = groups.add(:join(0, five, two))
  _ = groups.add(:join(0, two, two))
  groups.truncate(3)
  triple = groups.add(:join(1, five, pair))
  expect groups.pieces(triple) == [2, 5, 5]
  expect groups.expression(triple) == :join(1, :part(5), :join(0, :part(5), :part(2)))
}
