// What a stack's value is, for proofs. If the promises are true, it depends only on the pieces.

import ../expression { Expression }
import ../kit { Kit }

// Joins two values by the kit's first operation, as `Kit.value_of` does.
pub spec fn joined<T: Owned + Copy + Equal>(kit: Kit<T>, left: T?, right: T?) -> T? {
  operation = try kit.operations.get(0)
  value = try operation.apply(try left, try right)
  if value == value { value } else { none }
}

// The kit has one operation, and it really is commutative and associative.
pub spec fn really_stacks<T: Owned + Copy + Equal>(kit: Kit<T>) -> Bool {
  kit.operations.size == 1
    and (every a: T? {
      every b: T? { joined(kit, a, b) == joined(kit, b, a) }
    })
    and every a: T? {
      every b: T? {
        every c: T? {
          joined(kit, joined(kit, a, b), c) == joined(kit, a, joined(kit, b, c))
        }
      }
    }
}

// Returns none if there are no pieces, or if they can't be joined.
pub spec fn stacked<T: Owned + Copy + Equal>(kit: Kit<T>, pieces: [Int]) -> T? {
  decreases pieces.size

  claim if result is not none {
    every part in pieces { 0 <= part < kit.stock.size }
  }

  first = try pieces.first()
  value = kit.stock.get(first)?.value
  if pieces.size == 1 { value } else { joined(kit, value, stacked(kit, pieces[1..])) }
}

pub proof fn split_anywhere<T: Owned + Copy + Equal>(kit: Kit<T>, lower: [Int], upper: [Int]) {
  require really_stacks(kit), lower.size > 0, upper.size > 0
  decreases lower.size

  claim stacked(kit, lower + upper) == joined(kit, stacked(kit, lower), stacked(kit, upper))

  if lower.size > 1 { split_anywhere(kit, lower[1..], upper) }
}

// Any one piece can be moved to the front.
proof fn move_to_front<T: Owned + Copy + Equal>(kit: Kit<T>, pieces: [Int], at: Int) {
  require really_stacks(kit), 0 <= at < pieces.size

  claim stacked(kit, pieces) == stacked(kit, [pieces[at]] + pieces.without(at))

  if at > 0 {
    prove pieces == pieces[..at] + pieces[at..]
    split_anywhere(kit, pieces[..at], pieces[at..])
    split_anywhere(kit, [pieces[at]], pieces.without(at))
    if at + 1 < pieces.size {
      split_anywhere(kit, pieces[..at], pieces[at + 1..])
      prove pieces.without(at) == pieces[..at] + pieces[at + 1..]
    }
  }
}

pub proof fn order_is_ignored<T: Owned + Copy + Equal>(kit: Kit<T>, ours: [Int], theirs: [Int]) {
  require really_stacks(kit), is_permutation(ours, theirs)
  decreases ours.size

  claim stacked(kit, ours) == stacked(kit, theirs)

  if ours.first() is some(first) and theirs.find(first) is some(at) {
    move_to_front(kit, theirs, at)
    order_is_ignored(kit, ours[1..], theirs.without(at))
  }
}

// However a recipe is grouped, it makes what its pieces do as a stack.
pub proof fn grouping_is_ignored<T: Owned + Copy + Equal>(kit: Kit<T>, expression: Expression) {
  require really_stacks(kit), kit.value_of(expression) is not none

  claim kit.value_of(expression) == stacked(kit, expression.leaves())

  if expression is :join(_, left, right) {
    grouping_is_ignored(kit, left)
    grouping_is_ignored(kit, right)
    split_anywhere(kit, left.leaves(), right.leaves())
  }
}
