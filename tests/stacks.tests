// Compares the package with a model of its own on long stacks, which the general model can't reach.
// A search that tried every order or every choice of their pieces would run out of steps here.

import random
import spareparts { Goal, Kit, Operation }
import /src/samples { add_up_to, kit_of, near, plus }
import ./model { expect_closest_of, random_stock }
import ./whole_numbers { random_goal }

// Returns the distance of every stack, for each number of parts from 1 up. The order of a stack
// doesn't matter, so each piece in turn is either put on top or left out.
pub fn stack_distances(kit: Kit<Int>, goal: Goal<Int, Int>, max_parts: Int) -> List<List<Int>> {
  var by_size = List.filled(max_parts, Set<Int>())
  for part in kit.stock {
    for _ in 0..part.quantity {
      for at in reverse 1..max_parts {
        taller = by_size[at - 1].filter_map(value => kit.operations[0].apply(value, part.value))
        by_size[at].extend(taller)
      }

      by_size[0].add(part.value)
    }
  }

  by_size.map(values => values.map(value => goal.distance(value, goal.target)))
}

pub fn expect_closest_stacks(kit: Kit<Int>, goal: Goal<Int, Int>, max_parts: Int) {
  expect_closest_of(stack_distances(kit, goal, max_parts), kit, goal, max_parts)
}

fn add_around_dial(a: Int, b: Int) -> Int? { (a + b).floor_mod(211) }
fn toggle(a: Int, b: Int) -> Int? { a ^ b }

// Each is commutative and associative. One has gaps, and two keep no order.
fn all_operations() -> List<Operation<Int>> {
  [
    plus(),
    Operation { ..plus(), apply: add_up_to(_, _, 150) },
    Operation { ..plus(), apply: add_around_dial, is_monotonic: false },
    Operation { ..plus(), apply: toggle, is_monotonic: false },
  ]
}

// A narrow spread makes many stacks equal, and lists some values twice.
fn random_kit(edit rng: random.Rng, kinds: Int, max_quantity: Int) -> Kit<Int> {
  least = [-5, 0, 1, 10][rng.below(4)]
  values = List.filled_by([4, 12, 30][rng.below(3)], at => least + at)
  Kit {
    stock: random_stock(edit rng, values, kinds, max_quantity),
    operations: [all_operations()[rng.below(4)]],
  }
}

test "long stacks match the model, whether the parts are scarce or plentiful" (seed: u64) {
  var rng = random.new(seed)
  (kinds, max_quantity) = [(24, 1), (12, 3), (6, 8), (3, 40)][rng.below(4)]
  kit = random_kit(edit rng, kinds, max_quantity)
  expect_closest_stacks(kit, random_goal(edit rng), 12 + rng.below(13))
}

// A stack that's lost from a table often matters to just one target.
test "every value that can be stacked is made from the fewest parts" (seed: u64) {
  var rng = random.new(seed)
  kit = random_kit(edit rng, kinds: 3 + rng.below(4), max_quantity: 1 + rng.below(6))
  max_parts = 4 + rng.below(7)
  for _ in 0..20 {
    expect_closest_stacks(kit, near(rng.below(120) - 10), max_parts)
  }
}

fn write_after(first: Int, second: Int) -> Int? { "{first}{second}".to_int() }

test "pieces whose order matters aren't taken for a stack" (seed: u64) {
  var rng = random.new(seed), pieces = List.filled_by(6, _ => [1, 2, 12, 21][rng.below(4)])
  joining = Operation<Int> { symbol: "&", apply: write_after, is_associative: true }
  kit = kit_of(pieces.map(piece => (piece, 1)), [joining])
  rng.shuffle(edit pieces)
  target = pieces.map(piece => "{piece}").join("").to_int() else panic("it has 12 digits at most")
  expect spareparts.closest(kit, near(target), 6, each(0, 1_000_000)).last()?.value == target
}
