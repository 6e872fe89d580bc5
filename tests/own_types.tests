// Compares the package with the model, on values and distances of the caller's own types.

import random
import spareparts { Goal, Kit, Operation }
import /src/float_samples { nan }
import /src/samples { kit_of }
import ./model { Spelled, expect_agreement, random_stock, some_of }
import ./plans { expect_best_plan, random_needs }

// A length of pipe, with the size of the thread at each end. It owns text and holds a float, and
// two pipes of one length can differ.
data Pipe { length: F64, inlet: Text, outlet: Text }
Pipe is Ordered

Pipe is Spelled {
  fn spelling(self) -> Text { "{@length.spelling()} {@inlet} {@outlet}" }
}

// The lengths are whole numbers, so this is associative, even in having no result.
fn screw(first: Pipe, second: Pipe) -> Pipe? {
  if first.outlet != second.inlet { return none }
  Pipe { length: first.length + second.length, inlet: first.inlet, outlet: second.outlet }
}

// Its length is NaN if the second pipe is the longer.
fn offset(slope: Pipe, rise: Pipe) -> Pipe? {
  Pipe { ..slope, length: (slope.length * slope.length - rise.length * rise.length).sqrt().round() }
}

fn weld(first: Pipe, second: Pipe) -> Pipe? {
  Pipe { ..first, length: first.length + second.length }
}

fn pipe_operations() -> List<Operation<Pipe>> {
  [
    Operation { symbol: "screw", apply: screw, is_associative: true },
    Operation { symbol: "offset", apply: offset },
    Operation { symbol: "weld", apply: weld, is_associative: true },
  ]
}

// The right threads matter more than the length.
data Misfit { wrong_ends: Int, length_error: F64 }
Misfit is Ordered

fn misfit(pipe: Pipe, target: Pipe) -> Misfit {
  Misfit {
    wrong_ends: Int(pipe.inlet != target.inlet) + Int(pipe.outlet != target.outlet),
    length_error: (pipe.length - target.length).abs(),
  }
}

fn random_pipe(edit rng: random.Rng, max_length: Int) -> Pipe {
  threads = ["1/2", "3/4"]
  Pipe {
    length: F64(1 + rng.below(max_length)),
    inlet: threads[rng.below(2)],
    outlet: threads[rng.below(2)],
  }
}

test "recipes of records match the model, with a record as the distance" (seed: u64) {
  var rng = random.new(seed)
  pipes = List.filled_by(6, _ => random_pipe(edit rng, 12))
  operation_count = 1 + rng.below(2)
  kit = Kit<Pipe> {
    stock: random_stock(edit rng, pipes, kinds: 4, max_quantity: 2),
    operations: some_of(edit rng, pipe_operations(), operation_count),
  }

  goal = Goal<Pipe, Misfit> { target: random_pipe(edit rng, 50), distance: misfit }
  expect_agreement(kit, goal, 7 - operation_count)
}

fn random_fit(edit rng: random.Rng) -> Goal<Pipe, Misfit> {
  Goal { target: random_pipe(edit rng, 30), distance: misfit }
}

test "jobs of records match the model, with a record as the tolerance" (seed: u64) {
  var rng = random.new(seed)
  pipes = List.filled_by(6, _ => random_pipe(edit rng, 12))
  kit = Kit<Pipe> {
    stock: random_stock(edit rng, pipes, kinds: 5, max_quantity: 2),
    operations: some_of(edit rng, pipe_operations(), 2),
  }

  expect_best_plan(kit, random_needs(edit rng, kit, 2 + rng.below(2), 3, random_fit))
}

test "a NaN inside a record is refused, even if another field would settle its order" {
  good = Pipe { length: 1.0, inlet: "1/2", outlet: "1/2" }
  bad = Pipe { ..good, length: nan }
  goal = Goal<Pipe, Misfit> { target: good, distance: misfit }
  expect spareparts.closest(kit_of([(good, 1), (bad, 1)], []), goal, 1) fails :part(1)
  expect spareparts.closest(kit_of([(good, 1)], []), Goal { ..goal, target: bad }, 1) fails :target

  // The second has both ends wrong, and its error in length is infinity less infinity.
  endless = Pipe { ..good, length: F64.infinity() }
  kit = kit_of([(good, 1), (Pipe { ..endless, inlet: "3/4", outlet: "3/4" }, 1)], [])
  expect spareparts.closest(kit, Goal { ..goal, target: endless }, 1) fails :distance
}

// A loose gear or a train of meshed pairs, as in demo/gears.stet. Loose gears sort first, so every
// binary search has a long gap at one end.
data Gearing { is_train: Bool, ratio: F64 }
Gearing is Ordered

Gearing is Spelled {
  fn spelling(self) -> Text { "{@is_train} {@ratio.spelling()}" }
}

fn mesh(driver: Gearing, driven: Gearing) -> Gearing? {
  if driver.is_train or driven.is_train { return none }
  Gearing { is_train: true, ratio: driver.ratio / driven.ratio }
}

fn compound(first: Gearing, second: Gearing) -> Gearing? {
  if not (first.is_train and second.is_train) { return none }
  Gearing { is_train: true, ratio: first.ratio * second.ratio }
}

fn ratio_error(gearing: Gearing, target: Gearing) -> F64 {
  if gearing.is_train { (gearing.ratio / target.ratio - 1.0).abs() } else { F64.infinity() }
}

test "trains of gears match the model" (seed: u64) {
  var rng = random.new(seed)
  gears =
    [20, 24, 30, 37, 40, 47, 60, 80].map(teeth => Gearing { is_train: false, ratio: F64(teeth) })
  kit = Kit<Gearing> {
    stock: random_stock(edit rng, gears, kinds: 5, max_quantity: 2),
    operations: [
      Operation { symbol: ":", apply: mesh, is_monotonic: true },
      Operation { symbol: "x", apply: compound, is_commutative: true, is_monotonic: true },
    ],
  }

  target = Gearing { is_train: true, ratio: 0.1 + rng.float() * 4.0 }
  goal = Goal<Gearing, F64> { target, distance: ratio_error, is_monotonic: true }
  expect_agreement(kit, goal, 4 + rng.below(3))
}
