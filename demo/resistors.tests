import random
import system { FakeStdout }
import /tests/model { expect_agreement, random_stock }

test "the demo prints the closest recipes" {
  var stdout = FakeStdout.new()
  code = with Console = edit stdout { main() }
  expect code == 0
  expect stdout.out.utf8_lossy().lines() == [
    "1000.00 = 1000",
    "1100.00 = 100 + 1000",
    "1235.00 = 1000 + (470 || 470)",
    "1233.99 = 2200 || (470 + (2200 + (470 || (100 + 100))))",
  ]
}

test "networks of resistors match the model, with wire links and open circuits too" (seed: u64) {
  var rng = random.new(seed)
  ohms = [0.0, 4.7, 100.0, 220.0, 330.0, 470.0, 1000.0, 2200.0, 1e6, F64.infinity()]
  kit = Kit<F64> {
    stock: random_stock(edit rng, ohms, kinds: 4, max_quantity: 3),
    operations: [
      Operation { symbol: "+", apply: series, is_commutative: true, is_monotonic: true },
      Operation { symbol: "||", apply: parallel, is_commutative: true, is_monotonic: true },
    ],
  }

  target = 1.0 + rng.float() * 3000.0
  goal = Goal<F64, F64> { target, distance: error_ppm, is_monotonic: true }
  expect_agreement(kit, goal, 3 + rng.below(3))
}
