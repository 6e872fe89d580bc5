import system { FakeStdout }
import /src/samples { kit_of, near, plus }

test "the demo makes an inch from a quarter and three quarters" {
  var stdout = FakeStdout.new()
  code = with Console = edit stdout { main() }
  expect stdout.out.utf8_lossy().lines() == ["3/4 = 3/4", "1 = 1/4 + 3/4", "build 1/4 + 3/4"]
  expect code == 0
}

type Top = Int where -10_000_000 <= it <= 10_000_000
type Bottom = Int where 1 <= it <= 10_000_000
type Ratio = (Top, Bottom)

// The promises go by `<`, so they're only true if it agrees with arithmetic.
test "fractions compare by their size" (a: Ratio, b: Ratio) {
  (ours, theirs) = (fraction(a.0, a.1), fraction(b.0, b.1))
  expect (ours < theirs) == (a.0 * b.1 < b.0 * a.1)
  expect (ours == theirs) == (a.0 * b.1 == b.0 * a.1)
}

test "so do the nearest fractions of all" {
  expect fraction(9_999_998, 9_999_999) < fraction(9_999_999, 10_000_000)
  expect fraction(10_000_000, 9_999_999) < fraction(9_999_999, 9_999_998)
}

// A unit that halves, thirds and fifths all come out even in.
const unit = 240

type Units = Int where 1 <= it <= 2 * unit
type Drawer = List<Units> where it.size <= 6

test "fractions come as close as whole numbers of one unit do" (drawer: Drawer, target: Units) {
  adding = Operation<Fraction> {
    symbol: "+",
    apply: add,
    is_commutative: true,
    is_associative: each(false, true),
    is_monotonic: true,
  }

  kit = kit_of(drawer.map(units => (fraction(units, unit), 2)), [adding])
  goal = Goal { target: fraction(target, unit), distance: gap, is_monotonic: true }
  whole = kit_of(drawer.map(units => (Int(units), 2)), [plus()])
  expect spareparts.closest(kit, goal, 4).map(it => (it.part_count, it.distance))
    == spareparts.closest(whole, near(target), 4)
      .map(it => (it.part_count, fraction(it.distance, unit)))
}
