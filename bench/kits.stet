// The stocks, operations and distances that the benchmarks use. Every promise here is true.

import spareparts { Kit, Operation, Part }

fn add(a: F64, b: F64) -> F64? { a + b }
fn subtract(a: F64, b: F64) -> F64? { a - b }
fn multiply(a: F64, b: F64) -> F64? { a * b }
fn parallel(a: F64, b: F64) -> F64? { 1.0 / (1.0 / a + 1.0 / b) }

fn divide(a: F64, b: F64) -> F64? {
  if b > 0.0 { a / b } else { none }
}

pub fn gap(value: F64, target: F64) -> F64 { (value - target).abs() }
pub fn error_ppm(value: F64, target: F64) -> F64 { ((value / target - 1.0).abs() * 1e6).round() }

pub fn adding() -> Operation<F64> {
  Operation { symbol: "+", apply: add, is_commutative: true, is_monotonic: true }
}

// Sums of whole numbers aren't rounded, so adding them is associative.
pub fn stacking() -> Operation<F64> { Operation { ..adding(), is_associative: true } }

pub fn subtracting() -> Operation<F64> {
  Operation { symbol: "-", apply: subtract, is_monotonic: true }
}

pub fn kit_of(values: [Int], quantity: Size, operations: [Operation<F64>]) -> Kit<F64> {
  Kit { stock: values.map(value => Part { value: F64(value), quantity }), operations }
}

const e24 = [
  10, 11, 12, 13, 15, 16, 18, 20, 22, 24, 27, 30, 33, 36, 39, 43, 47, 51, 56, 62, 68, 75, 82, 91,
]

// There are 144 values, from 10 ohms to 9,100,000. It has `count` of them, from the one at `first`.
pub fn resistors(quantity: Size, first: Size = 0, count: Size = 144) -> Kit<F64> {
  ohms = [1, 10, 100, 1000, 10_000, 100_000].flat_map(decade => e24.map(value => value * decade))
  kit_of(ohms[first..first + count], quantity, [
    adding(),
    Operation { symbol: "||", apply: parallel, is_commutative: true, is_monotonic: true },
  ])
}

// A metric set of 87, in microns.
pub fn gauge_blocks() -> Kit<F64> {
  blocks = List.filled_by(9, i => 1001 + i)
    + List.filled_by(49, i => 1010 + 10 * i)
    + List.filled_by(19, i => 500 + 500 * i)
    + List.filled_by(10, i => 10_000 + 10_000 * i)
  kit_of(blocks, 1, [stacking()])
}

// One of each thickness from 1 up.
pub fn shims(count: Size) -> Kit<F64> { kit_of(List.filled_by(count, i => i + 1), 1, [stacking()]) }

pub fn spacers(quantity: Size) -> Kit<F64> {
  kit_of([10, 25, 80, 125, 318], quantity, [stacking()])
}

// The six numbers of a round of Countdown.
pub fn tiles() -> Kit<F64> {
  kit_of([25, 50, 75, 100, 3, 6], 1, [
    adding(),
    subtracting(),
    Operation { symbol: "*", apply: multiply, is_commutative: true, is_monotonic: true },
    Operation { symbol: "/", apply: divide, is_monotonic: true },
  ])
}
