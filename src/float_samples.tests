// Operations on floats that the tests share. Each is plain arithmetic, so it can give NaN.

import ./kit { Operation }

pub const nan = 0.0 / 0.0

pub fn add(a: F64, b: F64) -> F64? { a + b }
pub fn subtract(a: F64, b: F64) -> F64? { a - b }
pub fn multiply(a: F64, b: F64) -> F64? { a * b }
pub fn divide(a: F64, b: F64) -> F64? { a / b }
pub fn parallel(a: F64, b: F64) -> F64? { 1.0 / (1.0 / a + 1.0 / b) }

// It isn't associative, since floats round.
pub fn adding() -> Operation<F64> {
  Operation { symbol: "+", apply: add, is_commutative: true, is_monotonic: true }
}

// It's NaN from infinity to itself.
pub fn gap(value: F64, target: F64) -> F64 { (value - target).abs() }
