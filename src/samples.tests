// Operations on whole numbers, and the kits and needs, that the tests share.

import ./goal { Goal }
import ./kit { Kit, Operation, Part }
import ./need { Need }

// The largest quantity or limit that there can be.
pub const most = 1 << 56

fn add(a: Int, b: Int) -> Int? { a + b }
fn subtract(a: Int, b: Int) -> Int? { a - b }
fn multiply(a: Int, b: Int) -> Int? { a * b }

fn divide(a: Int, b: Int) -> Int? {
  if b > 0 and a % b == 0 { a / b } else { none }
}

pub fn add_up_to(a: Int, b: Int, ceiling: Int) -> Int? {
  if a >= 0 and b >= 0 and a + b <= ceiling { a + b } else { none }
}

pub fn plus() -> Operation<Int> {
  Operation {
    symbol: "+",
    apply: add,
    is_commutative: true,
    is_associative: true,
    is_monotonic: true,
  }
}

pub fn minus() -> Operation<Int> {
  Operation { symbol: "-", apply: subtract, is_monotonic: true }
}

pub fn times() -> Operation<Int> {
  Operation {
    symbol: "*",
    apply: multiply,
    is_commutative: true,
    is_associative: true,
    is_monotonic: true,
  }
}

// Exact division by a positive number, which is monotonic with many gaps.
pub fn over() -> Operation<Int> { Operation { symbol: "/", apply: divide, is_monotonic: true } }

// Each pair is a value and its quantity.
pub fn kit_of<T: Owned + Copy>(stock: [(T, Int)], take operations: List<Operation<T>>) -> Kit<T> {
  Kit { stock: stock.map(((value, quantity)) => Part { value, quantity }), operations }
}

fn gap(value: Int, target: Int) -> Int { (value - target).abs() }

pub fn near(target: Int) -> Goal<Int, Int> { Goal { target, distance: gap, is_monotonic: true } }

pub fn need_of(target: Int, tolerance: Int, max_parts: Size) -> Need<Int, Int> {
  Need { goal: near(target), max_parts, tolerance }
}

pub fn copies_of<T: Owned, D: Owned>(copies: Size, take need: Need<T, D>) -> Need<T, D> {
  Need { ..need, copies }
}
