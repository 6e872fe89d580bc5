// The stocks that several files of tests share.

import spareparts { Goal, Kit, Need, Operation }
import /src/float_samples { adding, parallel }
import /src/samples { kit_of, plus }

pub fn primes(quantity: Int) -> Kit<Int> {
  kit_of([2, 3, 5, 7].map(value => (value, quantity)), [plus()])
}

pub fn gauge_blocks(quantity: Int = 1) -> Kit<Int> {
  sizes = List.filled_by(9, at => 1001 + at)
    + List.filled_by(49, at => 1010 + 10 * at)
    + List.filled_by(19, at => 500 + 500 * at)
    + List.filled_by(10, at => 10_000 + 10_000 * at)
  kit_of(sizes.map(size => (size, quantity)), [plus()])
}

fn error_ppm(ohms: F64, target: F64) -> F64 { ((ohms / target - 1.0).abs() * 1e6).round() }

pub fn resistors(stock: [(F64, Int)]) -> Kit<F64> {
  kit_of(stock, [
    adding(),
    Operation { symbol: "||", apply: parallel, is_commutative: true, is_monotonic: true },
  ])
}

pub fn ohms(target: F64, tolerance: F64, max_parts: Size) -> Need<F64, F64> {
  Need { goal: Goal { target, distance: error_ppm, is_monotonic: true }, max_parts, tolerance }
}

const e24 = [
  10, 11, 12, 13, 15, 16, 18, 20, 22, 24, 27, 30, 33, 36, 39, 43, 47, 51, 56, 62, 68, 75, 82, 91,
]

pub fn all_resistors(quantity: Int) -> Kit<F64> {
  resistors(List.filled_by(144, at => (F64(e24[at % 24] * 10.pow(at / 24)), quantity)))
}
