part of search

proof fn covers_first(quantities: [Int], first: [Int], second: [Int]) {
  claim if covers(quantities, first + second) { covers(quantities, first) }
}

// Two lists of pieces fit together just when the second fits in what the first leaves.
proof fn covers_rest(quantities: [Int], first: [Int], rest: [Int], second: [Int]) {
  require covers(quantities, first), leaves_over(quantities, first, rest)

  claim covers(quantities, first + second) == covers(rest, second)
}
