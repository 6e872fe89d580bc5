import ./samples { kit_of, minus, plus, times }

// Each value in a table, with its ways written out.
fn listing(kit: Kit<Int>, size: Int, batch_size: Int = default_batch_size) -> List<Text> {
  var tables = Tables<Int>.new(kit, max_parts: 6)
  while tables.largest() < size { expect tables.grow(kit, none, batch_size) }
  tables.rows(size).map(row => {
    ways = row.ways.map(way => kit.format(tables.groups.expression(way)))
    "{row.value} = {ways.join(" = ")}"
  })
}

test "single parts are sorted, and those that are out of stock are left out" {
  expect listing(kit_of([(7, 1), (5, 0), (2, 3)], [plus()]), 1) == ["2 = 2", "7 = 7"]
}

test "a part is joined with itself only if there are two" {
  expect listing(kit_of([(7, 1), (2, 2)], [plus()]), 2) == ["4 = 2 + 2", "9 = 2 + 7"]
}

test "both orders are tried where they differ" {
  expect listing(kit_of([(7, 1), (2, 1)], [minus()]), 2) == ["-5 = 2 - 7", "5 = 7 - 2"]
}

test "equal results from the same pieces are kept once" {
  expect listing(kit_of([(2, 2)], [plus(), times()]), 2) == ["4 = 2 + 2"]
  expect listing(kit_of([(1, 1), (2, 1), (4, 1)], [plus()]), 3) == ["7 = 1 + (2 + 4)"]
}

test "equal results from different pieces share a row, even across batches" {
  kit = kit_of([(11, 1), (12, 1), (13, 1), (14, 1)], [plus()])
  expect listing(kit, 2, each(1, 100))
    == ["23 = 11 + 12", "24 = 11 + 13", "25 = 11 + 14 = 12 + 13", "26 = 12 + 14", "27 = 13 + 14"]
}

test "a table that's over the limit leaves nothing behind" {
  kit = kit_of([(10, 1), (20, 1), (40, 1)], [plus()])
  var tables = Tables<Int>.new(kit, max_parts: 6)
  expect not tables.grow(kit, 2)
  expect tables.largest() == 1 and tables.groups.count() == 3
  expect tables.grow(kit, 3)
  expect tables.rows(2).map(row => row.value) == [30, 50, 60]
}

test "with plenty in stock, a value is made in one way, from the fewest parts" {
  kit = kit_of([(1, 9), (2, 9), (3, 9)], [plus()])
  expect listing(kit, 2) == ["4 = 1 + 3", "5 = 2 + 3", "6 = 3 + 3"]
}

test "a scarce stack keeps the ways that end earliest and start latest, and none between" {
  kit = kit_of([11, 16, 13, 14, 12, 15].map(value => (value, 1)), [plus()])
  expect listing(kit, 2).has("27 = 11 + 16 = 12 + 15")
}

type Small = Int where 1 <= it <= 12
type Stock = List<(Small, Bool)> where it.size <= 5

// Only a stock of a real size fills a batch, and the model can't follow one that large.
test "a table has the same values however it's split into batches" (stock: Stock) {
  kit = kit_of(stock.map(((value, is_pair)) => (Int(value), 1 + Int(is_pair))), [plus(), minus()])
  var whole = Tables<Int>.new(kit, max_parts: 3), split = Tables<Int>.new(kit, max_parts: 3)
  for size in 2..=3 {
    expect whole.grow(kit, none) and split.grow(kit, none, batch_size: 1)
    expect split.rows(size).map(row => row.value) == whole.rows(size).map(row => row.value)
  }
}
