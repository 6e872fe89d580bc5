// Checks, for every small scarce stack, that the real tables are as `ends_are_enough` requires.

import ../samples { kit_of, plus }
import ../tables { Tables }

// Every choice of at most `room` pieces from position `from` on, each in ascending order.
fn handfuls(unused: [Int], from: Int, room: Int) -> List<List<Int>> {
  var found: List<List<Int>> = [[]]
  for part in from..unused.size {
    if room == 0 or unused[part] == 0 { continue }
    var rest = copy unused
    rest[part] -= 1
    found.append(handfuls(rest, part, room - 1).map(more => [part] + more))
  }

  found
}

fn fits(kit: Kit<Int>, pieces: [Int]) -> Bool {
  pieces.all(part => pieces.count(piece => piece == part) <= kit.stock[part].quantity)
}

fn length(kit: Kit<Int>, pieces: [Int]) -> Int { pieces.sum(part => kit.stock[part].value) }

fn lies_at(end: End, ours: [Int], others: [Int]) -> Bool {
  ours.all(part => others.all(other => if end is :bottom { part <= other } else { part >= other }))
}

fn kept_ways(kit: Kit<Int>, max_parts: Size, largest: Size) -> List<List<Int>> {
  var tables = Tables<Int>.new(kit, max_parts), ways = List<List<Int>>()
  for size in 1..=largest {
    if size > 1 { expect tables.grow(kit, none) }
    for row in tables.rows(size) {
      for way in row.ways {
        pieces = tables.groups.expression(way).pieces()
        expect length(kit, pieces) == row.value
        ways.push(pieces)
      }
    }
  }

  ways
}

fn expect_stand_ins(kit: Kit<Int>, ways: [List<Int>], pieces: [Int], all_others: [List<Int>]) {
  alternatives =
    ways.filter(way => length(kit, way) == length(kit, pieces) and way.size <= pieces.size)
  for others in all_others {
    if not fits(kit, pieces + others) { continue }

    in_stock = alternatives.filter(alternative => fits(kit, alternative + others))
    if pieces.size == 1 {
      expect not in_stock.is_empty()
      continue
    }

    for end in End.all {
      if not lies_at(end, pieces, others) { continue }
      expect in_stock.any(
        alternative => alternative.size < pieces.size or lies_at(end, alternative, others)
      )
    }
  }
}

// Four entries in any order, with values from 1 to 4 and one or two of each.
test "every part and every join in a small scarce stack has its stand-ins" {
  set_time_limit(120s)
  (max_parts, largest) = (each(4, 6), 3)
  first = each(0..8)
  for rest in 0..512 {
    entries = [first, rest % 8, rest / 8 % 8, rest / 64].map(code => (1 + code / 2, 1 + code % 2))
    kit = kit_of(entries, [plus()])
    ways = kept_ways(kit, max_parts, largest)
    beside = List.filled_by(largest, at => handfuls(kit.quantities(), 0, max_parts - 1 - at))
    for part in 0..entries.size {
      expect_stand_ins(kit, ways, [part], beside[0])
      if not ways.has([part]) { continue }
      for way in ways {
        if way.size < largest { expect_stand_ins(kit, ways, [part] + way, beside[way.size]) }
      }
    }
  }
}
