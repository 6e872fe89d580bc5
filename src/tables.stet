// What small groups of parts can make: one sorted table for each number of parts.

part proofs/tables

import ./drawer { Drawer, covers, covers_rest }
import ./ends { End, is_at, is_redundant_at_ends, stands_in }
import ./groups { GroupId, Groups, Origin }
import ./kit { Kit }
import ./redundancy { fit_together, is_redundant }

// Equal results share a row. It may need several ways to make its value, since the rest of a
// recipe can use up the parts of one.
pub data Row<T: Owned> { value: T, ways: List<GroupId> }

pub type Tables<T: Owned> {
  pub readonly groups: Groups,
  pub readonly quantities: List<Int>,
  // The tables leave out ways that only a longer recipe than this could need.
  pub readonly max_parts: Size,
  // The kit only stacks, and a part can run out. The tables then leave out the joins that neither
  // end of a stack could need.
  keeps_only_ends: Bool,
  // by_size[0] is the table for one part.
  pub readonly by_size: List<List<Row<T>>>,
}
  claim every at, rows in @by_size { are_rows(@groups, @quantities, rows, at + 1) }

// Each row can be made in at least one way, and its ways all have `size` pieces and are in stock.
pub spec fn are_rows<T: Owned>(
  groups: Groups,
  quantities: [Int],
  rows: [Row<T>],
  size: Int,
) -> Bool {
  every row in rows {
    row.ways.size > 0 and are_ways(groups, quantities, row.ways, size)
  }
}

pub spec fn are_ways(groups: Groups, quantities: [Int], ways: [GroupId], size: Int) -> Bool {
  every way in ways {
    Int(way) < groups.count() and is_handful(quantities, groups.contents(Int(way)), size)
  }
}

// There are `size` pieces, and they're in stock.
pub spec fn is_handful(quantities: [Int], pieces: [Int], size: Int) -> Bool {
  pieces.size == size and covers(quantities, pieces)
}

type Candidate<T: Owned> { value: T, origin: Origin }

// Candidates are merged in batches, so that memory goes by the results that are kept, and not by
// the joins that are tried.
const default_batch_size = 1 << 16

// These have no table at all, and serve for no recipe.
pub fn Tables.empty() -> Tables<T> {
  Tables { groups: Groups(), quantities: [], max_parts: 0, keeps_only_ends: false, by_size: [] }
}

// Starts with the table of single parts.
pub fn Tables.new<T: Owned + Copy + Ordered>(kit: Kit<T>, max_parts: Size) -> Tables<T> {
  require max_parts >= 1

  claim result.largest() == 1 and result.max_parts == max_parts
  claim result.has_parts_of(kit) == kit.stock.any(part => part.quantity > 0)

  var tables = Tables<T> {
    groups: Groups(),
    quantities: kit.quantities(),
    max_parts,
    keeps_only_ends: kit.only_stacks() and kit.stock.any(part => 0 < part.quantity < max_parts),
    by_size: [],
  }

  var batch = List<Candidate<T>>(), rows = List<Row<T>>()
  for position, part in kit.stock {
    invariant (batch.size > 0) == kit.stock[..position].any(it => it.quantity > 0)

    if part.quantity > 0 {
      batch.push(Candidate { value: part.value, origin: :part(position) })
    }
  }

  tables.merge(edit batch, edit rows)
  tables.by_size.push(rows)
  tables
}

// The most parts that there's a table for.
pub fn Tables.largest(self) -> Int { @by_size.size }

// The tables were made from this stock, and there's a part in it.
pub spec fn Tables.has_parts_of(self, kit: Kit<T>) -> Bool {
  @quantities == kit.supply() and @by_size.size > 0 and @by_size[0].size > 0
}

// Returns the values that `size` parts can make, in ascending order, apart from some that fewer
// parts can always make instead.
pub fn Tables.rows(self, size: Int) -> [Row<T>] { @by_size[size - 1] }

// True if every larger table would be empty, as nothing is left to be a group's larger half.
pub fn Tables.is_complete(self) -> Bool { @by_size[@largest() / 2..].all(rows => rows.is_empty()) }

// Adds the table for one more part, by joining every two smaller groups that the stock allows.
// Gives up and returns false if that would take more than `max_groups` groups.
pub fn Tables.grow<T: Owned + Copy + Ordered>(
  edit self,
  kit: Kit<T>,
  max_groups: Int?,
  batch_size: Int = default_batch_size,
) -> Bool {
  // It only ever adds one table, and leaves the others as they were.
  claim @largest() == (old self).largest() + Int(result)
  claim identical(@by_size[..(old self).largest()], old @by_size)

  size = @largest() + 1
  earlier_groups = @groups.count()
  var drawer = Drawer(@quantities), batch = List<Candidate<T>>(), rows = List<Row<T>>()
  for smaller in 1..=size / 2 {
    invariant @are_candidates(batch) and @are_next_rows(rows)

    for at in 0..@rows(smaller).size {
      invariant @is_extension_of(old self) and drawer.unused == @quantities

      // Two rows of the same table only need to meet once.
      first_partner = if smaller * 2 == size { at } else { 0 }
      partners = @rows(size - smaller)[first_partner..]
      @propose(kit, @rows(smaller)[at], partners, edit drawer, edit batch)
      if batch.size < max(batch_size, rows.size) and at + 1 < @rows(smaller).size { continue }

      @merge(edit batch, edit rows)
      if max_groups is some(limit) and @groups.count() - earlier_groups > limit {
        @groups.truncate(earlier_groups)
        return false
      }
    }
  }

  @by_size.push(rows)
  true
}

// Adds each join of `row` with one of `partners` to the batch, in both orders where that matters.
fn Tables.propose<T: Owned + Copy + Ordered>(
  self,
  kit: Kit<T>,
  row: Row<T>,
  partners: [Row<T>],
  edit drawer: Drawer,
  edit batch: List<Candidate<T>>,
) {
  proved require drawer.unused == @quantities and @are_candidates(batch)
  proved require @can_pair(row, partners)

  claim drawer.unused == @quantities and @are_candidates(batch)

  for way in row.ways {
    invariant drawer.unused == @quantities and @are_candidates(batch)

    // (a + b) + c was already made as a + (b + c), when it was the turn of the smaller a.
    worth_trying = List
      .filled_by(kit.operations.size, index => index)
      .filter(
        index => not (kit.operations[index].is_associative and @groups.is_joined_by(way, index))
      )
    if worth_trying.is_empty() { continue }

    if not drawer.remove(@groups.pieces(way)) { panic("every group in a table is in stock") }
    for partner in partners {
      invariant @are_candidates(batch)

      for other in partner.ways {
        invariant @are_candidates(batch)

        if not drawer.has(@groups.pieces(other)) { continue }
        proof covers_rest(
          @quantities,
          @groups.contents(Int(way)),
          drawer.unused,
          @groups.contents(Int(other)),
        )
        for index in worth_trying {
          invariant @are_candidates(batch)

          prove @is_next(:join(index, way, other))
          prove @is_next(:join(index, other, way))
          operation = kit.operations[index]
          if operation.join(row.value, partner.value) is some(value) {
            batch.push(Candidate { value, origin: :join(index, way, other) })
          }

          if operation.is_commutative { continue }
          if operation.join(partner.value, row.value) is some(value) {
            batch.push(Candidate { value, origin: :join(index, other, way) })
          }
        }
      }
    }

    drawer.put_back(@groups.pieces(way))
  }
}

// Empties the batch into `rows`, which is the table that's being built.
fn Tables.merge<T: Owned + Copy + Ordered>(
  edit self,
  edit batch: List<Candidate<T>>,
  edit rows: List<Row<T>>,
) {
  proved require @are_candidates(batch) and @are_next_rows(rows)

  claim @is_extension_of(old self) and @are_next_rows(rows) and batch.size == 0
  claim if @largest() == 0 and (old rows).size == 0 { (rows.size > 0) == ((old batch).size > 0) }

  batch.sort_with((a, b) => a.value < b.value)
  known = rows.size
  var alternatives = List<GroupId>(), cursors = List.filled(@by_size.size, 0), cursor = 0
  for done, equals in batch.chunks_by(candidate => candidate.value) {
    invariant if @largest() == 0 and known == 0 { (rows.size > 0) == (done > 0) }

    value = equals[0].value
    found = find_row(rows[..known], value, edit cursor)

    // Ways with fewer parts are alternatives too, since a longer recipe for a value is never
    // listed.
    alternatives.clear()
    for index, smaller in @by_size {
      invariant @are_alternatives(alternatives)

      if find_row(smaller, value, edit cursors[index]) is some(at) {
        alternatives.extend(smaller[at].ways)
      }
    }

    if found is some(at) { alternatives.extend(rows[at].ways) }
    earlier = alternatives.size
    for tried, candidate in equals {
      invariant @is_extension_of(old self) and @are_next_rows(rows)
      invariant earlier <= alternatives.size and @are_next_ways(alternatives[earlier..])
      invariant tried == 0 or alternatives.size > 0

      @add_if_needed(candidate.origin, edit alternatives)
    }

    if found is some(at) {
      rows[at].ways.extend(alternatives[earlier..])
    } else if alternatives.size > earlier {
      rows.push(Row { value, ways: alternatives[earlier..] })
    }
  }

  rows.sort_with((a, b) => a.value < b.value)
  batch.clear()
}

// Adds a group to the ways of making one value, unless they can always stand in for it.
fn Tables.add_if_needed(edit self, origin: Origin, edit ways: List<GroupId>) {
  proved require @is_next(origin)
  proved require @are_alternatives(ways)

  claim @is_extension_of(old self)
  claim (old ways).is_prefix_of(ways) and ways.size > 0 and @are_next_ways(ways[(old ways).size..])

  // Whatever else a recipe uses beside that group, one of the ways is then in stock too.
  spec pieces = (old self).groups.contents_from(origin)
  spec is_for_ends = (old @keeps_only_ends) and origin is not :part(_)
  claim every others: List<Int> {
    if not is_for_ends
        and pieces.size + others.size <= @max_parts
        and fit_together(@quantities, pieces, others) {
      any kept in ways {
        fit_together(@quantities, @groups.contents(Int(kept)), others)
      }
    }
  }

  // For a join in a scarce stack, one of them can stand in for it at either end.
  claim every end: End {
    every others: List<Int> {
      if is_for_ends
          and pieces.size + others.size <= @max_parts
          and fit_together(@quantities, pieces, others)
          and is_at(end, pieces, others) {
        any kept in ways {
          stands_in(@quantities, end, @groups.contents(Int(kept)), pieces.size, others)
        }
      }
    }
  }

  way = @groups.add(origin)
  spare = @max_parts - @groups.pieces(way).size

  // A single part can be needed in the middle of a stack too.
  is_unneeded = if @keeps_only_ends and origin is not :part(_) {
    is_redundant_at_ends(@groups, @quantities, way, ways, spare)
  } else {
    is_redundant(@groups, @quantities, way, ways, spare)
  }

  if is_unneeded { @groups.truncate(@groups.count() - 1) } else { ways.push(way) }
}

// Values are looked for in ascending order, so each search goes on from where the last one left
// `at`.
fn find_row<T: Owned + Ordered>(rows: [Row<T>], value: T, edit at: Int) -> Int? {
  claim if result is some(found) { 0 <= found < rows.size }

  while at < rows.size and rows[at].value < value { at += 1 }
  if at < rows.size and rows[at].value == value { at } else { none }
}
