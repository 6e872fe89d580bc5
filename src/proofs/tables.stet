part of tables

// These say what may go in the table that's being built.

spec fn Tables.is_next(self, origin: Origin) -> Bool {
  @groups.has_halves(origin)
    and is_handful(@quantities, @groups.contents_from(origin), @by_size.size + 1)
}

spec fn Tables.are_candidates(self, batch: [Candidate<T>]) -> Bool {
  every candidate in batch { @is_next(candidate.origin) }
}

spec fn Tables.are_next_ways(self, ways: [GroupId]) -> Bool {
  are_ways(@groups, @quantities, ways, @by_size.size + 1)
}

// They're in stock, and none is too long for that table.
spec fn Tables.are_alternatives(self, ways: [GroupId]) -> Bool {
  every way in ways {
    Int(way) < @groups.count()
      and covers(@quantities, @groups.contents(Int(way)))
      and @groups.contents(Int(way)).size <= @by_size.size + 1
  }
}

spec fn Tables.are_next_rows(self, rows: [Row<T>]) -> Bool {
  are_rows(@groups, @quantities, rows, @by_size.size + 1)
}

// The row and each of its partners have as many pieces between them as the next table needs.
spec fn Tables.can_pair(self, row: Row<T>, partners: [Row<T>]) -> Bool {
  first = row.ways.first() else return false
  size = @groups.contents(Int(first)).size
  are_ways(@groups, @quantities, row.ways, size)
    and are_rows(@groups, @quantities, partners, @by_size.size + 1 - size)
}

// Groups may have been added since `before`, but none was changed or removed.
spec fn Tables.is_extension_of(self, before: Tables<T>) -> Bool {
  @groups.count() >= before.groups.count()
    and @groups.agrees_with(before.groups, before.groups.count())
}
