fn expect_listed_in_order(parts: [List<u8>]) {
  var all = Names.new(), ledgers = List<Ledger<1>>(), expected = Map<u8, List<Place>>()
  for part, owners in parts {
    var own = Names.new(), ledger = Ledger.new<1>()
    for row, owner in owners {
      var columns: packed.Columns<1> = [[u64(own.add("{owner % 5}"))]]
      ledger.extend(edit columns, 1, own.count())
      expected.get_or_insert(owner % 5, []).push(Place { part: u32(part), row: u32(row) })
    }

    _ = ledger.renumber_owners(own, edit all)
    ledgers.push(ledger)
  }

  expect places_of(ledgers, strands_of(ledgers, 0, all.count())) == expected.values().flatten()
  for owner, places in expected.values() { expect count_of(ledgers, owner) == places.size }
}

test "an owner's rows are listed in order, across parts" (parts: List<List<u8>>) {
  expect_listed_in_order(parts)
}

test "and across strands" {
  size = each(1, 2, 3) * 2 * strand_rows + each(-1, 0, 1)
  owners = List.filled_by(size, row => u8(row % 2))
  expect_listed_in_order([owners, [], owners])
}
