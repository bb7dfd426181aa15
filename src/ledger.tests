import ./names { Names }

fn expect_listed_in_order(parts: [List<u8>]) {
  var all = Names.new(), ledgers = List<Ledger>(), expected = Map<u8, List<u64>>(), serial = u64(0)
  for owners in parts {
    var own = Names.new(), draft = Draft.new()
    for batch in owners.chunks(100) {
      serials = batch.map(owner => {
        serial += 1
        expected.get_or_insert(owner, []).push(serial)
        serial
      })

      draft.extend(batch.map(owner => u64(own.add("{owner}"))), [serials])
    }

    var ledger = draft.sort(own.count())
    numbers = all.add_all(own)
    ledger.renumber_owners(numbers, 256)
    ledgers.push(ledger)
  }

  for owner, serials in expected.values() {
    expect count_of(ledgers, owner) == serials.size
    var places = List<Place>(), found = List.filled(serials.size, u64(0))
    list_places(ledgers, owner, 0, serials.size / 3, edit places)
    list_places(ledgers, owner, serials.size / 3, serials.size, edit places)
    for part, group in group_by_part(places, ledgers.size) {
      columns = ledgers[part].get(group.map(at => places[at].position))
      for row, at in group { found[at] = columns[0][row] }
    }

    expect found == serials
  }
}

test "an owner's rows are listed in order, across parts" (parts: List<List<u8>>) {
  expect_listed_in_order(parts.map(owners => owners.map(owner => owner % 5)))
}

test "and across chunks, in buckets that owners share" {
  everyone = List.filled_by(2 * bucket_count + 1, owner => u8(owner))
  size = each(1, 2) * chunk_rows - 3 + each(-1, 0, 1)
  first_bucket = List.filled_by(size, row => u8(row % 3 * bucket_count))
  expect_listed_in_order([everyone + first_bucket, [], first_bucket])
}

test "keys may come to need more than 16 bits" {
  far = u64(bucket_count << 16)
  var draft = Draft.new()
  draft.extend([0, 0], [[1, 2]])
  draft.extend([far, 0, far], [[3, 4, 5]])
  ledger = draft.sort(Int(far) + 1)
  expect ledger.spans[0].size == 3 and ledger.spans[Int(far)] == Span { start: 3, size: 2 }
  expect ledger.table.get([0, 1, 2, 3, 4]) == [[1, 2, 4, 3, 5]]
}
