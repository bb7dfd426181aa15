fn columns_of(rows: [[u64; 3]]) -> List<List<u64>> {
  List.filled_by(3, column => rows.map(row => row[column]))
}

fn table_of(batches: [List<[u64; 3]>]) -> PackedTable {
  var table = PackedTable.new(), size = 0
  for batch in batches {
    table.put(
      List.filled_by(batch.size, at => u32(size + at)),
      columns_of(batch),
      size + batch.size,
    )
    size += batch.size
  }

  if size > 0 {
    expect table.get(List.filled_by(size, at => u32(at))) == columns_of(batches.flatten())
  }

  table
}

test "rows read back as they were put" (batches: List<List<[u64; 3]>>) { _ = table_of(batches) }

test "columns may widen a bit at a time, and no room is wasted" {
  batches: List<List<[u64; 3]>> =
    List.filled_by(64, bit => [[u64(1) << bit, 7, u64.max_value() >> bit]])
  expect table_of(batches).words.size == 2
}

test "bits that never vary take no room" {
  table = table_of([[[0xaa00, 5, 1 << 63], [0xaaf0, 5, 0]]])
  expect table.words.size == 1 and table.free_bits.count_ones() == 64 - 8
}
