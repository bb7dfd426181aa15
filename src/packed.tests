import random

fn add_rows(edit table: Table<3>, rows: [[u64; 3]]) {
  table.extend(
    [rows.map(row => row[0]), rows.map(row => row[1]), rows.map(row => row[2])],
    rows.size,
  )
}

fn row_of(table: Table<3>, at: Size) -> [u64; 3] {
  row = table.row(at)
  [row.get(0), row.get(1), row.get(2)]
}

test "rows read back as they were added" (batches: List<List<[u64; 3]>>) {
  var table = Table.new<3>()
  for batch in batches { add_rows(edit table, batch) }
  expect List.filled_by(table.size, at => row_of(table, at)) == batches.flatten()
}

test "columns may widen from page to page" {
  var rng = random.new(1), table = Table.new<3>()
  rows = List.filled_by(2 * page_rows + 5, at => [u64(at).pow(4), 7, u64(rng.below(at + 1)) << 50])
  for batch in rows.chunks(each(700, page_rows, rows.size)) { add_rows(edit table, batch) }
  expect List.filled_by(table.size, at => row_of(table, at)) == rows
}

test "bits that never vary take no room" {
  var table = Table.new<3>()
  add_rows(edit table, [[0xaa00, 5, 1 << 63], [0xaaf0, 5, 0]])
  expect table.layout().row_bytes == 1
}
