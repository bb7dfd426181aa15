// Choosing some of a batch's rows, as a list of their positions, and dropping the others.

pub spec fn are_in_order(rows: [Size]) -> Bool {
  every at, row in rows {
    every earlier in 0..at { rows[earlier] < row }
  }
}

pub inline fn rows_where(count: Size, is_wanted: fn(Int) -> Bool) -> List<Size> {
  claim are_in_order(result) and every row in 0..count { result.has(row) or not is_wanted(row) }

  var rows = List.filled(count, Size(0)), kept = 0
  for row in 0..count {
    invariant every earlier in rows[..kept] { earlier < row }

    rows[kept] = row
    kept += Int(is_wanted(row))
  }

  rows.truncate(kept)
  rows
}

// Moves the items of these rows to the front.
pub inline fn keep_rows<T: Plain + Equal>(rows: [Size], edit items: [T]) {
  proved require are_in_order(rows)
  claim every kept, row in rows { items[kept] == (old items)[row] }

  for kept, row in rows {
    invariant items[kept..] == (old items)[kept..] and every later in rows[kept..] { later >= kept }

    items[kept] = items[row]
  }
}
