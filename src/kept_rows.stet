// Drops all but some of a batch's rows, which are given as a list of their positions.

pub spec fn are_in_order(rows: [Size]) -> Bool {
  every at, row in rows {
    every earlier in 0..at { rows[earlier] < row }
  }
}

// Moves the items of these rows to the front.
pub inline fn keep_rows<T: Plain + Equal>(rows: [Size], edit items: [T]) {
  proved require are_in_order(rows)
  claim every kept, row in rows { items[kept] == (old items)[row] }

  for kept, row in rows {
    invariant items[kept..] == (old items)[kept..] and every later in rows[kept..] { later >= kept }

    items[kept] = items[row]
  }
}
