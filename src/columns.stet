// What the readers of columns have in common. Each turns a column of cells into numbers, with a
// quick way for the usual spelling, and a slow one for the rest.
import masks
import ./cells { Cells, Unusual, contents }

// Checks a column that isn't used.
pub simd fn check(cells: Cells, column: Size) {
  cells.each(column, (_, text, size) => {
    head = text[..64]
    suspects = masks.bitmask_x64(k => (i8.wrap(head[k]) <= 0x0d) | (head[k] == '"'))
    if suspects.trailing_zeros() < size { _ = contents(text[..size]) }
  })
}

// A quick loop makes no calls. It leaves this for a cell that it can't convert.
pub const unconverted = u64.max_value()

// Passes `convert` each such cell, as `Cells.each` does.
pub inline fn convert_the_rest(
  cells: Cells,
  column: Size,
  edit out: [u64],
  convert: fn([u8], Size) -> u64 fails Unusual,
) {
  for row in unconverted_rows(out) {
    (text, size) = cells.get(column, row)
    out[row] = convert(text, size)
  }
}

pub inline fn unconverted_rows(out: [u64]) -> List<Size> {
  claim every row, converted in out { converted != unconverted or result.has(row) }

  var rows = List<Size>()
  for block in 0..out.size / 32 {
    some_rows = out[block * 32..][..32]
    add_set_bits(masks.bitmask_x32(k => some_rows[k] == unconverted), block * 32, edit rows)
  }

  for last in out.size / 32 * 32..out.size {
    if out[last] == unconverted { rows.push(last) }
  }

  rows
}

inline fn add_set_bits(bits: u32, first: Size, edit rows: List<Size>) {
  claim (old rows).is_prefix_of(rows)
  claim every row in first..first + 32 { (bits >> (row - first)) & 1 == 0 or rows.has(row) }

  var left = bits
  while left != 0 {
    invariant every k in 0..32 {
      (bits >> k) & 1 == 0 or (left >> k) & 1 == 1 or rows.has(first + k)
    }

    rows.push(first + left.trailing_zeros())
    left &= left - 1
  }
}

// Converts a vector of cells at a time. `usual` gets what `Cells.gather` does, and mustn't branch.
pub inline fn convert_in_lanes(
  cells: Cells,
  column: Size,
  edit out: [u64],
  usual: fn(u64, u64) -> u64,
) {
  var tails = List.filled(out.size, u64(0))
  cells.gather(column, edit out, edit tails)
  for row in 0..out.size { out[row] = usual(out[row], tails[row]) }
}
