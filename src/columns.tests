// Helpers for the tests of each kind of column.

pub fn cells_of(column: [Str]) -> Cells {
  text = column.map(cell => "a,{cell}\n").join("")
  var cells = Cells.new(2)
  cells.piece()[..text.size].copy_from(text)
  expect cells.split(text.size) == text.size
  cells
}

// The cell has digits and a point beside it, which mustn't be taken for its own.
pub fn converted(text: Str, convert: fn(Cells, Size, edit [u64]) fails Unusual) -> u64? {
  row = "1.,{text},1.11111\n"
  var cells = Cells.new(3), out = [u64(0)]
  cells.piece()[..row.size].copy_from(row)
  expect cells.split(row.size) == row.size
  convert(cells, 1, edit out) catch _ { return none }
  out[0]
}
