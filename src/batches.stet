// Rows on their way from a file to a packed table, as a list of numbers for each column.
import ./kept_rows { are_in_order, keep_rows }

// A table's columns, which are numbered from 0.
pub trait Numbered { number(self) -> Size }

// The owners are kept apart from the columns, since rows are found by their owner, and so no table
// stores one.
pub type Batch<C: Numbered> {
  pub readonly columns: List<List<u64>>,  // These may go on beyond `size`.
  pub readonly size: Size = 0,
  row_owners: List<u64> = [],
}

pub fn Batch.new<C: Numbered>(all_columns: [C]) -> Batch<C> {
  Batch { columns: List.filled(all_columns.size, []) }
}

// Makes room for `size` new rows in place of the old ones.
pub fn Batch.reset<C: Numbered>(edit self, size: Size) {
  @row_owners.grow_to(size, 0)
  for edit column in @columns { column.grow_to(size, 0) }
  @size = size
}

pub inline fn Batch.owners<C: Numbered>(self) -> edit [u64] { @row_owners[..@size] }

pub inline fn Batch.column<C: Numbered>(self, column: C) -> edit [u64] {
  @columns[column.number()][..@size]
}

pub fn Batch.keep_only<C: Numbered>(edit self, rows: [Size]) {
  proved require are_in_order(rows)

  keep_rows(rows, edit @row_owners)
  for edit column in @columns { keep_rows(rows, edit column) }
  @size = rows.size
}
