// A table of numbers that stores only the hex digits which vary within each column.
//
// Touching new memory costs more than packing does, so this saves time as well as space.
import cpu/simd512
import ./blocks { Blocks }

// Some bits of a column, which are kept, rotated, in one of each row's words.
data Field { column: Size, bits: u64, word: Size, rotation: u8 }

// A row is stored as its difference from `first_row`. So when more bits start to vary, they get a
// new field, whose zeros are already right for the earlier rows.
pub type PackedTable {
  first_row: List<u64> = [],
  fields: List<Field> = [],
  words: List<Blocks<u64>> = [],  // The first word of every row, then the second, and so on.
  free_bits: u64 = 0,             // In the last word.
}

pub fn PackedTable.new() -> PackedTable { PackedTable {} }

// Sets these rows, which are all below `size`, from the start of each column.
pub simd fn PackedTable.put(edit self, rows: [u32], columns: [List<u64>], size: Size) {
  simd512.enable()
  if rows.is_empty() { return }
  if @first_row.is_empty() { @first_row = columns.map(column => column[0]) }
  for column, first in copy @first_row {
    var varying = u64(0)
    for number in columns[column][..rows.size] { varying |= number ^ first }
    @make_room(column, varying)
  }

  for word, edit stored in @words {
    var packed = List.filled(rows.size, u64(0))
    for field in @fields {
      if field.word != word { continue }
      (numbers, first) = (columns[field.column][..rows.size], @first_row[field.column])
      for at in 0..rows.size {
        packed[at] |= ((numbers[at] ^ first) & field.bits).rotate_left(field.rotation)
      }
    }

    stored.grow_to(size, 0)
    stored.scatter(rows, packed)
  }
}

// Adds fields for any of these bits that have none. Going by whole hex digits keeps the fields few.
fn PackedTable.make_room(edit self, column: Size, varying: u64) {
  var homeless =
    ((varying | (varying >> 1) | (varying >> 2) | (varying >> 3)) & 0x1111_1111_1111_1111) * 15
  for field in @fields {
    if field.column == column { homeless &= ~field.bits }
  }

  while homeless != 0 {
    if @free_bits == 0 {
      @words.push(Blocks.new<u64>())
      @free_bits = u64.max_value()
    }

    var best = Field { column, bits: 0, word: @words.size - 1, rotation: 0 }
    for rotation in 0..64 by 4 {
      bits = homeless & @free_bits.rotate_right(rotation)
      if bits.count_ones() > best.bits.count_ones() {
        best = Field { ..best, bits, rotation: u8(rotation) }
      }
    }

    @fields.push(best)
    @free_bits &= ~best.bits.rotate_left(best.rotation)
    homeless &= ~best.bits
  }
}

pub spec fn PackedTable.cell(self, row: u32, column: Int) -> u64 {
  opaque

  @cell_from(@fields.size, row, column)
}

// What the first `count` fields make of a cell.
spec fn PackedTable.cell_from(self, count: Int, row: u32, column: Int) -> u64 {
  decreases count

  field = @fields.get(count - 1) else return @first_row.get(column) else 0
  earlier = @cell_from(count - 1, row, column)
  if field.column != column { return earlier }
  earlier ^ field.unpack(@words.get(field.word)?.at(row) else 0)
}

inline fn Field.unpack(self, word: u64) -> u64 { word.rotate_right(@rotation) & @bits }

// Returns these rows, a column at a time. There has to be at least one.
pub simd fn PackedTable.get(self, rows: [u32]) -> List<List<u64>> {
  // A row reads the same whichever others are read with it.
  claim every column, numbers in result {
    numbers.size == rows.size and every at, row in rows { numbers[at] == @cell(row, column) }
  }

  simd512.enable()
  for stored in @words { stored.prefetch(rows) }
  var columns = @first_row.map(first => List.filled(rows.size, first))
  words = @words.map(stored => stored.gather(rows))
  for done, field in @fields {
    invariant every column, numbers in columns {
      numbers.size == rows.size
        and every at, row in rows { numbers[at] == @cell_from(done, row, column) }
    }

    field.unpack_into(words[field.word], edit columns[field.column])
  }

  columns
}

inline fn Field.unpack_into(self, words: [u64], edit numbers: [u64]) {
  require numbers.size == words.size
  claim every at, word in words { numbers[at] == (old numbers)[at] ^ @unpack(word) }

  for at in 0..words.size { numbers[at] ^= @unpack(words[at]) }
}

// Moves each row of `from` to the matching one of `to`, all at once.
pub fn PackedTable.move_rows(edit self, from: [u32], to: [u32]) {
  for stored in @words { stored.prefetch(from) }
  for edit stored in @words { stored.scatter(to, stored.gather(from)) }
}
