// A table of numbers that stores only the bits which vary within each column.
//
// Touching new memory costs more than packing does, so this saves time as well as space.

const page_rows = 4096

// A page has this many bytes after its last row, so a word at any offset needs no check of its own.
const margin = 255 + 8

// Some rows to add, a column at a time. The lists may be longer than the rows that are used.
pub type Columns<n> = [List<u64>; n]

// A column's varying bits are kept, rotated, in the word that starts at byte `offset` of a row.
data Field { varying: u64 = 0, fixed: u64 = 0, offset: u8 = 0, rotation: u8 = 0 }

data Layout<n> { fields: [Field; n], row_bytes: u8 }
data Page<n> { layout: Layout<n>, bytes: List<u8> }

pub type Table<n> {
  pub readonly size: Size,
  pages: List<Page<n>>,
  set_in_any: [u64; n],  // For each column, the bits that are set in any row so far.
  set_in_all: [u64; n],
}

pub fn Table.new<n>() -> Table<n> {
  require n < 32

  Table { size: 0, pages: [], set_in_any: [0; n], set_in_all: [u64.max_value(); n] }
}

pub inline fn Table.row<n>(self, at: Size) -> Row<n> { @pages[at / page_rows].row(at % page_rows) }

pub inline fn Table.prefetch<n>(self, at: Size) {
  page = @pages[at / page_rows]
  start = at % page_rows * page.layout.row_bytes
  page.bytes.prefetch(start)
  page.bytes.prefetch(start + page.layout.row_bytes)
}

pub type Row<n> { layout: read Layout<n>, bytes: [u8] }

inline fn Page.row<n>(self, at: Int) -> Row<n> {
  Row { layout: @layout, bytes: @bytes[at * @layout.row_bytes..][..margin] }
}

pub inline fn Row.get<n>(self, column: Int) -> u64 {
  field = @layout.fields[column]
  (@bytes.load_le64(field.offset).rotate_right(field.rotation) & field.varying) | field.fixed
}

// Adds the first `count` rows of `columns`.
pub simd fn Table.extend<n>(edit self, columns: Columns<n>, count: Size) {
  if count == 0 { return }
  for column in 0..n {
    var in_any = @set_in_any[column], in_all = @set_in_all[column]
    for number in columns[column][..count] {
      in_any |= number
      in_all &= number
    }

    (@set_in_any[column], @set_in_all[column]) = (in_any, in_all)
  }

  layout = @layout()
  if @size % page_rows > 0 and edit @pages.last() is some(page) and page.layout != layout {
    page.repack(@size % page_rows, layout)
  }

  var done = 0
  while done < count {
    used = @size % page_rows
    if used == 0 { @pages.push(Page.new(layout)) }
    more = min(count - done, page_rows - used)
    @pages[@size / page_rows].write(used, columns, done, more)
    @size += more
    done += more
  }
}

// Fills each word with as many columns as fit, and starts the next word at the first free byte.
fn Table.layout<n>(self) -> Layout<n> {
  var fields = [Field {}; n], offset = 0, used_bits = 0
  for column in 0..n {
    varying = @set_in_any[column] ^ @set_in_all[column]
    width = max(varying.bit_width() - varying.trailing_zeros(), 0)
    if used_bits + width > 64 { (offset, used_bits) = (offset + used_bits.ceil_div(8), 0) }
    rotation = u8((used_bits - varying.trailing_zeros()).floor_mod(64))
    fields[column] = Field { varying, fixed: @set_in_all[column], offset: u8(offset), rotation }
    used_bits += width
  }

  Layout { fields, row_bytes: u8(offset + used_bits.ceil_div(8)) }
}

fn Page.new<n>(layout: Layout<n>) -> Page<n> {
  Page { layout, bytes: List.filled(page_rows * Int(layout.row_bytes) + margin, u8(0)) }
}

fn Page.repack<n>(edit self, rows: Size, layout: Layout<n>) {
  var columns = new_columns<n>(rows)
  for column in 0..n {
    for row in 0..rows { columns[column][row] = @row(row).get(column) }
  }

  self = Page.new(layout)
  @write(0, columns, 0, rows)
}

pub fn new_columns<n>(rows: Size) -> Columns<n> { [List.filled(rows, u64(0)); n] }

simd fn Page.write<n>(edit self, first_row: Size, columns: Columns<n>, from: Size, count: Size) {
  var offsets = List<u8>(), words = List<u64>()
  for column, field in @layout.fields {
    if field.varying == 0 { continue }
    if offsets.last() != field.offset {
      offsets.push(field.offset)
      words.grow_by(count, 0)
    }

    numbers = columns[column][from..][..count]
    edit word = words[words.size - count..]
    for row in 0..count {
      word[row] |= (numbers[row] & field.varying).rotate_left(field.rotation)
    }
  }

  // Each word may overlap the next, so they're stored in order.
  row_bytes = Int(@layout.row_bytes)
  edit bytes = @bytes[first_row * row_bytes..]
  for row in 0..count {
    for word, offset in offsets {
      bytes.store_le64(row * row_bytes + offset, words[word * count + row])
    }
  }
}
