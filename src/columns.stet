// Converts a column of cells to numbers. Each kind has a quick way for the usual spelling, and a
// slow one for the rest.
import hint
import masks
import time { Date }
import ./cases { CalendarDay, calendar_day }
import ./cells { Cells, Unusual, contents }
import ./names { Names, margin }
import ./sheet
import ./units { DeclaredValue, Foreign }

// Checks a column that isn't used.
pub simd fn check(cells: Cells, column: Size) {
  cells.each(column, (_, text, size) => {
    head = text[..64]
    unusual = masks.bitmask_x64(k => (i8.wrap(head[k]) <= 0x0d) | (head[k] == '"'))
    if unusual.trailing_zeros() < size { _ = contents(text[..size]) }
  })
}

// Gives each cell the number of its contents in `names`. No cell may be blank.
pub simd fn number(cells: Cells, column: Size, edit names: Names, edit out: [u64]) {
  cells.each(column, (row, text, size) => {
    out[row] = names.find(text, size) else add_new(text[..size], edit names)
  })

  if names.find([u8(0); margin], 0) is some(blank) and out.has(blank) { fail Unusual {} }
}

fn add_new(raw: [u8], edit names: Names) -> u32 {
  hint.no_inline()

  name = contents(raw)
  added = names.add(name)
  if name.size != raw.size { names.add_spelling(raw, added) }
  added
}

const cache_bits = 11

// No cell has the default key, since a key's low byte is the cell's size.
data Cached { key: u64 = 0xff, number: u32 = 0 }

// The numbers of one column's recent cells, for those that are shorter than a word.
pub type Cache { slots: List<Cached> }

pub fn Cache.new() -> Cache { Cache { slots: List.filled(1 << cache_bits, Cached {}) } }

// Like `number`, for a column that has a few short values, which may be blank.
pub simd fn Cache.number(
  edit self,
  cells: Cells,
  column: Size,
  edit names: Names,
  edit out: [u64],
) {
  edit slots = @slots[..1 << cache_bits]
  cells.each(column, (row, text, size) => {
    if size >= 8 {
      out[row] = find_or_add(text, size, edit names)
      return
    }

    key = ((text.load_le64(0) <<% 8) <<% (56 - 8 * size)) | u64(size)
    edit slot = slots[Int((key *% 0x9e37_79b9_7f4a_7c15) >> (64 - cache_bits))]
    if slot.key != key {
      slot = Cached { key, number: find_or_add(text, size, edit names) }
    }

    out[row] = slot.number
  })
}

simd fn find_or_add(text: [u8], size: Size, edit names: Names) -> u32 {
  hint.no_inline()

  names.find(text, size) else add_new(text[..size], edit names)
}

// Gives each cell's CalendarDay.
pub simd fn read_dates(cells: Cells, column: Size, edit out: [u64]) {
  cells.each(column, (row, text, size) => {
    out[row] = usual_date(text, size) else any_date(text[..size])
  })
}

fn any_date(raw: [u8]) -> CalendarDay {
  hint.no_inline()

  calendar_day(Date.parse(contents(raw)) else fail Unusual {})
}

const shortest_months: [u8; 13] = [0, 31, 28, 31, 30, 31, 30, 31, 31, 30, 31, 30, 31]

// Reads any date written as YYYY-MM-DD, except for 29 February.
inline fn usual_date(text: [u8], size: Size) -> CalendarDay? {
  head = text.load_le64(0)
  has_dashes = head & 0xff00_00ff_0000_0000 == 0x2d00_002d_0000_0000
  if size != 10 or not has_dashes or non_digits(text) & 0x3ff != 0b1001_0000 { return none }

  // Each byte becomes the value of the two digits that start there.
  digits = head & 0x0f0f_0f0f_0f0f_0f0f
  pairs = digits * 10 + (digits >> 8)
  year = Int(pairs & 0xff) * 100 + Int((pairs >> 16) & 0xff)
  month = Int((pairs >> 40) & 0xff)
  day = Int(text[8] & 0x0f) * 10 + Int(text[9] & 0x0f)
  if month > 12 or not 1 <= day <= shortest_months[month] { return none }
  cases.calendar_day_of(year, month, day)
}

inline fn non_digits(text: [u8]) -> u16 {
  head = text[..16]
  masks.bitmask_x16(k => head[k] -% '0' > 9)
}

// Gives each cell's DeclaredValue, in thousandths.
pub simd fn read_values(cells: Cells, column: Size, edit out: [u64]) {
  cells.each(column, (row, text, size) => {
    out[row] = usual_value(text, size) else any_value(text[..size])
  })
}

const digit_or_point = ascii_set("0123456789.")

fn any_value(raw: [u8]) -> u64 {
  hint.no_inline()

  // `Foreign.read` is quicker, but it accepts more than a CSV cell may hold, such as 1e3.
  text = contents(raw)
  is_simple = text.size <= 18 and text.bytes.skip(0, digit_or_point) == text.size
  value = if is_simple { Foreign.read(text) } else { sheet.decode_cell<Foreign>(text) }
  u64((DeclaredValue.of(value else fail Unusual {}) else fail Unusual {}).units)
}

// Reads 1 to 8 digits, and perhaps a point and up to 3 more, with no branch on which it has.
inline fn usual_value(text: [u8], size: Size) -> u64? {
  if size > 12 { return none }
  stops = u64(non_digits(text)) | (u64(1) << size)
  whole_size = stops.trailing_zeros()
  if not 1 <= whole_size <= 8 { return none }
  rest = text.load_le32(whole_size) & u32.wrap((u64(1) <<% min(8 * (size - whole_size), 32)) - 1)
  is_only_stop = masks.clear_first_set_bit(stops).trailing_zeros() >= size
  has_point = rest & 0xff == '.'
  if size - whole_size > 4 * Int(has_point & is_only_stop) { return none }

  var whole = (text.load_le64(0) & 0x0f0f_0f0f_0f0f_0f0f) <<% (64 - 8 * whole_size)
  whole = ((whole *% (10 * (1 << 8) + 1)) >> 8) & 0x00ff_00ff_00ff_00ff
  whole = ((whole *% (100 * (1 << 16) + 1)) >> 16) & 0x0000_ffff_0000_ffff
  whole = (whole *% (10_000 * (1 << 32) + 1)) >> 32
  whole * 1000 + ((rest >> 8) & 0x0f) * 100 + ((rest >> 16) & 0x0f) * 10 + ((rest >> 24) & 0x0f)
}
