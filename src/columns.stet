// Converts a column of cells to numbers. Each kind has a quick way for the usual spelling, and a
// slow one for the rest.
import masks
import time { Date }
import cpu/simd512
import ./cases { CalendarDay, calendar_day }
import ./cells { Cells, Unusual, contents }
import ./sheet
import ./units { CellValue, Foreign }

// Checks a column that isn't used.
pub simd fn check(cells: Cells, column: Size) {
  cells.each(column, (_, text, size) => {
    head = text[..64]
    suspects = masks.bitmask_x64(k => (i8.wrap(head[k]) <= 0x0d) | (head[k] == '"'))
    if suspects.trailing_zeros() < size { _ = contents(text[..size]) }
  })
}

// A quick loop makes no calls. It leaves this for a cell that it can't convert.
pub const unconverted = u64.max_value()

// Passes `convert` each such cell, as `Cells.each` does.
pub inline fn convert_the_rest(
  cells: Cells,
  column: Size,
  edit out: [u64],
  convert: fn([u8], Size) -> u64 fails Unusual,
) {
  for row in unconverted_rows(out) {
    (text, size) = cells.get(column, row)
    out[row] = convert(text, size)
  }
}

pub inline fn unconverted_rows(out: [u64]) -> List<Size> {
  claim every row, converted in out { converted != unconverted or result.has(row) }

  var rows = List<Size>()
  for block in 0..out.size / 32 {
    some_rows = out[block * 32..][..32]
    add_set_bits(masks.bitmask_x32(k => some_rows[k] == unconverted), block * 32, edit rows)
  }

  for last in out.size / 32 * 32..out.size {
    if out[last] == unconverted { rows.push(last) }
  }

  rows
}

inline fn add_set_bits(bits: u32, first: Size, edit rows: List<Size>) {
  claim (old rows).is_prefix_of(rows)
  claim every row in first..first + 32 { (bits >> (row - first)) & 1 == 0 or rows.has(row) }

  var left = bits
  while left != 0 {
    invariant every k in 0..32 {
      (bits >> k) & 1 == 0 or (left >> k) & 1 == 1 or rows.has(first + k)
    }

    rows.push(first + left.trailing_zeros())
    left &= left - 1
  }
}

// Converts a vector of cells at a time. `usual` gets what `Cells.gather` does, and mustn't branch.
inline fn convert_in_lanes(
  cells: Cells,
  column: Size,
  edit out: [u64],
  usual: fn(u64, u64) -> u64,
) {
  var tails = List.filled(out.size, u64(0))
  cells.gather(column, edit out, edit tails)
  for row in 0..out.size { out[row] = usual(out[row], tails[row]) }
}

// Gives each cell's CalendarDay.
pub simd fn read_dates(cells: Cells, column: Size, edit out: [u64]) {
  simd512.enable()
  convert_in_lanes(cells, column, edit out, usual_date)
  convert_the_rest(cells, column, edit out, (text, size) => any_date(text[..size]))
}

fn any_date(raw: [u8]) -> CalendarDay {
  // `Date.parse` is quicker, but a CSV cell may hold more, such as a time of midnight.
  text = contents(raw)
  date = Date.parse(text) else sheet.decode_cell<Date>(text)
  calendar_day(date else fail Unusual {})
}

const zeros: u64 = 0x3030_3030_3030_3030

inline fn are_digits(bytes: u64) -> Bool {
  ((bytes +% 0x7676_7676_7676_7676) | bytes) & 0x8080_8080_8080_8080 == 0
}

// Turns 8 digits into 4 numbers of two digits, with 16 bits for each.
inline fn pairs_of(digits: u64) -> u64 {
  (digits & 0x000f_000f_000f_000f) * 10 + ((digits >> 8) & 0x000f_000f_000f_000f)
}

// Two bits for each month, which say how many days it always has after the 28th.
const extra_days: u64 = 0b11_10_11_10_11_11_10_11_10_11_00_11_00

// Reads any date written as YYYY-MM-DD, except for 29 February.
inline fn usual_date(head: u64, tail: u64) -> u64 {
  has_shape = (head & 0xff00_00ff_0000_0000 == 0x2d00_002d_0000_0000) & (tail >> 32 == 10)
  digits = ((head & 0xffff_ffff) | ((head >> 8) & 0xffff_0000_0000) | ((tail >> 16) <<% 48)) ^ zeros
  pairs = pairs_of(digits)
  year = (pairs & 0xff) * 100 + ((pairs >> 16) & 0xff)
  (month, day) = ((pairs >> 32) & 0xff, (pairs >> 48) & 0xff)
  last_day = 28 + ((extra_days >> Int(2 * (month & 15))) & 3)
  exists = (month >= 1) & (month <= 12) & (day >= 1) & (day <= last_day)
  arrived = cases.calendar_day_of(year, month, day)
  if has_shape & are_digits(digits) & exists { arrived } else { unconverted }
}

// Gives each cell's CellValue, in thousandths.
pub simd fn read_values(cells: Cells, column: Size, edit out: [u64]) {
  simd512.enable()
  convert_in_lanes(cells, column, edit out, usual_value)
  convert_the_rest(cells, column, edit out, (text, size) => any_value(text[..size]))
}

const digit_or_point = ascii_set("0123456789.")

fn any_value(raw: [u8]) -> u64 {
  // `Foreign.read` is quicker, but it accepts more than a CSV cell may hold, such as 1e3.
  text = contents(raw)
  is_simple = text.size <= 18 and text.bytes.skip(0, digit_or_point) == text.size
  value = if is_simple { Foreign.read(text) } else { sheet.decode_cell<Foreign>(text) }
  u64((CellValue.of(value else fail Unusual {}) else fail Unusual {}).units)
}

// Reads 1 to 8 digits, and perhaps a point and up to 3 more.
inline fn usual_value(head: u64, tail: u64) -> u64 {
  var from_point = u64(0)  // How many bytes there are from the point on.
  from_point = if tail & 0xff == '.' { 4 } else { from_point }
  from_point = if (tail >> 8) & 0xff == '.' { 3 } else { from_point }
  from_point = if (tail >> 16) & 0xff == '.' { 2 } else { from_point }
  unused_bytes = (8 + from_point) -% (tail >> 32)
  whole = (head ^ zeros) <<% Int(8 * (unused_bytes & 7))
  fraction = ((tail ^ zeros) & 0xffff_ffff) >> Int(40 - 8 * from_point)

  pairs = pairs_of(whole)
  fours = (pairs & 0xff_0000_00ff) * 100 + ((pairs >> 16) & 0xff_0000_00ff)
  thousandths = (fraction & 0xf) * 100 + ((fraction >> 8) & 0xf) * 10 + ((fraction >> 16) & 0xf)
  value = ((fours & 0xffff) * 10_000 + (fours >> 32)) * 1000 + thousandths
  if (unused_bytes < 8) & are_digits(whole) & are_digits(fraction) { value } else { unconverted }
}
