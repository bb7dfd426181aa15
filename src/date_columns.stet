// Reads a column of dates.
import time { Date }
import cpu/simd512
import ./cases { CalendarDay, calendar_day }
import ./cells { Cells, Unusual, contents }
import ./columns { convert_in_lanes, convert_the_rest, unconverted }
import ./digits { are_digits, pairs_of, zeros }
import ./sheet

// Gives each cell's CalendarDay.
pub simd fn convert(cells: Cells, column: Size, edit out: [u64]) {
  simd512.enable()
  convert_in_lanes(cells, column, edit out, usual_date)
  convert_the_rest(cells, column, edit out, (text, size) => any_date(text[..size]))
}

fn any_date(raw: [u8]) -> CalendarDay {
  // `Date.parse` is quicker, but a CSV cell may hold more, such as a time of midnight.
  text = contents(raw)
  date = Date.parse(text) else sheet.decode_cell<Date>(text)
  calendar_day(date else fail Unusual {})
}

// Two bits for each month, which say how many days it always has after the 28th.
const extra_days: u64 = 0b11_10_11_10_11_11_10_11_10_11_00_11_00

// Reads any date written as YYYY-MM-DD, except for 29 February.
inline fn usual_date(head: u64, tail: u64) -> u64 {
  has_shape = (head & 0xff00_00ff_0000_0000 == 0x2d00_002d_0000_0000) & (tail >> 32 == 10)
  digits = ((head & 0xffff_ffff) | ((head >> 8) & 0xffff_0000_0000) | ((tail >> 16) <<% 48)) ^ zeros
  pairs = pairs_of(digits)
  year = (pairs & 0xff) * 100 + ((pairs >> 16) & 0xff)
  (month, day) = ((pairs >> 32) & 0xff, (pairs >> 48) & 0xff)
  last_day = 28 + ((extra_days >> Int(2 * (month & 15))) & 3)
  exists = (month >= 1) & (month <= 12) & (day >= 1) & (day <= last_day)
  arrived = cases.calendar_day_of(year, month, day)
  if has_shape & are_digits(digits) & exists { arrived } else { unconverted }
}
