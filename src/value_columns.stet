// Reads a column of amounts of money.
import cpu/simd512
import ./cells { Cells, Unusual, contents }
import ./columns { convert_in_lanes, convert_the_rest, unconverted }
import ./digits { are_digits, pairs_of, zeros }
import ./sheet
import ./units { CellValue, Foreign }

// Gives each cell's CellValue, in thousandths.
pub simd fn convert(cells: Cells, column: Size, edit out: [u64]) {
  simd512.enable()
  convert_in_lanes(cells, column, edit out, usual_value)
  convert_the_rest(cells, column, edit out, (text, size) => any_value(text[..size]))
}

const digit_or_point = ascii_set("0123456789.")

fn any_value(raw: [u8]) -> u64 {
  // `Foreign.read` is quicker, but it accepts more than a CSV cell may hold, such as 1e3.
  text = contents(raw)
  is_simple = text.size <= 18 and text.bytes.skip(0, digit_or_point) == text.size
  value = if is_simple { Foreign.read(text) } else { sheet.decode_cell<Foreign>(text) }
  u64((CellValue.of(value else fail Unusual {}) else fail Unusual {}).units)
}

// Reads 1 to 8 digits, and perhaps a point and up to 3 more.
inline fn usual_value(head: u64, tail: u64) -> u64 {
  var from_point = u64(0)  // How many bytes there are from the point on.
  from_point = if tail & 0xff == '.' { 4 } else { from_point }
  from_point = if (tail >> 8) & 0xff == '.' { 3 } else { from_point }
  from_point = if (tail >> 16) & 0xff == '.' { 2 } else { from_point }
  unused_bytes = (8 + from_point) -% (tail >> 32)
  whole = (head ^ zeros) <<% Int(8 * (unused_bytes & 7))
  fraction = ((tail ^ zeros) & 0xffff_ffff) >> Int(40 - 8 * from_point)

  pairs = pairs_of(whole)
  fours = (pairs & 0xff_0000_00ff) * 100 + ((pairs >> 16) & 0xff_0000_00ff)
  thousandths = (fraction & 0xf) * 100 + ((fraction >> 8) & 0xf) * 10 + ((fraction >> 16) & 0xf)
  value = ((fours & 0xffff) * 10_000 + (fours >> 32)) * 1000 + thousandths
  if (unused_bytes < 8) & are_digits(whole) & are_digits(fraction) { value } else { unconverted }
}
