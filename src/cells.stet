// Finds the cells in a piece of a CSV file, 64 bytes at a time, and leaves them where they are.
import masks
import ./names { margin, padding, quote_or_cr }

// The quick reader fails with this for any mistake, and for a few valid things that it can't
// handle. The file is then read by `sheet`, which has the last word.
pub data Unusual {}

// A position in a piece is a u16, so it can't be out of range of lists that have this size.
pub const max_piece_bytes = 65_535
const capacity = max_piece_bytes + 2 * margin

pub type Cells {
  text: List<u8> = List.filled(capacity, u8(0)),
  columns: Size,
  starts: List<u16>,            // Where each cell starts.
  first_cells: List<u16> = [],  // Each row's first entry in `starts`.

  // By a row's first cell, where another cell would start after its last. That allows for a CR.
  row_ends: List<u16> = List.filled(capacity, u16(0)),
}

pub fn Cells.new(columns: Size) -> Cells {
  require columns >= 2

  Cells { columns, starts: List.filled(capacity + columns, u16(0)) }
}

// Where to put a piece before it's split.
pub fn Cells.piece(self) -> edit [u8] { @text[..max_piece_bytes] }

pub fn Cells.rows(self) -> Size { @first_cells.size }

// Finds the whole rows in the first `size` bytes, leaving out blank ones, and returns where they
// end.
pub simd fn Cells.split(edit self, size: Size) -> Size {
  require size <= max_piece_bytes

  @text[size..][..64].fill(0)
  (separators, lines) = find_starts(@text, size, edit @starts)
  (text, starts) = (@text[..capacity], @starts[..capacity])
  @first_cells.clear()
  var first = 0
  for _ in 0..lines {
    // Each pass uses up at least one LF. If a short row hid another, a later pass runs out.
    if first == separators { fail Unusual {} }
    (start, second) = (Int(starts[first]), Int(starts[first + 1]))
    if text[second - 1] == '\n' {
      if second - start != 1 + Int(text[start] == '\r') { fail Unusual {} }
      first += 1
      continue
    }

    next = first + @columns
    if next > separators { fail Unusual {} }
    end = starts[next]
    if text[end - 1] != '\n' { fail Unusual {} }
    @row_ends[first] = end - u16(text[end - 2] == '\r')
    head = text[start..][..32]
    first_letter = masks.bitmask_x32(k => i8.wrap(head[k]) >= 0x30).trailing_zeros()
    if first_letter < min(end - start, 32) or not @is_blank_row(first) {
      @first_cells.push(u16(first))
    }

    first = next
  }

  starts[first]
}

// Sets `starts[1..]` to the position after each comma or LF that's outside quotes. Returns how many
// there are, and how many of them are LFs.
inline fn find_starts(text: [u8], size: Size, edit starts: [u16]) -> (Int, Int) {
  var count = 0, lines = 0, is_in_quotes = false
  for at in 0..size by 64 {
    block = text[at..at + 64]
    var line_ends = masks.bitmask_x64(k => block[k] == '\n')
    var found = line_ends | masks.bitmask_x64(k => block[k] == ',')
    quotes = masks.bitmask_x64(k => block[k] == '"')
    if (quotes != 0) | is_in_quotes {
      quoted = running_parity(quotes ^ u64(is_in_quotes))
      is_in_quotes = quoted >> 63 == 1
      line_ends &= ~quoted
      found &= ~quoted
    }

    // Writing a few too many is cheaper than a branch for each.
    edit out = starts[count + 1..][..64]
    more = found.count_ones()
    for k in 0..10 {
      out[k] = u16.wrap(at + 1 + found.trailing_zeros())
      found = masks.clear_first_set_bit(found)
    }

    for k in 10..more {
      out[k] = u16.wrap(at + 1 + found.trailing_zeros())
      found = masks.clear_first_set_bit(found)
    }

    count += more
    lines += line_ends.count_ones()
  }

  (count, lines)
}

// Each bit of the result says whether an odd number of bits are set, up to and including that one.
inline fn running_parity(bits: u64) -> u64 {
  var parity = bits
  for shift in [1, 2, 4, 8, 16, 32] { parity ^= parity <<% shift }
  parity
}

fn Cells.is_blank_row(self, first: Int) -> Bool {
  for column in 0..@columns {
    raw = @text[@starts[first + column]..@ends(column)[first] - 1]
    if not contents(raw).is_blank() { return false }
  }

  true
}

// By each row's first cell, the position one past the separator that ends this column's cell.
inline fn Cells.ends(self, column: Size) -> [u16] {
  if column + 1 == @columns { @row_ends } else { @starts[column + 1..] }
}

// Calls `handle` with each row's number, the text from this column's cell on, and the cell's size.
// At least `margin` bytes follow the cell, which still has its quotes and spaces, and isn't
// checked.
pub inline fn Cells.each(self, column: Size, handle: fn(Int, [u8], Size) fails Unusual) {
  text = @text[..capacity]
  starts = @starts[column..][..1 << 16]
  ends = @ends(column)[..1 << 16]
  for row, first in @first_cells {
    start = starts[first]
    handle(row, text[start..], Int(ends[first]) - 1 - start)
  }
}

// Checks a cell, and removes its quotes and the spaces around it.
pub fn contents(raw: [u8]) -> Text {
  text = raw.utf8() else fail Unusual {}
  if text.find_in(quote_or_cr) is none { return text.trim_chars(padding) }
  inside = text.strip_prefix("\"")?.strip_suffix("\"") else fail Unusual {}
  if not inside.has('"') { return inside.trim_chars(padding) }
  if inside.replace("\"\"", "").has('"') { fail Unusual {} }
  inside.trim_chars(padding).replace("\"\"", "\"")
}
