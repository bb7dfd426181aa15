// Finds the cells in a piece of a CSV file, 64 bytes at a time, and leaves them where they are.
import masks
import ./kept_rows { are_in_order, keep_rows }
import ./names { margin }
import ./tidying { tidy }

// The quick reader fails with this for any mistake, and for a few valid things that it can't
// handle. The file is then read by `sheet`, which has the last word.
pub data Unusual {}

// A position in a piece is a u16, so it can't be out of range of lists that have this size.
pub const max_piece_bytes = 65_535
const capacity = max_piece_bytes + 2 * margin

// A cell's last 4 bytes are read even if it has fewer, so a piece starts this far into its list.
const lead = 64

pub type Cells {
  pub readonly rows: Size = 0,
  columns: Size,
  bytes: List<u8> = List.filled(lead + capacity, u8(0)),
  starts: List<u16>,            // Where each cell starts.
  first_cells: List<u16> = [],  // Each row's first entry in `starts`.

  // By a row's first cell, where another cell would start after its last. That allows for a CR.
  row_ends: List<u16> = List.filled(capacity, u16(0)),
}

pub fn Cells.new(columns: Size) -> Cells {
  require columns >= 2

  Cells { columns, starts: List.filled(capacity + columns, u16(0)) }
}

// Where to put a piece before it's split.
pub inline fn Cells.piece(self) -> edit [u8] { @bytes[lead..][..capacity] }

// Finds the whole rows in the first `size` bytes, leaving out blank ones, and returns where they
// end.
pub fn Cells.split(edit self, size: Size) -> Size {
  require size <= max_piece_bytes

  @piece()[size..][..64].fill(0)
  (separators, lines) = find_starts(@bytes[lead..], size, edit @starts)
  @first_cells.grow_to(lines, 0)
  @rows = @find_usual_rows(min(lines, separators / @columns))
  var first = @rows * @columns
  for _ in @rows..lines {
    // Each pass uses up at least one LF. If a short row hid another, a later pass runs out.
    if first == separators { fail Unusual {} }
    first_cell = @piece()[@starts[first]..@starts[first + 1]]
    if first_cell.ends_with("\n") {
      if first_cell.size != 1 + Int(first_cell[0] == '\r') { fail Unusual {} }
      first += 1
      continue
    }

    next = first + @columns
    if next > separators or @piece()[@starts[next] - 1] != '\n' { fail Unusual {} }
    @row_ends[first] = @starts[next] - u16(@piece()[@starts[next] - 2] == '\r')
    if not @is_blank_row(first) {
      @first_cells[@rows] = u16(first)
      @rows += 1
    }

    first = next
  }

  @starts[first]
}

// Does the work of the loop above, up to the first line that might be blank or have a mistake.
// Returns how many rows it found.
simd fn Cells.find_usual_rows(edit self, most: Size) -> Size {
  text = @bytes[lead..][..capacity]
  (starts, ends) = (@starts[..1 << 16], @starts[@columns..][..1 << 16])
  edit row_ends = @row_ends[..1 << 16]
  columns = u16(@columns)
  var first = u16(0)
  for row, edit first_cell in @first_cells[..most] {
    (start, end) = (Int(starts[first]), Int(ends[first]))
    ending = text.load_le16(end - 2)
    if ending >> 8 != '\n' or not has_letter(text[start..], end - start) { return row }
    first_cell = first
    row_ends[first] = u16(end - Int(ending & 0xff == '\r'))
    first += columns
  }

  most
}

// Whether an ASCII digit or letter is near the start of the first `size` bytes.
inline fn has_letter(text: [u8], size: Int) -> Bool {
  head = text[..32]
  masks.bitmask_x32(k => i8.wrap(head[k]) > 0x2f).trailing_zeros() < min(size, 32)
}

// Sets `starts[1..]` to the position after each comma or LF that's outside quotes. Returns how many
// there are, and how many of them are LFs.
simd fn find_starts(text: [u8], size: Size, edit starts: [u16]) -> (Int, Int) {
  var count = 0, lines = 0, in_quotes = u64(0)
  for at in 0..size by 64 {
    block = text[at..at + 64]
    var line_ends = masks.bitmask_x64(k => block[k] == '\n')
    var found = line_ends | masks.bitmask_x64(k => block[k] == ',')
    quotes = masks.bitmask_x64(k => block[k] == '"')
    if quotes | in_quotes != 0 {
      quoted = running_parity(quotes ^ in_quotes)
      in_quotes = quoted >> 63
      line_ends &= ~quoted
      found &= ~quoted
    }

    // Writing a few too many is cheaper than a branch for each.
    edit out = starts[count + 1..][..64]
    more = found.count_ones()
    for k in 0..10 {
      out[k] = u16.wrap(at + 1 + found.trailing_zeros())
      found = masks.clear_first_set_bit(found)
    }

    var later = 10
    while found != 0 {
      out[later] = u16(at + 1 + found.trailing_zeros())
      found = masks.clear_first_set_bit(found)
      later += 1
    }

    count += more
    lines += line_ends.count_ones()
  }

  (count, lines)
}

// Each bit of the result says whether an odd number of bits are set, up to and including that one.
inline fn running_parity(bits: u64) -> u64 {
  var parity = bits
  for shift in [1, 2, 4, 8, 16, 32] { parity ^= parity <<% shift }
  parity
}

fn Cells.is_blank_row(self, first: Int) -> Bool {
  if has_letter(@piece()[@starts[first]..], @row_ends[first] - @starts[first]) { return false }
  for column in 0..@columns {
    raw = @piece()[@starts[first + column]..@ends(column)[first] - 1]
    if not contents(raw).is_blank() { return false }
  }

  true
}

// By each row's first cell, the position one past the separator that ends this column's cell.
inline fn Cells.ends(self, column: Size) -> [u16] {
  if column + 1 == @columns { @row_ends } else { @starts[column + 1..] }
}

// Calls `handle` with each row's number, the text from this column's cell on, and the cell's size.
// At least `margin` bytes follow the cell, which still has its quotes and spaces, and isn't
// checked.
pub inline fn Cells.each(self, column: Size, handle: fn(Int, [u8], Size) fails Unusual) {
  text = @piece()
  starts = @starts[column..][..1 << 16]
  ends = @ends(column)[..1 << 16]
  for row, first in @first_cells[..@rows] {
    start = starts[first]
    handle(row, text[start..], Int(ends[first]) - 1 - start)
  }
}

// A cell's bytes, with any quotes and spaces.
pub spec fn Cells.cell(self, column: Size, row: Int) -> [u8] {
  first = @first_cells.get(row) else return []
  start = @starts.get(first + column) else return []
  next = if column + 1 == @columns { @row_ends.get(first) } else { @starts.get(first + column + 1) }
  end = Int(next else 0) - 1
  if start <= end and lead + end <= @bytes.size { @bytes[lead + start..lead + end] } else { [] }
}

// What `each` passes for one row.
pub inline fn Cells.get(self, column: Size, row: Int) -> ([u8], Size) {
  claim result.1 <= result.0.size and result.0[..result.1] == @cell(column, row)

  first = @first_cells[row]
  start = @starts[first + column]
  (@piece()[start..], Int(@ends(column)[first]) - 1 - start)
}

// Forgets all but these rows.
pub fn Cells.keep_only(edit self, rows: [Size]) {
  proved require are_in_order(rows)

  keep_rows(rows, edit @first_cells)
  @rows = rows.size
}

// Gets each cell's first 8 bytes into `heads`, and its last 4 into `tails`, with its size above
// them.
pub fn Cells.gather(self, column: Size, edit heads: [u64], edit tails: [u64]) {
  require heads.size == @rows, tails.size == @rows

  bytes = @bytes[..lead + capacity]
  starts = @starts[column..][..1 << 16]
  ends = @ends(column)[..1 << 16]
  for row, first in @first_cells[..@rows] {
    (start, end) = (Int(starts[first]), Int(ends[first]) - 1)
    heads[row] = bytes.load_le64(lead + start)
    tails[row] = (u64(end - start) << 32) | bytes.load_le32(lead + end - 4)
  }
}

// Whether this cell is surely valid, not blank, and its own name. It has to be short and ASCII.
pub inline fn is_bare_ascii(text: [u8], size: Size) -> Bool {
  claim if result { size <= text.size and names.is_own_spelling(text[..size]) }

  head = text[..33]
  suspects = masks.bitmask_x32(k => names.may_not_be_bare(head[k], head[k + 1]))
  1 <= size <= suspects.trailing_zeros() and head[0] != ' ' and head[size - 1] != ' '
}

// The same for any cell.
pub inline fn is_bare(text: [u8], size: Size) -> Bool {
  claim if result { size <= text.size and names.is_own_spelling(text[..size]) }

  if is_bare_ascii(text, size) { return true }
  size > 0 and names.is_spelled_as_is(text[..size])
}

// Checks a cell that holds an id, an owner or a wine, and returns that tidied.
pub fn name_in(raw: [u8]) -> Text { name_of(raw) else fail Unusual {} }

pub fn name_of(raw: [u8]) -> Text? {
  claim if names.is_own_spelling(raw) and result is some(name) { name.bytes == raw }

  tidy(try contents_of(raw))
}

const quote_or_cr = ascii_set("\"\r")
const padding = ascii_set(" \t")

// Checks a cell, and removes its quotes and the spaces around it.
pub fn contents(raw: [u8]) -> Text { contents_of(raw) else fail Unusual {} }

fn contents_of(raw: [u8]) -> Text? {
  claim if names.is_own_spelling(raw) and result is some(text) { text.bytes == raw }

  text = try raw.utf8()
  if text.find_in(quote_or_cr) is none { return text.trim_chars(padding) }
  inside = try text.strip_prefix("\"")?.strip_suffix("\"")
  if not inside.has('"') { return inside.trim_chars(padding) }
  if inside.replace("\"\"", "").has('"') { return none }
  inside.trim_chars(padding).replace("\"\"", "\"")
}
