// Converts a column of cells to numbers. Each kind has a quick way for the usual spelling, and a
// slow one for the rest.
import masks
import time { Date }
import cpu/simd512
import ./cases { CalendarDay, calendar_day }
import ./cells { Cells, Unusual, contents, is_bare, is_bare_ascii, name_in }
import ./dictionary { Dictionary }
import ./hashing
import ./names { Names, margin }
import ./sheet
import ./units { CellValue, Foreign }

// Checks a column that isn't used.
pub simd fn check(cells: Cells, column: Size) {
  cells.each(column, (_, text, size) => {
    head = text[..64]
    suspects = masks.bitmask_x64(k => (i8.wrap(head[k]) <= 0x0d) | (head[k] == '"'))
    if suspects.trailing_zeros() < size { _ = contents(text[..size]) }
  })
}

// A quick loop makes no calls. It leaves this for a cell that it can't convert.
const unconverted = u64.max_value()

// Passes `convert` each such cell, as `Cells.each` does.
inline fn convert_the_rest(
  cells: Cells,
  column: Size,
  edit out: [u64],
  convert: fn([u8], Size) -> u64 fails Unusual,
) {
  for row in unconverted_rows(out) {
    (text, size) = cells.get(column, row)
    out[row] = convert(text, size)
  }
}

inline fn unconverted_rows(out: [u64]) -> List<Size> {
  claim every row, converted in out { converted != unconverted or result.has(row) }

  var rows = List<Size>()
  for block in 0..out.size / 32 {
    some_rows = out[block * 32..][..32]
    add_set_bits(masks.bitmask_x32(k => some_rows[k] == unconverted), block * 32, edit rows)
  }

  for last in out.size / 32 * 32..out.size {
    if out[last] == unconverted { rows.push(last) }
  }

  rows
}

inline fn add_set_bits(bits: u32, first: Size, edit rows: List<Size>) {
  claim (old rows).is_prefix_of(rows)
  claim every row in first..first + 32 { (bits >> (row - first)) & 1 == 0 or rows.has(row) }

  var left = bits
  while left != 0 {
    invariant every k in 0..32 {
      (bits >> k) & 1 == 0 or (left >> k) & 1 == 1 or rows.has(first + k)
    }

    rows.push(first + left.trailing_zeros())
    left &= left - 1
  }
}

// Gives each cell the number of its tidied name in `known`. No cell may be blank.
pub simd fn number(cells: Cells, column: Size, edit known: Names, edit out: [u64]) {
  require out.size == cells.rows
  claim (old known.all).is_prefix_of(known.all)
  claim if succeeds {
    every row, given in out { is_number_of(cells.cell(column, row), known, given) }
  }

  find_known(cells, column, known, edit out)
  left = unconverted_rows(out)
  for done, row in left {
    invariant every at, given in out {
      is_number_of(cells.cell(column, at), known, given) or left[done..].has(at)
    }

    (text, size) = cells.get(column, row)
    out[row] = find_or_add(text, size, edit known)
  }

  if known.find([u8(0); margin], 0) is some(blank) and out.has(blank) { fail Unusual {} }
}

pub spec fn is_number_of(cell: [u8], known: Names, given: u64) -> Bool {
  known.all.get(Int(given)) is some(name) and names.spells(cell, name)
}

simd fn find_known(cells: Cells, column: Size, known: Names, edit out: [u64]) {
  require out.size == cells.rows
  claim if succeeds {
    every row, given in out {
      given == unconverted or is_number_of(cells.cell(column, row), known, given)
    }
  }

  cells.each(column, (row, text, size) => {
    hashed = hashing.hash(text, size)
    known.table.prefetch(hashed)
    out[row] = hashed
  })

  for edit hashed in out { hashed = known.table.guess(hashed) }
  spec var done = 0
  cells.each(column, (row, text, size) => {
    invariant every at, given in out {
      if at < done {
        given == unconverted or is_number_of(cells.cell(column, at), known, given)
      } else {
        known.table.is_guess(given)
      }
    }

    prove row == done and text[..size] == cells.cell(column, row)
    out[row] = if known.confirm(out[row], text, size) is some(found) { found } else { unconverted }
    spec done += 1
  })
}

simd fn find_or_add(text: [u8], size: Size, edit known: Names) -> u32 {
  claim (old known.all).is_prefix_of(known.all)
  claim if succeeds { known.is_spelled(result, text, size) }

  if is_bare(text, size) { return known.add_bare(text, size) }
  if known.find(text, size) is some(found) { return found }
  added = known.add(name_in(text[..size]))
  known.add_spelling(text, size, added)
  added
}

// Hashes a column of names. It remembers the cells that aren't bare ASCII, since finding one again
// is quicker than tidying it.
pub type Hasher { seen: Dictionary = Dictionary.new(), hashes: List<u64> = [] }
  claim every entry in @seen.entries.all {
    @hashes.get(entry.number) is some(hashed) and is_hash_of(entry.text, hashed)
  }

// It starts afresh when it holds this much, which is some tens of thousands of names.
const most_seen_bytes = 2 << 20

pub fn Hasher.new() -> Hasher { Hasher {} }

// Gives what `hashing.hash` does for each cell's tidied name. No cell may be blank.
pub simd fn Hasher.hash(edit self, cells: Cells, column: Size, edit out: [u64]) {
  require out.size == cells.rows
  claim if succeeds {
    every row, hashed in out { is_hash_of(cells.cell(column, row), hashed) }
  }

  spec var done = 0
  cells.each(column, (row, text, size) => {
    invariant every at, hashed in out {
      at >= done or hashed == unconverted or is_hash_of(cells.cell(column, at), hashed)
    }

    prove row == done and text[..size] == cells.cell(column, row)
    out[row] = if is_bare_ascii(text, size) { hashing.hash(text, size) } else { unconverted }
    spec done += 1
  })

  left = unconverted_rows(out)
  for next, row in left {
    invariant every at, hashed in out {
      is_hash_of(cells.cell(column, at), hashed) or left[next..].has(at)
    }

    (text, size) = cells.get(column, row)
    out[row] = @hash_any(text, size)
  }
}

pub spec fn is_hash_of(cell: [u8], hashed: u64) -> Bool {
  every name: List<u8> {
    if names.spells(cell, name) { hashed == hashing.hash_of(name) }
  }
}

simd fn Hasher.hash_any(edit self, text: [u8], size: Size) -> u64 {
  claim if succeeds { is_hash_of(text[..size], result) }

  as_written = hashing.hash(text, size)
  if @seen.find(as_written, text, size, is_marked: false) is some(at) { return @hashes[at] }
  name = name_in(text[..size])
  if name.is_empty() { fail Unusual {} }
  hashed = hashing.hash(names.with_margin(name), name.size)
  if @seen.entries.end > most_seen_bytes { self = Hasher.new() }
  @seen.add(as_written, text[..size], is_marked: false, number: u32(@hashes.size))
  @hashes.push(hashed)
  hashed
}

const cache_bits = 11

// No cell has the default key, since a key's low byte is the cell's size.
data Cached { key: u64 = 0xff, number: u32 = 0 }

// The numbers of one column's cells. `slots` has the recent ones that are shorter than a word.
pub type Cache { column: Size, slots: List<Cached>, all: Dictionary = Dictionary.new() }

pub fn Cache.new(column: Size) -> Cache {
  Cache { column, slots: List.filled(1 << cache_bits, Cached {}) }
}

// Gives each cell the number of its contents in `known`, for a column that has a few short values.
// They may be blank.
pub simd fn Cache.number(edit self, cells: Cells, edit known: Names, edit out: [u64]) {
  require out.size == cells.rows

  edit slots = @slots[..1 << cache_bits]
  cells.each(@column, (row, text, size) => {
    out[row] = if key_of(text, size) is some(key) and slots[slot_of(key)].key == key {
      slots[slot_of(key)].number
    } else {
      unconverted
    }
  })

  convert_the_rest(cells, @column, edit out, (text, size) => {
    found = number_contents(text, size, edit @all, edit known)
    if key_of(text, size) is some(key) { slots[slot_of(key)] = Cached { key, number: found } }
    found
  })
}

simd fn number_contents(text: [u8], size: Size, edit seen: Dictionary, edit known: Names) -> u32 {
  hashed = hashing.hash(text, size)
  if seen.find(hashed, text, size, is_marked: false) is some(found) { return found }
  added = known.add(contents(text[..size]))
  seen.add(hashed, text[..size], is_marked: false, number: added)
  added
}

inline fn key_of(text: [u8], size: Size) -> u64? {
  if size >= 8 { return none }
  ((text.load_le64(0) <<% 8) <<% (56 - 8 * size)) | u64(size)
}

inline fn slot_of(key: u64) -> Int { Int((key *% 0x9e37_79b9_7f4a_7c15) >> (64 - cache_bits)) }

// Converts a vector of cells at a time. `usual` gets what `Cells.gather` does, and mustn't branch.
inline fn convert_in_lanes(
  cells: Cells,
  column: Size,
  edit out: [u64],
  usual: fn(u64, u64) -> u64,
) {
  var tails = List.filled(out.size, u64(0))
  cells.gather(column, edit out, edit tails)
  for row in 0..out.size { out[row] = usual(out[row], tails[row]) }
}

// Gives each cell's CalendarDay.
pub simd fn read_dates(cells: Cells, column: Size, edit out: [u64]) {
  simd512.enable()
  convert_in_lanes(cells, column, edit out, usual_date)
  convert_the_rest(cells, column, edit out, (text, size) => any_date(text[..size]))
}

fn any_date(raw: [u8]) -> CalendarDay {
  // `Date.parse` is quicker, but a CSV cell may hold more, such as a time of midnight.
  text = contents(raw)
  date = Date.parse(text) else sheet.decode_cell<Date>(text)
  calendar_day(date else fail Unusual {})
}

const zeros: u64 = 0x3030_3030_3030_3030

inline fn are_digits(bytes: u64) -> Bool {
  ((bytes +% 0x7676_7676_7676_7676) | bytes) & 0x8080_8080_8080_8080 == 0
}

// Turns 8 digits into 4 numbers of two digits, with 16 bits for each.
inline fn pairs_of(digits: u64) -> u64 {
  (digits & 0x000f_000f_000f_000f) * 10 + ((digits >> 8) & 0x000f_000f_000f_000f)
}

// Two bits for each month, which say how many days it always has after the 28th.
const extra_days: u64 = 0b11_10_11_10_11_11_10_11_10_11_00_11_00

// Reads any date written as YYYY-MM-DD, except for 29 February.
inline fn usual_date(head: u64, tail: u64) -> u64 {
  has_shape = (head & 0xff00_00ff_0000_0000 == 0x2d00_002d_0000_0000) & (tail >> 32 == 10)
  digits = ((head & 0xffff_ffff) | ((head >> 8) & 0xffff_0000_0000) | ((tail >> 16) <<% 48)) ^ zeros
  pairs = pairs_of(digits)
  year = (pairs & 0xff) * 100 + ((pairs >> 16) & 0xff)
  (month, day) = ((pairs >> 32) & 0xff, (pairs >> 48) & 0xff)
  last_day = 28 + ((extra_days >> Int(2 * (month & 15))) & 3)
  exists = (month >= 1) & (month <= 12) & (day >= 1) & (day <= last_day)
  arrived = cases.calendar_day_of(year, month, day)
  if has_shape & are_digits(digits) & exists { arrived } else { unconverted }
}

// Gives each cell's CellValue, in thousandths.
pub simd fn read_values(cells: Cells, column: Size, edit out: [u64]) {
  simd512.enable()
  convert_in_lanes(cells, column, edit out, usual_value)
  convert_the_rest(cells, column, edit out, (text, size) => any_value(text[..size]))
}

const digit_or_point = ascii_set("0123456789.")

fn any_value(raw: [u8]) -> u64 {
  // `Foreign.read` is quicker, but it accepts more than a CSV cell may hold, such as 1e3.
  text = contents(raw)
  is_simple = text.size <= 18 and text.bytes.skip(0, digit_or_point) == text.size
  value = if is_simple { Foreign.read(text) } else { sheet.decode_cell<Foreign>(text) }
  u64((CellValue.of(value else fail Unusual {}) else fail Unusual {}).units)
}

// Reads 1 to 8 digits, and perhaps a point and up to 3 more.
inline fn usual_value(head: u64, tail: u64) -> u64 {
  var from_point = u64(0)  // How many bytes there are from the point on.
  from_point = if tail & 0xff == '.' { 4 } else { from_point }
  from_point = if (tail >> 8) & 0xff == '.' { 3 } else { from_point }
  from_point = if (tail >> 16) & 0xff == '.' { 2 } else { from_point }
  unused_bytes = (8 + from_point) -% (tail >> 32)
  whole = (head ^ zeros) <<% Int(8 * (unused_bytes & 7))
  fraction = ((tail ^ zeros) & 0xffff_ffff) >> Int(40 - 8 * from_point)

  pairs = pairs_of(whole)
  fours = (pairs & 0xff_0000_00ff) * 100 + ((pairs >> 16) & 0xff_0000_00ff)
  thousandths = (fraction & 0xf) * 100 + ((fraction >> 8) & 0xf) * 10 + ((fraction >> 16) & 0xf)
  value = ((fours & 0xffff) * 10_000 + (fours >> 32)) * 1000 + thousandths
  if (unused_bytes < 8) & are_digits(whole) & are_digits(fraction) { value } else { unconverted }
}
