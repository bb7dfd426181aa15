// Numbers a column that has a few short values, such as vintages or currencies.
import ./cells { Cells, contents }
import ./columns { convert_the_rest, unconverted }
import ./dictionary { Dictionary }
import ./hashing
import ./names { Names }

const cache_bits = 11

// No cell has the default key, since a key's low byte is the cell's size.
data Cached { key: u64 = 0xff, number: u32 = 0 }

// The numbers of one column's cells. `slots` has the recent ones that are shorter than a word.
pub type Cache { column: Size, slots: List<Cached>, all: Dictionary = Dictionary.new() }

pub fn Cache.new(column: Size) -> Cache {
  Cache { column, slots: List.filled(1 << cache_bits, Cached {}) }
}

// Gives each cell the number of its contents in `known`. They may be blank.
pub simd fn Cache.number(edit self, cells: Cells, edit known: Names, edit out: [u64]) {
  require out.size == cells.rows

  edit slots = @slots[..1 << cache_bits]
  cells.each(@column, (row, text, size) => {
    out[row] = if key_of(text, size) is some(key) and slots[slot_of(key)].key == key {
      slots[slot_of(key)].number
    } else {
      unconverted
    }
  })

  convert_the_rest(cells, @column, edit out, (text, size) => {
    found = number_contents(text, size, edit @all, edit known)
    if key_of(text, size) is some(key) { slots[slot_of(key)] = Cached { key, number: found } }
    found
  })
}

simd fn number_contents(text: [u8], size: Size, edit seen: Dictionary, edit known: Names) -> u32 {
  hashed = hashing.hash(text, size)
  if seen.find(hashed, text, size, is_marked: false) is some(found) { return found }
  added = known.add(contents(text[..size]))
  seen.add(hashed, text[..size], is_marked: false, number: added)
  added
}

inline fn key_of(text: [u8], size: Size) -> u64? {
  if size >= 8 { return none }
  ((text.load_le64(0) <<% 8) <<% (56 - 8 * size)) | u64(size)
}

inline fn slot_of(key: u64) -> Int { Int((key *% 0x9e37_79b9_7f4a_7c15) >> (64 - cache_bits)) }
