// Hashes a column of names, where they needn't all be given numbers.
import ./cells { Cells, Unusual, is_bare_ascii, name_in }
import ./columns { unconverted, unconverted_rows }
import ./dictionary { Dictionary }
import ./hashing
import ./names

// It remembers the cells that aren't bare ASCII, since finding one again is quicker than tidying
// it.
pub type Hasher { seen: Dictionary = Dictionary.new(), hashes: List<u64> = [] }
  claim every entry in @seen.entries.all {
    @hashes.get(entry.number) is some(hashed) and is_hash_of(entry.text, hashed)
  }

// It starts afresh when it holds this much, which is some tens of thousands of names.
const most_seen_bytes = 2 << 20

pub fn Hasher.new() -> Hasher { Hasher {} }

// Gives what `hashing.hash` does for each cell's tidied name. No cell may be blank.
pub simd fn Hasher.hash(edit self, cells: Cells, column: Size, edit out: [u64]) {
  require out.size == cells.rows
  claim if succeeds {
    every row, hashed in out { is_hash_of(cells.cell(column, row), hashed) }
  }

  spec var done = 0
  cells.each(column, (row, text, size) => {
    invariant every at, hashed in out {
      at >= done or hashed == unconverted or is_hash_of(cells.cell(column, at), hashed)
    }

    prove row == done and text[..size] == cells.cell(column, row)
    out[row] = if is_bare_ascii(text, size) { hashing.hash(text, size) } else { unconverted }
    spec done += 1
  })

  left = unconverted_rows(out)
  for next, row in left {
    invariant every at, hashed in out {
      is_hash_of(cells.cell(column, at), hashed) or left[next..].has(at)
    }

    (text, size) = cells.get(column, row)
    out[row] = @hash_any(text, size)
  }
}

pub spec fn is_hash_of(cell: [u8], hashed: u64) -> Bool {
  every name: List<u8> {
    if names.spells(cell, name) { hashed == hashing.hash_of(name) }
  }
}

simd fn Hasher.hash_any(edit self, text: [u8], size: Size) -> u64 {
  claim if succeeds { is_hash_of(text[..size], result) }

  as_written = hashing.hash(text, size)
  if @seen.find(as_written, text, size, is_marked: false) is some(at) { return @hashes[at] }
  name = name_in(text[..size])
  if name.is_empty() { fail Unusual {} }
  hashed = hashing.hash(names.with_margin(name), name.size)
  if @seen.entries.end > most_seen_bytes { self = Hasher.new() }
  @seen.add(as_written, text[..size], is_marked: false, number: u32(@hashes.size))
  @hashes.push(hashed)
  hashed
}
