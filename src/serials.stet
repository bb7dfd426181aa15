// The serial numbers that have been seen after each stem, as a bitmap for each. A stem is the hash
// of the rest of an id.

part proofs/serials

pub type Serial = Int where 0 <= it < 10_000

pub const bitmap_words = 10_000 / 64 + 1
const bitmap_bits = 64 * bitmap_words

pub type Serials {
  pub readonly stems: List<u64> = [],  // By bitmap.
  pub readonly has_repeat: Bool = false,
  words: List<u64> = [],

  // Bits wait here while their words are fetched from memory.
  pub readonly pending: List<Int> = [],
}

const most_pending = 256

// How many times this serial number is held with this stem.
pub spec fn Serials.count(self, stem: u64, serial: Serial) -> Int {
  claim result >= 0

  @count_in(@stems.size, stem, serial)
}

// The same, in just the first `bitmaps`.
spec fn Serials.count_in(self, bitmaps: Int, stem: u64, serial: Serial) -> Int {
  claim result >= 0

  if bitmaps <= 0 { return 0 }
  here = if @stems.get(bitmaps - 1) == stem {
    @marks((bitmaps - 1) * bitmap_bits + serial)
  } else {
    0
  }

  @count_in(bitmaps - 1, stem, serial) + here
}

spec fn Serials.marks(self, bit: Int) -> Int { @pending.count_of(bit) + Int(is_set(@words, bit)) }

spec fn is_set(words: [u64], bit: Int) -> Bool {
  bit >= 0 and words.get(bit / 64) is some(word) and has_bit(word, bit % 64)
}

spec fn has_bit(word: u64, at: Int) -> Bool {
  opaque

  0 <= at < 64 and (word >> at) & 1 == 1
}

// It has seen a repeat, or still holds all that `earlier` did.
pub spec fn Serials.keeps(self, earlier: Serials) -> Bool {
  if @has_repeat or earlier.has_repeat { return @has_repeat }
  every stem: u64 {
    every serial: Serial { @count(stem, serial) >= earlier.count(stem, serial) }
  }
}

pub fn Serials.new() -> Serials { Serials {} }

pub fn Serials.add_bitmap(edit self, stem: u64) {
  claim @stems == old @stems + [stem] and @keeps(old self)

  @stems.push(stem)
  @words.grow_by(bitmap_words, 0)
}

pub inline fn Serials.add(edit self, bitmap: Size, serial: Serial) {
  require bitmap < @stems.size
  claim @stems == old @stems and @keeps(old self)
  claim @has_repeat or @count(@stems[bitmap], serial) > (old self).count(@stems[bitmap], serial)

  bit = bitmap * bitmap_bits + serial
  @words.prefetch(bit / 64)
  @pending.push(bit)
  proof counts_grow(old self, self, bit)
  proof count_grows(old self, self, bit, @stems.size, @stems[bitmap], serial)
  if @pending.size == most_pending { @set_pending_bits() }
}

pub fn Serials.set_pending_bits(edit self) {
  claim @pending.is_empty() and @keeps(old self)

  var is_repeated = false
  for done, added in @pending {
    invariant is_repeated or every bit: Int {
      Int(is_set(@words, bit)) >= Int(is_set(old @words, bit)) + @pending[..done].count_of(bit)
    }

    is_repeated |= set_bit(edit @words[Size(added) / 64], Size(added) % 64)
  }

  @has_repeat |= is_repeated
  @pending.clear()
}

// Returns whether it was set already.
inline fn set_bit(edit word: u64, at: Int) -> Bool {
  require 0 <= at < 64
  claim result == has_bit(old word, at)
  claim every k in 0..64 { has_bit(word, k) == (k == at or has_bit(old word, k)) }

  was_set = (word >> at) & 1 == 1
  word |= u64(1) << at
  was_set
}

// The serial numbers in one bitmap, leaving out any that are pending.
fn Serials.list(self, bitmap: Size) -> List<Serial> {
  claim every serial: Serial {
    if is_set(@words, bitmap * bitmap_bits + serial) { result.has(serial) }
  }

  var found = List<Serial>()
  for at, word in @words[bitmap * bitmap_words..][..bitmap_words] {
    list_bits(word, at * 64, edit found)
  }

  found
}

inline fn list_bits(word: u64, first: Size, edit found: List<Serial>) {
  claim (old found).is_prefix_of(found)
  claim every serial in first..first + 64 {
    if has_bit(word, serial - first) { found.has(serial) }
  }

  var left = word
  while left != 0 {
    invariant every k in 0..64 {
      (word >> k) & 1 == 0 or (left >> k) & 1 == 1 or found.has(first + k)
    }

    found.push(first + left.trailing_zeros())
    left &= left - 1
  }
}

pub data Numbered { stem: u64, serial: Serial }

pub fn Serials.list_all(self) -> List<Numbered> {
  require @pending.is_empty()
  claim every id: Numbered { result.count_of(id) >= @count(id.stem, id.serial) }

  var found = List<Numbered>()
  for bitmap, stem in @stems {
    invariant every id: Numbered { found.count_of(id) >= @count_in(bitmap, id.stem, id.serial) }

    listed = @list(bitmap).map(serial => Numbered { stem, serial })
    prove every id: Numbered {
      if id.stem == stem and is_set(@words, bitmap * bitmap_bits + id.serial) { listed.has(id) }
    }

    found.extend(listed)
  }

  found
}

// The union of several cores' bitmaps.
pub type Union { bitmaps: Map<u64, [u64; bitmap_words]> }

pub fn Union.new() -> Union { Union { bitmaps: Map() } }

pub spec fn Union.count(self, stem: u64, serial: Serial) -> Int {
  claim 0 <= result <= 1

  Int(@bitmaps.get(stem) is some(words) and is_set(words, serial))
}

// Returns false if it then has a serial number twice.
pub fn Union.add(edit self, added: Serials) -> Bool {
  require added.pending.is_empty()
  claim if result {
    every stem: u64 {
      every serial: Serial {
        @count(stem, serial) >= (old self).count(stem, serial) + added.count(stem, serial)
      }
    }
  }

  for bitmap, own_stem in added.stems {
    invariant every stem: u64 {
      every serial: Serial {
        @count(stem, serial)
          >= (old self).count(stem, serial) + added.count_in(bitmap, stem, serial)
      }
    }

    words = added.words[bitmap * bitmap_words..][..bitmap_words]

    if not merge(words, edit @bitmaps.get_or_insert(own_stem, [0; bitmap_words])) { return false }
  }

  true
}

// Returns false if they have a bit in common.
fn merge(words: [u64], edit union: [u64]) -> Bool {
  require words.size == union.size
  claim if result {
    every bit: Int {
      Int(is_set(union, bit)) == Int(is_set(old union, bit)) + Int(is_set(words, bit))
    }
  }

  for at, word in words {
    invariant union[at..] == (old union)[at..]

    if union[at] & word != 0 { return false }
    union[at] |= word
  }

  true
}
