// Texts with a number for each, one after another in a list of bytes.
import masks
import ./hashing { step }
import ./names { margin }

// An entry has a tag in 8 bytes, its number in 4, and then its text.
const header_bytes = 12

// A tag is the text's size, and has this bit too if the entry is marked.
const mark: u64 = 1 << 63

// What claims know of an entry.
pub data Entry { start: Size, text: List<u8>, is_marked: Bool, number: u32 }

pub spec fn Entry.end(self) -> Int { @start + header_bytes + @text.size }

pub type Entries {
  pub readonly all: ProofOnly<List<Entry>> = proof_only([]),
  pub readonly count: Size = 0,
  pub readonly end: Size = 0,  // Where the last entry ends. At least `margin` bytes follow.
  bytes: List<u8> = [],
}
  claim @count == @all.size and @end == (@all.last()?.end() else 0) and @end <= @bytes.size
  claim every at, entry in @all { entry.start == (@all.get(at - 1)?.end() else 0) }
  claim every entry in @all { entry.end() <= @end and is_stored(entry, @bytes) }

spec fn is_stored(entry: Entry, bytes: [u8]) -> Bool {
  entry.end() <= bytes.size <= 1 << 48
    and bytes.load_le64(entry.start) == tag_of(entry.text.size, entry.is_marked)
    and bytes.load_le32(entry.start + 8) == entry.number
    and bytes[entry.start + header_bytes..entry.end()] == entry.text
}

inline fn tag_of(size: Size, is_marked: Bool) -> u64 {
  u64(size) + if is_marked { mark } else { 0 }
}

pub fn Entries.new() -> Entries {
  claim result.all.is_empty()

  Entries {}
}

pub fn Entries.add(edit self, text: [u8], is_marked: Bool, number: u32) {
  claim @all == old @all + [Entry { start: old @end, text, is_marked, number }]

  start = @end
  @end += header_bytes + text.size
  if @bytes.size < @end + margin { @bytes.grow_to(@end + 16 * margin, 0) }
  @bytes.store_le64(start, tag_of(text.size, is_marked))
  @bytes.store_le32(start + 8, number)
  @bytes[start + header_bytes..@end].copy_from(text)
  @count += 1
  @all = proof_only(@all + [Entry { start, text, is_marked, number }])
}

// The text of the entry at `start`, followed by its margin, and its size.
pub inline fn Entries.text_and_size(self, start: Size) -> ([u8], Size) {
  claim every entry in @all {
    if entry.start == start {
      result.1 == entry.text.size and entry.text.is_prefix_of(result.0)
    }
  }

  (@bytes[start + header_bytes..], @size_at(start))
}

pub inline fn Entries.is_marked(self, start: Size) -> Bool {
  claim every entry in @all { entry.start != start or result == entry.is_marked }

  @bytes.load_le64(start) >= mark
}

pub inline fn Entries.end_of(self, start: Size) -> Size {
  claim every entry in @all { entry.start != start or result == entry.end() }

  start + header_bytes + @size_at(start)
}

inline fn Entries.size_at(self, start: Size) -> Size { Size(@bytes.load_le64(start) % mark) }

pub inline fn Entries.hash_at(self, start: Size) -> u64 {
  claim every entry in @all {
    entry.start != start or result == hashing.hash_of(entry.text)
  }

  (text, size) = @text_and_size(start)
  hashing.hash(text, size)
}

pub inline fn Entries.prefetch(self, start: Int) {
  @bytes.prefetch(start)
  @bytes.prefetch(start + header_bytes + step - 1)
}

// The number of the entry at `start`, if it has this mark and the first `size` bytes of `text`.
pub inline fn Entries.number_if_same(
  self,
  start: Size,
  text: [u8],
  size: Size,
  is_marked: Bool,
) -> u32? {
  claim every entry in @all {
    if entry.start == start {
      result == if entry.is_for(text, size, is_marked) { some(entry.number) } else { none }
    }
  }

  stored = @bytes[start..][..header_bytes + step]
  alike = count_alike(stored[header_bytes..], text[..step])
  if stored.load_le64(0) != tag_of(size, is_marked) { return none }
  if alike < size and not @bytes[start + header_bytes..].starts_with(text[..size]) { return none }
  stored.load_le32(8)
}

pub spec fn Entry.is_for(self, text: [u8], size: Size, is_marked: Bool) -> Bool {
  @is_marked == is_marked and size <= text.size and @text == text[..size]
}

inline fn count_alike(one: [u8], other: [u8]) -> Size {
  require one.size == step, other.size == step
  claim result <= step and every at in 0..result { one[at] == other[at] }

  masks.bitmask_x32(k => one[k] != other[k]).trailing_zeros()
}

// How many bytes these begin with in common, as when one began as a copy of the other.
pub fn Entries.shared_bytes(self, other: Entries) -> Size {
  claim every entry in other.all { entry.end() > result or @all.has(entry) }

  size = @bytes[..@end].common_prefix(other.bytes[..other.end]).size
  prove every at, entry in other.all { entry.end() > size or @all.get(at) == entry }

  size
}
