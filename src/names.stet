// Gives each distinct name a number, so that a case can hold numbers in place of text.
import masks
import ./hashing { hash, step }

// Names are read a vector at a time, so this many bytes of any kind have to follow one.
pub const margin = 64

// A record is for a name, or for a spelling, which is a CSV cell that holds the name. It has a tag
// in 8 bytes, the name's number in 4, and then the text.
const header_bytes = 12

// A tag is the text's size. A name that isn't its own spelling has this bit too, since a cell with
// the same bytes would mean something else.
const not_a_spelling: u64 = 1 << 63

// A slot says where a record starts, and above that has the top bits of its text's hash.
const hash_bits: u64 = 0xff << 56
const empty_slot = u64.max_value()

// Names are numbered from 0, in the order that they were added.
pub type Names {
  records: List<u8> = [],
  end: Size = 0,  // Where the last record ends. At least `margin` bytes follow.
  record_count: Size = 0,
  slots: List<u64> = List.filled(16, empty_slot),  // A hash table of the records.
  starts: List<Size> = [],                         // Where each name's own record starts.
}

pub fn Names.new() -> Names { Names {} }

pub fn Names.count(self) -> Size { @starts.size }

// The name followed by its margin, and its size.
pub inline fn Names.text_and_size(self, number: Int) -> ([u8], Size) {
  start = @starts[number]
  (@records[start + header_bytes..], @size_at(start))
}

pub inline fn Names.prefetch_name(self, number: Int) {
  @records.prefetch(@starts[number])
  @records.prefetch(@starts[number] + header_bytes + step - 1)
}

pub fn Names.get(self, number: Int) -> Str {
  (text, size) = @text_and_size(number)
  text[..size].utf8() else panic("a name is added as text")
}

// Looks up the spelling that's the first `size` bytes of `text`.
pub inline fn Names.find(self, text: [u8], size: Size) -> u32? {
  @look_up(hash(text, size), text, size, u64(size))
}

inline fn Names.look_up(self, hashed: u64, text: [u8], size: Size, tag: u64) -> u32? {
  var at = @first_slot(hashed)
  while @slots[at] != empty_slot {
    start = @slots[at] ^ (hashed & hash_bits)
    if start & hash_bits == 0 and @number_if_same(start, text, size, tag) is some(number) {
      return number
    }

    at = (at + 1) & (@slots.size - 1)
  }

  none
}

inline fn Names.number_if_same(self, start: u64, text: [u8], size: Size, tag: u64) -> u32? {
  record = @records[Int(start)..][..header_bytes + step]
  head = text[..step]
  alike = masks.bitmask_x32(k => record[header_bytes + k] != head[k]).trailing_zeros()
  if record.load_le64(0) != tag { return none }
  if alike < size and not @records[Int(start) + header_bytes..].starts_with(text[..size]) {
    return none
  }

  record.load_le32(8)
}

// The table doesn't stay in the cache, so to find many spellings it's quicker to take each of these
// three steps for all of them before the next. The few that they miss are left to `find`.
pub inline fn Names.prefetch(self, hashed: u64) { @slots.prefetch(@first_slot(hashed)) }

// Returns where the likeliest record starts.
pub inline fn Names.guess(self, hashed: u64) -> u64 {
  first = @first_slot(hashed)
  is_other = (@slots[first] ^ hashed) & hash_bits != 0
  start = @slots[(first + Int(is_other)) & (@slots.size - 1)] & ~hash_bits
  @records.prefetch(Int(start))
  @records.prefetch(Int(start) + header_bytes + step - 1)
  start
}

pub inline fn Names.confirm(self, guessed: u64, text: [u8], size: Size) -> u32? {
  if guessed >= empty_slot & ~hash_bits { return none }
  @number_if_same(guessed, text, size, u64(size))
}

// Returns the name's number, which is the next one if the name is new.
pub fn Names.add(edit self, name: Str) -> u32 {
  is_spelling = name.find_in(quote_or_cr) is none and name.trim_chars(padding).size == name.size
  tag = u64(name.size) | if is_spelling { 0 } else { not_a_spelling }
  text = with_margin(name)
  @find_or_add(hash(text, name.size), text, name.size, tag)
}

pub const quote_or_cr = ascii_set("\"\r")
pub const padding = ascii_set(" \t")

pub fn with_margin(text: [u8]) -> List<u8> { concat([text, [u8(0); margin]]) }

// Like `add`, for the first `size` bytes of `text`, which have to be UTF-8 and their own spelling.
pub inline fn Names.add_bare(edit self, text: [u8], size: Size) -> u32 {
  @find_or_add(hash(text, size), text, size, u64(size))
}

// Has `find` return `number` for a new spelling, which is the first `size` bytes of `text`.
pub fn Names.add_spelling(edit self, text: [u8], size: Size, number: u32) {
  @add_record(hash(text, size), text[..size], u64(size), number)
}

inline fn Names.find_or_add(edit self, hashed: u64, text: [u8], size: Size, tag: u64) -> u32 {
  if @look_up(hashed, text, size, tag) is some(known) { return known }
  number = u32(@starts.size)
  @starts.push(@end)
  @add_record(hashed, text[..size], tag, number)
  number
}

fn Names.add_record(edit self, hashed: u64, text: [u8], tag: u64, number: u32) {
  start = @end
  @end += header_bytes + text.size
  if @records.size < @end + margin { @records.grow_to(@end + 16 * margin, 0) }
  @records.store_le64(start, tag)
  @records.store_le32(start + 8, number)
  @records[start + header_bytes..@end].copy_from(text)
  @record_count += 1
  if @record_count * 2 > @slots.size { @grow() } else { @fill_slot(hashed, start) }
}

// Adds all of the names in `other`, and returns their numbers here.
pub simd fn Names.add_all(edit self, other: Names) -> List<u32> {
  // If one began as a copy of the other, their first names needn't be looked up.
  same_bytes = @records[..@end].common_prefix(other.records[..other.end]).size
  same_names = max(other.starts.partition_point(start => start <= same_bytes) - 1, 0)
  var numbers = List.filled_by(same_names, number => u32(number))
  for starts in other.starts[same_names..].chunks(64) {
    hashes = starts.map(start => other.hash_at(start))
    for hashed in hashes { @prefetch(hashed) }
    for hashed in hashes { _ = @guess(hashed) }
    for at, start in starts {
      (text, tag) = (other.records[start + header_bytes..], other.records.load_le64(start))
      numbers.push(@find_or_add(hashes[at], text, other.size_at(start), tag))
    }
  }

  numbers
}

simd fn Names.grow(edit self) {
  @slots = List.filled(@slots.size * 4, empty_slot)
  var start = 0
  for _ in 0..@record_count {
    @fill_slot(@hash_at(start), start)
    start += header_bytes + @size_at(start)
  }
}

inline fn Names.fill_slot(edit self, hashed: u64, start: Int) {
  var at = @first_slot(hashed)
  while @slots[at] != empty_slot { at = (at + 1) & (@slots.size - 1) }
  @slots[at] = (hashed & hash_bits) | u64(start)
}

// What `hash` gives for this name.
pub fn Names.hash_of(self, number: Int) -> u64 { @hash_at(@starts[number]) }

inline fn Names.hash_at(self, start: Int) -> u64 {
  hash(@records[start + header_bytes..], @size_at(start))
}

inline fn Names.size_at(self, start: Int) -> Size {
  Size(@records.load_le64(start) & ~not_a_spelling)
}

inline fn Names.first_slot(self, hashed: u64) -> Int { Int.wrap(hashed) & (@slots.size - 1) }
