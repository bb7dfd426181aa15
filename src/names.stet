// Gives each distinct name a number, so that a case can hold numbers in place of text.
import masks

// Names are read a vector at a time, so this many bytes of any kind have to follow one.
pub const margin = 64

// A record is for a name, or for a spelling, which is a CSV cell that holds the name. It has a tag
// in 8 bytes, the name's number in 4, and then the text.
const header_bytes = 12

// A tag is the text's size. A name that isn't its own spelling has this bit too, since a cell with
// the same bytes would mean something else.
const not_a_spelling: u64 = 1 << 63

const empty_slot = -1

// Names are numbered from 0, in the order that they were added.
pub type Names {
  records: List<u8> = List.filled(margin, u8(0)),
  record_count: Size = 0,
  slots: List<Int> = List.filled(16, empty_slot),  // A hash table of where each record starts.
  starts: List<Size> = [],                         // Where each name's own record starts.
}

pub fn Names.new() -> Names { Names {} }

pub fn Names.count(self) -> Size { @starts.size }

pub fn Names.bytes(self, number: Int) -> [u8] {
  start = @starts[number]
  @records[start + header_bytes..][..@size_at(start)]
}

pub fn Names.get(self, number: Int) -> Str {
  @bytes(number).utf8() else panic("a name is added as text")
}

// Looks up the spelling that's the first `size` bytes of `text`.
pub inline fn Names.find(self, text: [u8], size: Size) -> u32? { @look_up(text, size, u64(size)) }

inline fn Names.look_up(self, text: [u8], size: Size, tag: u64) -> u32? {
  var slot = @first_slot(text, size)
  loop {
    start = @slots[slot]
    if start == empty_slot { return none }
    record = @records[start..]
    if record.load_le64(0) == tag and starts_alike(record[header_bytes..], text, size) {
      return record.load_le32(8)
    }

    slot = (slot + 1) & (@slots.size - 1)
  }
}

// Returns the name's number, which is the next one if the name is new.
pub fn Names.add(edit self, name: Str) -> u32 {
  is_spelling = name.find_in(quote_or_cr) is none and name.trim_chars(padding).size == name.size
  @add_name(name, u64(name.size) | if is_spelling { 0 } else { not_a_spelling })
}

pub const quote_or_cr = ascii_set("\"\r")
pub const padding = ascii_set(" \t")

// Has `find` return `number` for this spelling.
pub fn Names.add_spelling(edit self, spelling: [u8], number: u32) {
  _ = @add_record(spelling, u64(spelling.size), number)
}

fn Names.add_name(edit self, name: [u8], tag: u64) -> u32 {
  start = @records.size - margin
  number = @add_record(name, tag, u32(@starts.size))
  if number == @starts.size { @starts.push(start) }
  number
}

// If there's such a record already, this returns its number instead.
simd fn Names.add_record(edit self, text: [u8], tag: u64, number: u32) -> u32 {
  // The record is written first, since there the text has a margin.
  start = @records.size - margin
  @records.grow_by(header_bytes + text.size, 0)
  @records.store_le64(start, tag)
  @records.store_le32(start + 8, number)
  @records[start + header_bytes..][..text.size].copy_from(text)
  if @look_up(@records[start + header_bytes..], text.size, tag) is some(known) {
    @records.truncate(start + margin)
    return known
  }

  @record_count += 1
  if @record_count * 2 > @slots.size { @grow() } else { @fill_slot(start) }
  number
}

// Like `add`, for the name that has this number in `other`.
pub simd fn Names.add_from(edit self, other: Names, number: Int) -> u32 {
  start = other.starts[number]
  tag = other.records.load_le64(start)
  @look_up(other.records[start + header_bytes..], other.size_at(start), tag)
    else @add_name(other.bytes(number), tag)
}

simd fn Names.grow(edit self) {
  @slots = List.filled(@slots.size * 4, empty_slot)
  var start = 0
  for _ in 0..@record_count {
    @fill_slot(start)
    start += header_bytes + @size_at(start)
  }
}

inline fn Names.fill_slot(edit self, start: Int) {
  var slot = @first_slot(@records[start + header_bytes..], @size_at(start))
  while @slots[slot] != empty_slot { slot = (slot + 1) & (@slots.size - 1) }
  @slots[slot] = start
}

inline fn Names.size_at(self, start: Int) -> Size {
  Size(@records.load_le64(start) & ~not_a_spelling)
}

inline fn Names.first_slot(self, text: [u8], size: Size) -> Int {
  Int(hash(text, size) >> 1) & (@slots.size - 1)
}

const step = 32

// The `step` bytes from position `step - n` are a mask for the first n.
const leading_masks: List<u8> = List.filled(step, u8(255)) + List.filled(step, u8(0))

// Hashes the first `size` bytes of `text`.
pub inline fn hash(text: [u8], size: Size) -> u64 {
  var state = hash_step(u64(size), text[..step], min(size, step))
  for at in step..size by step {
    state = hash_step(state, text[at..at + step], min(size - at, step))
  }

  state
}

inline fn hash_step(state: u64, text: [u8], size: Int) -> u64 {
  mask = leading_masks[step - size..][..step]
  a = (text.load_le64(0) & mask.load_le64(0)) ^ 0x243f_6a88_85a3_08d3
  b = (text.load_le64(8) & mask.load_le64(8)) ^ 0x1319_8a2e_0370_7345
  c = (text.load_le64(16) & mask.load_le64(16)) ^ 0xa409_3822_299f_31d1
  d = (text.load_le64(24) & mask.load_le64(24)) ^ 0x082e_fa98_ec4e_6c89
  mix(a, b +% state) ^ mix(c, d)
}

pub inline fn mix(a: u64, b: u64) -> u64 { (a *% b) ^ a.mul_high(b) }

inline fn starts_alike(a: [u8], b: [u8], size: Size) -> Bool {
  if size > margin { return a[..size] == b[..size] }
  (x, y) = (a[..margin], b[..margin])
  masks.bitmask_x64(k => x[k] != y[k]).trailing_zeros() >= size
}
