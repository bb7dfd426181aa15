// Gives each distinct name a number, so that a case can hold numbers in place of text.
import ./dictionary { Dictionary }
import ./hashing { hash }

// Names are read a vector at a time, so this many bytes of any kind have to follow one.
pub const margin = 64

// Names are numbered from 0, in the order that they were added.
//
// A record is for a name, or for a spelling, which is a CSV cell that holds the name. A name that
// isn't its own spelling is marked, since a cell with the same bytes would mean something else.
pub type Names {
  pub readonly table: Dictionary = Dictionary.new(),
  starts: List<Size> = [],  // Where each name's own record starts.
}
  claim every start in @starts {
    any record in @table.records.all { record.start == start }
  }

pub fn Names.new() -> Names { Names {} }

pub fn Names.count(self) -> Size { @starts.size }

// The name followed by its margin, and its size.
pub inline fn Names.text_and_size(self, number: Int) -> ([u8], Size) {
  @table.records.text_and_size(@starts[number])
}

pub inline fn Names.prefetch_name(self, number: Int) { @table.records.prefetch(@starts[number]) }

pub fn Names.get(self, number: Int) -> Str {
  (text, size) = @text_and_size(number)
  text[..size].utf8() else panic("a name is added as text")
}

pub inline fn Names.hash_of(self, number: Int) -> u64 { @table.records.hash_at(@starts[number]) }

// Looks up the spelling that's the first `size` bytes of `text`.
pub inline fn Names.find(self, text: [u8], size: Size) -> u32? {
  @table.find(hash(text, size), text, size, is_marked: false)
}

// Like `find`, but it only tries what `table` guessed.
pub inline fn Names.confirm(self, guessed: u64, text: [u8], size: Size) -> u32? {
  @table.confirm(guessed, text, size)
}

// Returns the name's number, which is the next one if the name is new.
pub fn Names.add(edit self, name: Str) -> u32 {
  is_spelling = name.find_in(quote_or_cr) is none and name.trim_chars(padding).size == name.size
  text = with_margin(name)
  @find_or_add(hash(text, name.size), text, name.size, is_marked: not is_spelling)
}

pub const quote_or_cr = ascii_set("\"\r")
pub const padding = ascii_set(" \t")

pub fn with_margin(text: [u8]) -> List<u8> { concat([text, [u8(0); margin]]) }

// Like `add`, for the first `size` bytes of `text`, which have to be UTF-8 and their own spelling.
pub inline fn Names.add_bare(edit self, text: [u8], size: Size) -> u32 {
  @find_or_add(hash(text, size), text, size, is_marked: false)
}

// Has `find` return `number` for a new spelling, which is the first `size` bytes of `text`.
pub fn Names.add_spelling(edit self, text: [u8], size: Size, number: u32) {
  @table.add(hash(text, size), text[..size], is_marked: false, number: number)
}

inline fn Names.find_or_add(
  edit self,
  hashed: u64,
  text: [u8],
  size: Size,
  is_marked: Bool,
) -> u32 {
  if @table.find(hashed, text, size, is_marked) is some(known) { return known }
  number = u32(@starts.size)
  @starts.push(@table.records.end)
  @table.add(hashed, text[..size], is_marked, number)
  number
}

// Adds all of the names in `other`, and returns their numbers here.
pub simd fn Names.add_all(edit self, other: Names) -> List<u32> {
  // If one began as a copy of the other, their first names needn't be looked up.
  theirs = other.table.records
  same_bytes = @table.records.shared_bytes(theirs)
  same_names = other.starts.partition_point(start => theirs.end_of(start) <= same_bytes)
  var numbers = List.filled_by(same_names, number => u32(number))
  while numbers.size < other.count() {
    first = numbers.size
    hashes = List.filled_by(min(other.count() - first, 64), at => other.hash_of(first + at))
    for hashed in hashes { @table.prefetch(hashed) }
    for hashed in hashes { _ = @table.guess(hashed) }
    for at, hashed in hashes { numbers.push(@add_from(other, first + at, hashed)) }
  }

  numbers
}

inline fn Names.add_from(edit self, other: Names, number: Size, hashed: u64) -> u32 {
  (text, size) = other.text_and_size(number)
  @find_or_add(hashed, text, size, other.table.records.is_marked(other.starts[number]))
}
