// Gives each distinct name a number, so that a case can hold numbers in place of text.
import ./cells
import ./dictionary { Dictionary }
import ./hashing { hash }
import ./entries { Entry }
import ./tidying { is_surely_tidy }

// Names are read a vector at a time, so this many bytes of any kind have to follow one.
pub const margin = 64

// Names are numbered from 0, in the order that they were added.
//
// An entry is for a name, or for a spelling, which is a CSV cell that holds the name. A name that
// isn't its own spelling is marked, since a cell with the same bytes may mean something else.
pub type Names {
  pub readonly all: ProofOnly<List<List<u8>>> = proof_only([]),  // Each number's name.
  pub readonly table: Dictionary = Dictionary.new(),
  starts: List<Size> = [],  // Where each name's own entry starts.
}
  // No name has two numbers.
  claim every number, name in @all {
    every earlier in 0..number { @all[earlier] != name }
  }
  claim @starts.size == @all.size and every number, start in @starts {
    any entry in @table.entries.all {
      entry.start == start and is_own_entry(entry, number, @all[number])
    }
  }
  claim every entry in @table.entries.all {
    @all.get(entry.number) is some(name) and stands_for(entry, name)
  }

spec fn is_own_entry(entry: Entry, number: Int, name: [u8]) -> Bool {
  entry.number == number and entry.text == name and entry.is_marked != is_own_spelling(name)
}

spec fn stands_for(entry: Entry, name: [u8]) -> Bool {
  if entry.is_marked { entry.text == name } else { spells(entry.text, name) }
}

// A cell with these bytes holds this name, once it's tidied.
pub spec fn spells(cell: [u8], name: [u8]) -> Bool {
  opaque

  if is_own_spelling(cell) { return cell == name }
  cell.size <= 1 << 48 and cells.name_of(cell) is some(tidied) and tidied.bytes == name
}

// It has no quotes, and surely needs no tidying.
pub spec fn is_own_spelling(text: [u8]) -> Bool {
  opaque

  text.size <= 1 << 48 and not text.has('"') and is_surely_tidy(text)
}

// The cell that's the first `size` bytes of `text` holds the name that has this number.
pub spec fn Names.is_spelled(self, number: Int, text: [u8], size: Int) -> Bool {
  0 <= size <= text.size and @all.get(number) is some(name) and spells(text[..size], name)
}

pub fn Names.new() -> Names { Names {} }

pub fn Names.count(self) -> Size {
  claim result == @all.size

  @starts.size
}

// The name followed by its margin, and its size.
pub inline fn Names.text_and_size(self, number: Int) -> ([u8], Size) {
  claim result.1 == @all[number].size and @all[number].is_prefix_of(result.0)

  @table.entries.text_and_size(@starts[number])
}

pub inline fn Names.prefetch_name(self, number: Int) { @table.entries.prefetch(@starts[number]) }

pub fn Names.get(self, number: Int) -> Str {
  claim result.bytes == @all[number]

  (text, size) = @text_and_size(number)
  text[..size].utf8() else panic("a name is added as text")
}

pub inline fn Names.hash_of(self, number: Int) -> u64 {
  claim result == hashing.hash_of(@all[number])

  @table.entries.hash_at(@starts[number])
}

// Looks up the spelling that's the first `size` bytes of `text`.
pub inline fn Names.find(self, text: [u8], size: Size) -> u32? {
  claim if result is some(number) { @is_spelled(number, text, size) }

  @table.find(hash(text, size), text, size, is_marked: false)
}

// Like `find`, but it only tries what `table` guessed.
pub inline fn Names.confirm(self, guessed: u64, text: [u8], size: Size) -> u32? {
  claim if @table.is_guess(guessed) and result is some(number) { @is_spelled(number, text, size) }

  @table.confirm(guessed, text, size)
}

// Returns the name's number, which is the next one if the name is new.
pub fn Names.add(edit self, name: Str) -> u32 {
  claim (old @all).is_prefix_of(@all) and @all.get(result) == name.bytes

  text = with_margin(name)
  @find_or_add(hash(text, name.size), text, name.size, is_marked: not is_spelled_as_is(name))
}

pub fn is_spelled_as_is(text: [u8]) -> Bool {
  claim result == is_own_spelling(text)

  not text.has('"') and is_surely_tidy(text)
}

// Text with no such byte, and no space at either end, is ASCII that's its own spelling.
pub inline fn may_not_be_bare(byte: u8, next: u8) -> Bool {
  (byte < ' ') | (byte > '~') | (byte == '"') | ((byte == ' ') & (next == ' '))
}

pub fn with_margin(text: [u8]) -> List<u8> { concat([text, [u8(0); margin]]) }

// Like `add`, for the first `size` bytes of `text`, which have to be their own spelling.
pub inline fn Names.add_bare(edit self, text: [u8], size: Size) -> u32 {
  proved require size <= text.size and is_own_spelling(text[..size])
  claim (old @all).is_prefix_of(@all) and @is_spelled(result, text, size)

  @find_or_add(hash(text, size), text, size, is_marked: false)
}

// Has `find` return `number` for a new spelling, which is the first `size` bytes of `text`.
pub fn Names.add_spelling(edit self, text: [u8], size: Size, number: u32) {
  proved require @is_spelled(number, text, size)
  claim @all == old @all

  @table.add(hash(text, size), text[..size], is_marked: false, number: number)
}

inline fn Names.find_or_add(
  edit self,
  hashed: u64,
  text: [u8],
  size: Size,
  is_marked: Bool,
) -> u32 {
  proved require size <= text.size and hashed == hashing.hash_of(text[..size])
  proved require is_marked != is_own_spelling(text[..size])
  claim (old @all).is_prefix_of(@all) and @all.get(result) == text[..size]

  if @table.find(hashed, text, size, is_marked) is some(known) { return known }
  number = u32(@starts.size)
  @starts.push(@table.entries.end)
  @table.add(hashed, text[..size], is_marked, number)
  @all = proof_only(@all + [text[..size]])
  number
}

// Adds all of the names in `other`, and returns their numbers here.
pub simd fn Names.add_all(edit self, other: Names) -> List<u32> {
  claim (old @all).is_prefix_of(@all) and result.size == other.all.size
  claim @are_numbers_of(result, other)

  // If one began as a copy of the other, their first names needn't be looked up.
  theirs = other.table.entries
  same_bytes = @table.entries.shared_bytes(theirs)
  same_names =
    other.starts.find_where(start => theirs.end_of(start) > same_bytes) else other.count()
  var numbers = List.filled_by(same_names, number => u32(number))
  while numbers.size < other.count() {
    invariant (old @all).is_prefix_of(@all) and @are_numbers_of(numbers, other)

    first = numbers.size
    hashes = List.filled_by(min(other.count() - first, 64), at => other.hash_of(first + at))
    for hashed in hashes { @table.prefetch(hashed) }
    for hashed in hashes { _ = @table.guess(hashed) }
    for at, hashed in hashes {
      invariant numbers.size == first + at
      invariant (old @all).is_prefix_of(@all) and @are_numbers_of(numbers, other)

      numbers.push(@add_from(other, first + at, hashed))
    }
  }

  numbers
}

// These are the numbers here of the first names in `other`.
pub spec fn Names.are_numbers_of(self, numbers: [u32], other: Names) -> Bool {
  numbers.size <= other.all.size
    and every at, number in numbers { @all.get(number) == other.all[at] }
}

inline fn Names.add_from(edit self, other: Names, number: Size, hashed: u64) -> u32 {
  proved require number < other.all.size and hashed == hashing.hash_of(other.all[number])
  claim (old @all).is_prefix_of(@all) and @all.get(result) == other.all[number]

  (text, size) = other.text_and_size(number)
  @find_or_add(hashed, text, size, other.table.entries.is_marked(other.starts[number]))
}
