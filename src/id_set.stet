// Notices a repeated case id without keeping the ids. It goes by 64-bit hashes, so it never misses
// a repeat, but may very rarely see one that isn't there.
//
// Most ids end in a serial number, so those that differ only in their last four digits share a
// bitmap, and take about a bit each. Any other id takes 8 bytes.
import parallel
import ./hashing { hash_short }
import ./serials { Numbered, Serial, Serials, Union, bitmap_words }

const serial_digits = 4
const bucket_bits = 8

// The hash of an id without its serial number, and which bitmap is its own.
data Stem { hash: u64 = 0, bitmap: Int = unused }

const unused = -1

pub type IdSet {
  stems: List<Stem>,  // A hash table, which is never more than a quarter full.
  serials: Serials = Serials.new(),
  buckets: List<List<u64>> = List.filled(1 << bucket_bits, []),  // By each hash's top bits.

  // There were too many stems, so some ids with serial numbers are in `buckets`.
  has_overflowed: Bool = false,
}

// There's room for bitmaps of at most a sixteenth of the size of the file that the ids come from.
pub fn IdSet.new(file_bytes: Size) -> IdSet {
  most_stems = file_bytes / 16 / (8 * bitmap_words) + 1
  IdSet { stems: List.filled(2 << most_stems.bit_width(), Stem {}) }
}

// Adds the first `size` bytes of `text`, which has to have `names.margin` more.
pub inline fn IdSet.add(edit self, text: [u8], size: Size) {
  serial = serial_number(text, size) else return @add_hash(hash_short(text, size))
  stem = hash_short(text, size - serial_digits)
  likeliest = @stems[Int.wrap(stem) & (@stems.size - 1)]
  is_found = likeliest.hash == stem and likeliest.bitmap != unused
  bitmap = if is_found {
    likeliest.bitmap
  } else {
    @bitmap_of(stem) else return @add_hash(with_serial(stem, serial))
  }

  @serials.add(bitmap, serial)
}

// Returns the stem's bitmap, or none if it's new and there's no room for it.
fn IdSet.bitmap_of(edit self, stem: u64) -> Int? {
  var slot = Int.wrap(stem) & (@stems.size - 1)
  while @stems[slot].bitmap != unused {
    if @stems[slot].hash == stem { return @stems[slot].bitmap }
    slot = (slot + 1) & (@stems.size - 1)
  }

  bitmap = @serials.stems.size
  if bitmap == @stems.size / 4 {
    @has_overflowed = true
    return none
  }

  @stems[slot] = Stem { hash: stem, bitmap }
  @serials.add_bitmap(stem)
  bitmap
}

inline fn serial_number(text: [u8], size: Size) -> Serial? {
  if size < serial_digits { return none }
  digits = text.load_le32(size - serial_digits) ^ 0x3030_3030
  if ((digits +% 0x7676_7676) | digits) & 0x8080_8080 != 0 { return none }
  pairs = ((digits *% (10 * (1 << 8) + 1)) >> 8) & 0x00ff_00ff
  Serial((pairs *% (100 * (1 << 16) + 1)) >> 16)
}

inline fn with_serial(stem: u64, serial: Int) -> u64 {
  stem +% u64(serial + 1) *% 0x9e37_79b9_7f4a_7c15
}

inline fn IdSet.add_hash(edit self, id: u64) { @buckets[Int(id >> (64 - bucket_bits))].push(id) }

fn IdSet.empty_bitmaps_into_buckets(edit self) {
  for id in replace(edit @serials, Serials.new()).list_all() {
    @add_hash(with_serial(id.stem, id.serial))
  }
}

// Whether an id may have been added twice, to one of these sets or to two.
pub fn may_have_repeat(take sets: List<IdSet>) -> Bool {
  for edit set in sets { set.serials.set_pending_bits() }
  if sets.any(set => set.serials.has_repeat) { return true }
  if sets.any(set => set.has_overflowed) {
    sets.parallel_each((_, edit set) => set.empty_bitmaps_into_buckets())
  }

  used = List
    .filled_by(1 << bucket_bits, bucket => bucket)
    .filter(bucket => sets.sum(set => set.buckets[bucket].size) > 1)
  bitmaps_overlap(sets) or parallel.map(used, bucket => bucket_has_repeat(sets, bucket)).has(true)
}

fn bitmaps_overlap(sets: [IdSet]) -> Bool {
  var union = Union.new()
  for set in sets {
    if not union.add(set.serials) { return true }
  }

  false
}

fn bucket_has_repeat(sets: [IdSet], bucket: Int) -> Bool {
  var slots = List.filled(4 << sets.sum(set => set.buckets[bucket].size).bit_width(), u64(0))
  for set in sets {
    for id in set.buckets[bucket] {
      // The top bit is the same for all of the bucket, so it can mark a slot as used.
      entry = id | (1 << 63)
      var slot = Int(id >> 1) & (slots.size - 1)
      while slots[slot] != 0 {
        if slots[slot] == entry { return true }
        slot = (slot + 1) & (slots.size - 1)
      }

      slots[slot] = entry
    }
  }

  false
}
