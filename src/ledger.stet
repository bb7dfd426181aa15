// Packed rows, sorted by owner. Each part of a file has its own ledger.
//
// Fetching an owner's rows from all over memory is slow, and so is sending them there. So rows go
// to a few buckets as they come, and each bucket is then small enough to be sorted in the cache.
import ./blocks { Blocks }
import ./packed { PackedTable }

// A row in one of a list of ledgers. Its position counts through that ledger's chunks.
pub data Place { part: u32, position: u32 }

const bucket_count = 64

// A bucket takes this many of the table's rows at a time.
const chunk_rows = 256

// A ledger that's still being filled.
pub type Draft {
  table: PackedTable = PackedTable.new(),
  size: Size = 0,                                           // This counts whole chunks.
  chunks: List<List<u32>> = List.filled(bucket_count, []),  // Each one's first row, by bucket.
  next_rows: [u32; bucket_count] = [0; bucket_count],

  // A row's key is its owner's number within its bucket. These hold the low 16 bits of each key,
  // and then the high ones, once any are needed.
  key_halves: List<Blocks<u16>> = [],
}

pub fn Draft.new() -> Draft { Draft {} }

// Adds a row for each of `owners`, from the start of each column.
pub simd fn Draft.extend(edit self, owners: [u64], columns: [List<u64>]) {
  rows = owners.map(owner => {
    bucket = Int(owner % bucket_count)
    if @next_rows[bucket] % chunk_rows == 0 { @add_chunk(bucket) }
    row = @next_rows[bucket]
    @next_rows[bucket] = row + 1
    row
  })

  @table.put(rows, columns, @size)
  var all_bits = u64(0)
  for owner in owners { all_bits |= owner }
  @key_halves.grow_to((all_bits / bucket_count).bit_width().ceil_div(16), Blocks.new<u16>())
  for half, edit stored in @key_halves {
    stored.grow_to(@size, 0)
    stored.scatter(rows, owners.map(owner => u16.wrap((owner / bucket_count) >> (16 * half))))
  }
}

fn Draft.add_chunk(edit self, bucket: Int) {
  @next_rows[bucket] = u32(@size)
  @chunks[bucket].push(u32(@size))
  @size += chunk_rows
}

// The positions of one owner's rows.
data Span { start: u32 = 0, size: u32 = 0 }

pub type Ledger {
  table: PackedTable = PackedTable.new(),
  chunks: List<u32> = [],  // Each one's first row.
  spans: List<Span> = [],  // By owner.
}
  claim are_apart(@spans)

// No row has two owners.
spec fn are_apart(spans: [Span]) -> Bool {
  every a, one in spans {
    every b, other in spans {
      a == b or one.end() <= other.start or other.end() <= one.start
    }
  }
}

spec fn Span.end(self) -> Int { Int(@start) + @size }

// Each owner's rows stay in the order that they were added.
pub fn Draft.sort(take self, owner_count: Size) -> Ledger {
  var table = replace(edit @table, PackedTable.new())
  var sorted_chunks = List<u32>(), spans = List.filled(owner_count, Span {})
  for bucket, chunks in @chunks {
    if chunks.is_empty() { continue }
    rows = rows_of(chunks, end: @next_rows[bucket])
    keys = @keys_of(rows)
    var next = count_keys(keys, (owner_count - bucket).ceil_div(bucket_count))
    lay_out(bucket, u32(sorted_chunks.size * chunk_rows), edit next, edit spans)
    sorted_rows = keys.map(key => {
      next[key] += 1
      row_at(chunks, next[key] - 1)
    })

    table.move_rows(rows, sorted_rows)
    sorted_chunks.extend(chunks)
  }

  Ledger { table, chunks: sorted_chunks, spans }
}

fn count_keys(keys: [u32], key_count: Size) -> List<u32> {
  claim result.sum() == keys.size

  var counts = List.filled(key_count, u32(0))
  for key in keys { counts[key] += 1 }
  counts
}

// Gives a bucket's owners their spans from `first` on, and turns each one's count of rows into
// where they start within the bucket.
fn lay_out(bucket: Int, first: u32, edit counts: [u32], edit spans: [Span]) {
  proved require are_apart(spans) and every span in spans { span.end() <= first }
  claim are_apart(spans) and every span in spans { span.end() <= first + (old counts).sum() }

  var start = u32(0)
  for key, edit count in counts {
    invariant start == (old counts)[..key].sum()
    invariant are_apart(spans) and every span in spans { span.end() <= first + start }

    spans[key * bucket_count + bucket] = Span { start: first + start, size: count }
    start += replace(edit count, start)
  }
}

// Every row of these chunks, the last of which stops at the row `end`.
fn rows_of(chunks: [u32], end: u32) -> List<u32> {
  claim result.size <= chunks.size * chunk_rows

  var rows = List.filled(chunks.size * chunk_rows, u32(0))
  for number, first in chunks {
    for at, edit row in rows.chunk(number, chunk_rows) { row = first | u32(at) }
  }

  rows.truncate((chunks.size - 1) * chunk_rows + end - chunks[chunks.size - 1])
  rows
}

simd fn Draft.keys_of(self, rows: [u32]) -> List<u32> {
  claim result.size == rows.size

  var keys = List.filled(rows.size, u32(0))
  for stored in reverse @key_halves {
    stored.prefetch(rows)
    for at, half in stored.gather(rows)[..keys.size] { keys[at] = (keys[at] <<% 16) | half }
  }

  keys
}

inline fn row_at(chunks: [u32], position: Size) -> u32 {
  chunks[position / chunk_rows] + u32(position % chunk_rows)
}

pub fn Ledger.new() -> Ledger { Ledger {} }

// Gives each owner a new number, which is below `owner_count`.
pub fn Ledger.renumber_owners(edit self, numbers: [u32], owner_count: Size) {
  var spans = List.filled(owner_count, Span {})
  for owner, span in @spans {
    invariant every moved in spans {
      every later in owner..@spans.size {
        moved.end() <= @spans[later].start or @spans[later].end() <= moved.start
      }
    }

    spans[numbers[owner]] = span
  }

  @spans = spans
}

pub spec fn is_held_by(parts: [Ledger], place: Place, owner: Int) -> Bool {
  parts.get(place.part)?.spans.get(owner) is some(span)
    and span.start <= place.position < span.end()
}

pub proof fn has_one_owner(parts: [Ledger], place: Place, one: Int, other: Int) {
  claim if is_held_by(parts, place, one) and is_held_by(parts, place, other) { one == other }
}

pub fn count_of(parts: [Ledger], owner: Int) -> Size {
  parts.sum(part => Int(part.spans[owner].size))
}

// Adds the places of an owner's rows in `from..to`, counting in the order that they were added.
// With no `to`, it goes on to the last.
pub fn list_places(parts: [Ledger], owner: Int, from: Size, to: Size?, edit places: List<Place>) {
  claim (old places).is_prefix_of(places)
  claim are_own_places(parts, owner, places, (old places).size)
  claim if from == 0 and to is none {
    every place: Place {
      if is_held_by(parts, place, owner) { places[(old places).size..].has(place) }
    }
  }

  var before = 0
  for number, part in parts {
    span = part.spans[owner]
    end = if to is some(limit) { min(limit - before, span.size) } else { Int(span.size) }
    list_run(u32(number), span.start + max(from - before, 0), span.start + end, edit places)
    before += span.size
  }
}

// The places from `first` on are the owner's, and are all different.
pub spec fn are_own_places(parts: [Ledger], owner: Int, places: [Place], first: Int) -> Bool {
  every at in max(first, 0)..places.size {
    is_held_by(parts, places[at], owner)
      and every earlier in max(first, 0)..at { places[earlier] != places[at] }
  }
}

inline fn list_run(part: u32, from: Int, to: Int, edit places: List<Place>) {
  spec first = (old places).size
  claim (old places).is_prefix_of(places) and places.size == first + max(to - from, 0)
  claim every at in first..places.size {
    places[at].part == part and places[at].position == from + at - first
  }

  claim every place: Place {
    if place.part == part and from <= place.position < to {
      places[first + place.position - from] == place
    }
  }

  for position in from..to { places.push(Place { part, position: u32(position) }) }
}

pub spec fn Ledger.cell(self, position: u32, column: Int) -> u64 {
  opaque

  chunk = @chunks.get(position / chunk_rows) else 0
  @table.cell(chunk +% position % chunk_rows, column)
}

// Returns the rows at these positions, a column at a time. There has to be at least one.
pub fn Ledger.get(self, positions: [u32]) -> List<List<u64>> {
  claim every column, numbers in result {
    numbers.size == positions.size
      and every at, position in positions { numbers[at] == @cell(position, column) }
  }

  @table.get(positions.map(position => row_at(@chunks, position)))
}

// For each part, where its places come in `places`.
pub fn group_by_part(places: [Place], part_count: Size) -> List<List<u32>> {
  claim result.size == part_count and are_grouped(places, result, places.size)

  var groups = List.filled(part_count, List<u32>())
  for edit group in groups { group.reserve(places.size) }
  for at, place in places { groups[place.part].push(u32(at)) }

  groups
}

// The first `count` places are in their parts' groups, and nothing else is.
pub spec fn are_grouped(places: [Place], groups: [List<u32>], count: Int) -> Bool {
  (every part, group in groups {
    every at in group { places.get(at) is some(place) and place.part == part }
  })
    and every at in 0..min(count, places.size) {
      groups.get(places[at].part) is some(group) and any listed in group { listed == at }
    }
}
