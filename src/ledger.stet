// Packed rows, sorted by owner. Each part of a file has its own ledger.
//
// Fetching an owner's rows from all over memory is slow, and so is sending them there. So rows go
// to a few buckets as they come, and each bucket is then small enough to be sorted in the cache.
import ./packed { Table }

// A row in one of a list of ledgers.
pub data Place { part: u32, row: u32 }

const bucket_count = 64

// A bucket takes this many of the table's rows at a time.
const chunk_rows = 256

// A ledger that's still being filled.
pub type Draft {
  table: Table = Table.new(),
  owners: List<u32> = [],                                   // By row.
  chunks: List<List<u32>> = List.filled(bucket_count, []),  // Each one's first row, by bucket.
  next_rows: [u32; bucket_count] = [0; bucket_count],
}

pub fn Draft.new() -> Draft { Draft {} }

// Adds a row for each of `owners`, from the start of each column.
pub fn Draft.extend(edit self, owners: [u64], columns: [List<u64>]) {
  rows = owners.map(owner => {
    bucket = Int(owner % bucket_count)
    if @next_rows[bucket] % chunk_rows == 0 { @add_chunk(bucket) }
    row = @next_rows[bucket]
    @next_rows[bucket] = row + 1
    @owners[row] = u32(owner)
    row
  })

  @table.put(rows, columns, @owners.size)
}

fn Draft.add_chunk(edit self, bucket: Int) {
  @next_rows[bucket] = u32(@owners.size)
  @chunks[bucket].push(u32(@owners.size))
  @owners.grow_by(chunk_rows, 0)
}

// One owner's rows, as positions that count through the ledger's chunks.
data Span { start: u32 = 0, size: u32 = 0 }

pub type Ledger {
  table: Table = Table.new(),
  chunks: List<u32> = [],  // Each one's first row.
  spans: List<Span> = [],  // By owner.
}

// Each owner's rows stay in the order that they were added.
pub fn Draft.sort(take self, owner_count: Size) -> Ledger {
  var ledger = Ledger { table: take @table, spans: List.filled(owner_count, Span {}) }
  for bucket, chunks in @chunks {
    last = chunks.last() else continue
    size = (chunks.size - 1) * chunk_rows + @next_rows[bucket] - last
    var rows = List.filled(chunks.size * chunk_rows, u32(0))
    for number, first in chunks {
      for at, edit row in rows.chunk(number, chunk_rows) { row = first | u32(at) }
    }

    rows.truncate(size)
    for at in 0..size by 16 { @owners.prefetch(rows[at]) }
    keys = rows.map(row => @owners[row] / bucket_count)
    var next = List.filled((owner_count - bucket).ceil_div(bucket_count), u32(0))
    for key in keys { next[key] += 1 }

    var start = u32(0)
    for key, edit count in next {
      ledger.spans[key * bucket_count + bucket] = Span {
        start: u32(ledger.chunks.size * chunk_rows) + start,
        size: count,
      }

      start += replace(edit count, start)
    }

    sorted_rows = keys.map(key => {
      next[key] += 1
      row_at(chunks, next[key] - 1)
    })

    ledger.table.move_rows(rows, sorted_rows)
    ledger.chunks.extend(chunks)
  }

  ledger
}

inline fn row_at(chunks: [u32], position: Size) -> u32 {
  chunks[position / chunk_rows] + u32(position % chunk_rows)
}

pub fn Ledger.new() -> Ledger { Ledger {} }

// Gives each owner a new number, which is below `owner_count`.
pub fn Ledger.renumber_owners(edit self, numbers: [u32], owner_count: Size) {
  var spans = List.filled(owner_count, Span {})
  for owner, span in @spans { spans[numbers[owner]] = span }
  @spans = spans
}

// An owner who was first met in a later part is past the end of `spans`.
inline fn Ledger.span(self, owner: Int) -> Span { @spans.get(owner) else Span {} }

pub fn count_of(parts: [Ledger], owner: Int) -> Size {
  parts.sum(part => Int(part.span(owner).size))
}

// Adds the places of an owner's rows, which are counted in the order that they were added.
pub fn list_places(parts: [Ledger], owner: Int, from: Size, to: Size, edit places: List<Place>) {
  var before = 0
  for number, part in parts {
    span = part.span(owner)
    for at in max(from - before, 0)..min(to - before, span.size) {
      places.push(Place { part: u32(number), row: row_at(part.chunks, span.start + at) })
    }

    before += span.size
  }
}

// For each part that has any of these places, calls `visit` with its number, their positions in
// `places`, and their rows, a column at a time.
pub inline fn each_part(parts: [Ledger], places: [Place], visit: fn(Int, [u32], [List<u64>])) {
  var positions = List.filled(parts.size, List<u32>())
  for edit own in positions { own.reserve(places.size) }
  for at, place in places { positions[place.part].push(u32(at)) }
  for number, own in positions {
    if not own.is_empty() {
      visit(number, own, parts[number].table.get(own.map(at => places[at].row)))
    }
  }
}
