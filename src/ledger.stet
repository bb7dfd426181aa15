// Packed rows that can be listed by owner. Each row is linked to the same owner's previous one, so
// they're never sorted or copied. Each part of a file has its own ledger.
import ./names { Names }
import ./packed

// A row in one of a list of ledgers.
pub data Place { part: u32, row: u32 }

// Following a link is likely to miss the cache. So a chain is cut into strands, which can be
// followed side by side.
const strand_rows = 32

// Up to `strand_rows` of one owner's rows, which end at `last`.
pub data Strand { owner: u32, last: Place, size: u32 }

// One owner's rows. If there's more than one strand, the one before the last ends at
// `cuts[last_cut]`.
data Chain { last_row: u32 = 0, count: u32 = 0, last_cut: u32 = 0 }

data Cut { row: u32, previous: u32 }

// In `rows`, this column says how far back the owner's previous row is.
const owner_column = 0

pub type Ledger<n> { pub readonly rows: packed.Table<n>, chains: List<Chain>, cuts: List<Cut> }

pub fn Ledger.new<n>() -> Ledger<n> { Ledger { rows: packed.Table.new<n>(), chains: [], cuts: [] } }

pub fn Ledger.take<n>(edit self) -> Ledger<n> { replace(edit self, Ledger.new<n>()) }

// Adds `count` rows. Their first column has owners below `owner_count`, and is overwritten.
pub fn Ledger.extend<n>(
  edit self,
  edit columns: packed.Columns<n>,
  count: Size,
  owner_count: Size,
) {
  @chains.grow_to(owner_count, Chain {})
  link(edit columns[owner_column][..count], @rows.size, edit @chains, edit @cuts)
  @rows.extend(columns, count)
}

fn link(edit owners: [u64], first_row: Size, edit chains: [Chain], edit cuts: List<Cut>) {
  for owner in owners { chains.prefetch(Int.wrap(owner)) }
  for at, edit owner in owners {
    row = u32(first_row + at)
    edit chain = chains[Int(owner)]
    owner = u64(row - chain.last_row)
    if (chain.count % strand_rows == 0) & (chain.count > 0) {
      cuts.push(Cut { row: chain.last_row, previous: chain.last_cut })
      chain.last_cut = u32(cuts.size - 1)
    }

    chain.last_row = row
    chain.count += 1
  }
}

// Changes from the numbers in `own` to those in `all`, and adds to that each owner who has rows.
// Returns the new number for each of those.
pub fn Ledger.renumber_owners<n>(edit self, own: Names, edit all: Names) -> List<u32?> {
  var chains = List.filled(all.count(), Chain {}), numbers = List<u32?>.filled(@chains.size, none)
  for own_number, chain in @chains {
    if chain.count == 0 { continue }
    owner = all.add_from(own, own_number)
    if owner == chains.size { chains.push(chain) } else { chains[owner] = chain }
    numbers[own_number] = owner
  }

  @chains = chains
  numbers
}

// An owner who was first met in a later part is past the end of `chains`.
inline fn Ledger.chain<n>(self, owner: Int) -> Chain { @chains.get(owner) else Chain {} }

pub fn count_of<n>(parts: [Ledger<n>], owner: Int) -> Size {
  parts.sum(part => Int(part.chain(owner).count))
}

// The rows of the owners in `from..to`, owner by owner, in the order that they were added.
pub fn strands_of<n>(parts: [Ledger<n>], from: Int, to: Int) -> List<Strand> {
  var strands = List<Strand>()
  for owner in reverse from..to {
    for number, part in reverse parts {
      var chain = part.chain(owner)
      while chain.count > 0 {
        size = (chain.count - 1) % strand_rows + 1
        last = Place { part: u32(number), row: chain.last_row }
        strands.push(Strand { owner: u32(owner), last, size })
        if size == chain.count { break }
        cut = part.cuts[chain.last_cut]
        chain = Chain { last_row: cut.row, count: chain.count - size, last_cut: cut.previous }
      }
    }
  }

  strands.reverse()
  strands
}

// The last place in a strand that's still to be listed, and how many are left.
data Walk { place: Place, first_slot: Size, left: u32 }

// Lists the strands' rows in order, which also brings them into the cache.
pub fn places_of<n>(parts: [Ledger<n>], strands: [Strand]) -> List<Place> {
  var size = 0
  var walks = strands.map(strand => {
    parts[strand.last.part].rows.prefetch(strand.last.row)
    size += strand.size
    Walk { place: strand.last, first_slot: size - strand.size, left: strand.size }
  })

  var places = List.filled(size, Place { part: 0, row: 0 })
  while not walks.is_empty() {
    var unfinished = 0
    for at in 0..walks.size {
      var walk = walks[at]
      walk.left -= 1
      places[walk.first_slot + walk.left] = walk.place
      rows = parts[walk.place.part].rows
      walk.place.row -= u32(rows.row(walk.place.row).get(owner_column)) * u32(walk.left > 0)
      rows.prefetch(walk.place.row)
      walks[unfinished] = walk
      unfinished += Int(walk.left > 0)
    }

    walks.truncate(unfinished)
  }

  places
}
