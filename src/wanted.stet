// Which cases a command needs. The rest of the stock is checked, but needn't be kept.
import parallel
import ./catalog { Catalog }
import ./hashing
import ./requests { Requests }

// This goes by the hash of an owner's name, so that most owners never have to be looked up.
type Test =
  | all
  | only_owner(u64)
  | holdings(List<u64>)  // A Bloom filter of owners and wines.

// The stock has to be numbered by a copy of `catalog`, which it may add to.
pub type Wanted { pub readonly catalog: Catalog, test: Test }

// The cases of one owner, who gets the number 0, or else of all.
pub fn Wanted.held_by(owner: Str?) -> Wanted {
  var catalog = Catalog.new()
  name = owner else return Wanted { catalog, test: :all }
  number = catalog.owners.add(name)
  Wanted { test: :only_owner(catalog.owners.hash_of(number)), catalog }
}

const batch_size = 512

// The cases whose owner asks for their wine.
pub fn Wanted.for_requests(requests: Requests) -> Wanted {
  owners = requests.catalog.owners
  owner_hashes = List.filled_by(owners.count(), owner => owners.hash_of(owner))
  batches = parallel.filled_by(requests.size().ceil_div(batch_size), batch => {
    asked = requests.in_turn(batch * batch_size, (batch + 1) * batch_size)
    asked.map(request => hash(owner_hashes[request.owner], request.wine_key))
  })

  var filter = List.filled(1 << (requests.size() / 8).bit_width(), u64(0))
  for holdings in batches {
    for holding in holdings { filter[word_of(holding, filter.size)] |= bits_of(holding) }
  }

  Wanted { catalog: requests.catalog, test: :holdings(filter) }
}

inline fn hash(owner_hash: u64, wine_key: u32) -> u64 {
  hashing.mix(owner_hash ^ wine_key, 0x9e37_79b9_7f4a_7c15)
}

inline fn word_of(holding: u64, words: Size) -> Int { Int(holding >> 24) & (words - 1) }

inline fn bits_of(holding: u64) -> u64 {
  bit_at(holding) | bit_at(holding >> 6) | bit_at(holding >> 12) | bit_at(holding >> 18)
}

inline fn bit_at(position: u64) -> u64 { u64(1) << Int(position & 63) }

pub fn Wanted.is_all(self) -> Bool { @test is :all }

// Returns which of these cases are wanted, and perhaps a few others. `own` has their wines.
pub simd fn Wanted.select(
  self,
  owner_hashes: [u64],
  wines: [u64],
  edit own: Catalog,
) -> List<Size> {
  require wines.size == owner_hashes.size

  match @test {
    :all => rows_where(wines.size, _ => true)
    :only_owner(owner) => rows_where(wines.size, row => owner_hashes[row] == owner)
    :holdings(filter) => {
      own.add_wine_keys()
      wine_keys = own.wine_keys
      holdings =
        List.filled_by(wines.size, row => hash(owner_hashes[row], wine_keys[Int(wines[row])]))
      var missing_bits = holdings.map(holding => ~filter[word_of(holding, filter.size)])
      for row, holding in holdings { missing_bits[row] &= bits_of(holding) }
      rows_where(missing_bits.size, row => missing_bits[row] == 0)
    }
  }
}

inline fn rows_where(count: Size, is_wanted: fn(Int) -> Bool) -> List<Size> {
  var rows = List.filled(count, Size(0)), kept = 0
  for row in 0..count {
    rows[kept] = row
    kept += Int(is_wanted(row))
  }

  rows.truncate(kept)
  rows
}
