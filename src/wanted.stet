// Which cases a command needs. The rest of the stock is checked, but isn't kept.
import parallel
import ./catalog { Catalog }
import ./names
import ./requests { Requests }

type Test =
  | all
  | only_owner(u32)
  | holdings(List<u64>)  // A Bloom filter of owners and wines, so a few other cases pass too.

// The stock has to be numbered by a copy of `catalog`, which it may add to.
pub type Wanted { pub readonly catalog: Catalog, test: Test }

// The cases of one owner, or else of all.
pub fn Wanted.held_by(owner: Str?) -> Wanted {
  var catalog = Catalog.new()
  test: Test = if owner is some(name) { :only_owner(catalog.owners.add(name)) } else { :all }
  Wanted { catalog, test }
}

const batch_size = 512

// At least the cases whose owner asks for their wine.
pub fn Wanted.for_requests(requests: Requests) -> Wanted {
  var filter = List.filled(1 << (requests.size / 4).bit_width(), u64(0))
  batches = parallel.filled_by(requests.size.ceil_div(batch_size), batch => {
    asked = requests.in_turn(batch * batch_size, (batch + 1) * batch_size)
    asked.map(request => hash(request.owner, request.wine_key))
  })

  for holdings in batches {
    for holding in holdings { filter[word_of(holding, filter.size)] |= bits_of(holding) }
  }

  Wanted { catalog: requests.catalog, test: :holdings(filter) }
}

inline fn hash(owner: u64, wine_key: u32) -> u64 {
  names.mix(((owner <<% 32) | wine_key) ^ 0x243f_6a88_85a3_08d3, 0x9e37_79b9_7f4a_7c15)
}

inline fn word_of(holding: u64, words: Size) -> Int { Int(holding >> 18) & (words - 1) }

inline fn bits_of(holding: u64) -> u64 {
  var bits = u64(0)
  for k in 0..3 { bits |= u64(1) << Int((holding >> (6 * k)) & 63) }
  bits
}

// Returns which of these cases are wanted, or none if that's all of them.
pub simd fn Wanted.select(self, owners: [u64], wines: [u64], wine_keys: [u32]) -> List<Size>? {
  match @test {
    :all => none
    :only_owner(owner) => rows_where(owners.size, row => owners[row] == owner)
    :holdings(filter) => rows_where(owners.size, row => {
      holding = hash(owners[row], wine_keys[Int(wines[row])])
      bits_of(holding) & ~filter[word_of(holding, filter.size)] == 0
    })
  }
}

inline fn rows_where(count: Size, is_wanted: fn(Int) -> Bool) -> List<Size> {
  var rows = List.filled(count, Size(0)), kept = 0
  for row in 0..count {
    rows[kept] = row
    kept += Int(is_wanted(row))
  }

  rows.truncate(kept)
  rows
}
