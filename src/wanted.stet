// Which cases a command needs. The rest of the stock is checked, but needn't be kept.
import parallel
import ./catalog { Catalog, is_key_of }
import ./hashing
import ./kept_rows { are_in_order }
import ./requests { Request, Requests }

// This goes by the hash of an owner's name, so that most owners never have to be looked up.
type Test =
  | all
  | only_owner(u64)
  | holdings(List<u64>)  // A Bloom filter of owners and wines.

// The stock has to be numbered by a copy of `catalog`, which it may add to.
pub type Wanted { pub readonly catalog: Catalog, test: Test }

// A case with these names mustn't be dropped.
pub spec fn Wanted.wants(self, owner: [u8], wine: [u8]) -> Bool {
  match @test {
    :all => true
    :only_owner(hashed) => hashed == hashing.hash_of(owner)
    :holdings(filter) => any key: u32 {
      is_key_of(@catalog.keys, key, wine) and passes(filter, hash(hashing.hash_of(owner), key))
    }
  }
}

spec fn passes(filter: [u64], holding: u64) -> Bool {
  opaque

  word = filter.get(word_of(holding, Size.of(filter.size) else 0)) else return false
  has_bits(word, bits_of(holding))
}

spec fn has_bits(word: u64, bits: u64) -> Bool {
  opaque

  ~word & bits == 0
}

// The cases of one owner, who gets the number 0, or else of all.
pub fn Wanted.held_by(owner: Str?) -> Wanted {
  claim every name: List<u8> {
    every wine: List<u8> {
      if owner is none or owner?.bytes == name { result.wants(name, wine) }
    }
  }

  var catalog = Catalog.new()
  name = owner else return Wanted { catalog, test: :all }
  number = catalog.owners.add(name)
  Wanted { test: :only_owner(catalog.owners.hash_of(number)), catalog }
}

const batch_size = 512

// The cases whose owner asks for their wine.
pub fn Wanted.for_requests(requests: Requests) -> Wanted {
  claim identical(result.catalog, requests.catalog)
  claim every turn in 0..requests.size() {
    requests.at(turn) is some(request) and result.serves(request)
  }

  owners = requests.catalog.owners
  owner_hashes = List.filled_by(owners.count(), owner => owners.hash_of(owner))
  batches = parallel.filled_by(
    requests.size().ceil_div(batch_size),
    batch => hash_batch(requests, batch * batch_size, owner_hashes),
  )
  var filter = List.filled(1 << (requests.size() / 8).bit_width(), u64(0))
  for done, holdings in batches {
    invariant every turn in 0..min(done * batch_size, requests.size()) {
      holding_asked_for(requests, turn, owner_hashes) is some(holding) and passes(filter, holding)
    }

    let_through(holdings, edit filter)
  }

  Wanted { catalog: requests.catalog, test: :holdings(filter) }
}

// It wants the owner's cases of any wine that has the request's key.
spec fn Wanted.serves(self, request: Request) -> Bool {
  owner = @catalog.owners.all.get(request.owner) else return false
  every wine: List<u8> {
    if is_key_of(@catalog.keys, request.wine_key, wine) { @wants(owner, wine) }
  }
}

spec fn holding_asked_for(requests: Requests, turn: Int, owner_hashes: [u64]) -> u64? {
  request = try requests.at(turn)
  hash(try owner_hashes.get(request.owner), request.wine_key)
}

fn hash_batch(requests: Requests, first: Size, owner_hashes: [u64]) -> List<u64> {
  claim every turn in first..min(first + batch_size, requests.size()) {
    holding_asked_for(requests, turn, owner_hashes) == result[turn - first]
  }

  asked = requests.in_turn(first, first + batch_size)
  asked.map(request => hash(owner_hashes[request.owner], request.wine_key))
}

fn let_through(holdings: [u64], edit filter: [u64]) {
  claim every holding: u64 {
    if passes(old filter, holding) or holdings.has(holding) { passes(filter, holding) }
  }

  for added in holdings {
    set_bits(edit filter[word_of(added, filter.size)], bits_of(added))
  }
}

inline fn set_bits(edit word: u64, added: u64) {
  claim every bits: u64 {
    if bits == added or has_bits(old word, bits) { has_bits(word, bits) }
  }

  word |= added
}

inline fn hash(owner_hash: u64, wine_key: u32) -> u64 {
  hashing.mix(owner_hash ^ wine_key, 0x9e37_79b9_7f4a_7c15)
}

inline fn word_of(holding: u64, words: Size) -> Int { Int(holding >> 24) & (words - 1) }

inline fn bits_of(holding: u64) -> u64 {
  bit_at(holding) | bit_at(holding >> 6) | bit_at(holding >> 12) | bit_at(holding >> 18)
}

inline fn bit_at(position: u64) -> u64 { u64(1) << Int(position & 63) }

pub fn Wanted.is_all(self) -> Bool { @test is :all }

// Returns which of these cases are wanted, and perhaps a few others. `own` has their wines.
pub simd fn Wanted.select(
  self,
  owner_hashes: [u64],
  wines: [u64],
  edit own: Catalog,
) -> List<Size> {
  require wines.size == owner_hashes.size
  proved require own.extends(@catalog)
  claim own.extends(old own) and own.wines.all == old own.wines.all
  claim every row, hashed in owner_hashes {
    every owner: List<u8> {
      if hashed == hashing.hash_of(owner)
          and own.wines.all.get(Int(wines[row])) is some(wine)
          and @wants(owner, wine) {
        result.has(row)
      }
    }
  }

  claim are_in_order(result)

  match @test {
    :all => rows_where(wines.size, _ => true)
    :only_owner(owner) => rows_where(wines.size, row => owner_hashes[row] == owner)
    :holdings(filter) => {
      own.add_wine_keys()
      missing = missing_bits(filter, owner_hashes, wines, own.wine_keys)
      proof catalog.keys_stay(@catalog, own)
      rows_where(missing.size, row => missing[row] == 0)
    }
  }
}

inline fn missing_bits(filter: [u64], owner_hashes: [u64], wines: [u64], keys: [u32]) -> List<u64> {
  require wines.size == owner_hashes.size
  claim result.size == wines.size
  claim every row, hashed in owner_hashes {
    (result[row] == 0) == passes(filter, hash(hashed, keys[Int(wines[row])]))
  }

  holdings = List.filled_by(wines.size, row => hash(owner_hashes[row], keys[Int(wines[row])]))
  var missing = holdings.map(holding => ~filter[word_of(holding, filter.size)])
  for row, holding in holdings { missing[row] &= bits_of(holding) }
  missing
}

inline fn rows_where(count: Size, is_wanted: fn(Int) -> Bool) -> List<Size> {
  claim are_in_order(result) and every row in 0..count { result.has(row) or not is_wanted(row) }

  var rows = List.filled(count, Size(0)), kept = 0
  for row in 0..count {
    invariant every earlier in rows[..kept] { earlier < row }

    rows[kept] = row
    kept += Int(is_wanted(row))
  }

  rows.truncate(kept)
  rows
}
