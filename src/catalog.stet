// The names behind the numbers that cases and requests hold.
import unicode
import ./cells { Cells }
import ./name_columns
import ./names { Names }

pub type Catalog {
  pub owners: Names = Names.new(),
  pub readonly wines: Names = Names.new(),  // With their own capitals.
  pub bottles: Names = Names.new(),  // As they're printed, so equal contents have one number.

  // Two wines are the same if their numbers here are, so capitals don't matter.
  pub readonly wine_keys: List<u32> = [],
  pub readonly keys: Names = Names.new(),
}
  claim @wine_keys.size <= @wines.all.size
    and every wine, key in @wine_keys { is_key_of(@keys, key, @wines.all[wine]) }

pub spec fn is_key_of(keys: Names, key: Int, wine: [u8]) -> Bool {
  keys.all.get(key) is some(text) and has_key(wine, text)
}

pub spec fn has_key(wine: [u8], key: [u8]) -> Bool {
  opaque

  wine.size <= 1 << 48 and key_of(wine) is some(text) and text.bytes == key
}

fn key_of(wine: [u8]) -> Text? { unicode.name_key(try wine.utf8()) }

pub proof fn keys_are_alike_just_when_wines_match(known: Catalog, one: Size, other: Size) {
  require one < known.wine_keys.size, other < known.wine_keys.size
  claim (known.wine_keys[one] == known.wine_keys[other])
    == (key_of(known.wines.all[one]) == key_of(known.wines.all[other]))
}

// Every name in `earlier` has the same number here.
pub spec fn Catalog.extends(self, earlier: Catalog) -> Bool {
  earlier.owners.all.is_prefix_of(@owners.all)
    and earlier.wines.all.is_prefix_of(@wines.all)
    and earlier.bottles.all.is_prefix_of(@bottles.all)
    and earlier.keys.all.is_prefix_of(@keys.all)
}

pub proof fn keys_stay(earlier: Catalog, later: Catalog) {
  require earlier.keys.all.is_prefix_of(later.keys.all)
  claim every wine, key in later.wine_keys {
    has_no_other_key(earlier.keys, key, later.wines.all[wine])
  }

  prove every wine, key in later.wine_keys {
    has_no_other_key(earlier.keys, key, later.wines.all[wine])
  } by {
    key_stays(earlier.keys, later.keys, key, later.wines.all[wine])
  }
}

pub spec fn has_no_other_key(keys: Names, key: u32, wine: [u8]) -> Bool {
  every other: u32 {
    if is_key_of(keys, other, wine) { other == key }
  }
}

proof fn key_stays(earlier: Names, later: Names, key: u32, wine: [u8]) {
  require earlier.all.is_prefix_of(later.all), is_key_of(later, key, wine)
  claim has_no_other_key(earlier, key, wine)
}

pub fn Catalog.new() -> Catalog { Catalog {} }

pub fn Catalog.take(edit self) -> Catalog { replace(edit self, Catalog.new()) }

pub fn Catalog.add_wine(edit self, name: Str) -> u32 { @wines.add(name) }

// Gives each cell of this column the number of its wine.
pub fn Catalog.number_wines(edit self, found: Cells, column: Size, edit out: [u64]) {
  claim @extends(old self)
  claim if succeeds {
    every row, wine in out {
      name_columns.is_number_of(found.cell(column, row), @wines, wine)
    }
  }

  name_columns.number(found, column, edit @wines, edit out)
}

// Extends `wine_keys` to the wines that have been added since the last call.
pub fn Catalog.add_wine_keys(edit self) {
  claim @extends(old self) and @wine_keys.size == @wines.all.size

  for wine in @wine_keys.size..@wines.count() {
    (text, size) = @wines.text_and_size(wine)
    @wine_keys.push(@keys.add(key_of(text[..size]) else panic("a name is added as text")))
  }
}

// What another catalog's numbers have become.
pub data Renumbering { owners: List<u32>, wines: List<u32> }

// Joins the catalogs of a file's parts. The first keeps its numbers, and the others add their
// owners and wines to it. Every wine gets its key.
pub fn join(take parts: List<Catalog>) -> (Catalog, List<Renumbering>) {
  claim result.0.extends((old parts)[0]) and result.1.size == old parts.size
  claim every at, numbers in result.1 { numbers.keeps_names((old parts)[at], result.0) }

  var joined = parts.remove(0)
  var numbers: List<Renumbering> = [
    Renumbering { owners: unchanged(joined.owners), wines: unchanged(joined.wines) },
  ]
  for done, part in take parts {
    invariant joined.extends((old parts)[0]) and numbers.size == done + 1
    invariant every at, earlier in numbers { earlier.keeps_names((old parts)[at], joined) }

    numbers.push(joined.add_all(part))
  }

  joined.add_wine_keys()
  (joined, numbers)
}

spec fn Renumbering.keeps_names(self, part: Catalog, joined: Catalog) -> Bool {
  @owners.size == part.owners.all.size
    and @wines.size == part.wines.all.size
    and joined.owners.are_numbers_of(@owners, part.owners)
    and joined.wines.are_numbers_of(@wines, part.wines)
}

fn Catalog.add_all(edit self, other: Catalog) -> Renumbering {
  claim @extends(old self) and result.keeps_names(other, self)

  Renumbering { owners: @owners.add_all(other.owners), wines: @wines.add_all(other.wines) }
}

fn unchanged(known: Names) -> List<u32> { List.filled_by(known.count(), number => u32(number)) }
