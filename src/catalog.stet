// The names behind the numbers that cases and requests hold.
import unicode
import ./names { Names }

pub type Catalog {
  pub owners: Names = Names.new(),
  pub wines: Names = Names.new(),    // As they were written.
  pub bottles: Names = Names.new(),  // As they're printed, so equal contents have one number.

  // Two wines are the same if their numbers here are, so capitals don't matter.
  pub readonly wine_keys: List<u32> = [],
  keys: Names = Names.new(),
}

pub fn Catalog.new() -> Catalog { Catalog {} }

pub fn Catalog.take(edit self) -> Catalog { replace(edit self, Catalog.new()) }

// Extends `wine_keys` to the wines that have been added since the last call.
pub fn Catalog.add_wine_keys(edit self) {
  for wine in @wine_keys.size..@wines.count() {
    @wine_keys.push(@keys.add(unicode.name_key(@wines.get(wine))))
  }
}

// What another catalog's numbers have become.
pub data Renumbering { owners: List<u32>, wines: List<u32> }

// Joins the catalogs of a file's parts. The first keeps its numbers, and the others add their
// owners and wines to it. Every wine gets its key.
pub fn join(take parts: List<Catalog>) -> (Catalog, List<Renumbering>) {
  var joined = parts.remove(0)
  var numbers: List<Renumbering> = [
    Renumbering { owners: unchanged(joined.owners), wines: unchanged(joined.wines) },
  ]
  for part in take parts {
    numbers.push(Renumbering {
      owners: joined.owners.add_all(part.owners),
      wines: joined.wines.add_all(part.wines),
    })
  }

  joined.add_wine_keys()
  (joined, numbers)
}

fn unchanged(known: Names) -> List<u32> { List.filled_by(known.count(), number => u32(number)) }
