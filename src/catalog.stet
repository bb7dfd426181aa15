// The names behind the numbers that cases and requests hold.
import unicode
import ./names { Names }

pub type Catalog {
  pub owners: Names = Names.new(),
  pub wines: Names = Names.new(),    // As they were written.
  pub bottles: Names = Names.new(),  // As they're printed, so equal contents have one number.

  // Two wines are the same if their numbers here are, so capitals don't matter.
  pub readonly wine_keys: List<u32> = [],
  keys: Names = Names.new(),
}

pub fn Catalog.new() -> Catalog { Catalog {} }

// Extends `wine_keys` to the wines that have been added since the last call.
pub fn Catalog.add_wine_keys(edit self) {
  for wine in @wine_keys.size..@wines.count() {
    @wine_keys.push(@keys.add(unicode.name_key(@wines.get(wine))))
  }
}

// Adds the wines of `other`, and returns their numbers here. Both catalogs need all of their keys.
pub fn Catalog.merge_wines(edit self, other: Catalog) -> List<u32> {
  keys = @keys.add_all(other.keys)
  numbers = @wines.add_all(other.wines)
  for wine, number in numbers {
    if number == @wine_keys.size { @wine_keys.push(keys[other.wine_keys[wine]]) }
  }

  numbers
}
