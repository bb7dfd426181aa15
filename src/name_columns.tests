import ./short_columns { Cache }

fn numbers(column: [Str]) -> List<u64> {
  cells = columns.cells_of(column)
  var names = Names.new(), out = List.filled(column.size, u64(0))
  var cached_names = Names.new(), cached = List.filled(column.size, u64(0)), cache = Cache.new(1)
  number(cells, 1, edit names, edit out)
  cache.number(cells, edit cached_names, edit cached)
  expect cached == out
  out
}

test "cells with the same contents get the same number" {
  expect numbers(["a", " a", `"a "`, "a\u{0}", "b", "abcdefgh", "b\t", "a", "abcdefgh"])
    == [0, 0, 0, 1, 2, 3, 2, 0, 3]
  expect numbers(["a", each("", " ", `""`)]) fails Unusual {}
}

test "one cell's contents aren't taken for another's spelling" {
  expect numbers([`"""a"""`, `"a"`, "a"]) == [0, 1, 1]
  expect numbers([`"a"`, `"""a"""`, "a"]) == [0, 1, 0]
  expect numbers([`"a""b""c"`, `a"b"c`]) fails Unusual {}
  expect numbers(["\"a\rb\"", "a\rb"]) fails Unusual {}
}
