test "a cell is hashed by its tidied name, before and after the hasher starts afresh" {
  var hasher = Hasher.new(), out = [u64(0); 3]
  for number in 0..most_seen_bytes / 10_000 + 3 {
    name = "{"x".repeat(10_000)} {number}"
    hasher.hash(columns.cells_of(["Bo\u{a0}Lim", "{name}\u{a0}", "{name}\u{a0}"]), 1, edit out)
    for row, tidied in [Text("Bo Lim"), name, name] {
      expect out[row] == hashing.hash(names.with_margin(tidied), tidied.size)
    }
  }

  expect hasher.hashes.size < 10
}
