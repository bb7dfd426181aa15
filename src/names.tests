fn Names.number_of(self, spelling: Str) -> u32? {
  @find("{spelling}{"x".repeat(margin)}", spelling.size)
}

test "names are numbered in the order that they're first added" (texts: List<Text>) {
  var names = Names.new(), seen = List<Text>()
  for text in texts + texts {
    is_spelling = not text.has('"') and is_surely_tidy(text)
    expect (names.number_of(text) is not none) == (is_spelling and seen.has(text))
    seen.push_unique(text)
    number = names.add(text)
    expect seen[number] == text and names.get(number) == text
    expect names.number_of(text) == if is_spelling { some(number) } else { none }
  }

  expect names.count() == seen.size
}

test "names of every size differ if one byte or the size does" {
  var names = Names.new(), copies = Names.new()
  for size in 0..2 * margin {
    for odd in ["", "\u{0}", "y"] {
      next = names.count()
      expect names.add("{"x".repeat(size)}{odd}") == next
    }
  }

  for _ in 0..2 {
    expect copies.add_all(names) == List.filled_by(names.count(), number => u32(number))
  }
}

test "another spelling finds the same name" {
  var names = Names.new()
  ann = names.add("Ann")
  names.add_spelling(with_margin(" Ann"), 4, ann)
  expect names.number_of(" Ann") == ann and names.add("Bo") == 1 and names.get(ann) == "Ann"
}

test "two tables that began as one can be merged" (
  both: List<u8>,
  left: List<u8>,
  right: List<u8>,
) {
  var names = Names.new()
  for name in both { _ = names.add("{name}") }
  var other = copy names
  for name in left { _ = names.add("{name}") }
  for name in right { _ = other.add("{name}") }
  numbers = names.add_all(other)
  expect numbers.size == other.count() and names.count() == Set.of(both + left + right).size
  for at, number in numbers { expect names.get(number) == other.get(at) }
}
