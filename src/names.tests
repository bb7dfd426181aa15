fn Names.number_of(self, spelling: Str) -> u32? {
  @find("{spelling}{"x".repeat(margin)}", spelling.size)
}

test "names are numbered in the order that they're first added" (texts: List<Text>) {
  var names = Names.new(), seen = List<Text>()
  for text in texts + texts {
    is_spelling = text.find_in(quote_or_cr) is none and text.trim_chars(padding) == text
    expect (names.number_of(text) is not none) == (is_spelling and seen.has(text))
    seen.push_unique(text)
    number = names.add(text)
    expect seen[number] == text and names.get(number) == text
    expect names.number_of(text) == if is_spelling { some(number) } else { none }
  }

  expect names.count() == seen.size
}

test "names of every size differ if one byte or the size does" {
  var names = Names.new(), copies = Names.new()
  for size in 0..2 * margin {
    for odd in ["", "\u{0}", "y"] {
      next = names.count()
      expect names.add("{"x".repeat(size)}{odd}") == next
    }
  }

  for _ in 0..2 {
    for number in 0..names.count() { expect copies.add_from(names, number) == number }
  }
}

test "another spelling finds the same name" {
  var names = Names.new()
  ann = names.add("Ann")
  names.add_spelling(" Ann", ann)
  expect names.number_of(" Ann") == ann and names.add("Bo") == 1 and names.get(ann) == "Ann"
}
