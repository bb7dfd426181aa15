import csv

fn quick_rows(text: Str) -> List<List<Text>> {
  var cells = Cells.new(2)
  cells.piece()[..text.size].copy_from(text)
  if cells.split(text.size) < text.size { fail Unusual {} }
  var rows = List.filled(cells.rows, List<Text>())
  for column in 0..2 {
    cells.each(column, (row, cell, size) => rows[row].push(contents(cell[..size])))
  }

  rows
}

fn library_rows(text: Str) -> List<List<Text>> {
  file = "a,b\n{text}"
  var reader = csv.named_reader(file, ',')
  rows = reader.read_all().filter(row => not row.all(cell => cell.is_blank()))
  rows.map(row => row.map(cell => Text(cell.trim_chars(padding))))
}

fn expect_same_rows(text: Str) {
  quick: List<List<Text>>? = quick_rows(text) catch _ { none }
  library: List<List<Text>>? = library_rows(text) catch _ { none }
  expect quick == library
}

table Token | text: Str {
  letter    | "a"
  comma     | ","
  quote     | "\""
  lf        | "\n"
  cr        | "\r"
  space     | " "
  row       | "a,b\n"
  quoted    | "\"a,\"\"\r\n\""
  wide      | "\u{3000}"
  blanks    | ",\n,\n,\n,\n,\n,\n"
}

test "every short text is split or refused as the library does it" {
  set_time_limit(120s)
  for size in 0..=5 {
    for choice in 0..6.pow(size) {
      tokens = List.filled_by(size, at => Token.all[choice / 6.pow(at) % 6].text)
      expect_same_rows("{tokens.join("")}\n")
    }
  }
}

test "so are longer ones, wherever a block of 64 bytes ends" (tokens: List<Token>, indent: u8) {
  for size in 0..=min(tokens.size, 8) {
    text = tokens[..size].map(token => token.text).join("")
    expect_same_rows("{"x".repeat(45 + indent % 20)},y\n{text}\n")
  }
}
