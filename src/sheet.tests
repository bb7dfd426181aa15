import random

// The line and the message, as tests compare them.
pub fn in_brief(mistake: Mistake) -> Text { "{mistake.line else 0}: {mistake.message}" }

data Pair { left: Text, right: Text }

Pair is csv.Csv

fn read_pairs(text: Str) -> Text {
  var found = ""
  each_row<Pair>(
    text,
    (take pair, line) => found.add("{line}: {pair.left} {pair.right}; "),
  ) catch mistake {
    return in_brief(mistake)
  }

  found
}

const extra_cells: [Str] = ["", " ", "note", "Note", "left over", "\"a,\"\"b\"", "\"two\r\nlines\""]

test "extra columns change nothing, whatever their headings and cells" (seed: u64) {
  var rng = random.new(seed)
  var rows: List<List<Text>> = [["Left", " right"], ["a", "b"], ["c", "d"]]
  for _ in 0..rng.below(5) {
    at = rng.below(rows[0].size + 1)
    for edit row in rows { row.insert(at, extra_cells[rng.below(extra_cells.size)]) }
  }

  var text = "{["", "\u{feff}"][rng.below(2)]}", lines = List<Int>()
  for row in rows {
    text.add("\r\n".repeat(rng.below(3)))
    lines.push(text.count("\n") + 1)
    text.add("{row.join(",")}\n")
  }

  expect read_pairs(text) == "{lines[1]}: a b; {lines[2]}: c d; "
}

test "a column that's used can't be listed twice" {
  text = "\nleft,right,{each("left", " LEFT")}\na,b,c"
  expect read_pairs(text) == "2: two columns have the same name"
}
