pub fn cells_of(column: [Str]) -> Cells {
  text = column.map(cell => "a,{cell}\n").join("")
  var cells = Cells.new(2)
  cells.piece()[..text.size].copy_from(text)
  expect cells.split(text.size) == text.size
  cells
}

// The cell has digits and a point beside it, which mustn't be taken for its own.
fn converted(text: Str, convert: fn(Cells, Size, edit [u64]) fails Unusual) -> u64? {
  row = "1.,{text},1.11111\n"
  var cells = Cells.new(3), out = [u64(0)]
  cells.piece()[..row.size].copy_from(row)
  expect cells.split(row.size) == row.size
  convert(cells, 1, edit out) catch _ { return none }
  out[0]
}

fn expect_same_value(text: Str) {
  expected = sheet.decode_cell<CellValue>(text).map(value => u64(value.units))
  expect converted(text, read_values) == expected
}

test "every short value is read as the library reads it" {
  for size in 0..=4 {
    for choice in 0..6.pow(size) {
      expect_same_value(List.filled_by(size, at => "09.e-:"[choice / 6.pow(at) % 6]).utf8_lossy())
    }
  }
}

test "so are values of every length" {
  for whole in 0..=15 {
    for rest in ["", ".", ".9", ".98", ".987", ".9870", ".9876", ".9.", "/5"] {
      expect_same_value("{"918273645546372"[..whole]}{rest}")
    }
  }

  expect_same_value(each("1000000000000", "1000000000000.001", "999999999999999999"))
  expect usual_value("98765432".bytes.load_le64(0), (12 << 32) | u64(".101".bytes.load_le32(0)))
    == 98_765_432_101
}

fn expect_same_date(text: Str) {
  expected = sheet.decode_cell<Date>(text).map(date => u64(calendar_day(date)))
  expect converted(text, read_dates) == expected
}

test "dates are read as the library reads them" {
  for month in [0, 1, 2, 3, 4, 5, 6, 7, 8, 9, 10, 11, 12, 13, 99] {
    for day in [0, 1, 28, 29, 30, 31, 32, 99] {
      for year in ["0000", "2024", "9999"] {
        expect_same_date("{year}-{month.zero_pad(2)}-{day.zero_pad(2)}")
      }
    }
  }

  date = each("2021-11-11", "2021-11-11 00:00:00")
  for at in 0..date.size {
    for odd in ["", "11", "/", ":", "-", "1", "A", "é"] {
      expect_same_date("{date[..at]}{odd}{date[at + 1..]}")
    }
  }
}
