fn expect_same_value(text: Str) {
  expected = sheet.decode_cell<CellValue>(text).map(value => u64(value.units))
  expect columns.converted(text, convert) == expected
}

test "every short value is read as the library reads it" {
  for size in 0..=4 {
    for choice in 0..6.pow(size) {
      expect_same_value(List.filled_by(size, at => "09.e-:"[choice / 6.pow(at) % 6]).utf8_lossy())
    }
  }
}

test "so are values of every length" {
  for whole in 0..=15 {
    for rest in ["", ".", ".9", ".98", ".987", ".9870", ".9876", ".9.", "/5"] {
      expect_same_value("{"918273645546372"[..whole]}{rest}")
    }
  }

  expect_same_value(each("1000000000000", "1000000000000.001", "999999999999999999"))
  expect usual_value("98765432".bytes.load_le64(0), (12 << 32) | u64(".101".bytes.load_le32(0)))
    == 98_765_432_101
}
