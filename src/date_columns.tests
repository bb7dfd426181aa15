fn expect_same_date(text: Str) {
  expected = sheet.decode_cell<Date>(text).map(date => u64(calendar_day(date)))
  expect columns.converted(text, convert) == expected
}

test "dates are read as the library reads them" {
  for month in [0, 1, 2, 3, 4, 5, 6, 7, 8, 9, 10, 11, 12, 13, 99] {
    for day in [0, 1, 28, 29, 30, 31, 32, 99] {
      for year in ["0000", "2024", "9999"] {
        expect_same_date("{year}-{month.zero_pad(2)}-{day.zero_pad(2)}")
      }
    }
  }

  date = each("2021-11-11", "2021-11-11 00:00:00")
  for at in 0..date.size {
    for odd in ["", "11", "/", ":", "-", "1", "A", "é"] {
      expect_same_date("{date[..at]}{odd}{date[at + 1..]}")
    }
  }
}
