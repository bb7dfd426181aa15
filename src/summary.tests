import ./samples

fn summarize(rows: [Str]) -> Text {
  days = Days { from: Date { year: 2027, month: 1, day: 1 }, to: samples.day }
  text(release_file.parse(samples.record_text(rows)), days)
}

fn export(id: Str, day: Str, fee: Str) -> Text {
  "D1,{day},{id},Bo,Krug,,6x750,,export,0,0,0,0,{fee},{fee}"
}

test "both days are included, and rows go by day and then in the record's order" {
  printed = summarize([
    export("Z", "2027-01-08", "0.01"),
    export("Early", "2026-12-31", "1"),
    export("A", "2027-01-08", "0.1"),
    export("Late", "2027-01-09", "1"),
    export("M", "2027-01-01", "1000"),
  ])
  expect printed == """
    Releases from 2027-01-01 to 2027-01-08, in SGD

    For local release
    None.

    For export
    Day         Ref  Case  Owner  Value  Duty   Tax  Storage       Fee    To pay
    2027-01-01  D1   M     Bo      0.00  0.00  0.00     0.00  1,000.00  1,000.00
    2027-01-08  D1   Z     Bo      0.00  0.00  0.00     0.00      0.01      0.01
    2027-01-08  D1   A     Bo      0.00  0.00  0.00     0.00      0.10      0.10
    Total                          0.00  0.00  0.00     0.00  1,000.11  1,000.11

    """
}

test "a total is exact, however large the amounts" {
  rows = List.filled_by(200, at => export("A{at}", "2027-01-08", "92233720368547758.07"))
  expect summarize(rows).ends_with("  18,446,744,073,709,551,614.00\n")
}

test "names can't send commands to the terminal" {
  expect not summarize([export("A\u{1b}", "2027-01-08", "1")]).contains("\u{1b}")
}
