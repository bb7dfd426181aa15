import random
import ./generated
import ./samples

const sound_row =
  "D1,2027-01-08,A1,Bo,Krug,NV,6x750,12.00,local,1000.00,47.52,94.28,1.50,0.00,143.30"

test "a record is read as a spreadsheet saves it" {
  header = "Case,Ref,Day,Route,Owner,Wine,Vintage,Bottles,ABV,Van,To_pay,Value,Duty,Tax,Storage,Fee"
  cells =
    `D1, 2027-01-08 00:00:00,local,Bo,Krug,nv,6 x 750,12,"2, early",143.3,1000,47.52,94.28,1.5,0`
  expect parse("\u{feff}{header}\r\n{",".repeat(15)}\r\nA1\u{a0},{cells}")
    == parse(samples.record_text([sound_row]))
}

// The scan has to refuse what `parse` does, and else find the same, unless an amount is huge or two
// rows share an id.
fn expect_same_record(text: Str, cuts: Cuts) {
  rows = parse(text) catch _ {
    expect scan(:text(text), cuts) fails Unusual {}
    return
  }

  is_huge = rows.any(row => row.value > 1_000_000_000_000 or row.to_pay > 1_000_000_000_000)
  if is_huge or Set.of(rows.map(row => row.id.text)).size < rows.size {
    expect scan(:text(text), cuts) fails Unusual {}
  } else {
    expect scan(:text(text), cuts) == pack(rows)
  }
}

// What's said of a second row, for the case A2, that has `cell` in this column.
fn refusal(column: Str, cell: Str) -> Text {
  var cells = sound_row.replace("A1", "A2").split(',').map(usual => Text(usual))
  at = samples.record_header.split(',').list().find(column) else panic("that's a column")
  cells[at] = cell
  text = samples.record_text([sound_row, cells.join(",")])
  expect_same_record(text, Cuts {})
  _ = parse(text) catch mistake { return sheet.in_brief(mistake) }
  "accepted"
}

test refusal {
  "ref", "\u{200b}"              => "3: ref: can't be blank"
  "day", "2027-02-30"            => "3: day: must be a date, such as 2026-01-02"
  "case", ""                     => "3: case: can't be blank"
  "case", "A\u{ad}1"             => "3: case A1 is listed twice"
  "case", "a1"                   => "accepted"
  "owner", ""                    => "3: owner: can't be blank"
  "wine", ""                     => "3: wine: can't be blank"
  "vintage", "98"                => "3: vintage: must be a four-digit year, or NV"
  "vintage", ""                  => "accepted"
  "abv", "101"                   => "3: abv: must be 0 to 100"
  "abv", ""                      => "accepted"
  "route", "both"                => "3: route: must be one of the allowed values (local, export)"
  "value", "0"                   => "accepted"
  "value", "-1"                  => "3: value: can't be negative"
  "value", "1.005"               => "3: value: must be a number with at most 2 decimal places"
  "fee", ""                      => "3: fee: is empty, but must be a number with at most 2 decimal places"
  "fee", "0.01"                  => "3: duty, tax, storage and fee don't add up to to_pay"
  "to_pay", "143.31"             => "3: duty, tax, storage and fee don't add up to to_pay"
  "duty", "92233720368547758.07" => "3: duty, tax, storage and fee don't add up to to_pay"
}

test "an id is listed twice only if its apostrophes are the same" {
  (one, other) = (each("'", "‘", "’"), each("'", "‘", "’"))
  text = samples.record_text([
    sound_row.replace("A1", "A{one}1"),
    sound_row.replace("A1", "A{other}\u{200b}1"),
  ])
  expect_same_record(text, Cuts {})
  if one == other {
    expect parse(text) fails Mistake { line: 3, .. }
  } else {
    expect parse(text).size == 2 and pack(parse(text)).day_of("A'1") is not none
  }
}

test "a record may have no rows, but it has to have a header" {
  expect parse(samples.record_header).is_empty()
  expect parse("") fails Mistake { line: 1, .. }
}

test "however a cell is spelled, both readers take it or neither does" {
  var row = sound_row.split(',').map(cell => Text(cell))
  column = each(0..row.size)
  start = each("", "+", "-", "0", "'", "\n", "\u{a0}")
  end = each("", ".", "0", "1", "001", "e0", "%", "\n", "\u{a0}", " 00:00:00", " 00:00:01")
  row[column] = "\"{start}{row[column]}{end}\""
  expect_same_record(samples.record_text([row.join(",")]), Cuts {})
}

test "a generated record is scanned as it's parsed, with or without damage" (seed: u64) {
  var rng = random.new(seed)
  cases = generated.any_cases(edit rng, 1 + rng.below(12))
  text = generated.any_record_file(edit rng, generated.retype_rows(edit rng, cases, names: 3))
  expect parse(text).size == cases.size
  cuts = Cuts { parts: 1 + rng.below(4), piece_bytes: 1 + rng.below(500) }
  expect_same_record(text, cuts)
  for _ in 0..8 { expect_same_record(generated.damage(edit rng, text), cuts) }
}

test "new rows follow the record's columns and line ending, after the old ones" {
  ending = each("\n", "\r\n")
  header =
    "Van,Case,Ref,Day,Route,Owner,Wine,Vintage,Bottles,ABV,Van,To_pay,Value,Duty,Tax,Storage,Fee"
  saved = "\u{feff}{header}{ending}2, Z1 ,D0,2026-01-01,export,Al,Hock,,1x750,,3,1,1,0,0,1,0"
  added =
    `,A1,D1,2027-01-08,local,"Lim, Bo",Krug,NV,6x750,12.00,,143.30,1000.00,47.52,94.28,1.50,0.00`
  rows = parse(samples.record_text([sound_row.replace("Bo", `"Lim, Bo"`)]))
  expect with_rows("{saved}{each(ending, "")}", rows) == "{saved}{ending}{added}{ending}"
}

test "rows that are added to any record are read back as they were" (seed: u64) {
  var rng = random.new(seed)
  cases = generated.any_cases(edit rng, rng.below(12))
  count = rng.below(cases.size + 1)
  saved = generated.any_record_file(edit rng, cases[..count])
  added = parse(generated.any_record_file(edit rng, cases[count..]))
  text = with_rows(saved, added)
  expect text.starts_with(saved) and parse(text) == parse(saved) + added
}
