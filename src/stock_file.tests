import random
import ./drawn
import ./generated
import ./request_file
import ./samples

fn parse_rates(rows: [Str]) -> ExchangeRates { parse_currencies(samples.currencies_text(rows)) }

fn parse_rows(rows: [Str]) -> List<CaseRow> {
  parse(samples.stock_text(rows), parse_rates(["gbp,1.7"]))
}

fn refusal(rows: [Str]) -> Text {
  expect_same_stock(samples.stock_text(rows).replace("EUR", "USD"), Cuts {})
  _ = parse_rows(rows) catch mistake { return sheet.in_brief(mistake) }
  "accepted"
}

test "a case is read with its currency's exchange rate" {
  cases = parse_rows([
    `A1,"Tan, Ann",Latour,2010,6x750,13.5,4200.50,Gbp,2026-01-31`,
    "A2,Bo,Krug,nv,6x750, ,1800,SGD,2026-02-01",
  ])
  expect cases.size == 2
  expect cases[0].owner.text == "Tan, Ann"
    and cases[0].vintage == :year(2010)
    and cases[0].abv == 13.5
  expect cases[0].value == 4200.5 and cases[0].currency == "GBP" and cases[0].exchange_rate == 1.7
  expect cases[1].vintage == :non_vintage and cases[1].abv is none and cases[1].exchange_rate == 1
}

test refusal {
  ["A,Bo,Krug,,1x750,,1,SGD,2026-02-01", " A ,Al,Krug,,1x750,,1,SGD,2026-02-01"] =>
    "3: case A is listed twice"
  ["A,Bo,Krug,,1x750,,1,EUR,2026-02-01"]       => "2: there's no exchange rate for EUR"
  ["A,,Krug,,1x750,,1,SGD,2026-02-01"]         => "2: owner: can't be blank"
  ["A,Bo,,,1x750,,1,SGD,2026-02-01"]           => "2: wine: can't be blank"
  ["A,Bo,Krug,98,1x750,,1,SGD,2026-02-01"]     => "2: vintage: must be a four-digit year, or NV"
  ["A,Bo,Krug,,1x750,101,1,SGD,2026-02-01"]    => "2: abv: must be 0 to 100"
  ["A,Bo,Krug,,1x750,,-1,SGD,2026-02-01"]      => "2: value: must be more than 0 and at most 1000000000000"
  ["A,Bo,Krug,,1x750,,0,SGD,2026-02-01"]       => "2: value: must be more than 0 and at most 1000000000000"
  ["A,Bo,Krug,,1x750,,0.001,SGD,2026-02-01"]   => "accepted"
  ["A,Bo,Krug,,1x750,12.345,1,SGD,2026-02-01"] => "2: abv: must be a number with at most 2 decimal places"
  ["A,Bo,Krug,,1x750,,1,SGD,2026-02-30"]       => "2: arrived: must be a date, such as 2026-01-02"
}

test "an exchange rate is above zero, and given once" {
  rows = each("EUR,1.4\neur,1.5", "EUR,1.4\nSGD,2", "EUR,1.4\nUSD,0")
  expect parse_rates([rows]) fails Mistake { line: 3, .. }
}

test "capitals don't matter in a currency that isn't ASCII" {
  expect parse_rates(["zł,0.35", "ZŁ,0.5"]) fails Mistake { line: 3, .. }
  rates = parse_rates(["{each("zł", "ZŁ")},0.35"])
  text = samples.stock_text(["A,Bo,Krug,,1x750,,1,{each("zł", "ZŁ")},2026-02-01"])
  (rows, all) = (parse(text, rates), Wanted.held_by(none))
  expect rows[0].exchange_rate == 0.35
  stock.expect_rows(pack(rows, rates, all), rows)
  stock.expect_rows(scan(:text(text), rates, all), rows)
}

table Line    | text: Str {
  first       | "A,Bo,Krug,,1x750,,1,SGD,2026-02-01\n"
  windows     | "B,Bo,Krug,NV,6x750,12,1,sgd,2026-02-01\r\n"
  two_lines   | "C,\"Tan,\nAnn\",Pétrus,2010,6x750,13,1,SGD,2026-02-01\n"
  unended     | "D,Bo,Krug,,1x750,,1,SGD,2026-02-01"
  blank       | "\n"
  stray_quote | "\""
}

// The scan has to accept just what `parse` does, and find the same cases.
fn expect_same_stock(text: Str, cuts: Cuts, released: Released = Released.new()) {
  rates = samples.exchange_rates()
  rows = parse(text, rates, released) catch _ {
    expect scan(:text(text), rates, Wanted.held_by(none), cuts, released) fails Unusual {}
    return
  }

  stock.expect_rows(scan(:text(text), rates, Wanted.held_by(none), cuts, released), rows)
}

test "reading in pieces gives what reading in order does" {
  lines = [each(Line.all), each(Line.all), each(Line.all)].map(line => line.text).join("")
  text = "\u{feff}{samples.stock_header}\r\n{lines}"
  for (parts, piece_bytes) in [(1, 1), (4, 10), (2, 50), (1, 1000)] {
    expect_same_stock(text, Cuts { parts, piece_bytes })
  }
}

test "a header needn't be just the first line" {
  start = each("\nnote", "\"a\nnote\"")
  text = "{start},{samples.stock_header}\n"
  rows = ",{Line.first.text},{Line.windows.text}"
  expect samples.parse_stock(text + rows).size == 2
  expect_same_stock(text + rows, Cuts {})
}

test "an extra heading may start with case, since a stock can't lack that column" {
  text = samples.stock_text([Line.first.text]).replace("\n", ",Case notes\n")
  expect samples.parse_stock(text).size == 1
  expect_same_stock(text, Cuts {})
}

test "a header may be the whole file, with no line ending" {
  expect_same_stock(samples.stock_text([]).trim_end() + each("", "\r", ",\"note"), Cuts {})
}

test "a date may have a time of midnight, as a database writes it" {
  text = samples.stock_text(["A,Bo,Krug,,1x750,,1,SGD,2026-02-01 00:00:00"])
  expect samples.parse_stock(text)[0].arrived.text() == "2026-02-01"
  expect_same_stock(text, Cuts {})
}

// What other programs put around a number, a date or a name.
const cell_starts: [Str] = ["", "+", "0", "'", "\n", "\u{a0}"]

const cell_ends: [Str] = [
  "",
  ".",
  ".0",
  "e0",
  "%",
  "\n",
  "\u{a0}",
  "Z",
  " 00:00",
  " 00:00:00",
  "T00:00:00.000",
  " 00:00:01",
  " 00:00:00 UTC",
  "T00:00:00+08:00",
]

test "however a cell is spelled, both readers take it or neither does" {
  var row = "A,Bo,Krug,2010,1x750,12,1,SGD,2026-02-01".split(',').map(cell => Text(cell))
  column = each(0..row.size)
  row[column] = "\"{each(cell_starts)}{row[column]}{each(cell_ends)}\""
  expect_same_stock(samples.stock_text([row.join(",")]), Cuts {})
}

test "two spaces are found wherever they are in a name of any length" {
  size = each(2..70)
  for at in 1..size {
    name = "{"x".repeat(at)}  {"x".repeat(size - at)}"
    text = samples.stock_text(["{name},{name},{name},,1x750,,1,SGD,2026-02-01"])
    expect_same_stock(text, Cuts {})
    owner = Wanted.held_by(name.replace("  ", " "))
    expect scan(:text(text), samples.exchange_rates(), owner).count_of(0) == 1
  }
}

test "a generated stock is scanned as it's parsed, with or without damage" (seed: u64) {
  var rng = random.new(seed)
  text = generated.any_stock_file(edit rng, 2 + rng.below(12))
  cuts = Cuts { parts: 1 + rng.below(4), piece_bytes: 1 + rng.below(500) }
  expect_same_stock(text, cuts)
  for _ in 0..4 { expect_same_stock(generated.damage(edit rng, text), cuts) }
}

test "a scan keeps every case that's asked for, however it's cut" (seed: u64) {
  var rng = random.new(seed)
  rates = samples.exchange_rates()
  text = generated.any_stock_file(edit rng, rng.below(80))
  rows = parse(text, rates)
  asked = drawn.request_rows(edit rng, rng.below(30), rows)
  packed = request_file.pack(asked)
  cuts = Cuts { parts: 1 + rng.below(4), piece_bytes: 1 + rng.below(5000) }
  kept = scan(:text(text), rates, Wanted.for_requests(packed), cuts)
  for turn, request in packed.in_turn(0, asked.size) {
    (owner, wine_key) = (asked[turn].owner, unicode.name_key(asked[turn].wine.text))
    expected =
      rows.filter(row => row.owner == owner and unicode.name_key(row.wine.text) == wine_key)
    held = kept.cases_of(request.owner, request.owner + 1)
      .filter(case => case.wine_key == request.wine_key)
    expect held.map(case => kept.id_text(case)) == expected.map(row => row.id.text)
  }
}

test "both readers leave out just the cases on record, and still check their rows" (seed: u64) {
  var rng = random.new(seed)
  rates = samples.exchange_rates()
  text = generated.any_stock_file(edit rng, 2 + rng.below(12))
  var released = Released.new(), left = List<CaseRow>()
  for row in parse(text, rates) {
    if rng.below(2) == 0 {
      left.push(row)
    } else {
      released.add(row.id.text, calendar_day(row.arrived))
    }
  }

  expect parse(text, rates, released) == left
  cuts = Cuts { parts: 1 + rng.below(4), piece_bytes: 1 + rng.below(500) }
  expect_same_stock(text, cuts, released)
  for _ in 0..4 {
    expect_same_stock(generated.damage(edit rng, text), cuts, released)
  }
}
