// The cases in the cellar, which are stock.csv, and the exchange rates in currencies.csv.
import csv
import parallel
import time { Date }
import csv/split
import ./bottles { Bottles }
import ./cases { Id, calendar_day }
import ./catalog { Catalog }
import ./sheet { Mistake }
import ./stock { Batch, Part, Stock }
import ./units { DeclaredValue, ExchangeRate, ExchangeRates, Name, Strength }
import ./wines { Vintage, Wine }

pub data CaseRow {
  id: Name,
  owner: Name,
  wine: Wine,
  vintage: Vintage?,
  bottles: Bottles,
  abv: Strength?,  // This is none if the strength is unknown.
  value: DeclaredValue,
  currency: Name,
  arrived: Date,
  exchange_rate: ExchangeRate = 1,  // This has no column. `parse` looks it up by the currency.
}

pub CaseRow is csv.Csv {
  id as "case"
  skip exchange_rate
}

data CurrencyRow { currency: Name, sgd_per_unit: ExchangeRate }

CurrencyRow is csv.Csv

const home_currency = "SGD"

pub fn parse_currencies(text: Str) -> ExchangeRates {
  var rates = ExchangeRates()
  sheet.each_row<CurrencyRow>(text, (take row, line) => {
    code = row.currency.upper_ascii()
    if rates.has(code) { fail Mistake { line, message: "{code} is listed twice" } }
    if code == home_currency and row.sgd_per_unit != 1 {
      fail Mistake { line, message: "the rate for {home_currency} has to be 1" }
    }

    rates[code] = row.sgd_per_unit
  })

  rates[home_currency] = 1
  rates
}

// Reading takes far longer than pricing, so a large file is read in pieces, on all cores.
pub fn parse(text: Str, rates: ExchangeRates, piece_bytes: Size = 1 << 18) -> List<CaseRow> {
  // A piece doesn't know its line numbers, so a file with a mistake is read again to report it.
  parse_in_pieces(text, rates, piece_bytes) else parse_in_order(text, rates)
}

fn parse_in_order(text: Str, rates: ExchangeRates) -> List<CaseRow> {
  var cases = List<CaseRow>(), ids = Set<Text>()
  sheet.each_row<CaseRow>(text, (take case, line) => {
    // A case that was listed twice could be picked twice.
    if not ids.add(case.id) {
      fail Mistake { line, message: "case {case.id} is listed twice" }
    }

    cases.push(with_exchange_rate(case, rates, line))
  })

  cases
}

// Returns none if the file has a mistake, or if its first line isn't the whole header.
fn parse_in_pieces(text: Str, rates: ExchangeRates, piece_bytes: Size) -> List<CaseRow>? {
  (header, some(body)) = text.cut('\n') else return none
  bounds: List<Size> = [0] + split.split_offsets(body.bytes, piece_bytes) + [body.size]
  pieces = parallel.filled_by(bounds.size - 1, at => {
    var piece = List<CaseRow>()
    sheet.each_row<CaseRow>("{header}\n{body[bounds[at]..bounds[at + 1]]}", (take case, line) => {
      piece.push(with_exchange_rate(case, rates, line))
    })

    piece
  }) catch _ {
    return none
  }

  var cases = List<CaseRow>()
  cases.reserve(pieces.sum(piece => piece.size))
  for piece in take pieces { cases.append(piece) }
  if has_repeated_id(cases) { none } else { cases }
}

fn has_repeated_id(cases: [CaseRow]) -> Bool {
  var ids = Set<Text>()
  ids.reserve(cases.size)
  not cases.all(case => ids.add(case.id))
}

fn with_exchange_rate(take case: CaseRow, rates: ExchangeRates, line: Int) -> CaseRow {
  currency = case.currency.upper_ascii()
  exchange_rate = rates.get(currency)
    else fail Mistake { line, message: "there's no exchange rate for {currency}" }

  CaseRow { ..case, currency, exchange_rate }
}

pub fn pack(rows: [CaseRow], rates: ExchangeRates, take catalog: Catalog) -> Stock {
  var part = Part.new(catalog), batch = Batch.new()
  for some_rows in rows.chunks(1024) {
    batch.reset(some_rows.size)
    for at, row in some_rows {
      batch.set_id(at, Id.of(row.id, edit batch.long_ids))
      batch.column(:owner)[at] = part.catalog.owners.add(row.owner)
      batch.column(:wine)[at] = part.catalog.wines.add(row.wine.text())
      batch.column(:vintage)[at] = part.vintages.add(row.vintage?.text() else "")
      batch.column(:bottles)[at] = part.bottles.add(row.bottles.text())
      batch.column(:abv)[at] = part.strengths.add(row.abv?.text() else "")
      batch.column(:currency)[at] = part.currencies.add(row.currency)
      batch.column(:arrived)[at] = calendar_day(row.arrived)
      batch.column(:value)[at] = u64(row.value.units)
    }

    part.add(edit batch)
  }

  Stock.new(catalog, [part], rates) else panic("each row was checked as it was read")
}
