// A small cellar for tests to share.
import time { Date }
import ./cases { calendar_day }
import ./prices { Prices }
import ./stock_file { CaseRow }
import ./tariff { Tariff }
import ./units { ExchangeRates }
import ./wanted { Wanted }

pub const charges: Str = embed "../example/charges.csv"
pub const currencies: Str = embed "../example/currencies.csv"
pub const day = Date { year: 2027, month: 1, day: 8 }

pub fn stock_text(rows: [Str]) -> Text {
  "case,owner,wine,vintage,bottles,abv,value,currency,arrived\n{rows.join("\n")}"
}

// Prices these rows, which come out by owner.
pub fn price_rows(
  rows: [CaseRow],
  rates: ExchangeRates,
  applied: Tariff,
  on: Date = day,
) -> Prices {
  stock = stock_file.pack(rows, rates, Wanted.held_by(none))
  Prices.new(stock.cases_of(0, stock.catalog.owners.count()), applied, calendar_day(on))
}

// Prices these rows of stock on `day`.
pub fn priced(rows: [Str], charges_file: Str = charges) -> Prices {
  rates = stock_file.parse_currencies(currencies)
  price_rows(stock_file.parse(stock_text(rows), rates), rates, tariff.parse(charges_file))
}

pub const record_header =
  "ref,day,case,owner,wine,vintage,bottles,abv,route,value,duty,tax,storage,fee,to_pay"

pub fn record_text(rows: [Str]) -> Text { "{record_header}\n{rows.map(row => "{row}\n").join("")}" }
