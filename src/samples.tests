// A small cellar for tests to share.
import time { Date }
import ./cases { calendar_day }
import ./prices { Prices }
import ./stock_file { CaseRow }
import ./tariff { Tariff }
import ./units { ExchangeRates }
import ./wanted { Wanted }

pub const charges: Str = embed "../example/charges.csv"
pub const currencies: Str = embed "../example/currencies.csv"
pub const day = Date { year: 2027, month: 1, day: 8 }

pub fn exchange_rates() -> ExchangeRates { stock_file.parse_currencies(currencies) }

// A row that has this much padding is left to the plain reader.
pub const too_long_to_scan: Text = " ".repeat(70_000)

pub const stock_header = "case,owner,wine,vintage,bottles,abv,value,currency,arrived"
pub const requests_header = "owner,wine,vintage,bottles,cases,route"

pub const record_header =
  "ref,day,case,owner,wine,vintage,bottles,abv,route,value,duty,tax,storage,fee,to_pay"

pub fn stock_text(rows: [Str]) -> Text { "{stock_header}\n{rows.join("\n")}" }

pub fn currencies_text(rows: [Str]) -> Text { "currency,sgd_per_unit\n{rows.join("\n")}" }

pub fn requests_text(rows: [Str], more_columns: Str = "") -> Text {
  "{requests_header}{more_columns}\n{rows.map(row => "{row}\n").join("")}"
}

pub fn record_text(rows: [Str]) -> Text { "{record_header}\n{rows.map(row => "{row}\n").join("")}" }

pub fn parse_stock(text: Str) -> List<CaseRow> { stock_file.parse(text, exchange_rates()) }

// Prices these rows, which come out by owner.
pub fn price_rows(
  rows: [CaseRow],
  rates: ExchangeRates,
  applied: Tariff,
  on: Date = day,
) -> Prices {
  stock = stock_file.pack(rows, rates, Wanted.held_by(none))
  Prices.new(stock.cases_of(0, stock.catalog.owners.count()), applied, calendar_day(on))
}

// Prices these rows of stock on `day`.
pub fn priced(rows: [Str], charges_file: Str = charges) -> Prices {
  price_rows(parse_stock(stock_text(rows)), exchange_rates(), tariff.parse(charges_file))
}
