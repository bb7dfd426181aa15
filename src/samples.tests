// A small cellar for tests to share.
import time { Date }
import ./prices { Prices }
import ./stock_file as stock
import ./tariff

pub const charges: Str = embed "../example/charges.csv"
pub const currencies: Str = embed "../example/currencies.csv"
pub const day = Date { year: 2027, month: 1, day: 8 }

pub fn stock_file(rows: [Str]) -> Text {
  "case,owner,wine,vintage,bottles,abv,value,currency,arrived\n{rows.join("\n")}"
}

// Prices these rows of stock on `day`.
pub fn priced(rows: [Str], charges_file: Str = charges) -> Prices {
  cases = stock.parse(stock_file(rows), stock.parse_currencies(currencies))
  Prices.new(cases, tariff.parse(charges_file), day)
}
