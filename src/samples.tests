// A small cellar for tests to share.
import time { Date }
import ./prices { Prices }
import ./stock
import ./tariff

pub const charges = """
  charge,route,kind,up_to_abv,up_to_litres,rate
  Duty,local,duty,0.5,,0
  Duty,local,duty,,,88
  GST,local,tax,,,9
  Storage,both,storage,,4.5,1.50
  Storage,both,storage,,,2.75
  Permit,export,fee,,,30
  """

pub const currencies = "currency,sgd_per_unit\nGBP,1.7125\nIDR,0.000085"

pub fn stock_file(rows: [Str]) -> Text {
  "case,owner,wine,vintage,bottles,abv,value,currency,arrived\n{rows.join("\n")}"
}

// Prices these rows of stock on 8 January 2027.
pub fn priced(rows: [Str], charges_file: Str = charges) -> Prices {
  cases = stock.parse(stock_file(rows), stock.parse_currencies(currencies))
  Prices.new(cases, tariff.parse(charges_file), Date { year: 2027, month: 1, day: 8 })
}
