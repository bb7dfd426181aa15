import random { Rng }
import time { Date }
import ./generated { any_charges, any_units, charges_file, nothing_due, one_of }
import ./plain { Answer, Quote }
import ./stock_file { CaseRow }
import ./tariff
import ./units { ExchangeRates, Foreign, Percent, SgdPerUnit }
import ./samples { priced }

const latour = "A,Ann,Latour,2010,6x750,13.5,4200,GBP,2026-03-15"

fn Prices.quote(self, case: Size, route: Route) -> Answer {
  quotes = @quotes(route)
  amounts = quotes.columns.map(column => Sgd.units(column[case]))
  if quotes.refusals[case] is some(refused) {
    expect @total(case, route) is none and amounts.all(amount => amount == 0)
    return :refused(refused)
  }

  total = amounts[amounts.size - 1]
  expect @total(case, route) == total
  :quoted(Quote { value: amounts[0], lines: amounts[1..amounts.size - 1], total })
}

test "a quote that was worked out by hand" {
  // Duty is 4.5 l * 13.5% * $88, GST is 9% of $7,245.96, and storage is 10 months at $1.50.
  prices = priced([latour])
  expect prices.quote(0, :local)
    == :quoted(Quote { value: 7192.50, lines: [53.46, 652.14, 15], total: 720.60 })
  expect prices.quote(0, :export) == :quoted(Quote { value: 7192.50, lines: [15, 30], total: 45 })
}

test "a tax falls only on the charges before it" {
  fee = "Fee,local,fee,,,100"
  tax = "Tax,local,tax,,,10"
  expect priced([latour], charges_file([fee, tax, nothing_due])).total(0, :local) == 829.25
  expect priced([latour], charges_file([tax, fee, nothing_due])).total(0, :local) == 819.25
}

test "a case of unknown strength can only be exported, even where there's no duty" {
  charges = each(Text(samples.charges), charges_file([nothing_due]))
  prices = priced(["A,Ann,Port,1963,1x750,,500,SGD,2027-01-01"], charges)
  expect prices.quote(0, :local) == :refused(:unknown_strength)
  expect prices.quote(0, :export) is :quoted(_)
}

fn local_lines(bottles: Str, abv: Str, arrived: Str) -> Text {
  match priced(["A,Ann,Hock,,{bottles},{abv},0.001,SGD,{arrived}"]).quote(0, :local) {
    :quoted(quote) => "duty {quote.lines[0]}, storage {quote.lines[2]}"
    :refused(refusal) => refusal.reason
  }
}

test local_lines {
  // A band includes its limit.
  "6x750", "0.5", "2027-01-08"      => "duty 0.00, storage 1.50"
  "6x750", "0.51", "2027-01-08"     => "duty 2.02, storage 1.50"
  "6x750+1x1", "0.01", "2027-01-08" => "duty 0.00, storage 2.75"
  "6x750", "0", "2027-01-08"        => "its alcohol strength is unknown"

  // A month begins on the day of arrival, and on the same day of each later month.
  "6x750", "0.01", "2026-12-09"     => "duty 0.00, storage 1.50"
  "6x750", "0.01", "2026-12-08"     => "duty 0.00, storage 3.00"
  "6x750", "0.01", "2027-01-09"     => "it hasn't arrived yet"
  "6x750", "0.01", "9999-12-31"     => "it hasn't arrived yet"
}

test "a quote is given up to a trillion dollars, and refused a cent above" {
  prices = priced([
    "A,Ann,Hock,,6x750,12,999999999968.50,SGD,2027-01-08",
    "B,Ann,Hock,,6x750,12,999999999968.51,SGD,2027-01-08",
  ])
  expect prices.total(0, :export) == 31.50
  expect prices.quote(1, :export) == :refused(:too_large)
}

test "charges that would overflow are refused, and don't disturb the next lane" {
  taxes = List.filled_by(60, n => "Tax {n},both,tax,,,1000000000").join("\n")
  free = "B,Ann,Hock,,6x750,12,0.001,SGD,2027-01-08"  // That rounds to no cents.
  prices = priced([latour, free], charges_file([taxes, nothing_due]))
  route = each(Route.all)
  expect prices.quote(0, route) == :refused(:too_large)
  expect prices.total(1, route) == 0
}

fn any_date(edit rng: Rng, from_day: Int) -> Date {
  Date.from_day_number(from_day + rng.below(800))
}

fn any_stock(edit rng: Rng) -> (List<CaseRow>, ExchangeRates) {
  var rows = "", currencies = ""
  for id in 0..rng.below(3 * width + 2) {
    bottles = one_of(edit rng, ["1x750", "6x750", "12x750", "1x{max(any_units(edit rng, 9), 1)}"])
    abv = one_of(edit rng, ["", "12", "14.5", "{Percent.units(any_units(edit rng, 4))}"])
    value = Foreign.units(max(any_units(edit rng, 15), 1))
    arrived = if rng.below(20) == 0 { "0000-01-01" } else { "{any_date(edit rng, 20_000)}" }
    rows.add("{id},Ann,Hock,,{bottles},{abv},{value},C{id},{arrived}\n")
    currencies.add("C{id},{SgdPerUnit.units(max(any_units(edit rng, 14), 1))}\n")
  }

  rates = stock_file.parse_currencies(samples.currencies_text([currencies]))
  (stock_file.parse(samples.stock_text([rows]), rates), rates)
}

test "every quote matches the plain version" (seed: u64) {
  var rng = random.new(seed)
  charges = tariff.parse(any_charges(edit rng))
  (rows, rates) = any_stock(edit rng)
  day = any_date(edit rng, 20_500)
  prices = samples.price_rows(rows, rates, charges, day)
  for at, case in rows {
    for route in Route.all {
      expect prices.quote(at, route) == plain.quote(case, charges.charges(route), route, day)
    }
  }
}
