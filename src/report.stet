// The text that owners read.
import parallel
import printf
import unicode
import ./cases { Case }
import ./cellar { Cellar }
import ./ledger { Place }
import ./prices { Prices }
import ./requests { Request }
import ./stock { Stock }
import ./tariff { Route }
import ./wines { VintageCode, no_vintage }

// Returns a statement for each owner, or just for `only_owner`, in the order of their first cases.
pub fn statements(cellar: Cellar, only_owner: Str?) -> List<Text> {
  owners = cellar.stock.catalog.owners
  chosen = List
    .filled_by(owners.count(), owner => owner)
    .filter(owner => only_owner is none or only_owner == owners.get(owner))
  parallel.map(chosen, owner => statement(cellar, owner))
}

fn statement(cellar: Cellar, owner: Int) -> Text {
  prices = cellar.price(cellar.stock.cases_of(owner, owner + 1))
  name = printf.replace_control_chars(cellar.stock.catalog.owners.get(owner))
  var text = "Statement for {name} on {cellar.day}, in SGD\n"
  for route in Route.all {
    text.add("\nFor {route.title}\n{quote_table(cellar.stock, prices, route)}")
  }

  text
}

// The cases picked for a request, and how many are lacking.
pub fn pick_list(cellar: Cellar, request: Request, picks: [Place]) -> Text {
  names = cellar.stock.catalog
  var wine = label(cellar.stock, request.wine, request.vintage), picked = List<Case>()
  if request.bottles is some(bottles) { wine.add(" in {names.bottles.get(bottles)}") }
  asked = "{names.owners.get(request.owner)}, {request.cases.with_noun("case", "cases")} of {wine}"
  var text = "Request {request.turn + 1}: "
  text.add("{printf.replace_control_chars(asked)}, for {request.route.title}\n")
  cellar.stock.unpack(request.owner, picks, edit picked)
  text.add(quote_table(cellar.stock, cellar.price(picked), request.route))
  if picks.size < request.cases {
    text.add("Short by {request.cases - picks.size}: ")
    text.add("the owner has no matching case left with a quote for {request.route.title}.\n")
  }

  text
}

// A row for each case that has a quote, a row of sums, and a line for each case that has none.
fn quote_table(stock: Stock, prices: Prices, route: Route) -> Text {
  charge_names = prices.tariff.charges(route).map(charge => charge.name)
  amount_headings: List<Text> = ["Value"] + charge_names + ["To pay"]
  var rows: List<List<Text>> = [case_headings + amount_headings]
  var sums = List.filled(amount_headings.size, i128(0)), refusals = ""
  for at, case in prices.cases {
    match prices.quote(at, route) {
      :quoted(quote) => {
        var row = case_cells(stock, case)
        for column, amount in [quote.value] + quote.lines + [quote.total] {
          row.push(dollars(amount.units))
          sums[column] += amount.units
        }

        rows.push(row)
      }
      :refused(refusal) => {
        name = printf.replace_control_chars(
          "{stock.id_text(case)} ({label(stock, case.wine, case.vintage)})"
        )
        refusals.add("No quote for {name}: {refusal.reason}.\n")
      }
    }
  }

  if rows.size == 1 { return refusals }
  rows.push(sum_headings + sums.map(sum => dollars(sum)))
  alignments = case_headings.map(_ => unicode.Align.left) + sums.map(_ => unicode.Align.right)
  unicode.format_table(rows, alignments) + refusals
}

const case_headings: List<Text> = ["Case", "Wine", "Bottles"]
const sum_headings: List<Text> = ["Total", "", ""]

fn case_cells(stock: Stock, case: Case) -> List<Text> {
  [
    stock.id_text(case),
    label(stock, case.wine, case.vintage),
    stock.catalog.bottles.get(case.bottles),
  ]
}

fn label(stock: Stock, wine: u32, vintage: VintageCode) -> Text {
  name = stock.catalog.wines.get(wine)
  if vintage == no_vintage { return name }
  "{name} {vintage.le_bytes()[..wines.vintage_size(vintage)].utf8_lossy()}"
}

// A sum of many quotes can be too large for an Sgd.
fn dollars(cents: i128) -> Text {
  require cents >= 0

  "{Int(cents / 100).with_commas()}.{Int(cents % 100).zero_pad(2)}"
}

expect dollars(5) == "0.05"
expect dollars(i128(1) << 64) == "184,467,440,737,095,516.16"
