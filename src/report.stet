// The text that owners read.
import parallel
import printf
import unicode
import ./prices { Prices }
import ./request_file { RequestRow }
import ./shelves { Offer }
import ./stock_file { CaseRow }
import ./tariff { Route }
import ./wines { Vintage, Wine }

// Returns a statement for each owner, or just for `only_owner`, in the order of their first cases.
pub fn statements(prices: Prices, only_owner: Str?) -> List<Text> {
  var holdings = Map<Text, List<Size>>()
  for at, case in prices.cases {
    if only_owner is none or only_owner == case.owner {
      holdings.get_or_insert(case.owner, []).push(at)
    }
  }

  parallel.map(holdings.entry_list(), holding => statement(prices, holding.key, holding.value))
}

fn statement(prices: Prices, owner: Str, held: [Size]) -> Text {
  var text = "Statement for {printf.replace_control_chars(owner)} on {prices.day}, in SGD\n"
  for route in Route.all {
    text.add("\nFor {route.title}\n{quote_table(prices, held, route)}")
  }

  text
}

// The cases picked for the request at `turn`, and how many are lacking.
pub fn pick_list(prices: Prices, turn: Size, request: RequestRow, picks: [Offer]) -> Text {
  var wine = label(request.wine, request.vintage)
  if request.bottles is some(bottles) { wine.add(" in {bottles}") }
  asked = "{request.owner}, {request.cases.with_noun("case", "cases")} of {wine}"
  var text =
    "Request {turn + 1}: {printf.replace_control_chars(asked)}, for {request.route.title}\n"
  text.add(quote_table(prices, picks.map(pick => pick.case), request.route))
  if picks.size < request.cases {
    text.add("Short by {request.cases - picks.size}: ")
    text.add("the owner has no matching case left with a quote for {request.route.title}.\n")
  }

  text
}

// A row for each case that has a quote, a row of sums, and a line for each case that has none.
fn quote_table(prices: Prices, listed: [Size], route: Route) -> Text {
  charge_names = prices.tariff.charges(route).map(charge => charge.name)
  amount_headings: List<Text> = ["Value"] + charge_names + ["To pay"]
  var rows: List<List<Text>> = [case_headings + amount_headings]
  var sums = List.filled(amount_headings.size, i128(0)), refusals = ""
  for at in listed {
    case = prices.cases[at]
    match prices.quote(at, route) {
      :quoted(quote) => {
        var row = case_cells(case)
        for column, amount in [quote.value] + quote.lines + [quote.total] {
          row.push(dollars(amount.units))
          sums[column] += amount.units
        }

        rows.push(row)
      }
      :refused(refusal) => {
        name = printf.replace_control_chars("{case.id} ({label(case.wine, case.vintage)})")
        refusals.add("No quote for {name}: {refusal.reason}.\n")
      }
    }
  }

  if rows.size == 1 { return refusals }
  rows.push(sum_headings + sums.map(sum => dollars(sum)))
  alignments = case_headings.map(_ => unicode.Align.left) + sums.map(_ => unicode.Align.right)
  unicode.format_table(rows, alignments) + refusals
}

const case_headings: List<Text> = ["Case", "Wine", "Bottles"]
const sum_headings: List<Text> = ["Total", "", ""]

fn case_cells(case: CaseRow) -> List<Text> {
  [case.id, label(case.wine, case.vintage), "{case.bottles}"]
}

fn label(wine: Wine, vintage: Vintage?) -> Text {
  if vintage is some(known) { "{wine} {known}" } else { "{wine}" }
}

// A sum of many quotes can be too large for an Sgd.
fn dollars(cents: i128) -> Text {
  require cents >= 0

  "{Int(cents / 100).with_commas()}.{Int(cents % 100).zero_pad(2)}"
}

expect dollars(5) == "0.05"
expect dollars(i128(1) << 64) == "184,467,440,737,095,516.16"
