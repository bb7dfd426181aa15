// The plain version: one case at a time, in integers, with the library's tables. It must share no
// arithmetic or layout with the code that it checks.
import printf
import time { Date }
import unicode
import ./release_file { RecordedId, ReleaseRow }
import ./request_file { RequestRow }
import ./rules
import ./stock_file { CaseRow }
import ./tariff { Charge, Kind, Route, Tariff }
import ./tidying { TidyName }
import ./units { Sgd }
import ./vintages { Vintage }

pub data Quote { value: Sgd, lines: List<Sgd>, total: Sgd }
pub type Answer = quoted(Quote) | refused(rules.Refusal)

const trillion_dollars = 1_000_000_000_000 * 100

pub fn quote(case: CaseRow, charges: [Charge], route: Route, day: Date) -> Answer {
  if day < case.arrived { return :refused(:not_arrived) }
  if route == :local and (case.abv is none or case.abv == 0) { return :refused(:unknown_strength) }

  value = to_cents(i128(case.value.units) * case.exchange_rate.units, 1000 * 100_000_000)
  if value > trillion_dollars { return :refused(:too_large) }

  var lines = List<Sgd>(), total = i128(0)
  for charge in charges {
    (quantity, per) = match charge.kind {
      :duty => {
        abv = case.abv else panic("there's no duty on an export")
        (i128(case.bottles.volume.units) * abv.units, 1000 * 100 * 100)
      }
      :tax => (value + total, 100 * 100)
      :storage => (i128(months_begun(case.arrived, day)), 1)
      :fee => (i128(1), 1)
    }

    cents = to_cents(quantity * rate(charge, case), per * 10_000)
    total += cents
    if value + total > trillion_dollars { return :refused(:too_large) }
    lines.push(Sgd.units(Int(cents)))
  }

  :quoted(Quote { value: Sgd.units(Int(value)), lines, total: Sgd.units(Int(total)) })
}

// Rounds a fraction of dollars.
fn to_cents(numerator: i128, denominator: Int) -> i128 {
  cents = numerator * 100 / denominator
  if numerator * 100 % denominator * 2 >= denominator { cents + 1 } else { cents }
}

fn rate(charge: Charge, case: CaseRow) -> Int {
  for band in charge.bands {
    if band.up_to_abv is some(limit) and case.abv is some(abv) and abv > limit { continue }
    if band.up_to_litres is some(limit) and case.bottles.volume > limit { continue }
    return band.rate.units
  }

  charge.top_rate.units
}

fn months_begun(arrived: Date, day: Date) -> Int { arrived.months_until(day) + 1 }

pub data Cellar { cases: List<CaseRow>, tariff: Tariff, day: Date }

fn Cellar.quote(self, case: CaseRow, route: Route) -> Answer {
  quote(case, @tariff.charges(route), route, @day)
}

// Searches the whole stock for each case in turn, and returns each request's rows of the stock.
pub fn Cellar.pick(self, requests: [RequestRow]) -> List<List<Size>> {
  var taken = List<Size>(), all_picks = List.filled(requests.size, List<Size>())

  // A named case is kept for the request that names it, wherever that comes.
  for turn, request in requests {
    id = request.id() else continue
    at = @cases.find_where(case => case.id == id) else continue
    is_suitable = matches(@cases[at], request) and @quote(@cases[at], request.route) is :quoted(_)
    if is_suitable and not taken.has(at) {
      taken.push(at)
      all_picks[turn] = [at]
    }
  }

  for turn, request in requests {
    if request.id() is not none { continue }
    var picks = List<Size>()
    for _ in 0..request.cases {
      var best: (Size, Sgd)? = none
      for at, case in @cases {
        if not matches(case, request) or taken.has(at) { continue }
        :quoted(quoted) = @quote(case, request.route) else continue
        if best is some((_, cost)) and cost <= quoted.total { continue }
        best = (at, quoted.total)
      }

      (cheapest, _) = best else break
      taken.push(cheapest)
      picks.push(cheapest)
    }

    all_picks[turn] = picks
  }

  all_picks
}

// The rows that a release of these requests adds to the record.
pub fn Cellar.release(self, requests: [RequestRow], ref: TidyName) -> List<ReleaseRow> {
  var rows = List<ReleaseRow>()
  for turn, picks in @pick(requests) {
    for at in picks {
      rows.push(@release_row(@cases[at], requests[turn].route, ref))
    }
  }

  rows
}

fn Cellar.release_row(self, case: CaseRow, route: Route, ref: TidyName) -> ReleaseRow {
  :quoted(quoted) = @quote(case, route) else panic("a case that's picked has a quote")
  var sums = List.filled(Kind.all.size, Sgd.units(0))
  for at, charge in @tariff.charges(route) { sums[Int(charge.kind)] += quoted.lines[at] }
  ReleaseRow {
    ref,
    day: @day,
    id: RecordedId.read(case.id.text) else panic("an id isn't blank"),
    owner: case.owner,
    wine: case.wine,
    vintage: case.vintage,
    bottles: case.bottles,
    abv: if case.abv == 0 { none } else { case.abv },
    route,
    value: quoted.value,
    duty: sums[Int(Kind.duty)],
    tax: sums[Int(Kind.tax)],
    storage: sums[Int(Kind.storage)],
    fee: sums[Int(Kind.fee)],
    to_pay: quoted.total,
  }
}

fn matches(case: CaseRow, request: RequestRow) -> Bool {
  case.owner == request.owner
    and unicode.name_key("{case.wine}") == unicode.name_key("{request.wine}")
    and (request.vintage is none or request.vintage == case.vintage)
    and (request.bottles is none or request.bottles == case.bottles)
}

pub fn Cellar.statements(self) -> Text {
  owners = Set.of(@cases.map(case => case.owner.text)).keys()
  owners.map(owner => @statement(owner)).join("\n")
}

pub fn Cellar.statement(self, owner: Str) -> Text {
  held = @cases.filter(case => case.owner.text == owner)
  var text = "Statement for {printf.replace_control_chars(owner)} on {@day}, in SGD\n"
  for route in Route.all { text.add("\nFor {route.title}\n{@quote_table(held, route)}") }
  text
}

pub fn Cellar.pick_lists(self, requests: [RequestRow]) -> Text {
  picks = @pick(requests)
  List.filled_by(requests.size, turn => @pick_list(turn, requests[turn], picks[turn])).join("\n")
}

fn Cellar.pick_list(self, turn: Size, request: RequestRow, picks: [Size]) -> Text {
  var wine = label(request.wine, request.vintage)
  if request.bottles is some(bottles) { wine.add(" in {bottles}") }
  which = if request.id() is some(id) {
    "case {id}"
  } else {
    request.cases.with_noun("case", "cases")
  }

  asked = "{request.owner}, {which} of {wine}"
  var text =
    "Request {turn + 1}: {printf.replace_control_chars(asked)}, for {request.route.title}\n"
  text.add(@quote_table(picks.map(at => @cases[at]), request.route))
  if picks.size < request.cases {
    text.add("Short by {request.cases - picks.size}: ")
    text.add("the owner has no matching case left with a quote for {request.route.title}.\n")
  }

  text
}

// A row for each case that has a quote, a row of sums, and a line for each case that has none.
fn Cellar.quote_table(self, listed: [CaseRow], route: Route) -> Text {
  charge_names = @tariff.charges(route).map(charge => charge.name)
  amount_headings: List<Text> = ["Value"] + charge_names + ["To pay"]
  var rows: List<List<Text>> = [case_headings + amount_headings]
  var sums = List.filled(amount_headings.size, i128(0)), refusals = ""
  for case in listed {
    match @quote(case, route) {
      :quoted(quoted) => {
        var row = case_cells(case)
        for column, amount in [quoted.value] + quoted.lines + [quoted.total] {
          row.push(dollars(amount.units))
          sums[column] += amount.units
        }

        rows.push(row)
      }
      :refused(refusal) => {
        name = printf.replace_control_chars("{case.id} ({label(case.wine, case.vintage)})")
        refusals.add("No quote for {name}: {refusal.reason}.\n")
      }
    }
  }

  if rows.size == 1 { return refusals }
  rows.push(sum_headings + sums.map(sum => dollars(sum)))
  alignments = case_headings.map(_ => unicode.Align.left) + sums.map(_ => unicode.Align.right)
  unicode.format_table(rows, alignments) + refusals
}

const case_headings: List<Text> = ["Case", "Wine", "Bottles"]
const sum_headings: List<Text> = ["Total", "", ""]

fn case_cells(case: CaseRow) -> List<Text> {
  [case.id.text, label(case.wine, case.vintage), "{case.bottles}"]
}

fn label(wine: TidyName, vintage: Vintage?) -> Text {
  if vintage is some(known) { "{wine} {known}" } else { "{wine}" }
}

// A sum of many quotes can be too large for an Sgd.
fn dollars(cents: i128) -> Text {
  require cents >= 0

  "{Int(cents / 100).with_commas()}.{Int(cents % 100).zero_pad(2)}"
}
