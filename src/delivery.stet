// Turns the cases that were picked into rows for the record.
import ./bottles { Bottles }
import ./cases { CalendarDay, Case, calendar_day }
import ./cellar { Cellar, Picks }
import ./ledger { Place }
import ./prices { Prices }
import ./release_file { RecordedId, ReleaseRow }
import ./requests { Request, Requests }
import ./rules
import ./tariff { Charge, Kind, Route }
import ./tidying { TidyName }
import ./units { Amount, Sgd }
import ./vintages { vintage_of }

// A row for each case, in the order that they're printed.
pub fn rows(cellar: Cellar, requests: Requests, picks: Picks, ref: TidyName) -> List<ReleaseRow> {
  proved require cellar.are_suitable(requests, picks)
  claim are_rows_up_to(result, cellar, requests, picks, requests.size())

  var all = List<ReleaseRow>()
  for turn, request in requests.in_turn(0, requests.size()) {
    all.append(rows_for_request(cellar, request, picks.of(turn), ref))
  }

  all
}

// There's a row for each case that was given to the first `turns` requests, in order, and no other.
spec fn are_rows_up_to(
  all: [ReleaseRow],
  cellar: Cellar,
  requests: Requests,
  picks: Picks,
  turns: Int,
) -> Bool {
  decreases turns

  if turns <= 0 { return all.size == 0 }
  request = requests.at(turns - 1) else return false
  first = all.size - picks.given(turns - 1).size
  first >= 0
    and are_rows_for(all[first..], cellar, request, picks.given(turns - 1))
    and are_rows_up_to(all[..first], cellar, requests, picks, turns - 1)
}

spec fn are_rows_for(
  listed: [ReleaseRow],
  cellar: Cellar,
  request: Request,
  given: [Place],
) -> Bool {
  listed.size == given.size
    and every nth, row in listed { is_row_for(row, cellar, request, given[nth]) }
}

spec fn is_row_for(row: ReleaseRow, cellar: Cellar, request: Request, place: Place) -> Bool {
  opaque

  case = cellar.stock.case_at(place, request.owner) else return false
  row.route == request.route
    and row.day == cellar.day
    and has_quoted_amounts(row, case, cellar.tariff.charges(request.route))
    and row.adds_up()
    and cellar.cost(place, request) == row.to_pay.units
}

fn rows_for_request(
  cellar: Cellar,
  request: Request,
  given: [Place],
  ref: TidyName,
) -> List<ReleaseRow> {
  proved require cellar.may_give(request, given)
  claim are_rows_for(result, cellar, request, given)

  quoted = cellar.price(cellar.stock.cases_at(given, List.filled(given.size, request.owner)))
  List.filled_by(given.size, at => {
    row = row_for(cellar, quoted, at, request.route, ref)
    prove is_row_for(row, cellar, request, given[at])
    row
  })
}

fn row_for(cellar: Cellar, quoted: Prices, at: Size, route: Route, ref: TidyName) -> ReleaseRow {
  proved require cellar.has_priced(quoted)
  proved require quoted.quotes(route).refusals.get(at) is some(none)
  claim result.route == route and result.day == cellar.day and result.ref == ref
  claim has_quoted_amounts(result, quoted.cases[at], cellar.tariff.charges(route))
  claim result.adds_up()

  (case, names) = (quoted.cases[at], cellar.stock.catalog)
  charges = cellar.tariff.charges(route)
  quotes = quoted.quotes(route)
  prove quotes.value(at) == rules.value(case)
  prove quotes.total(at) == rules.total(case, charges, quoted.day, charges.size)

  ReleaseRow {
    ref,
    day: cellar.day,
    id: RecordedId.read(cellar.stock.id_text(case)) else panic("a stored id isn't blank"),
    owner: TidyName.read(names.owners.get(case.owner)) else panic("a stored owner isn't blank"),
    wine: TidyName.read(names.wines.get(case.wine)) else panic("a stored wine isn't blank"),
    vintage: vintage_of(case.vintage),
    bottles: Bottles.read(names.bottles.get(case.bottles)) else panic("stored bottles are valid"),
    abv: case.abv,
    route,
    value: Sgd.units(quotes.value(at)),
    duty: sum_of_kind(:duty, charges, quoted, at, route),
    tax: sum_of_kind(:tax, charges, quoted, at, route),
    storage: sum_of_kind(:storage, charges, quoted, at, route),
    fee: sum_of_kind(:fee, charges, quoted, at, route),
    to_pay: Sgd.units(quotes.total(at)),
  }
}

spec fn has_quoted_amounts(row: ReleaseRow, case: Case, charges: [Charge]) -> Bool {
  day = calendar_day(row.day)
  row.value.units == rules.value(case)
    and row.duty.units == lines_of_kind(:duty, case, charges, day, charges.size)
    and row.tax.units == lines_of_kind(:tax, case, charges, day, charges.size)
    and row.storage.units == lines_of_kind(:storage, case, charges, day, charges.size)
    and row.fee.units == lines_of_kind(:fee, case, charges, day, charges.size)
    and row.to_pay.units == rules.total(case, charges, day, charges.size)
}

// The sum of those of the quote's first `count` lines that are of this kind.
spec fn lines_of_kind(
  kind: Kind,
  case: Case,
  charges: [Charge],
  day: CalendarDay,
  count: Int,
) -> Int {
  if not 0 < count <= charges.size { return 0 }
  line = if charges[count - 1].kind == kind { rules.amount(case, charges, day, count) } else { 0 }
  lines_of_kind(kind, case, charges, day, count - 1) + line
}

fn sum_of_kind(kind: Kind, charges: [Charge], quoted: Prices, at: Size, route: Route) -> Amount {
  proved require charges == quoted.tariff.charges(route)
  proved require quoted.quotes(route).refusals.get(at) is some(none)
  claim result.units == lines_of_kind(kind, quoted.cases[at], charges, quoted.day, charges.size)

  var cents = 0
  for done, charge in charges {
    invariant cents == lines_of_kind(kind, quoted.cases[at], charges, quoted.day, done)

    if charge.kind == kind { cents += quoted.quotes(route).line(done, at) }
  }

  Sgd.units(cents)
}
