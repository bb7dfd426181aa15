// Turns the cases that were picked into rows for the record.
import ./bottles { Bottles }
import ./cellar { Cellar, Picks }
import ./prices { Prices }
import ./release_file { ReleaseRow }
import ./requests { Request, Requests }
import ./tariff { Charge, Kind, Route }
import ./tidying { TidyName }
import ./units { Amount, Sgd }
import ./wines { Wine }

// A row for each case, in the order that they're printed.
pub fn rows(cellar: Cellar, requests: Requests, picks: Picks, ref: TidyName) -> List<ReleaseRow> {
  var all = List<ReleaseRow>()
  for request in requests.in_turn(0, requests.size()) {
    places = picks.of(request.turn)
    quoted = cellar.price(cellar.stock.cases_at(places, List.filled(places.size, request.owner)))
    for at in 0..places.size { all.push(row_for(cellar, quoted, at, request.route, ref)) }
  }

  all
}

fn row_for(cellar: Cellar, quoted: Prices, at: Size, route: Route, ref: TidyName) -> ReleaseRow {
  (case, names) = (quoted.cases[at], cellar.stock.catalog)
  charges = cellar.tariff.charges(route)
  columns = quoted.quotes(route).columns
  ReleaseRow {
    ref,
    day: cellar.day,
    id: TidyName.read(cellar.stock.id_text(case)) else panic("a stored id isn't blank"),
    owner: TidyName.read(names.owners.get(case.owner)) else panic("a stored owner isn't blank"),
    wine: Wine.read(names.wines.get(case.wine)) else panic("a stored wine isn't blank"),
    vintage: wines.vintage_of(case.vintage),
    bottles: Bottles.read(names.bottles.get(case.bottles)) else panic("stored bottles are valid"),
    abv: case.abv,
    route,
    value: Sgd.units(columns[0][at]),
    duty: sum_of_kind(:duty, charges, columns, at),
    tax: sum_of_kind(:tax, charges, columns, at),
    storage: sum_of_kind(:storage, charges, columns, at),
    fee: sum_of_kind(:fee, charges, columns, at),
    to_pay: Sgd.units(columns[charges.size + 1][at]),
  }
}

fn sum_of_kind(kind: Kind, charges: [Charge], columns: [List<prices.Cents>], at: Size) -> Amount {
  var cents = 0
  for line, charge in charges {
    if charge.kind == kind { cents += columns[line + 1][at] }
  }

  Sgd.units(cents)
}
