// The cellar's table of duty, tax, storage and fees, which is charges.csv.
import csv
import ./sheet { Mistake }
import ./units { Name, Rate, Strength, Volume, max_strength, max_volume }

pub table Route | title: Str {
  local         | "local release"
  export        | "export"
}

// What a charge's rate is multiplied by.
pub type Kind =
  | duty     // litres of pure alcohol
  | tax      // one percent of the case's value plus the charges before this one
  | storage  // months begun since the case arrived
  | fee      // the case

// A rate for the cases that are within both limits. A limit of none lets every case through.
pub data Band { up_to_abv: Strength?, up_to_litres: Volume?, rate: Rate }

// A case pays the rate of the first band that it's within, or else `top_rate`.
pub data Charge { name: Text, kind: Kind, bands: List<Band>, top_rate: Rate }

// Each route's charges, in the order that they're applied.
pub type Tariff { local: List<Charge>, export: List<Charge> }
  claim every charge in @export { charge.ignores_strength() }
  claim any charge in @local { charge.kind is :duty }
  claim any charge in @local { charge.kind is :tax }

spec fn Charge.ignores_strength(self) -> Bool {
  @kind is not :duty and every band in @bands { band.up_to_abv is none }
}

pub fn Tariff.charges(self, route: Route) -> [Charge] {
  match route {
    :local => @local
    :export => @export
  }
}

table Scope | routes: List<Route> {
  local     | [:local]
  export    | [:export]
  both      | [:local, :export]
}

data ChargeRow {
  charge: Name,
  route: Scope,
  kind: Kind,
  up_to_abv: Strength?,
  up_to_litres: Volume?,
  rate: Rate,
}

ChargeRow is csv.Csv

pub fn parse(text: Str) -> Tariff {
  local = parse_route(text, :local)
  export = parse_route(text, :export)

  // A table that has lost its rows would give quotes that are too low.
  missing = [Kind.duty, Kind.tax].filter(kind => not local.any(charge => charge.kind == kind))
  if not missing.is_empty() {
    kinds = missing.map(kind => kind.name).join(" or ")
    fail Mistake { line: none, message: "there's no charge of kind {kinds} for local release" }
  }

  Tariff { local, export }
}

// A charge is any number of rows that have limits, and then one that has none.
fn parse_route(text: Str, route: Route) -> List<Charge> {
  claim if succeeds and route is :export {
    every charge in result { charge.ignores_strength() }
  }

  var charges = List<Charge>(), banded = List<ChargeRow>(), last_line = 1
  sheet.each_row<ChargeRow>(text, (take row, line) => {
    invariant route is :local or every earlier in banded { earlier.up_to_abv is none }

    if not row.route.routes.has(route) { return }
    if banded.last() is some(open) and open.charge != row.charge {
      fail no_top_rate(open, last_line)
    }

    if fault(row, route, banded, charges) is some(message) { fail Mistake { line, message } }
    last_line = line
    if not row.has_limit() {
      bands = banded.map(each_row => each_row.band())
      charges.push(Charge { name: row.charge, kind: row.kind, bands, top_rate: row.rate })
      banded.clear()
    } else {
      banded.push(row)
    }
  })

  if banded.last() is some(open) { fail no_top_rate(open, last_line) }
  charges
}

fn ChargeRow.has_limit(self) -> Bool { @up_to_abv is not none or @up_to_litres is not none }

fn ChargeRow.band(self) -> Band {
  Band { up_to_abv: @up_to_abv, up_to_litres: @up_to_litres, rate: @rate }
}

fn no_top_rate(row: ChargeRow, line: Int) -> Mistake {
  Mistake { line, message: "{row.charge} has to end with a row that has no limits" }
}

// Says what's wrong with a row, given the earlier rows of its charge and the charges before that.
fn fault(row: ChargeRow, route: Route, banded: [ChargeRow], charges: [Charge]) -> Text? {
  // A case of unknown strength still gets an export quote, which mustn't rest on a guess.
  if route is :export and (row.kind is :duty or row.up_to_abv is not none) {
    "{row.charge} depends on alcohol strength, so its route has to be local"
  } else if charges.any(charge => charge.name == row.charge) {
    "{row.charge} already has a rate for every case on {route.title}"
  } else if banded.any(earlier => earlier.kind != row.kind) {
    "the rows of {row.charge} have to be of one kind"
  } else if row.has_limit() and banded.any(earlier => earlier.band().covers(row.band())) {
    "this rate would never apply, so list the bands of {row.charge} from lowest to highest"
  } else {
    none
  }
}

fn Band.covers(self, other: Band) -> Bool {
  (@up_to_abv else max_strength) >= (other.up_to_abv else max_strength)
    and (@up_to_litres else max_volume) >= (other.up_to_litres else max_volume)
}
