// The text that owners read. It's made a page at a time, and each page can be made on any core.
import printf
import ./buffer { Buffer }
import ./cases { Case }
import ./cellar { Cellar, Owners, Picks }
import ./labels
import ./ledger { Place }
import ./requests { Request, Requests }
import ./tables { Rows, Style, Table }
import ./tariff { Route }
import ./wines { VintageCode, no_vintage }

pub type Report { cellar: read Cellar, style: Style, day: Text }

pub fn Report.new(cellar: Cellar) -> Report {
  Report { cellar, style: Style.new(cellar.stock, cellar.tariff), day: cellar.day.text() }
}

fn Report.rows_of(self, take batch: List<Case>) -> Rows { Rows.new(@style, @cellar.price(batch)) }

fn Report.new_tables(self) -> List<Table> { Route.all.map(route => Table.new(@style, route)) }

pub fn Report.put_statements(self, owners: Owners, edit out: Buffer) {
  rows = @rows_of(@cellar.stock.cases_of(owners.from, owners.to))
  var tables = @new_tables(), from = 0
  for owner in owners.from..owners.to {
    to = from + @cellar.stock.count_of(owner)
    @put_statement_title(owner, edit out)
    for edit table in tables {
      put_route_title(table.route, edit out)
      @put_quotes(edit table, rows, from, to, edit out)
    }

    from = to
  }
}

fn Report.put_statement_title(self, owner: Int, edit out: Buffer) {
  if owner > 0 { out.add("\n") }
  out.add("Statement for ")
  put_name(@cellar.stock.catalog.owners.bytes(owner), edit out)
  out.add(" on ")
  out.add(@day)
  out.add(", in SGD\n")
}

fn put_route_title(route: Route, edit out: Buffer) {
  out.add("\nFor ")
  out.add(route.title)
  out.add("\n")
}

// The cases picked for each request whose turn is in `from..to`, and how many are lacking.
pub fn Report.put_pick_lists(
  self,
  requests: Requests,
  picks: Picks,
  from: Size,
  to: Size,
  edit out: Buffer,
) {
  asked = requests.in_turn(from, to)
  var places = List<Place>(), owners = List<u32>()
  for request in asked {
    for place in picks.of(request.turn) {
      places.push(place)
      owners.push(request.owner)
    }
  }

  rows = @rows_of(@cellar.stock.cases_at(places, owners))
  var tables = @new_tables(), first = 0
  for request in asked {
    count = picks.of(request.turn).size
    @put_request_title(request, edit out)
    @put_quotes(edit tables[Int(request.route)], rows, first, first + count, edit out)
    first += count
    if count < request.cases {
      out.add("Short by ")
      out.add_number(request.cases - count)
      out.add(": the owner has no matching case left with a quote for ")
      out.add(request.route.title)
      out.add(".\n")
    }
  }
}

fn Report.put_request_title(self, request: Request, edit out: Buffer) {
  names = @cellar.stock.catalog
  if request.turn > 0 { out.add("\n") }
  out.add("Request ")
  out.add_number(request.turn + 1)
  out.add(": ")
  put_name(names.owners.bytes(request.owner), edit out)
  out.add(", ")
  if request.cases < 1000 {
    out.add_number(request.cases)
  } else {
    out.add(request.cases.with_commas())
  }

  out.add(if request.cases == 1 { " case of " } else { " cases of " })
  @put_wine(request.wine, request.vintage, edit out)
  if request.bottles is some(bottles) {
    out.add(" in ")
    out.add(names.bottles.bytes(bottles))
  }

  out.add(", for ")
  out.add(request.route.title)
  out.add("\n")
}

// A row for each case that has a quote, a row of sums, and a line for each case that has none.
fn Report.put_quotes(self, edit table: Table, rows: Rows, from: Size, to: Size, edit out: Buffer) {
  table.clear()
  table.measure(@style, rows, from, to)
  table.put_headings(@style, edit out)
  table.put_rows(@style, rows, from, to, edit out)
  table.put_sums(edit out)
  if table.rows < to - from { @put_refusals(table.route, rows, from, to, edit out) }
}

fn Report.put_refusals(self, route: Route, rows: Rows, from: Size, to: Size, edit out: Buffer) {
  refusals = rows.prices.quotes(route).refusals
  for at in from..to {
    refusal = refusals[at] else continue
    case = rows.prices.cases[at]
    out.add("No quote for ")
    put_name(@cellar.stock.id_text(case), edit out)
    out.add(" (")
    @put_wine(case.wine, case.vintage, edit out)
    out.add("): ")
    out.add(refusal.reason)
    out.add(".\n")
  }
}

fn Report.put_wine(self, wine: u32, vintage: VintageCode, edit out: Buffer) {
  put_name(@cellar.stock.catalog.wines.bytes(wine), edit out)
  size = wines.vintage_size(vintage) + Int(vintage != no_vintage)
  out.add_with(size, (edit room) => room.store_le32(1, wines.padded_vintage(vintage)))
}

fn put_name(name: [u8], edit out: Buffer) {
  if labels.is_plain(name) {
    out.add(name)
  } else {
    out.add(printf.replace_control_chars(name.utf8_lossy()))
  }
}
