// The text that owners read. It's made a page at a time, and each page can be made on any core.
import parallel
import printf
import ./buffer { Buffer }
import ./cases { Case }
import ./cellar { Cellar, Picks }
import ./labels
import ./ledger { Place }
import ./plan { Owners }
import ./prices { Prices }
import ./requests { Request, Requests }
import ./tables { QuoteTable, Rows, Style }
import ./tariff { Route }
import ./vintages { VintageCode, no_vintage, padded_vintage, vintage_size }

part proofs/report

pub type Report { cellar: read Cellar, style: Style, day: Text }

pub fn Report.new(cellar: Cellar) -> Report {
  Report { cellar, style: Style.new(cellar.stock, cellar.tariff), day: cellar.day.text() }
}

fn Report.rows_of(self, take batch: List<Case>, routes: [Route]) -> Rows {
  claim result.prices.cases == old batch and @cellar.has_priced(result.prices)

  Rows.new(@style, @cellar.price(batch), routes)
}

// Most lines are shorter than this.
const line_bytes = 144

fn Report.new_tables(self) -> List<QuoteTable> {
  Route.all.map(route => QuoteTable.new(@style, route))
}

// A long statement is spread over many pages, which each have a copy of their table's measurements.
pub type StatementPage =
  | whole(Owners)
  | rows(owner: u32, table: QuoteTable, from: Size, to: Size)
  | refusals(owner: u32, route: Route, places: List<Place>)

// Plans the statements of the first `owner_count` owners. A page has about `page_cases`. A
// statement that's spread over several is priced three times, so that's only done if it has more
// than `most_cases`.
pub fn Report.plan_statements(
  self,
  owner_count: Size,
  page_cases: Size = 1024,
  most_cases: Size = 4096,
) -> List<StatementPage> {
  plans = parallel.map(@cellar.owner_batches(owner_count, page_cases), owners => {
    is_long = @cellar.stock.count_of(owners.from) > max(page_cases, most_cases)
    if is_long {
      @plan_long_statement(u32(owners.from), page_cases)
    } else {
      [StatementPage.whole(owners)]
    }
  })

  plans.flatten()
}

data Survey { table: QuoteTable, refused: List<Place> }

fn Report.plan_long_statement(self, owner: u32, page_cases: Size) -> List<StatementPage> {
  surveys = parallel.filled_by(@cellar.stock.count_of(owner).ceil_div(page_cases), page => {
    rows =
      @rows_of(@cellar.stock.some_cases_of(owner, page * page_cases, (page + 1) * page_cases), [])
    Route.all.map(route => @survey(rows, route))
  })

  var pages = List<StatementPage>()
  for route in Route.all {
    var table = QuoteTable.new(@style, route), refused = List<Place>()
    for by_route in surveys {
      table.include(@style, by_route[Int(route)].table)
      refused.extend(by_route[Int(route)].refused)
    }

    for page in 0..surveys.size {
      pages.push(:rows(owner, table, page * page_cases, (page + 1) * page_cases))
    }

    for places in refused.chunks(page_cases) { pages.push(:refusals(owner, route, places)) }
  }

  pages
}

fn Report.survey(self, rows: Rows, route: Route) -> Survey {
  var table = QuoteTable.new(@style, route), refused = List<Place>()
  table.measure(@style, rows, 0, rows.size())
  for at, refusal in rows.prices.quotes(route).refusals {
    if refusal is not none { refused.push(rows.prices.cases[at].place) }
  }

  Survey { table, refused }
}

pub fn Report.statement_page(self, page: StatementPage) -> Buffer {
  match page {
    :whole(owners) => @whole_statements(owners)
    :rows(owner, table, from, to) => @page_of_rows(owner, table, from, to)
    :refusals(owner, route, places) => {
      rows = @rows_of(@cellar.stock.cases_at(places, List.filled(places.size, owner)), [])
      var out = Buffer.new(rows.size() * line_bytes)
      @put_refusals(route, rows, 0, rows.size(), edit out)
      out
    }
  }
}

fn Report.page_of_rows(self, owner: u32, table: QuoteTable, from: Size, to: Size) -> Buffer {
  rows = @rows_of(@cellar.stock.some_cases_of(owner, from, to), [table.route])
  var out = Buffer.new(rows.size() * line_bytes)
  if from == 0 {
    if table.route == Route.all[0] { @put_statement_title(owner, edit out) }
    put_route_title(table.route, edit out)
    table.put_headings(@style, edit out)
  }

  table.put_rows(@style, rows, 0, rows.size(), edit out)
  if to >= @cellar.stock.count_of(owner) { table.put_sums(edit out) }
  out
}

fn Report.whole_statements(self, owners: Owners) -> Buffer {
  rows = @rows_of(@cellar.stock.cases_of(owners.from, owners.to), Route.all)
  var out = Buffer.new(2 * rows.size() * line_bytes)
  var tables = @new_tables(), from = 0
  for owner in owners.from..owners.to {
    to = from + @cellar.stock.count_of(owner)
    @put_statement_title(owner, edit out)
    for edit table in tables {
      put_route_title(table.route, edit out)
      @put_quotes(edit table, rows, from, to, edit out)
    }

    from = to
  }

  out
}

fn Report.put_statement_title(self, owner: Int, edit out: Buffer) {
  if owner > 0 { out.add("\n") }
  out.add("Statement for ")
  labels.put_in_sentence(@cellar.stock.catalog.owners, owner, edit out)
  out.add(" on ")
  out.add(@day)
  out.add(", in SGD\n")
}

fn put_route_title(route: Route, edit out: Buffer) {
  out.add("\nFor ")
  out.add(route.title)
  out.add("\n")
}

// The cases picked for each request whose turn is in `from..to`, and how many are lacking.
pub fn Report.pick_lists(self, requests: Requests, picks: Picks, from: Size, to: Size) -> Buffer {
  proved require @cellar.are_suitable(requests, picks)

  asked = requests.in_turn(from, to)
  for request in asked {
    @cellar.stock.catalog.owners.prefetch_name(request.owner)
    @cellar.stock.catalog.wines.prefetch_name(request.wine)
    picks.of(request.turn).prefetch(0)
  }

  picked = Picked.list(asked, picks)
  rows = @rows_of(@cellar.stock.cases_at(picked.places, picked.owners), Route.all)
  var out = Buffer.new((2 * asked.size + rows.size()) * line_bytes)
  var tables = @new_tables()
  for at, request in asked {
    invariant every number, table in tables { Int(table.route) == number }

    proof pricing_again_changes_nothing(
      @cellar,
      request,
      picks.given(request.turn),
      rows.prices,
      picked.firsts[at],
    )
    @put_pick_list(
      request,
      picks,
      rows,
      picked.firsts[at],
      edit tables[Int(request.route)],
      edit out,
    )
  }

  out
}

// The picks of some requests, one request after another. `firsts` says where each one's begin.
data Picked { places: List<Place> = [], owners: List<u32> = [], firsts: List<Size> = [] }

spec fn Picked.has_from(self, first: Size, given: [Place], owner: u32) -> Bool {
  first + given.size <= @places.size and every nth, place in given {
    @places[first + nth] == place and @owners.get(first + nth) == owner
  }
}

fn Picked.list(asked: [Request], picks: Picks) -> Picked {
  claim result.firsts.size == asked.size
  claim every at, request in asked {
    result.has_from(result.firsts[at], picks.given(request.turn), request.owner)
  }

  var picked = Picked {}
  for at, request in asked {
    invariant picked.firsts.size == at and picked.owners.size == picked.places.size

    picked.firsts.push(picked.places.size)
    picked.places.extend(picks.of(request.turn))
    picked.owners.grow_to(picked.places.size, request.owner)
  }

  picked
}

// The cases from `first` on are those that were given, at the totals that picking compared.
spec fn are_quoted_as_picked(
  held: Cellar,
  request: Request,
  given: [Place],
  quoted: Prices,
  first: Size,
) -> Bool {
  every nth, place in given {
    is_quoted_as_picked(held, request, place, quoted, first + nth)
  }
}

spec fn is_quoted_as_picked(
  held: Cellar,
  request: Request,
  place: Place,
  quoted: Prices,
  at: Int,
) -> Bool {
  quotes = quoted.quotes(request.route)
  total = quotes.columns.last()?.get(at) else return false
  held.cost(place, request) == total
    and held.stock.case_at(place, request.owner) == quoted.cases.get(at)
    and quotes.refusals.get(at) is some(none)
}

fn Report.put_pick_list(
  self,
  request: Request,
  picks: Picks,
  rows: Rows,
  first: Size,
  edit table: QuoteTable,
  edit out: Buffer,
) {
  proved require table.route == request.route
  proved require are_quoted_as_picked(
    @cellar,
    request,
    picks.given(request.turn),
    rows.prices,
    first,
  )
  claim table.route == request.route
  claim before QuoteTable.put_rows(printed, _, _, from, to, _) {
    printed.route == request.route
      and from == first
      and to == first + picks.given(request.turn).size
  }

  count = picks.of(request.turn).size
  @put_request_title(request, edit out)
  @put_quotes(edit table, rows, first, first + count, edit out)
  if count < request.cases {
    out.add("Short by ")
    out.add_number(request.cases - count)
    out.add(": the owner has no matching case left with a quote for ")
    out.add(request.route.title)
    out.add(".\n")
  }
}

fn Report.put_request_title(self, request: Request, edit out: Buffer) {
  names = @cellar.stock.catalog
  if request.turn > 0 { out.add("\n") }
  out.add("Request ")
  out.add_number(request.turn + 1)
  out.add(": ")
  labels.put_in_sentence(names.owners, request.owner, edit out)
  out.add(", ")
  put_cases_asked_for(request, edit out)
  out.add(" of ")
  @put_wine(request.wine, request.vintage, edit out)
  if request.bottles is some(bottles) {
    out.add(" in ")
    labels.put_in_sentence(names.bottles, bottles, edit out)
  }

  out.add(", for ")
  out.add(request.route.title)
  out.add("\n")
}

fn put_cases_asked_for(request: Request, edit out: Buffer) {
  if request.id is some(id) {
    out.add("case ")
    out.add(printf.replace_control_chars(id.text))
    return
  }

  if request.cases < 1000 {
    out.add_number(request.cases)
  } else {
    out.add(request.cases.with_commas())
  }

  out.add(if request.cases == 1 { " case" } else { " cases" })
}

// A row for each case that has a quote, a row of sums, and a line for each case that has none.
fn Report.put_quotes(
  self,
  edit table: QuoteTable,
  rows: Rows,
  from: Size,
  to: Size,
  edit out: Buffer,
) {
  table.clear()
  table.measure(@style, rows, from, to)
  table.put_headings(@style, edit out)
  table.put_rows(@style, rows, from, to, edit out)
  table.put_sums(edit out)
  if table.rows < to - from { @put_refusals(table.route, rows, from, to, edit out) }
}

fn Report.put_refusals(self, route: Route, rows: Rows, from: Size, to: Size, edit out: Buffer) {
  refusals = rows.prices.quotes(route).refusals
  for at in from..to {
    refusal = refusals[at] else continue
    case = rows.prices.cases[at]
    out.add("No quote for ")
    out.add(printf.replace_control_chars(@cellar.stock.id_text(case)))
    out.add(" (")
    @put_wine(case.wine, case.vintage, edit out)
    out.add("): ")
    out.add(refusal.reason)
    out.add(".\n")
  }
}

fn Report.put_wine(self, wine: u32, vintage: VintageCode, edit out: Buffer) {
  labels.put_in_sentence(@cellar.stock.catalog.wines, wine, edit out)
  size = vintage_size(vintage) + Int(vintage != no_vintage)
  out.add_with(size, (edit room) => room.store_le32(1, padded_vintage(vintage)))
}
