// What owners ask for. Like the stock, the requests are packed in parts that have their own
// numbers.
import ./batches { Batch, Numbered }
import ./bottles { Bottles }
import ./catalog { Catalog }
import ./names { Names }
import ./packed { PackedTable }
import ./sheet
import ./tariff { Route }
import ./tidying { TidyName }
import ./vintages { Vintage, VintageCode, vintage_code }

pub type CaseCount = Size where it >= 1, "must be at least 1"

// `owner`, `wine`, `wine_key` and `bottles` are numbers in a catalog.
pub data Request {
  turn: Size,
  owner: u32,
  wine: u32,
  wine_key: u32,
  vintage: VintageCode,  // If this is `no_vintage`, any will do.
  bottles: u32?,         // If this is none, any will do.
  cases: CaseCount,
  route: Route,
  id: TidyName?,  // The one case that will do, if the request names it.
}

// Requests that name a case choose before all the rest, and otherwise they go in turn.
pub spec fn Request.chooses_no_later_than(self, other: Request) -> Bool {
  if (@id is none) == (other.id is none) { @turn <= other.turn } else { @id is not none }
}

// The columns of a part's table. These and the owners are numbers in the part's names.
pub type Column = wine | vintage | bottles | cases | route | id

pub Column is Numbered {
  inline fn number(self) -> Size { Int(self) }
}

pub type Part {
  pub catalog: Catalog = Catalog.new(),
  pub vintages: Names = Names.new(),
  pub bottles: Names = Names.new(),
  pub counts: Names = Names.new(),
  pub routes: Names = Names.new(),
  pub ids: Names,  // As they were typed.
  owners: List<u32> = [],
  table: PackedTable = PackedTable.new(),
  maybe_named: List<MaybeNamed> = [],
}

// A request whose id isn't empty, as numbers in its part's `ids` and `counts`. These are only kept
// to check that one that names a case asks for 1, which has to wait until the cells are converted.
data MaybeNamed { id: u32, count: u32 }

fn MaybeNamed.has_sound_count(self, ids: [TidyName?], counts: [CaseCount]) -> Bool {
  ids[@id] is none or counts[@count] == 1
}

// An empty id has this number, so a batch's ids can be left alone if a file has no such column.
const empty_id = 0

pub fn Part.new() -> Part {
  var ids = Names.new()
  _ = ids.add("")
  Part { ids }
}

pub fn Part.add(edit self, batch: Batch<Column>) {
  rows = List.filled_by(batch.size, at => u32(@owners.size + at))
  for owner in batch.owners() { @owners.push(u32(owner)) }
  @table.put(rows, batch.columns, @owners.size)
  for row, id in batch.column(:id) {
    if id != empty_id {
      @maybe_named.push(MaybeNamed { id: u32(id), count: u32(batch.column(:cases)[row]) })
    }
  }
}

// What each of a part's own numbers means.
data Legend {
  first_turn: Size,
  end_turn: Size,
  wines: List<u32>,
  vintages: List<VintageCode>,
  bottles: List<u32?>,
  counts: List<CaseCount>,
  routes: List<Route>,
  ids: List<TidyName?>,
}

// Each part has a table of its requests in turn, and a legend.
pub type Requests {
  pub readonly catalog: Catalog,
  pub readonly owners: List<u32> = [],  // By turn.
  tables: List<PackedTable> = [],
  legends: List<Legend> = [],
}

// Joins the parts in order. Returns none if a cell doesn't suit its column, or if a request that
// names a case asks for more than one.
pub fn Requests.new(take parts: List<Part>) -> Requests? {
  (joined, numbers) = catalog.join(List.filled_by(parts.size, at => parts[at].catalog.take()))
  var requests = Requests { catalog: joined }
  for at, edit part in parts {
    var bottles = List<u32?>()
    for asked in try sheet.decode_all<Bottles?>(part.bottles) {
      bottles.push(asked.map(contents => requests.catalog.bottles.add(contents.text())))
    }

    counts = try sheet.decode_all<CaseCount>(part.counts)
    ids = List.filled_by(part.ids.count(), id => TidyName.read(part.ids.get(id)))
    if not part.maybe_named.all(request => request.has_sound_count(ids, counts)) { return none }

    first_turn = requests.size()
    requests.owners.extend(part.owners.map(owner => numbers[at].owners[owner]))
    requests.legends.push(Legend {
      first_turn,
      end_turn: requests.size(),
      wines: numbers[at].wines,
      vintages: (try sheet.decode_all<Vintage?>(part.vintages)).map(vintage_code),
      bottles,
      counts,
      routes: try sheet.decode_all<Route>(part.routes),
      ids,
    })

    requests.tables.push(replace(edit part.table, PackedTable.new()))
  }

  requests
}

pub fn Requests.size(self) -> Size { @owners.size }

// The request that has this turn. This is only none where unpacking it would panic.
pub spec fn Requests.at(self, turn: Int) -> Request? {
  opaque

  claim if result is some(request) { request.turn == turn and @owners.get(turn) == request.owner }

  @in_part(try @legends.find_where(legend => turn < legend.end_turn), turn)
}

spec fn Requests.in_part(self, part: Int, turn: Int) -> Request? {
  (table, legend) = (try @tables.get(part), try @legends.get(part))
  row = try u32.of(turn - legend.first_turn)
  wine = try legend.wines.get(cell(table, row, :wine))
  Request {
    turn: try Size.of(turn),
    owner: try @owners.get(turn),
    wine,
    wine_key: try @catalog.wine_keys.get(wine),
    vintage: try legend.vintages.get(cell(table, row, :vintage)),
    bottles: try legend.bottles.get(cell(table, row, :bottles)),
    cases: try legend.counts.get(cell(table, row, :cases)),
    route: try legend.routes.get(cell(table, row, :route)),
    id: try legend.ids.get(cell(table, row, :id)),
  }
}

spec fn cell(table: PackedTable, row: u32, column: Column) -> Int {
  Int(table.cell(row, Int(column)))
}

// The requests whose turns are in `from..to`.
pub fn Requests.in_turn(self, from: Size, to: Size) -> List<Request> {
  claim result.size == min(to, @size()) - from
  claim every at, request in result { @at(from + at) == request }

  @with_turns(List.filled_by(min(to, @size()) - from, at => u32(from + at)))
}

pub spec fn are_rising(turns: [u32]) -> Bool {
  every later in 0..turns.size {
    every earlier in 0..later { turns[earlier] < turns[later] }
  }
}

pub fn Requests.with_turns(self, turns: [u32]) -> List<Request> {
  proved require are_rising(turns)
  claim result.size == turns.size
  claim every at, request in result { @at(turns[at]) == request }

  var asked = List<Request>()
  asked.reserve_exact(turns.size)
  for part, legend in @legends {
    invariant every at in asked.size..turns.size {
      every earlier in 0..part { @legends[earlier].end_turn <= turns[at] }
    }

    rest = turns[asked.size..]
    count = rest.find_where(turn => turn >= legend.end_turn) else rest.size
    if count > 0 { asked.append(@unpack(part, rest[..count])) }
  }

  if asked.size < turns.size { panic("every turn is in a part") }
  asked
}

fn Requests.unpack(self, part: Int, turns: [u32]) -> List<Request> {
  claim result.size == turns.size
  claim every at, request in result { @in_part(part, turns[at]) == request }

  legend = @legends[part]
  columns = @tables[part].get(turns.map(turn => u32(turn - legend.first_turn)))
  [own_wines, vintages, bottles, counts, routes, ids] =
    columns else panic("a table has every column")
  List.filled_by(turns.size, row => {
    wine = legend.wines[Int(own_wines[row])]
    Request {
      turn: turns[row],
      owner: @owners[turns[row]],
      wine,
      wine_key: @catalog.wine_keys[wine],
      vintage: legend.vintages[Int(vintages[row])],
      bottles: legend.bottles[Int(bottles[row])],
      cases: legend.counts[Int(counts[row])],
      route: legend.routes[Int(routes[row])],
      id: legend.ids[Int(ids[row])],
    }
  })
}
