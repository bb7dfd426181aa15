// What owners ask for. Like the stock, the requests are packed in parts that have their own
// numbers.
import ./bottles { Bottles }
import ./catalog { Catalog }
import ./ledger { Ledger, Place }
import ./names { Names }
import ./packed
import ./sheet
import ./tariff { Route }
import ./wines { Vintage, VintageCode }

pub type CaseCount = Size where it >= 1, "must be at least 1"

// `owner`, `wine`, `wine_key` and `bottles` are numbers in a catalog.
pub data Request {
  turn: Size,
  owner: u32,
  wine: u32,
  wine_key: u32,
  vintage: VintageCode,  // If this is `no_vintage`, any will do.
  bottles: u32?,         // If this is none, any will do.
  cases: CaseCount,
  route: Route,
}

pub const column_count = 7

// The ledger fills in :link. The rest are numbers in a part's names.
pub type Column = link | owner | wine | vintage | bottles | cases | route

// Requests to add to a part.
pub type Batch { columns: packed.Columns<column_count>, size: Size = 0 }

pub fn Batch.new() -> Batch { Batch { columns: packed.new_columns<column_count>(0) } }

// Makes room for `size` new requests in place of the old ones.
pub fn Batch.reset(edit self, size: Size) {
  for edit column in @columns { column.grow_to(size, 0) }
  @size = size
}

pub fn Batch.column(self, column: Column) -> edit [u64] { @columns[Int(column)][..@size] }

pub type Part {
  pub catalog: Catalog = Catalog.new(),
  pub vintages: Names = Names.new(),
  pub bottles: Names = Names.new(),
  pub counts: Names = Names.new(),
  pub routes: Names = Names.new(),
  ledger: Ledger<column_count> = Ledger.new<column_count>(),
}

pub fn Part.new() -> Part { Part {} }

pub fn Part.add(edit self, edit batch: Batch) {
  @catalog.add_wine_keys()
  batch.columns[Int(Column.link)] = batch.columns[Int(Column.owner)]
  @ledger.extend(edit batch.columns, batch.size, @catalog.owners.count())
}

// What each of a part's own numbers means.
data Legend {
  first_turn: Size,
  owners: List<u32?>,
  wines: List<u32>,
  vintages: List<VintageCode>,
  bottles: List<u32?>,
  counts: List<CaseCount>,
  routes: List<Route>,
}

// There's a ledger and a legend for each part.
pub type Requests {
  pub readonly catalog: Catalog = Catalog.new(),
  pub readonly size: Size = 0,
  ledgers: List<Ledger<column_count>> = [],
  legends: List<Legend> = [],
}

// Joins the parts in order. Returns none if a cell doesn't suit its column.
pub fn Requests.new(take parts: List<Part>) -> Requests? {
  var requests = Requests {}
  for edit part in parts {
    edit catalog = requests.catalog
    var bottles = List<u32?>()
    for asked in try sheet.decode_all<Bottles?>(part.bottles) {
      bottles.push(asked.map(contents => catalog.bottles.add(contents.text())))
    }

    requests.legends.push(Legend {
      first_turn: requests.size,
      owners: part.ledger.renumber_owners(part.catalog.owners, edit catalog.owners),
      wines: catalog.merge_wines(part.catalog),
      vintages: (try sheet.decode_all<Vintage?>(part.vintages)).map(wines.vintage_code),
      bottles,
      counts: try sheet.decode_all<CaseCount>(part.counts),
      routes: try sheet.decode_all<Route>(part.routes),
    })

    requests.size += part.ledger.rows.size
    requests.ledgers.push(part.ledger.take())
  }

  requests
}

// The requests of the owners in `from..to`. Each owner's are in turn.
pub fn Requests.of_owners(self, from: Int, to: Int) -> List<Request> {
  ledger.places_of(@ledgers, ledger.strands_of(@ledgers, from, to)).map(place => @unpack(place))
}

pub inline fn Requests.get(self, turn: Size) -> Request {
  part = @legends.partition_point(legend => legend.first_turn <= turn) - 1
  @unpack(Place { part: u32(part), row: u32(turn - @legends[part].first_turn) })
}

inline fn Requests.unpack(self, place: Place) -> Request {
  legend = @legends[place.part]
  row = @ledgers[place.part].rows.row(place.row)
  Request {
    turn: legend.first_turn + place.row,
    owner: legend.owners[number_in(row, :owner)] else panic("an owner who has a row has a number"),
    wine: legend.wines[number_in(row, :wine)],
    wine_key: @catalog.wine_keys[legend.wines[number_in(row, :wine)]],
    vintage: legend.vintages[number_in(row, :vintage)],
    bottles: legend.bottles[number_in(row, :bottles)],
    cases: legend.counts[number_in(row, :cases)],
    route: legend.routes[number_in(row, :route)],
  }
}

inline fn number_in(row: packed.Row<column_count>, column: Column) -> Int {
  Int(row.get(Int(column)))
}
