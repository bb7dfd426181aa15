// What owners ask for. Like the stock, the requests are packed in parts that have their own
// numbers.
import ./bottles { Bottles }
import ./catalog { Catalog }
import ./ledger { Draft, Ledger, Place }
import ./names { Names }
import ./packed { Table }
import ./sheet
import ./tariff { Route }
import ./wines { Vintage, VintageCode }

pub type CaseCount = Size where it >= 1, "must be at least 1"

// `owner`, `wine`, `wine_key` and `bottles` are numbers in a catalog.
pub data Request {
  turn: Size,
  owner: u32,
  wine: u32,
  wine_key: u32,
  vintage: VintageCode,  // If this is `no_vintage`, any will do.
  bottles: u32?,         // If this is none, any will do.
  cases: CaseCount,
  route: Route,
}

// A part fills in :turn, which it counts from its own start. The rest are numbers in its names.
pub type Column = turn | owner | wine | vintage | bottles | cases | route

// Requests to add to a part.
pub type Batch { columns: List<List<u64>>, size: Size = 0 }

pub fn Batch.new() -> Batch { Batch { columns: List.filled(Column.all.size, []) } }

// Makes room for `size` new requests in place of the old ones.
pub fn Batch.reset(edit self, size: Size) {
  for edit column in @columns { column.grow_to(size, 0) }
  @size = size
}

pub fn Batch.column(self, column: Column) -> edit [u64] { @columns[Int(column)][..@size] }

pub type Part {
  pub catalog: Catalog = Catalog.new(),
  pub vintages: Names = Names.new(),
  pub bottles: Names = Names.new(),
  pub counts: Names = Names.new(),
  pub routes: Names = Names.new(),
  table: Table = Table.new(),
  draft: Draft = Draft.new(),
  ledger: Ledger = Ledger.new(),  // This is empty until `sort` is called.
  size: Size = 0,
}

pub fn Part.new() -> Part { Part {} }

pub fn Part.add(edit self, edit batch: Batch) {
  turns = List.filled_by(batch.size, at => u32(@size + at))
  for at, turn in turns { batch.column(:turn)[at] = turn }
  @size += batch.size
  @table.put(turns, batch.columns, @size)
  @draft.extend(batch.column(:owner), batch.columns)
}

// Call this once, after the last batch.
pub fn Part.sort(edit self) {
  @ledger = replace(edit @draft, Draft.new()).sort(@catalog.owners.count())
}

// What each of a part's own numbers means.
data Legend {
  first_turn: Size,
  size: Size,
  owners: List<u32>,
  wines: List<u32>,
  vintages: List<VintageCode>,
  bottles: List<u32?>,
  counts: List<CaseCount>,
  routes: List<Route>,
}

// Each part has a table of its requests in turn, a ledger of the same by owner, and a legend.
pub type Requests {
  pub readonly catalog: Catalog,
  pub readonly size: Size = 0,
  tables: List<Table> = [],
  ledgers: List<Ledger> = [],
  legends: List<Legend> = [],
}

// Joins the parts in order. Returns none if a cell doesn't suit its column.
pub fn Requests.new(take parts: List<Part>) -> Requests? {
  (joined, numbers) = catalog.join(List.filled_by(parts.size, at => parts[at].catalog.take()))
  var requests = Requests { catalog: joined }
  for at, edit part in parts {
    var bottles = List<u32?>()
    for asked in try sheet.decode_all<Bottles?>(part.bottles) {
      bottles.push(asked.map(contents => requests.catalog.bottles.add(contents.text())))
    }

    part.ledger.renumber_owners(numbers[at].owners, requests.catalog.owners.count())
    requests.legends.push(Legend {
      first_turn: requests.size,
      size: part.size,
      owners: numbers[at].owners,
      wines: numbers[at].wines,
      vintages: (try sheet.decode_all<Vintage?>(part.vintages)).map(wines.vintage_code),
      bottles,
      counts: try sheet.decode_all<CaseCount>(part.counts),
      routes: try sheet.decode_all<Route>(part.routes),
    })

    requests.size += part.size
    requests.tables.push(replace(edit part.table, Table.new()))
    requests.ledgers.push(replace(edit part.ledger, Ledger.new()))
  }

  requests
}

// The requests of the owners in `from..to`. Each owner's are in turn, but may be among others'.
pub fn Requests.of_owners(self, from: Int, to: Int) -> List<Request> {
  var places = List<Place>(), asked = List<Request>()
  for owner in from..to { ledger.list_places(@ledgers, owner, 0, @size, edit places) }
  ledger.each_part(@ledgers, places, (part, _, columns) => @unpack(part, columns, edit asked))
  asked
}

// The requests whose turns are in `from..to`.
pub fn Requests.in_turn(self, from: Size, to: Size) -> List<Request> {
  var asked = List<Request>()
  for part, legend in @legends {
    (first, end) = (max(from - legend.first_turn, 0), min(to - legend.first_turn, legend.size))
    if first >= end { continue }
    @unpack(part, @tables[part].get(List.filled_by(end - first, at => u32(first + at))), edit asked)
  }

  asked
}

fn Requests.unpack(self, part: Int, columns: [List<u64>], edit asked: List<Request>) {
  legend = @legends[part]
  [turns, owners, own_wines, vintages, bottles, counts, routes] =
    columns else panic("a table has every column")
  asked.reserve(turns.size)
  for row, turn in turns {
    wine = legend.wines[Int(own_wines[row])]
    asked.push(Request {
      turn: legend.first_turn + Int(turn),
      owner: legend.owners[Int(owners[row])],
      wine,
      wine_key: @catalog.wine_keys[wine],
      vintage: legend.vintages[Int(vintages[row])],
      bottles: legend.bottles[Int(bottles[row])],
      cases: legend.counts[Int(counts[row])],
      route: legend.routes[Int(routes[row])],
    })
  }
}
