// The cases in the cellar, packed into about 16 bytes each.
//
// Each core fills a part of its own, with its own numbers for the names that it meets.
import ./bottles { Bottles }
import ./cases { Case, Id }
import ./catalog { Catalog }
import ./ledger { Draft, Ledger, Place }
import ./names { Names }
import ./sheet
import ./units { ExchangeRate, ExchangeRates, Foreign, Strength, Volume }
import ./wines { Vintage, VintageCode }

pub type Column =
  | owner
  | id_head
  | id_tail
  | wine
  | vintage
  | bottles
  | abv
  | currency
  | arrived
  | value

// Cases to add to a part. All but the id, :arrived and :value are numbers in the part's names.
pub type Batch { pub columns: List<List<u64>>, pub long_ids: List<u8> = [], pub size: Size = 0 }

pub fn Batch.new() -> Batch { Batch { columns: List.filled(Column.all.size, []) } }

// Makes room for `size` new cases in place of the old ones.
pub fn Batch.reset(edit self, size: Size) {
  for edit column in @columns { column.grow_to(size, 0) }
  @long_ids.clear()
  @size = size
}

pub inline fn Batch.column(self, column: Column) -> edit [u64] { @columns[Int(column)][..@size] }

pub inline fn Batch.id(self, row: Int) -> Id {
  Id { head: @column(:id_head)[row], tail: @column(:id_tail)[row] }
}

pub inline fn Batch.set_id(edit self, row: Int, id: Id) {
  @column(:id_head)[row] = id.head
  @column(:id_tail)[row] = id.tail
}

pub fn Batch.keep_only(edit self, rows: [Size]) {
  for edit column in @columns {
    for kept, row in rows { column[kept] = column[row] }
  }

  @size = rows.size
}

pub type Part {
  pub catalog: Catalog,

  // These cells have few different values, so each is converted just once, by `Stock.new`.
  pub vintages: Names = Names.new(),
  pub bottles: Names = Names.new(),
  pub strengths: Names = Names.new(),
  pub currencies: Names = Names.new(),

  draft: Draft = Draft.new(),
  ledger: Ledger = Ledger.new(),  // This is empty until `sort` is called.
  long_ids: List<u8> = [],
}

pub fn Part.new(take catalog: Catalog) -> Part { Part { catalog } }

// This uses up the batch.
pub fn Part.add(edit self, edit batch: Batch) {
  if not batch.long_ids.is_empty() { @keep_long_ids(edit batch) }
  @draft.extend(batch.column(:owner), batch.columns[1..])
}

// Call this once, after the last batch.
pub fn Part.sort(edit self) {
  @ledger = replace(edit @draft, Draft.new()).sort(@catalog.owners.count())
}

fn Part.keep_long_ids(edit self, edit batch: Batch) {
  for row in 0..batch.size {
    id = batch.id(row)
    if id.is_long() {
      batch.set_id(row, Id.long(id.long_text(batch.long_ids), edit @long_ids))
    }
  }
}

data WineNumbers { wine: u32, key: u32 }
data Contents { bottles: u32, volume: Volume }

// What each of a part's own numbers means.
data Legend {
  long_ids: List<u8>,
  wines: List<WineNumbers>,
  vintages: List<VintageCode>,
  contents: List<Contents>,
  strengths: List<Strength?>,
  exchange_rates: List<ExchangeRate>,
}

// There's a ledger and a legend for each part.
pub type Stock { pub readonly catalog: Catalog, ledgers: List<Ledger>, legends: List<Legend> }

// Joins the parts in order. They all began with copies of one catalog, whose numbers are kept, and
// other owners follow in the order of their first cases. Returns none if a cell doesn't suit its
// column.
pub fn Stock.new(take parts: List<Part>, rates: ExchangeRates) -> Stock? {
  (joined, numbers) = catalog.join(List.filled_by(parts.size, at => parts[at].catalog.take()))
  var stock = Stock { catalog: joined, ledgers: [], legends: [] }
  for at, edit part in parts {
    part.ledger.renumber_owners(numbers[at].owners, stock.catalog.owners.count())
    stock.legends.push(try part.take_legend(numbers[at].wines, edit stock.catalog, rates))
    stock.ledgers.push(replace(edit part.ledger, Ledger.new()))
  }

  stock
}

fn Part.take_legend(
  edit self,
  wine_numbers: [u32],
  edit catalog: Catalog,
  rates: ExchangeRates,
) -> Legend? {
  var exchange_rates = List<ExchangeRate>()
  for currency in 0..@currencies.count() {
    exchange_rates.push(try rates.get(@currencies.get(currency).upper_ascii()))
  }

  Legend {
    wines: wine_numbers.map(wine => WineNumbers { wine, key: catalog.wine_keys[wine] }),
    vintages: (try sheet.decode_all<Vintage?>(@vintages)).map(wines.vintage_code),
    contents: (try sheet.decode_all<Bottles>(@bottles)).map(bottles => {
      Contents { bottles: catalog.bottles.add(bottles.text()), volume: bottles.volume }
    }),
    strengths: try sheet.decode_all<Strength?>(@strengths),
    exchange_rates,
    long_ids: @long_ids.take(),
  }
}

pub fn Stock.count_of(self, owner: Int) -> Size { ledger.count_of(@ledgers, owner) }

// The cases of the owners in `from..to`, owner by owner, in the order that they were added.
pub fn Stock.cases_of(self, from: Int, to: Int) -> List<Case> {
  var places = List<Place>(), owners = List<u32>()
  for owner in from..to {
    ledger.list_places(@ledgers, owner, 0, @count_of(owner), edit places)
    owners.grow_to(places.size, u32(owner))
  }

  @cases_at(places, owners)
}

// Those of an owner's cases that are in `from..to`, counting in the order that they were added.
pub fn Stock.some_cases_of(self, owner: u32, from: Size, to: Size) -> List<Case> {
  var places = List<Place>()
  ledger.list_places(@ledgers, owner, from, to, edit places)
  @cases_at(places, List.filled(places.size, owner))
}

// The cases at these places. A row doesn't hold its owner, so the caller has to know each one's.
pub fn Stock.cases_at(self, places: [Place], owners: [u32]) -> List<Case> {
  require owners.size == places.size

  var held = List.filled(places.size, no_case)
  ledger.each_part(@ledgers, places, (part, positions, columns) => {
    legend = @legends[part]
    [heads, tails, own_wines, vintages, bottles, strengths, currencies, days, values] =
      columns else panic("a ledger has every column but the owner")

    // A legend's wines don't stay in the cache, and in a loop of their own the misses overlap.
    numbers = own_wines.map(wine => legend.wines[Int(wine)])
    for row, at in positions {
      contents = legend.contents[Int(bottles[row])]
      held[at] = Case {
        place: places[at],
        id: Id { head: heads[row], tail: tails[row] },
        owner: owners[at],
        wine: numbers[row].wine,
        wine_key: numbers[row].key,
        vintage: legend.vintages[Int(vintages[row])],
        bottles: contents.bottles,
        arrived: u32(days[row]),
        volume: contents.volume,
        abv: legend.strengths[Int(strengths[row])],
        value: Foreign.units(Int(values[row])),
        exchange_rate: legend.exchange_rates[Int(currencies[row])],
      }
    }
  })

  held
}

// This only fills a list until each of its cases is known.
const no_case = Case {
  place: Place { part: 0, position: 0 },
  id: Id { head: 0, tail: 0 },
  owner: 0,
  wine: 0,
  wine_key: 0,
  vintage: 0,
  bottles: 0,
  arrived: 0,
  volume: 1,
  abv: none,
  value: 0,
  exchange_rate: 1,
}

pub fn Stock.id_text(self, case: Case) -> Text { case.id.text(@legends[case.place.part].long_ids) }
