// The cases in the cellar, packed into about 20 bytes each.
//
// Each core fills a part of its own, with its own numbers for the names that it meets.
import ./bottles { Bottles }
import ./cases { Case, Id }
import ./catalog { Catalog }
import ./ledger { Ledger, Place, Strand }
import ./names { Names }
import ./packed
import ./sheet
import ./units { ExchangeRate, ExchangeRates, Foreign, Strength, Volume }
import ./wanted { Wanted }
import ./wines { Vintage, VintageCode }

pub const column_count = 10

pub type Column =
  | owner
  | id_head
  | id_tail
  | wine
  | vintage
  | bottles
  | abv
  | currency
  | arrived
  | value

// Cases to add to a part. All but the id, :arrived and :value are numbers in the part's names.
pub type Batch {
  pub columns: packed.Columns<column_count>,
  pub long_ids: List<u8> = [],
  pub size: Size = 0,
}

pub fn Batch.new() -> Batch { Batch { columns: packed.new_columns<column_count>(0) } }

// Makes room for `size` new cases in place of the old ones.
pub fn Batch.reset(edit self, size: Size) {
  for edit column in @columns { column.grow_to(size, 0) }
  @long_ids.clear()
  @size = size
}

pub inline fn Batch.column(self, column: Column) -> edit [u64] { @columns[Int(column)][..@size] }

pub inline fn Batch.id(self, row: Int) -> Id {
  Id { head: @column(:id_head)[row], tail: @column(:id_tail)[row] }
}

pub inline fn Batch.set_id(edit self, row: Int, id: Id) {
  @column(:id_head)[row] = id.head
  @column(:id_tail)[row] = id.tail
}

fn Batch.keep_only(edit self, rows: [Size]) {
  for edit column in @columns {
    for kept, row in rows { column[kept] = column[row] }
  }

  @size = rows.size
}

pub type Part {
  pub catalog: Catalog,

  // These cells have few different values, so each is converted just once, by `Stock.new`.
  pub vintages: Names = Names.new(),
  pub bottles: Names = Names.new(),
  pub strengths: Names = Names.new(),
  pub currencies: Names = Names.new(),

  ledger: Ledger<column_count> = Ledger.new<column_count>(),
  long_ids: List<u8> = [],
}

pub fn Part.new(take catalog: Catalog) -> Part { Part { catalog } }

// Adds the cases that are wanted, and uses up the batch.
pub fn Part.add(edit self, edit batch: Batch, wanted: Wanted) {
  @catalog.add_wine_keys()
  if wanted.select(batch.column(:owner), batch.column(:wine), @catalog.wine_keys) is some(rows) {
    batch.keep_only(rows)
  }

  if not batch.long_ids.is_empty() { @keep_long_ids(edit batch) }
  @ledger.extend(edit batch.columns, batch.size, @catalog.owners.count())
}

fn Part.keep_long_ids(edit self, edit batch: Batch) {
  for row in 0..batch.size {
    id = batch.id(row)
    if id.is_long() {
      batch.set_id(row, Id.long(id.long_text(batch.long_ids), edit @long_ids))
    }
  }
}

data WineNumbers { wine: u32, key: u32 }
data Contents { bottles: u32, volume: Volume }

// What each of a part's own numbers means.
data Legend {
  long_ids: List<u8>,
  wines: List<WineNumbers>,
  vintages: List<VintageCode>,
  contents: List<Contents>,
  strengths: List<Strength?>,
  exchange_rates: List<ExchangeRate>,
}

// There's a ledger and a legend for each part.
pub type Stock {
  pub readonly catalog: Catalog,
  ledgers: List<Ledger<column_count>>,
  legends: List<Legend>,
}

// Joins the parts in order, and adds their names to `catalog` in the order of first use. Returns
// none if a cell doesn't suit its column.
pub fn Stock.new(take catalog: Catalog, take parts: List<Part>, rates: ExchangeRates) -> Stock? {
  var ledgers = List<Ledger<column_count>>(), legends = List<Legend>()
  for edit part in parts {
    legends.push(try part.take_legend(edit catalog, rates))
    _ = part.ledger.renumber_owners(part.catalog.owners, edit catalog.owners)
    ledgers.push(part.ledger.take())
  }

  Stock { catalog, ledgers, legends }
}

fn Part.take_legend(edit self, edit catalog: Catalog, rates: ExchangeRates) -> Legend? {
  var exchange_rates = List<ExchangeRate>()
  for currency in 0..@currencies.count() {
    exchange_rates.push(try rates.get(@currencies.get(currency).upper_ascii()))
  }

  wine_numbers = catalog.merge_wines(@catalog)
  Legend {
    wines: wine_numbers.map(wine => WineNumbers { wine, key: catalog.wine_keys[wine] }),
    vintages: (try sheet.decode_all<Vintage?>(@vintages)).map(wines.vintage_code),
    contents: (try sheet.decode_all<Bottles>(@bottles)).map(bottles => {
      Contents { bottles: catalog.bottles.add(bottles.text()), volume: bottles.volume }
    }),
    strengths: try sheet.decode_all<Strength?>(@strengths),
    exchange_rates,
    long_ids: @long_ids.take(),
  }
}

pub fn Stock.count_of(self, owner: Int) -> Size { ledger.count_of(@ledgers, owner) }

// The cases of the owners in `from..to`, owner by owner, in the order that they were added.
pub fn Stock.strands_of(self, from: Int, to: Int) -> List<Strand> {
  ledger.strands_of(@ledgers, from, to)
}

pub fn Stock.cases_of(self, from: Int, to: Int) -> List<Case> { @cases_in(@strands_of(from, to)) }

pub fn Stock.cases_in(self, strands: [Strand]) -> List<Case> {
  var owners = List<u32>()
  for strand in strands { owners.grow_by(strand.size, strand.owner) }
  @unpack(ledger.places_of(@ledgers, strands), owners)
}

pub inline fn Stock.prefetch(self, place: Place) { @ledgers[place.part].rows.prefetch(place.row) }

// The cases at these places. A row doesn't hold its owner, so the caller has to know each one's.
pub simd fn Stock.unpack(self, places: [Place], owners: [u32]) -> List<Case> {
  require owners.size == places.size

  // A legend's wines don't stay in the cache, and in a short loop their misses overlap.
  numbers = places.map(place => {
    @legends[place.part].wines[number_in(@ledgers[place.part].rows.row(place.row), :wine)]
  })

  List.filled_by(places.size, at => {
    place = places[at]
    legend = @legends[place.part]
    row = @ledgers[place.part].rows.row(place.row)
    contents = legend.contents[number_in(row, :bottles)]
    Case {
      place,
      id: Id { head: row.get(Int(Column.id_head)), tail: row.get(Int(Column.id_tail)) },
      owner: owners[at],
      wine: numbers[at].wine,
      wine_key: numbers[at].key,
      vintage: legend.vintages[number_in(row, :vintage)],
      bottles: contents.bottles,
      arrived: u32(number_in(row, :arrived)),
      volume: contents.volume,
      abv: legend.strengths[number_in(row, :abv)],
      value: Foreign.units(number_in(row, :value)),
      exchange_rate: legend.exchange_rates[number_in(row, :currency)],
    }
  })
}

inline fn number_in(row: packed.Row<column_count>, column: Column) -> Int {
  Int(row.get(Int(column)))
}

pub fn Stock.id_text(self, case: Case) -> Text { case.id.text(@legends[case.place.part].long_ids) }
