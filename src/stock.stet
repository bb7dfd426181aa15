// The cases in the cellar, packed into about 16 bytes each.
//
// Each core fills a part of its own, with its own numbers for the names that it meets.
import unicode
import ./batches { Batch, Numbered }
import ./bottles { Bottles }
import ./cases { Case, Id }
import ./catalog { Catalog }
import ./ledger { Draft, Ledger, Place }
import ./names { Names }
import ./sheet
import ./units {
  DeclaredValue, ExchangeRate, ExchangeRates, Foreign, KnownStrength, Strength, Volume,
}
import ./vintages { Vintage, VintageCode, vintage_code }

// The columns of a ledger. The owners, and all of these but the id, :arrived and :value, are
// numbers in a part's names.
pub type Column = id_head | id_tail | wine | vintage | bottles | abv | currency | arrived | value

pub Column is Numbered {
  inline fn number(self) -> Size { Int(self) }
}

inline fn id_at(batch: Batch<Column>, row: Int) -> Id {
  Id { head: batch.column(:id_head)[row], tail: batch.column(:id_tail)[row] }
}

pub inline fn set_id(edit batch: Batch<Column>, row: Int, id: Id) {
  batch.column(:id_head)[row] = id.head
  batch.column(:id_tail)[row] = id.tail
}

pub type Part {
  pub catalog: Catalog,

  // These cells have few different values, so each is converted just once, by `Stock.new`.
  pub vintages: Names = Names.new(),
  pub bottles: Names = Names.new(),
  pub strengths: Names = Names.new(),
  pub currencies: Names = Names.new(),

  draft: Draft = Draft.new(),
  ledger: Ledger = Ledger.new(),  // This is empty until `sort` is called.
  long_ids: List<u8> = [],
}

pub fn Part.new(take catalog: Catalog) -> Part { Part { catalog } }

// This uses up the batch, and empties `long_ids`, which has the text of its long ids.
pub fn Part.add(edit self, edit batch: Batch<Column>, edit long_ids: List<u8>) {
  if not long_ids.is_empty() { @keep_long_ids(edit batch, long_ids) }
  long_ids.clear()
  @draft.extend(batch.owners(), batch.columns)
}

// Call this once, after the last batch.
pub fn Part.sort(edit self) {
  @ledger = replace(edit @draft, Draft.new()).sort(@catalog.owners.count())
}

fn Part.keep_long_ids(edit self, edit batch: Batch<Column>, long_ids: [u8]) {
  for row in 0..batch.size {
    id = id_at(batch, row)
    if id.is_long() {
      set_id(edit batch, row, Id.long(id.long_text(long_ids), edit @long_ids))
    }
  }
}

data WineNumbers { wine: u32, key: u32 }
data Contents { bottles: u32, volume: Volume }

// What each of a part's own numbers means.
data Legend {
  long_ids: List<u8>,
  wines: List<WineNumbers>,
  vintages: List<VintageCode>,
  contents: List<Contents>,
  strengths: List<KnownStrength?>,
  exchange_rates: List<ExchangeRate>,
}

// There's a ledger and a legend for each part.
pub type Stock { pub readonly catalog: Catalog, ledgers: List<Ledger>, legends: List<Legend> }

// Joins the parts in order. The names in `known` keep their numbers, and other owners follow in the
// order of their first cases. Returns none if a cell doesn't suit its column.
pub fn Stock.new(known: Catalog, take parts: List<Part>, rates: ExchangeRates) -> Stock? {
  claim if result is some(stock) { stock.catalog.extends(known) }

  var catalogs = List.filled_by(parts.size, at => parts[at].catalog.take())
  catalogs.insert(0, known)
  (joined, numbers) = catalog.join(catalogs)
  var stock = Stock { catalog: joined, ledgers: [], legends: [] }
  for at, edit part in parts {
    own = numbers[at + 1]
    part.ledger.renumber_owners(own.owners, stock.catalog.owners.count())
    stock.legends.push(try part.take_legend(own.wines, edit stock.catalog, rates))
    stock.ledgers.push(replace(edit part.ledger, Ledger.new()))
  }

  stock
}

fn Part.take_legend(
  edit self,
  wine_numbers: [u32],
  edit catalog: Catalog,
  rates: ExchangeRates,
) -> Legend? {
  claim catalog.extends(old catalog)

  var exchange_rates = List<ExchangeRate>()
  for currency in 0..@currencies.count() {
    exchange_rates.push(try rates.get(unicode.upper(@currencies.get(currency))))
  }

  Legend {
    wines: wine_numbers.map(wine => WineNumbers { wine, key: catalog.wine_keys[wine] }),
    vintages: (try sheet.decode_all<Vintage?>(@vintages)).map(vintage_code),
    contents: (try sheet.decode_all<Bottles>(@bottles)).map(bottles => {
      Contents { bottles: catalog.bottles.add(bottles.text()), volume: bottles.volume }
    }),
    strengths: (try sheet.decode_all<Strength?>(@strengths)).map(known_strength),
    exchange_rates,
    long_ids: @long_ids.take(),
  }
}

// Spreadsheets write 0 for an empty cell.
fn known_strength(written: Strength?) -> KnownStrength? {
  claim (result is none) == (written is none or written == 0)
  claim if result is some(known) { written == known }

  KnownStrength.of(try written)
}

pub fn Stock.count_of(self, owner: Int) -> Size { ledger.count_of(@ledgers, owner) }

// The case that the owner holds at this place, if there is one. Claims know the stock only by this.
pub spec fn Stock.case_at(self, place: Place, owner: u32) -> Case? {
  claim if result is some(case) { case.place == place and case.owner == owner }

  if @holds(place, owner) { @unpacked(place, owner) } else { none }
}

pub spec fn Stock.holds(self, place: Place, owner: Int) -> Bool {
  ledger.is_held_by(@ledgers, place, owner)
}

pub proof fn has_one_owner(stock: Stock, place: Place, one: u32, other: u32) {
  claim if stock.holds(place, one) and stock.holds(place, other) { one == other }

  ledger.has_one_owner(stock.ledgers, place, one, other)
}

spec fn Stock.unpacked(self, place: Place, owner: u32) -> Case? {
  opaque

  claim if result is some(case) { case.place == place and case.owner == owner }

  (rows, legend) = (try @ledgers.get(place.part), try @legends.get(place.part))
  numbers = try legend.wines.get(Int(cell(rows, place, :wine)))
  contents = try legend.contents.get(Int(cell(rows, place, :bottles)))
  Case {
    place,
    id: Id { head: cell(rows, place, :id_head), tail: cell(rows, place, :id_tail) },
    owner,
    wine: numbers.wine,
    wine_key: numbers.key,
    vintage: try legend.vintages.get(Int(cell(rows, place, :vintage))),
    bottles: contents.bottles,
    arrived: try u32.of(cell(rows, place, :arrived)),
    volume: contents.volume,
    abv: try legend.strengths.get(Int(cell(rows, place, :abv))),
    value: try DeclaredValue.of(Foreign.units(try Int.of(cell(rows, place, :value)))),
    exchange_rate: try legend.exchange_rates.get(Int(cell(rows, place, :currency))),
  }
}

spec fn cell(rows: Ledger, place: Place, column: Column) -> u64 {
  rows.cell(place.position, Int(column))
}

// `listed` has each case of the owners in `from..to`, just once, and no others.
pub spec fn Stock.is_listing(self, listed: [Case], from: Int, to: Int) -> Bool {
  (every case in listed {
    from <= case.owner < to and @case_at(case.place, case.owner) == case
  })
    and (every at, case in listed {
      every earlier in 0..at { listed[earlier].place != case.place }
    })
    and every owner in from..to {
      every place: Place {
        if @holds(place, owner) {
          any case in listed { case.place == place and case.owner == owner }
        }
      }
    }
}

// The cases of the owners in `from..to`, owner by owner, in the order that they were added.
pub fn Stock.cases_of(self, from: Int, to: Int) -> List<Case> {
  claim @is_listing(result, from, to)

  var places = List<Place>(), owners = List<u32>()
  for owner in from..to {
    invariant owners.size == places.size
    invariant every at, place in places { from <= owners[at] < owner and @holds(place, owners[at]) }
    invariant every at, place in places {
      every earlier in 0..at { places[earlier] != place }
    }

    invariant every done in from..owner {
      every place: Place {
        if @holds(place, done) { places.has(place) }
      }
    }

    ledger.list_places(@ledgers, owner, 0, none, edit places)
    owners.grow_to(places.size, u32(owner))
  }

  @cases_at(places, owners)
}

// Those of an owner's cases that are in `from..to`, counting in the order that they were added.
pub fn Stock.some_cases_of(self, owner: u32, from: Size, to: Size) -> List<Case> {
  var places = List<Place>()
  ledger.list_places(@ledgers, owner, from, to, edit places)
  @cases_at(places, List.filled(places.size, owner))
}

// The cases at these places. A row doesn't hold its owner, so the caller has to know each one's.
pub fn Stock.cases_at(self, places: [Place], owners: [u32]) -> List<Case> {
  require owners.size == places.size
  claim result.size == places.size
  claim every at, place in places {
    if @holds(place, owners[at]) { @case_at(place, owners[at]) == result[at] }
  }

  var held = List.filled(places.size, no_case)
  for part, group in ledger.group_by_part(places, @ledgers.size) {
    if not group.is_empty() { @unpack(part, group, places, owners, edit held) }
  }

  held
}

// Fills in the items of `held` that `group` lists, whose places are all in this part.
fn Stock.unpack(self, part: Int, group: [u32], places: [Place], owners: [u32], edit held: [Case]) {
  require owners.size == places.size, held.size == places.size
  proved require every at in group { places.get(at) is some(place) and place.part == part }
  claim every at in group { @unpacked(places[at], owners[at]) == held[at] }
  claim every at, place in places { place.part == part or held[at] == (old held)[at] }

  legend = @legends[part]
  columns = @ledgers[part].get(group.map(at => places[at].position))
  [heads, tails, own_wines, vintages, bottles, strengths, currencies, days, values] =
    columns else panic("a ledger has every column")

  // A legend's wines don't stay in the cache, and in a loop of their own the misses overlap.
  numbers = own_wines.map(wine => legend.wines[Int(wine)])
  for row, at in group {
    invariant every done in group[..row] { @unpacked(places[done], owners[done]) == held[done] }

    contents = legend.contents[Int(bottles[row])]
    held[at] = Case {
      place: places[at],
      id: Id { head: heads[row], tail: tails[row] },
      owner: owners[at],
      wine: numbers[row].wine,
      wine_key: numbers[row].key,
      vintage: legend.vintages[Int(vintages[row])],
      bottles: contents.bottles,
      arrived: u32(days[row]),
      volume: contents.volume,
      abv: legend.strengths[Int(strengths[row])],
      value: Foreign.units(Int(values[row])),
      exchange_rate: legend.exchange_rates[Int(currencies[row])],
    }
  }
}

// This only fills a list until each of its cases is known.
const no_case = Case {
  place: Place { part: 0, position: 0 },
  id: Id { head: 0, tail: 0 },
  owner: 0,
  wine: 0,
  wine_key: 0,
  vintage: 0,
  bottles: 0,
  arrived: 0,
  volume: 1,
  abv: none,
  value: 1,
  exchange_rate: 1,
}

pub fn Stock.id_text(self, case: Case) -> Text { case.id.text(@legends[case.place.part].long_ids) }
