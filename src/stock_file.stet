// The cases in the cellar, which are stock.csv, and the exchange rates in currencies.csv.
import csv
import time { Date }
import unicode
import ./batches { Batch }
import ./bottles { Bottles }
import ./cases { CalendarDay, Id, calendar_day }
import ./catalog { Catalog }
import ./cells { Cells, Unusual }
import ./date_columns
import ./id_set { IdSet }
import ./kept_rows { are_in_order }
import ./name_columns
import ./name_hashes { Hasher }
import ./names
import ./pieces { Cuts, Pieces, Source }
import ./released { Released }
import ./sheet { Mistake }
import ./short_columns { Cache }
import ./stock { Column, Part, Stock, set_id }
import ./tidying { TidyName }
import ./units { DeclaredValue, ExchangeRate, ExchangeRates, Name, Strength }
import ./value_columns
import ./vintages { Vintage }
import ./wanted { Wanted }

pub data CaseRow {
  id: TidyName,
  owner: TidyName,
  wine: TidyName,
  vintage: Vintage?,
  bottles: Bottles,
  abv: Strength?,  // This is none or 0 if the strength is unknown.
  value: DeclaredValue,
  currency: Name,
  arrived: Date,
  exchange_rate: ExchangeRate = 1,  // This has no column. `parse` looks it up by the currency.
}

pub CaseRow is csv.Csv {
  id as "case"
  skip exchange_rate
}

data CurrencyRow { currency: Name, sgd_per_unit: ExchangeRate }

CurrencyRow is csv.Csv

const home_currency = "SGD"

pub fn parse_currencies(text: Str) -> ExchangeRates {
  var rates = ExchangeRates()
  sheet.each_row<CurrencyRow>(text, (take row, line) => {
    code = unicode.upper(row.currency)
    if rates.has(code) { fail Mistake { line, message: "{code} is listed twice" } }
    if code == home_currency and row.sgd_per_unit != 1 {
      fail Mistake { line, message: "the rate for {home_currency} has to be 1" }
    }

    rates[code] = row.sgd_per_unit
  })

  rates[home_currency] = 1
  rates
}

// The plain way to read the stock, which says what any mistake is. The row of a case that has been
// released is checked, and then left out.
pub fn parse(
  text: Str,
  rates: ExchangeRates,
  released: Released = Released.new(),
) -> List<CaseRow> {
  claim if succeeds { have_own_ids(result) }
  claim if succeeds {
    every row in result { not released.has(row.id.text.bytes) }
  }

  var cases = List<CaseRow>(), ids = Set<Text>()
  sheet.each_row<CaseRow>(text, (take case, line) => {
    invariant have_own_ids(cases) and every listed in cases { ids.has(listed.id.text) }

    // A case that was listed twice could be picked twice.
    if not ids.add(case.id.text) {
      fail Mistake { line, message: "case {case.id} is listed twice" }
    }

    row = with_exchange_rate(case, rates, line)
    day = released.day_of(row.id.text) else return cases.push(row)
    if calendar_day(row.arrived) > day {
      fail Mistake {
        line,
        message: "case {row.id} arrived after it was released, but an id can't be reused",
      }
    }
  })

  cases
}

spec fn have_own_ids(rows: [CaseRow]) -> Bool {
  every at, row in rows {
    every earlier in 0..at { rows[earlier].id != row.id }
  }
}

fn with_exchange_rate(take case: CaseRow, rates: ExchangeRates, line: Int) -> CaseRow {
  currency = unicode.upper(case.currency)
  exchange_rate = rates.get(currency)
    else fail Mistake { line, message: "there's no exchange rate for {currency}" }

  CaseRow { ..case, currency, exchange_rate }
}

// This keeps every case, whether or not it's wanted.
pub fn pack(rows: [CaseRow], rates: ExchangeRates, wanted: Wanted) -> Stock {
  claim result.catalog.extends(wanted.catalog)

  var part = Part.new(wanted.catalog), batch = Batch.new(Column.all), long_ids = List<u8>()
  for some_rows in rows.chunks(1024) {
    batch.reset(some_rows.size)
    for at, row in some_rows {
      set_id(edit batch, at, Id.of(row.id.text, edit long_ids))
      batch.owners()[at] = part.catalog.owners.add(row.owner.text)
      batch.column(:wine)[at] = part.catalog.add_wine(row.wine.text)
      batch.column(:vintage)[at] = part.vintages.add(row.vintage?.text() else "")
      batch.column(:bottles)[at] = part.bottles.add(row.bottles.text())
      batch.column(:abv)[at] = part.strengths.add(row.abv?.text() else "")
      batch.column(:currency)[at] = part.currencies.add(row.currency)
      batch.column(:arrived)[at] = calendar_day(row.arrived)
      batch.column(:value)[at] = u64(row.value.units)
    }

    part.add(edit batch, edit long_ids)
  }

  part.sort()
  Stock.new(wanted.catalog, [part], rates) else panic("each row was checked as it was read")
}

// Does what `parse` and `pack` do, far more quickly, or else fails.
pub fn scan(
  source: Source,
  rates: ExchangeRates,
  wanted: Wanted,
  cuts: Cuts = Cuts {},
  released: Released = Released.new(),
) -> Stock {
  claim if succeeds { id_set.may_have_repeat returned false }
  claim if succeeds { result.catalog.extends(wanted.catalog) }

  scanned = pieces.read_parts<CaseRow, (Part, IdSet)>(
    source,
    cuts,
    (edit file) => scan_part(edit file, wanted, released),
  )

  var parts = List<Part>(), id_sets = List<IdSet>()
  for (part, ids) in take scanned {
    parts.push(part)
    id_sets.push(ids)
  }

  if id_set.may_have_repeat(id_sets) { fail Unusual {} }
  Stock.new(wanted.catalog, parts, rates) else fail Unusual {}
}

fn scan_part(edit file: Pieces, wanted: Wanted, released: Released) -> (Part, IdSet) {
  var part = Part.new(wanted.catalog), batch = Batch.new(Column.all), long_ids = List<u8>()
  var ids = IdSet.new(file.part_bytes), hasher = Hasher.new()
  var vintages = Cache.new(file.column("vintage")), bottles = Cache.new(file.column("bottles"))
  var strengths = Cache.new(file.column("abv")), currencies = Cache.new(file.column("currency"))
  while file.next() {
    found = file.cells
    batch.reset(found.rows)
    scan_ids(found, file.column("case"), edit batch, edit long_ids, edit ids)
    part.catalog.number_wines(found, file.column("wine"), edit batch.column(:wine))
    vintages.number(found, edit part.vintages, edit batch.column(:vintage))
    bottles.number(found, edit part.bottles, edit batch.column(:bottles))
    strengths.number(found, edit part.strengths, edit batch.column(:abv))
    currencies.number(found, edit part.currencies, edit batch.column(:currency))
    value_columns.convert(found, file.column("value"), edit batch.column(:value))
    if batch.column(:value).has(0) { fail Unusual {} }
    date_columns.convert(found, file.column("arrived"), edit batch.column(:arrived))

    owner_column = file.column("owner")
    if not (wanted.is_all() and released.is_empty()) {
      var rows = wanted_rows(
        found,
        owner_column,
        wanted,
        batch.column(:wine),
        edit hasher,
        edit part.catalog,
      )
      if not released.is_empty() {
        drop_released(found, file.column("case"), batch.column(:arrived), released, edit rows)
      }

      batch.keep_only(rows)
      file.cells.keep_only(rows)
    }

    name_columns.number(file.cells, owner_column, edit part.catalog.owners, edit batch.owners())
    part.add(edit batch, edit long_ids)
  }

  part.sort()
  (part, ids)
}

// `wines` has each row's wine, as a number in `own`.
fn wanted_rows(
  found: Cells,
  owner_column: Size,
  wanted: Wanted,
  wines: [u64],
  edit hasher: Hasher,
  edit own: Catalog,
) -> List<Size> {
  proved require own.extends(wanted.catalog)
  claim own.extends(old own)
  claim if succeeds { are_in_order(result) }

  // No row that's wanted is dropped.
  claim every row in 0..found.rows {
    every owner: List<u8> {
      if succeeds
          and names.spells(found.cell(owner_column, row), owner)
          and own.wines.all.get(Int(wines[row])) is some(wine)
          and wanted.wants(owner, wine) {
        result.has(row)
      }
    }
  }

  var hashes = List.filled(found.rows, u64(0))
  hasher.hash(found, owner_column, edit hashes)
  wanted.select(hashes, wines, edit own)
}

// Takes the cases that are on record out of `rows`. Every row's id is checked for reuse.
simd fn drop_released(
  found: Cells,
  id_column: Size,
  arrivals: [u64],
  released: Released,
  edit rows: List<Size>,
) {
  proved require are_in_order(rows)
  claim are_in_order(rows)
  claim every row in 0..found.rows {
    every id: List<u8> {
      if succeeds and names.spells(found.cell(id_column, row), id) {
        rows.has(row) == ((old rows).has(row) and not released.has(id))
      }
    }
  }

  var is_gone = List.filled(found.rows, false)
  for row in 0..found.rows {
    (text, size) = found.get(id_column, row)
    day = release_day(text, size, released) else continue
    if arrivals[row] > day { fail Unusual {} }
    is_gone[row] = true
  }

  rows.retain(row => not is_gone[row])
}

inline fn release_day(text: [u8], size: Size, released: Released) -> CalendarDay? {
  claim every id: List<u8> {
    if succeeds and names.spells(text[..size], id) { (result is not none) == released.has(id) }
  }

  if cells.is_bare(text, size) { return released.day_of(text[..size]) }
  released.day_of(cells.name_in(text[..size]))
}

simd fn scan_ids(
  found: Cells,
  column: Size,
  edit batch: Batch<Column>,
  edit long_ids: List<u8>,
  edit ids: IdSet,
) {
  claim if succeeds { has_added_ids(old ids, ids, found, column, found.rows) }

  spec var done = 0
  found.each(column, (row, text, size) => {
    if Id.short(text, size) is some(id) {
      set_id(edit batch, row, id)
      ids.add(text, size)
    } else {
      set_id(edit batch, row, scan_any_id(text, size, edit long_ids, edit ids))
    }

    spec done += 1
  })
}

// What has been added is the id in each of this column's first `rows` cells.
spec fn has_added_ids(before: IdSet, now: IdSet, found: Cells, column: Size, rows: Int) -> Bool {
  before.added.is_prefix_of(now.added)
    and now.added.size == before.added.size + rows
    and every row in 0..rows {
      names.spells(found.cell(column, row), now.added[before.added.size + row])
    }
}

simd fn scan_any_id(text: [u8], size: Size, edit long_ids: List<u8>, edit ids: IdSet) -> Id {
  claim if succeeds {
    ids.added.last() is some(id)
      and ids.added == old ids.added + [id]
      and names.spells(text[..size], id)
  }

  if cells.is_bare(text, size) {
    ids.add(text, size)
    return Id.long(text[..size], edit long_ids)
  }

  name = cells.name_in(text[..size])
  if name.is_empty() { fail Unusual {} }
  ids.add(names.with_margin(name), name.size)
  Id.of(name, edit long_ids)
}
