// The record of the cases that have left the cellar, which is releases.csv.
import csv
import time { Date }
import ./bottles { Bottles }
import ./cases { CalendarDay, calendar_day }
import ./cells { Cells, Unusual }
import ./date_columns
import ./name_columns
import ./name_hashes { Hasher }
import ./names { Names }
import ./pieces { Cuts, Pieces, Source }
import ./released { Released }
import ./sheet { Mistake }
import ./short_columns { Cache }
import ./tariff { Route }
import ./tidying { TidyName, is_apostrophe }
import ./units { Amount, Strength }
import ./value_columns
import ./vintages { Vintage }

// A tidied id, with the apostrophes that its row has. An older record may have both A'1 and A’1,
// which were two cases when they left, so that isn't a case that's listed twice.
pub type RecordedId { pub readonly text: Text, apostrophes: List<Char> }

pub RecordedId is Shown {
  fn text(self) -> Text { @text }
}

pub RecordedId is FromText {
  misfit = "can't be blank"

  fn read(typed: Str) -> RecordedId? {
    name = try TidyName.read(typed)
    RecordedId { text: name.text, apostrophes: typed.chars.filter(is_apostrophe) }
  }
}

pub data ReleaseRow {
  ref: TidyName,
  day: Date,
  id: RecordedId,
  owner: TidyName,
  wine: TidyName,
  vintage: Vintage?,
  bottles: Bottles,
  abv: Strength?,
  route: Route,
  value: Amount,
  duty: Amount,
  tax: Amount,
  storage: Amount,
  fee: Amount,
  to_pay: Amount,
}

pub ReleaseRow is csv.Csv { id as "case" }

pub spec fn ReleaseRow.adds_up(self) -> Bool {
  @duty.units + @tax.units + @storage.units + @fee.units == @to_pay.units
}

const first_line =
  "ref,day,case,owner,wine,vintage,bottles,abv,route,value,duty,tax,storage,fee,to_pay\n"

// Adds these rows to a sound record, in its own order of columns and with its own line ending, or
// starts a record with them if there's none.
pub fn with_rows(earlier: Str?, rows: [ReleaseRow]) -> Text {
  claim if earlier is some(record) { record.bytes.is_prefix_of(result.bytes) }

  record = earlier else first_line
  header = sheet.read_header<ReleaseRow>(record) catch _ { panic("the record has been read") }
  ending: csv.LineEnding = if record.cut('\n').0.ends_with("\r") { :crlf } else { :lf }
  var out = csv.Writer.for_programs(',', line_ending: ending)
  out.use_header(header.names)
  for row in rows {
    out.write_record(row) catch _ { panic("the header has every column") }
  }

  var text = Text(record)
  if not text.ends_with("\n") { text.add(ending.text()) }
  text.add(out.take_text())
  text
}

// The plain way to read the record, which says what any mistake is.
pub fn parse(text: Str) -> List<ReleaseRow> {
  claim if succeeds { are_sound(result) }

  var rows = List<ReleaseRow>(), ids = Set<RecordedId>()
  sheet.each_row<ReleaseRow>(text, (take row, line) => {
    invariant are_sound(rows) and every listed in rows { ids.has(listed.id) }

    if not ids.add(row.id) {
      fail Mistake { line, message: "case {row.id} is listed twice" }
    }

    charges = i128(row.duty.units) + row.tax.units + row.storage.units + row.fee.units
    if charges != row.to_pay.units {
      fail Mistake { line, message: "duty, tax, storage and fee don't add up to to_pay" }
    }

    rows.push(row)
  })

  rows
}

// Each row adds up, and is for a case of its own.
spec fn are_sound(rows: [ReleaseRow]) -> Bool {
  every at, row in rows {
    row.adds_up() and every earlier in 0..at { rows[earlier].id != row.id }
  }
}

pub fn pack(rows: [ReleaseRow]) -> Released {
  claim every row in rows {
    result.has(row.id.text.bytes) and result.refs.has(row.ref.text)
  }

  var released = Released.new()
  for row in rows {
    // If two rows share an id, the stock may still have the row of whichever case left later.
    day = calendar_day(row.day)
    released.add(row.id.text, max(day, released.day_of(row.id.text) else day))
    released.refs.add(row.ref.text)
  }

  released
}

// Does what `parse` and `pack` do, far more quickly, or else fails.
pub fn scan(source: Source, cuts: Cuts = Cuts {}) -> Released {
  var released = Released.new()
  for part in pieces.read_parts<ReleaseRow, Part>(source, cuts, scan_part) {
    for number in 0..part.refs.count() { released.refs.add(part.refs.get(number)) }
    for (id, day) in part.cases {
      if released.day_of(id) is not none { fail Unusual {} }
      released.add(id, day)
    }
  }

  released
}

data Part { cases: List<(Text, CalendarDay)> = [], refs: Names = Names.new() }

fn scan_part(edit file: Pieces) -> Part {
  var part = Part {}, hasher = Hasher.new()
  var vintages = Distinct.in_column(file, "vintage"), bottles = Distinct.in_column(file, "bottles")
  var strengths = Distinct.in_column(file, "abv"), routes = Distinct.in_column(file, "route")
  while file.next() {
    found = file.cells
    var days = List.filled(found.rows, u64(0)), unused = List.filled(found.rows, u64(0))
    date_columns.convert(found, file.column("day"), edit days)
    found.each(file.column("case"), (row, text, size) => {
      id = cells.name_in(text[..size])
      if id.is_empty() { fail Unusual {} }
      part.cases.push((id, u32(days[row])))
    })

    name_columns.number(found, file.column("ref"), edit part.refs, edit unused)

    // The other columns only have to be checked.
    check_amounts(file)
    for name in ["owner", "wine"] { hasher.hash(found, file.column(name), edit unused) }
    vintages.add(found, edit unused)
    bottles.add(found, edit unused)
    strengths.add(found, edit unused)
    routes.add(found, edit unused)
  }

  vintages.check<Vintage?>()
  bottles.check<Bottles>()
  strengths.check<Strength?>()
  routes.check<Route>()
  part
}

// The different cells of a column that has few, so that each is checked just once.
data Distinct { cache: Cache, seen: Names = Names.new() }

fn Distinct.in_column(file: Pieces, name: Str) -> Distinct {
  Distinct { cache: Cache.new(file.column(name)) }
}

fn Distinct.add(edit self, found: Cells, edit numbers: [u64]) {
  @cache.number(found, edit @seen, edit numbers)
}

fn Distinct.check<T: Owned + csv.Csv>(self) {
  if sheet.decode_all<T>(@seen) is none { fail Unusual {} }
}

fn check_amounts(file: Pieces) {
  _ = read_cents(file, "value")
  charges = ["duty", "tax", "storage", "fee"].map(name => read_cents(file, name))
  for row, to_pay in read_cents(file, "to_pay") {
    if charges.sum(column => column[row]) != to_pay { fail Unusual {} }
  }
}

// An amount of over a trillion is left to the plain reader.
fn read_cents(file: Pieces, name: Str) -> List<u64> {
  var thousandths = List.filled(file.cells.rows, u64(0))
  value_columns.convert(file.cells, file.column(name), edit thousandths)
  if thousandths.any(amount => amount % 10 != 0) { fail Unusual {} }
  thousandths.map(amount => amount / 10)
}
