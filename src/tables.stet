// Tables of quotes. They look just as `unicode.format_table` would make them, but no cell is ever a
// text of its own: one pass finds the columns' widths, and another writes each row in place.
import cpu/simd512
import ./buffer { Buffer }
import ./cases { Case, eight_spaces }
import ./dollars { Texts, least_large }
import ./labels { Label, Labels }
import ./prices { Cents, Prices }
import ./stock { Stock }
import ./tariff { Route, Tariff }
import ./vintages { no_vintage, padded_vintage, vintage_size }

const gap = 2

// What all of a cellar's tables have in common.
pub type Style {
  stock: read Stock,
  wines: Labels,
  bottles: Labels,
  amount_headings: List<List<(Text, Size)>>,  // By route, with their widths.
}

pub fn Style.new(stock: Stock, tariff: Tariff) -> Style {
  amount_headings = Route.all.map(route => {
    names: List<Text> = ["Value"] + tariff.charges(route).map(charge => charge.name) + ["To pay"]
    names.map(name => labels.cell(name))
  })

  Style {
    stock,
    wines: Labels.new(stock.catalog.wines),
    bottles: Labels.new(stock.catalog.bottles),
    amount_headings,
  }
}

// A batch of priced cases, with what both routes' tables need of each.
pub type Rows {
  pub readonly prices: Prices,
  wines: List<Label>,
  widths: List<Widths>,
  amounts: List<List<Texts>>,  // By route and column.
}
  claim @amounts.size == Route.all.size
  claim every route: Route {
    are_texts_of(@amounts[Int(route)], @prices.quotes(route).columns)
  }

spec fn are_texts_of(texts: [Texts], columns: [List<Cents>]) -> Bool {
  texts.size <= columns.size and every at, column in texts { column.amounts == columns[at] }
}

// Each case in `from..to` has a quote, so for local release its strength is known.
spec fn Rows.are_quoted(self, route: Route, from: Int, to: Int) -> Bool {
  if not 0 <= from <= to <= @prices.cases.size { return false }
  every at in from..to {
    @prices.quotes(route).refusals[at] is none
      and (route is :export or @prices.cases[at].abv is not none)
  }
}

data Widths { id: Size = "Total".size, wine: Size = "Wine".size, bottles: Size = "Bottles".size }

// The rows can be measured for either route, but only written for `routes`.
pub simd fn Rows.new(style: Style, take prices: Prices, routes: [Route]) -> Rows {
  claim result.prices == old prices

  // Output soon pushes the labels out of the cache, so they're fetched in a loop of their own.
  labeled = prices.cases.map(case => style.wines.get(case.wine))
  widths = List.filled_by(labeled.size, at => {
    case = prices.cases[at]
    style.wines.prefetch(labeled[at])
    Widths {
      id: if case.id.is_long() { style.long_id(case).1 } else { case.id.short_size() },
      wine: labeled[at].width + vintage_size(case.vintage) + Int(case.vintage != no_vintage),
      bottles: style.bottles.get(case.bottles).width,
    }
  })

  amounts = Route.all.map(route => texts_of(prices.quotes(route).columns, routes.has(route)))
  Rows { prices, wines: labeled, widths, amounts }
}

fn texts_of(columns: [List<Cents>], is_needed: Bool) -> List<Texts> {
  claim are_texts_of(result, columns)

  if is_needed { columns.map(cents => Texts.of(cents)) } else { [] }
}

pub fn Rows.size(self) -> Size { @prices.cases.size }

inline fn Widths.widen(edit self, other: Widths) {
  @id = max(@id, other.id)
  @wine = max(@wine, other.wine)
  @bottles = max(@bottles, other.bottles)
}

// The widths and sums of the quotes that have been measured. No amount is wider than its sum.
pub type QuoteTable {
  pub readonly route: Route,
  pub readonly rows: Size = 0,
  widths: Widths = Widths {},
  sums: List<i128>,
  ends: List<Size>,  // Where each column of amounts ends, counting from the start of the bottles.
}

pub fn QuoteTable.new(style: Style, route: Route) -> QuoteTable {
  columns = style.amount_headings[Int(route)].size
  QuoteTable { route, sums: List.filled(columns, i128(0)), ends: List.filled(columns, 0) }
}

pub fn QuoteTable.clear(edit self) {
  @sums.fill(0)
  self = QuoteTable { route: @route, sums: @sums.take(), ends: @ends.take() }
}

// Makes room for the cases in `from..to` that have a quote.
pub simd fn QuoteTable.measure(edit self, style: Style, rows: Rows, from: Size, to: Size) {
  quotes = rows.prices.quotes(@route)
  var widths = @widths, count = 0
  refusals = quotes.refusals[from..to]
  for at, needed in rows.widths[from..to] {
    if refusals[at] is not none { continue }
    widths.widen(needed)
    count += 1
  }

  @widths = widths
  @rows += count
  for column, edit sum in @sums { sum += sum_of(quotes.columns[column][from..to]) }
  @place_amounts(style)
}

// Makes room for the quotes that `other` has measured.
pub fn QuoteTable.include(edit self, style: Style, other: QuoteTable) {
  @widths.widen(other.widths)
  @rows += other.rows
  for column, edit sum in @sums { sum += other.sums[column] }
  @place_amounts(style)
}

// An amount is below 2^52, so this many can't overflow 64 bits.
const summed_at_once = (1 << 11) - 1

inline fn sum_of(amounts: [Cents]) -> i128 {
  if amounts.size > summed_at_once { return amounts.sum(cents => i128(cents)) }
  var sum = 0
  for at, cents in amounts {
    // This drops the guard on `+=`, so that the loop can use vectors.
    invariant 0 <= sum <= at * (1 << 52)

    sum += cents
  }

  sum
}

inline fn QuoteTable.place_amounts(edit self, style: Style) {
  var end = @widths.bottles
  for column, (_, heading_width) in style.amount_headings[Int(@route)] {
    end += gap + max(heading_width, dollars.width(@sums[column]))
    @ends[column] = end
  }
}

fn Style.long_id(self, case: Case) -> (Text, Size) { labels.cell(@stock.id_text(case)) }

inline fn QuoteTable.wine_start(self) -> Int { @widths.id + gap }

inline fn QuoteTable.bottles_start(self) -> Int { @wine_start() + @widths.wine + gap }

inline fn QuoteTable.last_end(self) -> Int { @ends[@ends.size - 1] }

// A table with no rows has no headings and no sums.
pub fn QuoteTable.put_headings(self, style: Style, edit out: Buffer) {
  if @rows == 0 { return }
  headings = style.amount_headings[Int(@route)]
  size = @bottles_start() + @last_end() + headings.sum(((text, width)) => text.size - width)
  out.add_with(size + 1, (edit line) => {
    put(edit line, 0, "Case")
    put(edit line, @wine_start(), "Wine")
    put(edit line, @bottles_start(), "Bottles")
    var origin = @bottles_start()
    for column, (text, width) in headings {
      put(edit line, origin + @ends[column] - width, text)
      origin += text.size - width
    }

    line[size] = '\n'
  })
}

inline fn put(edit line: [u8], at: Int, text: [u8]) { line[at..][..text.size].copy_from(text) }

// Writes a row for each case in `from..to` that has a quote. They have to have been measured.
pub fn QuoteTable.put_rows(self, style: Style, rows: Rows, from: Size, to: Size, edit out: Buffer) {
  claim every at in from..min(to, rows.size()) {
    if rows.are_quoted(@route, at, at + 1) {
      any QuoteTable.put_run(first: start, count: size) returned _ { start <= at < start + size }
    }
  }

  refusals = rows.prices.quotes(@route).refusals[..to]
  var first = from
  while first < to {
    ahead = refusals[first..].first_items(longest_run)
    count = ahead.find_where(refusal => refusal is not none) else ahead.size
    if count > 0 { @put_run(style, rows, first, count, edit out) }
    first += max(count, 1)
  }
}

// Rows are written a column at a time, in runs that fit in the fastest cache.
const longest_run = 64

// Names spill spaces to their right and amounts to their left, so this works in from each end.
simd fn QuoteTable.put_run(
  self,
  style: Style,
  rows: Rows,
  first: Size,
  count: Size,
  edit out: Buffer,
) {
  require count <= longest_run
  proved require rows.are_quoted(@route, first, first + count)
  claim before QuoteTable.put_amounts(_, _, start, starts, _) {
    start == first and starts.size == count
  }

  simd512.enable()
  (run, labeled) = (rows.prices.cases[first..][..count], rows.wines[first..][..count])
  (wine_start, bottles_start, last_end) = (@wine_start(), @bottles_start(), @last_end())
  for wine in labeled { style.wines.prefetch(wine) }
  var origins = [Size(0); longest_run]  // Where each row's bottles go.
  for at, case in run {
    wine = labeled[at]
    origin = bottles_start + wine.size - wine.width
    if case.id.is_long() { style.put_long_id(case, edit out) }
    origins[at] = out.size + origin
    out.add_with(origin + last_end + 1, (edit line) => {
      if not case.id.is_long() {
        line.store_le64(0, case.id.head ^ eight_spaces)
        line.store_le64(8, case.id.tail ^ eight_spaces)
      }

      style.wines.put(wine, edit line[wine_start..])
      line.store_le32(wine_start + wine.size + 1, padded_vintage(case.vintage))
      line[origin + last_end] = '\n'
    })
  }

  @put_amounts(rows, first, origins[..count], edit out.written())
  edit text = out.written()
  for at, case in run {
    style.bottles.put_narrow(style.bottles.get(case.bottles), edit text[origins[at]..])
  }
}

// Writes the id, but only counts the bytes by which it's longer than it's wide. Counted from there,
// the rest of its row is where it would be after a short id.
fn Style.put_long_id(self, case: Case, edit out: Buffer) {
  (id, width) = @long_id(case)
  out.add(id)
  out.back_up(width)
}

// This is the only place where a case's amounts are written.
inline fn QuoteTable.put_amounts(self, rows: Rows, first: Size, origins: [Size], edit text: [u8]) {
  proved require rows.are_quoted(@route, first, first + origins.size)
  claim before put_column(amounts, _, start, starts, end, _) {
    start == first
      and starts == origins
      and any column, quoted in rows.prices.quotes(@route).columns {
        amounts == quoted and @ends.get(column) == end
      }
  }

  (columns, texts) = (rows.prices.quotes(@route).columns[..], rows.amounts[Int(@route)][..])
  for column, end in reverse @ends {
    put_column(columns[column], texts[column], first, origins, end, edit text)
  }
}

inline fn put_column(
  amounts: [Cents],
  texts: Texts,
  first: Size,
  origins: [Size],
  end: Size,
  edit text: [u8],
) {
  proved require texts.amounts == amounts
  claim before Texts.put_column(_, start, starts, last, _) {
    start == first and starts == origins and last == end
  }

  claim before dollars.put(_, last, cents) {
    any at, origin in origins { last == origin + end and cents == amounts[first + at] }
  }

  if are_small(amounts[first..][..origins.size]) {
    texts.put_column(first, origins, end, edit text)
  } else {
    for at, origin in origins { dollars.put(edit text, origin + end, amounts[first + at]) }
  }
}

inline fn are_small(amounts: [Cents]) -> Bool {
  claim if result {
    every cents in amounts { cents < least_large }
  }

  var largest = 0
  for cents in amounts { largest = max(largest, cents) }
  largest < least_large
}

pub fn QuoteTable.put_sums(self, edit out: Buffer) {
  if @rows == 0 { return }
  size = @bottles_start() + @last_end()
  out.add_with(size + 1, (edit line) => {
    put(edit line, 0, "Total")
    line[size] = '\n'
    for column, sum in reverse @sums {
      dollars.put(edit line, @bottles_start() + @ends[column], sum)
    }
  })
}
