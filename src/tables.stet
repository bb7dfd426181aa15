// Tables of quotes. They look just as `unicode.format_table` would make them, but no cell is ever a
// text of its own: one pass finds the columns' widths, and another writes each row in place.
import ./buffer { Buffer }
import ./cases { Case, eight_spaces }
import ./dollars
import ./labels { Labels }
import ./prices { Prices, Quote }
import ./stock { Stock }
import ./tariff { Route, Tariff }
import ./wines { no_vintage, vintage_size }

const gap = 2

// What all of a cellar's tables have in common.
pub type Style {
  stock: read Stock,
  wines: Labels,
  bottles: Labels,
  amount_headings: List<List<(Text, Size)>>,  // By route, with their widths.
}

pub fn Style.new(stock: Stock, tariff: Tariff) -> Style {
  amount_headings = Route.all.map(route => {
    names: List<Text> = ["Value"] + tariff.charges(route).map(charge => charge.name) + ["To pay"]
    names.map(name => labels.cell(name))
  })

  Style {
    stock,
    wines: Labels.new(stock.catalog.wines),
    bottles: Labels.new(stock.catalog.bottles),
    amount_headings,
  }
}

// The widths and sums of the quotes that have been measured. No amount is wider than its sum.
pub type Table {
  pub readonly route: Route,
  pub readonly rows: Size = 0,
  id_width: Int = "Total".size,
  wine_width: Int = "Wine".size,
  bottles_width: Int = "Bottles".size,
  sums: List<i128>,
  ends: List<Int>,  // Where each column of amounts ends, counting from the start of the bottles.
}

pub fn Table.new(style: Style, route: Route) -> Table {
  columns = style.amount_headings[Int(route)].size
  Table { route, sums: List.filled(columns, i128(0)), ends: List.filled(columns, 0) }
}

pub fn Table.clear(edit self) {
  @sums.fill(0)
  self = Table { route: @route, sums: @sums.take(), ends: @ends.take() }
}

// Makes room for the cases in `from..to` that have a quote.
pub simd fn Table.measure(edit self, style: Style, prices: Prices, from: Size, to: Size) {
  for at in from..to {
    :quoted(quote) = prices.quote(at, @route) else continue
    case = prices.cases[at]
    id_width = if case.id.is_long() { style.long_id(case).1 } else { case.id.short_size() }
    vintage_width = vintage_size(case.vintage) + Int(case.vintage != no_vintage)
    @id_width = max(@id_width, id_width)
    @wine_width = max(@wine_width, style.wines.get(case.wine).width + vintage_width)
    @bottles_width = max(@bottles_width, style.bottles.get(case.bottles).width)
    @rows += 1
    @sums[0] += quote.value.units
    for line, amount in quote.lines { @sums[line + 1] += amount.units }
    @sums[quote.lines.size + 1] += quote.total.units
  }

  var end = @bottles_width
  for column, (_, heading_width) in style.amount_headings[Int(@route)] {
    end += gap + max(heading_width, dollars.width(@sums[column]))
    @ends[column] = end
  }
}

fn Style.long_id(self, case: Case) -> (Text, Size) { labels.cell(@stock.id_text(case)) }

inline fn Table.wine_start(self) -> Int { @id_width + gap }

inline fn Table.bottles_start(self) -> Int { @wine_start() + @wine_width + gap }

inline fn Table.last_end(self) -> Int { @ends[@ends.size - 1] }

// A table with no rows has no headings and no sums.
pub fn Table.put_headings(self, style: Style, edit out: Buffer) {
  if @rows == 0 { return }
  headings = style.amount_headings[Int(@route)]
  size = @bottles_start() + @last_end() + headings.sum(((text, width)) => text.size - width)
  out.add_with(size + 1, (edit line) => {
    put(edit line, 0, "Case")
    put(edit line, @wine_start(), "Wine")
    put(edit line, @bottles_start(), "Bottles")
    var origin = @bottles_start()
    for column, (text, width) in headings {
      put(edit line, origin + @ends[column] - width, text)
      origin += text.size - width
    }

    line[size] = '\n'
  })
}

inline fn put(edit line: [u8], at: Int, text: [u8]) { line[at..][..text.size].copy_from(text) }

// Writes a row for each case in `from..to` that has a quote. They have to have been measured.
pub simd fn Table.put_rows(
  self,
  style: Style,
  prices: Prices,
  from: Size,
  to: Size,
  edit out: Buffer,
) {
  for at in from..to {
    if prices.quote(at, @route) is :quoted(quote) {
      @put_row(style, prices.cases[at], quote, edit out)
    }
  }
}

// Names spill spaces to their right and amounts to their left, so this works inward from each end.
inline fn Table.put_row(self, style: Style, case: Case, quote: Quote, edit out: Buffer) {
  if case.id.is_long() {
    (id, width) = style.long_id(case)
    out.add_with(@wine_start() + id.size - width, (edit cell) => put(edit cell, 0, id))
  } else {
    out.add_with(@wine_start(), (edit cell) => {
      cell.store_le64(0, case.id.head ^ eight_spaces)
      cell.store_le64(8, case.id.tail ^ eight_spaces)
    })
  }

  wine = style.wines.get(case.wine)
  origin = @wine_width + gap + wine.size - wine.width
  size = origin + @last_end()
  out.add_with(size + 1, (edit line) => {
    style.wines.put(wine, edit line)
    line.store_le32(wine.size + 1, wines.padded_vintage(case.vintage))
    line[size] = '\n'
    dollars.put(edit line, size, u64(quote.total.units))
    for at, amount in reverse quote.lines {
      dollars.put(edit line, origin + @ends[at + 1], u64(amount.units))
    }

    dollars.put(edit line, origin + @ends[0], u64(quote.value.units))
    style.bottles.put_narrow(style.bottles.get(case.bottles), edit line[origin..])
  })
}

pub fn Table.put_sums(self, edit out: Buffer) {
  if @rows == 0 { return }
  size = @bottles_start() + @last_end()
  out.add_with(size + 1, (edit line) => {
    put(edit line, 0, "Total")
    line[size] = '\n'
    for column, sum in reverse @sums {
      dollars.put_sum(edit line, @bottles_start() + @ends[column], sum)
    }
  })
}
