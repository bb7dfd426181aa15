// Reads a file of requests.
import csv
import ./batches { Batch }
import ./bottles { Bottles }
import ./cells { Unusual }
import ./name_columns
import ./pieces { Cuts, Pieces, Source }
import ./requests { CaseCount, Column, Part, Requests }
import ./sheet { Mistake }
import ./short_columns { Cache }
import ./tariff { Route }
import ./tidying { TidyName }
import ./vintages { Vintage }

pub data RequestRow {
  owner: TidyName,
  wine: TidyName,
  vintage: Vintage?,  // If this is none, any vintage will do.
  bottles: Bottles?,  // If this is none, any bottles will do.
  cases: CaseCount,
  route: Route,
  case: Text = "",  // As it was typed. If this tidies to nothing, any case will do.
}

pub RequestRow is csv.Csv

const optional_columns: [Str] = ["case"]

pub fn RequestRow.id(self) -> TidyName? { TidyName.read(@case) }

// The plain way to read the requests, which says what any mistake is.
pub fn parse(text: Str) -> List<RequestRow> {
  var rows = List<RequestRow>()
  sheet.each_row<RequestRow>(text, (take row, line) => {
    if row.id() is not none and row.cases != 1 {
      fail Mistake { line, message: "cases: must be 1 for a request that names a case" }
    }

    rows.push(row)
  }, optional_columns)

  rows
}

pub fn pack(rows: [RequestRow]) -> Requests {
  var part = Part.new(), batch = Batch.new(Column.all)
  batch.reset(rows.size)
  for at, row in rows {
    batch.owners()[at] = part.catalog.owners.add(row.owner.text)
    batch.column(:wine)[at] = part.catalog.add_wine(row.wine.text)
    batch.column(:vintage)[at] = part.vintages.add(row.vintage?.text() else "")
    batch.column(:bottles)[at] = part.bottles.add(row.bottles?.text() else "")
    batch.column(:cases)[at] = part.counts.add("{row.cases}")
    batch.column(:route)[at] = part.routes.add(row.route.name)
    batch.column(:id)[at] = part.ids.add(row.case)
  }

  part.add(batch)
  Requests.new([part]) else panic("each row was checked as it was read")
}

// Does what `parse` and `pack` do, far more quickly, or else fails.
pub fn scan(source: Source, cuts: Cuts = Cuts {}) -> Requests {
  parts = pieces.read_parts<RequestRow, Part>(source, cuts, scan_part, optional_columns)
  Requests.new(parts) else fail Unusual {}
}

fn scan_part(edit file: Pieces) -> Part {
  var part = Part.new(), batch = Batch.new(Column.all)
  var vintages = Cache.new(file.column("vintage")), bottles = Cache.new(file.column("bottles"))
  var counts = Cache.new(file.column("cases")), routes = Cache.new(file.column("route"))
  var ids = file.find_column("case").map(column => Cache.new(column))
  while file.next() {
    found = file.cells
    batch.reset(found.rows)
    name_columns.number(found, file.column("owner"), edit part.catalog.owners, edit batch.owners())
    part.catalog.number_wines(found, file.column("wine"), edit batch.column(:wine))
    vintages.number(found, edit part.vintages, edit batch.column(:vintage))
    bottles.number(found, edit part.bottles, edit batch.column(:bottles))
    counts.number(found, edit part.counts, edit batch.column(:cases))
    routes.number(found, edit part.routes, edit batch.column(:route))
    if edit ids is some(cache) { cache.number(found, edit part.ids, edit batch.column(:id)) }
    part.add(batch)
  }

  part
}
