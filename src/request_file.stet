// Reads a file of requests.
import csv
import ./bottles { Bottles }
import ./cells { Unusual }
import ./columns { Cache }
import ./pieces { Cuts, Pieces, Source }
import ./requests { Batch, CaseCount, Part, Requests }
import ./sheet
import ./tariff { Route }
import ./tidying { TidyName }
import ./wines { Vintage, Wine }

pub data RequestRow {
  owner: TidyName,
  wine: Wine,
  vintage: Vintage?,  // If this is none, any vintage will do.
  bottles: Bottles?,  // If this is none, any bottles will do.
  cases: CaseCount,
  route: Route,
}

pub RequestRow is csv.Csv

// The plain way to read the requests, which says what any mistake is.
pub fn parse(text: Str) -> List<RequestRow> {
  var rows = List<RequestRow>()
  sheet.each_row<RequestRow>(text, (take row, _) => rows.push(row))
  rows
}

pub fn pack(rows: [RequestRow]) -> Requests {
  var part = Part.new(), batch = Batch.new()
  batch.reset(rows.size)
  for at, row in rows {
    batch.column(:owner)[at] = part.catalog.owners.add(row.owner.text)
    batch.column(:wine)[at] = part.catalog.add_wine(row.wine.text())
    batch.column(:vintage)[at] = part.vintages.add(row.vintage?.text() else "")
    batch.column(:bottles)[at] = part.bottles.add(row.bottles?.text() else "")
    batch.column(:cases)[at] = part.counts.add("{row.cases}")
    batch.column(:route)[at] = part.routes.add(row.route.name)
  }

  part.add(batch)
  Requests.new([part]) else panic("each row was checked as it was read")
}

// Does what `parse` and `pack` do, far more quickly, or else fails.
pub fn scan(source: Source, cuts: Cuts = Cuts {}) -> Requests {
  Requests.new(pieces.read_parts<RequestRow, Part>(source, cuts, scan_part)) else fail Unusual {}
}

fn scan_part(edit file: Pieces) -> Part {
  var part = Part.new(), batch = Batch.new()
  var caches = List.filled(4, Cache.new())
  while file.next() {
    found = file.cells
    batch.reset(found.rows)
    columns.number(found, file.column("owner"), edit part.catalog.owners, edit batch.column(:owner))
    part.catalog.number_wines(found, file.column("wine"), edit batch.column(:wine))
    caches[0].number(found, file.column("vintage"), edit part.vintages, edit batch.column(:vintage))
    caches[1].number(found, file.column("bottles"), edit part.bottles, edit batch.column(:bottles))
    caches[2].number(found, file.column("cases"), edit part.counts, edit batch.column(:cases))
    caches[3].number(found, file.column("route"), edit part.routes, edit batch.column(:route))
    part.add(batch)
  }

  part
}
