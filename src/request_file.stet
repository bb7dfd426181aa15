// Reads a file of requests.
import csv
import ./bottles { Bottles }
import ./packed
import ./requests { CaseCount, Column, Part, Requests }
import ./sheet
import ./tariff { Route }
import ./units { Name }
import ./wines { Vintage, Wine }

pub data RequestRow {
  owner: Name,
  wine: Wine,
  vintage: Vintage?,  // If this is none, any vintage will do.
  bottles: Bottles?,  // If this is none, any bottles will do.
  cases: CaseCount,
  route: Route,
}

pub RequestRow is csv.Csv

pub fn parse(text: Str) -> List<RequestRow> {
  var rows = List<RequestRow>()
  sheet.each_row<RequestRow>(text, (take row, _) => rows.push(row))
  rows
}

pub fn pack(rows: [RequestRow]) -> Requests {
  var part = Part.new(), batch = packed.new_columns<requests.column_count>(rows.size)
  for at, row in rows {
    batch[Int(Column.owner)][at] = part.catalog.owners.add(row.owner)
    batch[Int(Column.wine)][at] = part.catalog.wines.add(row.wine.text())
    batch[Int(Column.vintage)][at] = part.vintages.add(row.vintage?.text() else "")
    batch[Int(Column.bottles)][at] = part.bottles.add(row.bottles?.text() else "")
    batch[Int(Column.cases)][at] = part.counts.add("{row.cases}")
    batch[Int(Column.route)][at] = part.routes.add(row.route.name)
  }

  part.add(edit batch, rows.size)
  Requests.new([part]) else panic("each row was checked as it was read")
}
