// What was released on a span of days, and what's owed for it.
import cli
import time { Date }
import unicode { Align }
import ./release_file { ReleaseRow }
import ./tariff { Route }
import ./units { Amount }

pub data Days {
  from: Date,  // the first day to list
  to: Date,    // the last day to list
} where from <= to, "--from is after --to"

pub Days is cli.Cli { from as "--from DATE", to as "--to DATE" }

table Column | heading: Str {
  value      | "Value"
  duty       | "Duty"
  tax        | "Tax"
  storage    | "Storage"
  fee        | "Fee"
  to_pay     | "To pay"
}

fn amount(row: ReleaseRow, column: Column) -> Amount {
  match column {
    :value => row.value
    :duty => row.duty
    :tax => row.tax
    :storage => row.storage
    :fee => row.fee
    :to_pay => row.to_pay
  }
}

pub fn text(record: [ReleaseRow], days: Days) -> Text {
  var out = "Releases from {days.from} to {days.to}, in SGD\n"
  for route in Route.all {
    out.add("\nFor {route.title}\n")
    out.add(Section.new(record, days, route).text())
  }

  out
}

// One route's rows, and each column's total in cents, which can be too large for an Amount.
data Section { rows: List<ReleaseRow>, totals: List<i128> }

spec fn is_listed(row: ReleaseRow, days: Days, route: Route) -> Bool {
  row.route == route and not (row.day < days.from or row.day > days.to)
}

fn Section.new(record: [ReleaseRow], days: Days, route: Route) -> Section {
  claim is_permutation(result.rows, record.filter(row => is_listed(row, days, route)))
  claim result.totals.size == Column.all.size
  claim every column: Column {
    result.totals[Int(column)]
      == record.filter(row => is_listed(row, days, route)).sum(row => amount(row, column).units)
  }

  rows = record.filter(row => days.from <= row.day <= days.to and row.route == route)
  totals = Column.all.map(column => rows.sum(row => i128(amount(row, column).units)))
  Section { rows: rows.sorted_by(row => row.day), totals }
}

const name_headings: List<Text> = ["Day", "Ref", "Case", "Owner"]

fn Section.text(self) -> Text {
  if @rows.is_empty() { return "None.\n" }
  var lines: List<List<Text>> = [name_headings + Column.all.map(column => Text(column.heading))]
  for row in @rows {
    names: List<Text> = [row.day.text(), row.ref.text, row.id.text, row.owner.text]
    lines.push(names + Column.all.map(column => in_dollars(amount(row, column).units)))
  }

  total_names: List<Text> = ["Total", "", "", ""]
  lines.push(total_names + @totals.map(in_dollars))
  unicode.format_table(lines, name_headings.map(_ => Align.left) + @totals.map(_ => Align.right))
}

fn in_dollars(cents: i128) -> Text {
  "{(cents / 100).text().with_commas()}.{Int(cents % 100).zero_pad(2)}"
}
