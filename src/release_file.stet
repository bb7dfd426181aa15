// The record of the cases that have left the cellar, which is releases.csv.
import csv
import time { Date }
import ./bottles { Bottles }
import ./cases { calendar_day }
import ./released { Released }
import ./sheet { Mistake }
import ./tariff { Route }
import ./tidying { TidyName }
import ./units { Amount, Strength }
import ./wines { Vintage, Wine }

pub data ReleaseRow {
  ref: TidyName,
  day: Date,
  id: TidyName,
  owner: TidyName,
  wine: Wine,
  vintage: Vintage?,
  bottles: Bottles,
  abv: Strength?,
  route: Route,
  value: Amount,
  duty: Amount,
  tax: Amount,
  storage: Amount,
  fee: Amount,
  to_pay: Amount,
}

pub ReleaseRow is csv.Csv { id as "case" }

pub spec fn ReleaseRow.adds_up(self) -> Bool {
  @duty.units + @tax.units + @storage.units + @fee.units == @to_pay.units
}

// The plain way to read the record, which says what any mistake is.
pub fn parse(text: Str) -> List<ReleaseRow> {
  claim if succeeds { are_sound(result) }

  var rows = List<ReleaseRow>(), ids = Set<Text>()
  sheet.each_row<ReleaseRow>(text, (take row, line) => {
    invariant are_sound(rows) and every listed in rows { ids.has(listed.id.text) }

    if not ids.add(row.id.text) {
      fail Mistake { line, message: "case {row.id} is listed twice" }
    }

    charges = i128(row.duty.units) + row.tax.units + row.storage.units + row.fee.units
    if charges != row.to_pay.units {
      fail Mistake { line, message: "duty, tax, storage and fee don't add up to to_pay" }
    }

    rows.push(row)
  })

  rows
}

// Each row adds up, and is for a case of its own.
spec fn are_sound(rows: [ReleaseRow]) -> Bool {
  every at, row in rows {
    row.adds_up() and every earlier in 0..at { rows[earlier].id != row.id }
  }
}

pub fn pack(rows: [ReleaseRow]) -> Released {
  var released = Released.new()
  for row in rows { released.add(row.id.text, calendar_day(row.day)) }
  released
}
