// What the CSV files have in common: a header row, trimmed cells, and mistakes reported by line.
import csv

pub data Mistake { line: Int, message: Text }

const options = csv.RecordOptions { trim_cells: true }

// Calls `handle` with each row and its line number. Rows with nothing in them are skipped.
pub fn each_row<T: csv.Csv + Owned>(text: Str, handle: fn(take T, Int) fails Mistake) {
  {
    var reader = csv.named_reader(text, ',')
    reader.rename_columns(name => name.trim().lower_ascii())
    for column in csv.column_names<T>() {
      if not reader.names.has(column) {
        fail Mistake { line: reader.line, message: "the column {column} is missing" }
      }
    }

    while reader.next() {
      if reader.row.all(cell => cell.is_blank()) { continue }
      handle(reader.decode<T>(options), reader.line)
    }
  } catch failure {
    fail match failure {
      Mistake(mistake) => mistake
      csv.ParseError(e) => Mistake { line: e.line, message: "{e.kind.message()}" }
      csv.RecordError(e) => Mistake { line: e.line, message: describe(e) }
    }
  }
}

fn describe(e: csv.RecordError) -> Text {
  if e.hint.is_empty() { "{e.column}: {e.message}" } else { "{e.column}: {e.message} ({e.hint})" }
}
