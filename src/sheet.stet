// What the CSV files have in common: a header row, trimmed cells, and mistakes reported by line.
import csv
import ./names { Names }

pub data Mistake { line: Int, message: Text }

const options = csv.RecordOptions { trim_cells: true }

// Reads the header, which has to have all of the columns of a T.
pub fn open<T: csv.Csv>(text: Str) -> csv.Reader {
  var reader = csv.named_reader(text, ',')
  reader.rename_columns(name => name.trim().lower_ascii())
  for column in csv.column_names<T>() {
    if not reader.names.has(column) {
      fail Mistake { line: reader.line, message: "the column {column} is missing" }
    }
  }

  reader
}

// Calls `handle` with each row and its line number. Rows with nothing in them are skipped.
pub fn each_row<T: csv.Csv + Owned>(text: Str, handle: fn(take T, Int) fails Mistake) {
  {
    var reader = open<T>(text)
    while reader.next() {
      if reader.row.all(cell => cell.is_blank()) { continue }
      handle(reader.decode<T>(options), reader.line)
    }
  } catch failure {
    fail match failure {
      Mistake(mistake) => mistake
      csv.ParseError(e) => Mistake { line: e.line, message: "{e.kind.message()}" }
      csv.RecordError(e) => Mistake { line: e.line, message: describe(e) }
    }
  }
}

fn describe(e: csv.RecordError) -> Text {
  if e.hint.is_empty() { "{e.column}: {e.message}" } else { "{e.column}: {e.message} ({e.hint})" }
}

data Cell<T> { value: T }

Cell<T: csv.Csv> is csv.Csv

// Converts a cell's contents just as `each_row` would, or returns none if they aren't a T.
pub fn decode_cell<T: Owned + csv.Csv>(contents: Str) -> T? {
  var reader = csv.reader("\"{contents.replace("\"", "\"\"")}\"", ',')
  {
    _ = reader.next()
    some(reader.decode<Cell<T>>(options).value)
  } catch _ {
    none
  }
}

pub fn decode_all<T: Owned + csv.Csv>(contents: Names) -> List<T>? {
  var values = List<T>()
  for number in 0..contents.count() { values.push(try decode_cell<T>(contents.get(number))) }
  values
}
