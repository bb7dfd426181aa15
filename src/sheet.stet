// What the CSV files have in common: a header row, trimmed cells, and mistakes reported by line.
import csv
import ./names { Names }
import ./tidying { tidy }

// `line` is none for a mistake in the file as a whole.
pub data Mistake { line: Int?, message: Text }

const options = csv.RecordOptions { trim_cells: true }

// `names` are tidied and in lower case, and are blank for the columns that are ignored.
pub data Header { names: List<Text>, last_line: Size }

// Reads the header, which has to have each of the columns of a T just once, but may lack those that
// are `optional`.
pub fn read_header<T: csv.Csv>(text: Str, optional: [Str] = []) -> Header {
  var reader = csv.reader(text, ',')
  _ = reader.next()
  used = csv.column_names<T>()
  headings = reader.row.map(heading => tidy(heading))
  names = headings.map(heading => heading.lower_ascii())

  // An optional column is never missing, so a slip in its heading would go unnoticed.
  for at, name in names {
    if not used.has(name)
        and optional.first_where(column => name.starts_with(column)) is some(meant) {
      fail Mistake {
        line: reader.line,
        message: "the heading {headings[at]} is too like {meant} to be ignored",
      }
    }
  }

  for column in used {
    if names.count(name => name == column) > 1 {
      fail Mistake { line: reader.line, message: "two columns have the same name" }
    }

    if not names.has(column) and not optional.has(column) {
      fail Mistake { line: reader.line, message: "the column {column} is missing" }
    }
  }

  Header {
    names: names.map(name => if used.has(name) { name } else { "" }),
    last_line: reader.line + reader.row.sum(heading => heading.count("\n")),
  }
}

// The library's reader refuses any repeated heading but a blank one, so it's given these names in
// place of the file's. Each row stays on its line.
fn with_header(text: Str, header: Header) -> Text {
  var rows = text
  for _ in 0..header.last_line { rows = rows.cut('\n').1 else "" }
  "{header.names.join(",")}{"\n".repeat(header.last_line)}{rows}"
}

// Calls `handle` with each row and its line number. Rows with nothing in them are skipped.
pub fn each_row<T: csv.Csv + Owned>(
  text: Str,
  handle: fn(take T, Int) fails Mistake,
  optional: [Str] = [],
) {
  row_options = csv.RecordOptions { ..options, allow_missing: optional }
  {
    renamed = with_header(text, read_header<T>(text, optional))
    var reader = csv.named_reader(renamed, ',')
    while reader.next() {
      if reader.row.all(cell => cell.is_blank()) { continue }
      handle(reader.decode<T>(row_options), reader.line)
    }
  } catch failure {
    fail match failure {
      Mistake(mistake) => mistake
      csv.ParseError(e) => Mistake { line: e.line, message: "{e.kind.message()}" }
      csv.RecordError(e) => Mistake { line: e.line, message: describe(e) }
    }
  }
}

fn describe(e: csv.RecordError) -> Text {
  if e.hint.is_empty() { "{e.column}: {e.message}" } else { "{e.column}: {e.message} ({e.hint})" }
}

data Cell<T> { value: T }

Cell<T: csv.Csv> is csv.Csv

// Converts a cell's contents just as `each_row` would, or returns none if they aren't a T.
pub fn decode_cell<T: Owned + csv.Csv>(contents: Str) -> T? {
  var reader = csv.reader("\"{contents.replace("\"", "\"\"")}\"", ',')
  {
    _ = reader.next()
    some(reader.decode<Cell<T>>(options).value)
  } catch _ {
    none
  }
}

pub fn decode_all<T: Owned + csv.Csv>(contents: Names) -> List<T>? {
  var values = List<T>()
  for number in 0..contents.count() { values.push(try decode_cell<T>(contents.get(number))) }
  values
}
