// The quick way to read a large CSV file. Each core takes one part of it, and reads that in pieces
// which are small enough to stay in its cache.
import cores
import csv
import io
import csv/split
import ./cells { Cells, Unusual, max_piece_bytes }
import ./columns
import ./sheet

pub type Source = file(read io.File) | text(Str)

fn Source.size(self) -> Size {
  match self {
    :file(file) => file.size() catch _ { fail Unusual {} }
    :text(text) => text.size
  }
}

fn Source.read(self, at: Size, edit into: [u8]) {
  match self {
    :file(file) => {
      count = file.read_at(at, edit into) catch _ { fail Unusual {} }
      if count < into.size { fail Unusual {} }
    }
    :text(text) => into.copy_from(text.bytes[at..][..into.size])
  }
}

fn Source.read_up_to(self, at: Size, most_bytes: Size) -> List<u8> {
  var bytes = List.filled((@size() - at).clamp(0, most_bytes), u8(0))
  @read(at, edit bytes)
  bytes
}

// Tests change these, to cut up small files.
pub data Cuts { parts: Size? = none, piece_bytes: Size = 32 << 10 }

const least_part_bytes = 1 << 19

// Joining the parts takes one core, so more would be no quicker.
const most_parts = 12

// A file's last row may lack this. With just an LF, a stray CR at the very end would be accepted.
const line_ending = "\r\n"
const longest_row = max_piece_bytes - line_ending.size

// Reads the rows of one part.
pub type Pieces {
  pub cells: Cells,
  pub readonly part_bytes: Size,
  source: read Source,
  headings: [Text],
  unused_columns: [Int],
  at: Size,
  end: Size,
  piece_bytes: Size,
}

// Returns what `read_part` makes of each part of a file whose rows are Ts. It may lack the
// `optional` columns.
pub fn read_parts<T: csv.Csv, P: Copy + Owned>(
  source: Source,
  cuts: Cuts,
  read_part: concurrent fn(edit Pieces) -> P fails Unusual,
  optional: [Str] = [],
) -> List<P> {
  (headings, start) = read_header<T>(source, optional)
  unused_columns = List.filled_by(headings.size, at => at).filter(at => headings[at].is_empty())
  end = source.size()
  if end < start { fail Unusual {} }  // The file is changing.
  var count = cuts.parts else min(min(cores.count(), most_parts), end / least_part_bytes + 1)
  loop {
    return cores.map(divide(source, start, end, count), ((from, to)) => {
      var pieces = Pieces {
        cells: Cells.new(headings.size),
        part_bytes: to - from,
        source,
        headings,
        unused_columns,
        at: from,
        end: to,
        piece_bytes: cuts.piece_bytes,
      }

      read_part(edit pieces)
    }) catch failure {
      // A part may have ended at a line break inside quotes.
      if count == 1 { fail failure }
      count = 1
      continue
    }
  }
}

// Returns the columns' names, and where the rows start.
fn read_header<T: csv.Csv>(source: Source, optional: [Str]) -> (List<Text>, Size) {
  head = source.read_up_to(0, longest_row)
  mark_size = if head.starts_with("\u{feff}") { 3 } else { 0 }
  start = head.skip(mark_size, line_breaks)
  end = start + (split.split_offsets(head[start..], 1).first() else (head.size - start))
  if end == longest_row { fail Unusual {} }  // The header may go on.
  text = head[..end].utf8() else fail Unusual {}
  header = sheet.read_header<T>(text, optional) catch _ { fail Unusual {} }
  (header.names, end)
}

const line_breaks = ascii_set("\r\n")

// Cuts `start..end` into `count` parts, each just after an LF. The first is sure to begin at a row,
// and so is each one after a part that ends outside quotes.
fn divide(source: Source, start: Size, end: Size, count: Size) -> List<(Size, Size)> {
  var parts = List<(Size, Size)>(), from = start
  for left in reverse 2..=count {
    target = from + (end - from) / left
    ahead = source.read_up_to(target, min(longest_row, end - target))
    to = target + 1 + (ahead.find('\n') else continue)
    parts.push((from, to))
    from = to
  }

  parts.push((from, end))
  parts
}

pub fn Pieces.find_column(self, name: Str) -> Size? {
  @headings.find_where(heading => heading == name)
}

pub fn Pieces.column(self, name: Str) -> Size {
  @find_column(name) else panic("the header has every column that isn't optional")
}

// Puts the next rows in `cells`, or returns false if there are none.
pub fn Pieces.next(edit self) -> Bool {
  if @at >= @end { return false }
  var used = @read_piece(@piece_bytes)
  if used == 0 { used = @read_piece(longest_row) }
  if used == 0 { fail Unusual {} }
  @at += used
  for column in @unused_columns { columns.check(@cells, column) }
  true
}

fn Pieces.read_piece(edit self, most_bytes: Size) -> Size {
  var size = min(most_bytes, @end - @at)
  edit piece = @cells.piece()
  @source.read(@at, edit piece[..size])
  if @at + size == @end and piece[size - 1] != '\n' {
    piece[size..][..line_ending.size].copy_from(line_ending)
    size += line_ending.size
  }

  @cells.split(size)
}
