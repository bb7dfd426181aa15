// Reads the files that a command is given, and says where any mistake in them is.
import io
import time { Date }
import ./cellar { Cellar }
import ./cells { Unusual }
import ./pieces { Source }
import ./released { Released }
import ./request_file
import ./requests { Requests }
import ./sheet { Mistake }
import ./stock_file
import ./tariff
import ./wanted { Wanted }

pub data BadInput { message: Text }

pub fn read_text(path: Path) -> Text {
  io.read_text(path) catch e { fail BadInput { message: "{e.unquoted()}" } }
}

fn bad_input(path: Path, mistake: Mistake) -> BadInput {
  place = if mistake.line is some(line) { "{path}, line {line}" } else { "{path}" }
  BadInput { message: "{place}: {mistake.message}" }
}

pub fn read_sheet<T: Owned>(path: Path, parse: fn(Str) -> T fails Mistake) -> T {
  text = read_text(path)
  parse(text) catch mistake { fail bad_input(path, mistake) }
}

// Whether a file is still to be read, or its text is at hand.
pub type Contents = on_disk | in_memory(Str)

// Tries `scan`, and leaves it to `parse` to deal with whatever that can't, or to say what's wrong.
pub fn read_large_sheet<T: Owned>(
  path: Path,
  scan: fn(Source) -> T fails Unusual,
  parse: fn(Str) -> T fails Mistake,
  contents: Contents = :on_disk,
) -> T {
  if contents is :in_memory(text) { return scan_or_parse(path, text, scan, parse) }

  // A pipe can only be read once, so it has to be held in memory.
  is_file = (io.stat(path)?.kind == :file) catch _ { false }
  if not is_file { return scan_or_parse(path, read_text(path), scan, parse) }

  {
    file = io.open(path)
    file.fail_if_changed(() => scan(:file(file)))
  } catch _ {
    read_sheet(path, parse)
  }
}

fn scan_or_parse<T: Owned>(
  path: Path,
  text: Str,
  scan: fn(Source) -> T fails Unusual,
  parse: fn(Str) -> T fails Mistake,
) -> T {
  scan(:text(text)) catch _ {
    parse(text) catch mistake { fail bad_input(path, mistake) }
  }
}

pub fn read_cellar(folder: Path, day: Date, wanted: Wanted, released: Released) -> Cellar {
  claim if succeeds { result.stock.catalog.extends(wanted.catalog) }

  charges = read_sheet("{folder}/charges.csv", tariff.parse)
  rates = read_sheet("{folder}/currencies.csv", stock_file.parse_currencies)
  stock = read_large_sheet(
    "{folder}/stock.csv",
    source => stock_file.scan(source, rates, wanted, released: released),
    text => stock_file.pack(stock_file.parse(text, rates, released), rates, wanted),
  )
  Cellar { stock, tariff: charges, day }
}

pub fn read_requests(path: Path) -> Requests {
  read_large_sheet(
    path,
    source => request_file.scan(source),
    text => request_file.pack(request_file.parse(text)),
  )
}
