// The command `unbond`. Only this module opens files.
import cli
import io
import system
import time { Date }
import ./cellar { Cellar }
import ./cells { Unusual }
import ./output
import ./pieces { Source }
import ./release_file
import ./released { Released }
import ./report { Report }
import ./request_file
import ./requests { Requests }
import ./sheet { Mistake }
import ./stock_file
import ./summary { Days }
import ./tariff
import ./tidying { tidy }
import ./wanted { Wanted }

// Prices taking wine out of a bonded cellar. CELLAR is a folder that has stock.csv, charges.csv and
// currencies.csv. Its record of releases is releases.csv.
data Options {
  on: Date?,  // the day that the wine leaves, if it isn't today in Singapore
  command: Command,
}

type Command =
  | statement(cellar: cli.File, StatementOptions)  // print each owner's quotes
  | pick(cellar: cli.File, requests: cli.File)     // choose the cheapest cases for each request
  | summary(cellar: cli.File, Days)                // list what was released, with totals

data StatementOptions {
  owner: Text?,  // print only this owner's statement
}

Options is cli.Cli { on as "--on DATE", command as "COMMAND" }
StatementOptions is cli.Cli { owner as "--owner NAME" }

type BadInput { message: Text }

const exit_short = 1
const exit_bad_input = 2
const exit_output_lost = 3
const singapore_offset = 8h

fn read_sheet<T: Owned>(path: Path, parse: fn(Str) -> T fails Mistake) -> T {
  text = io.read_text(path) catch e { fail BadInput { message: "{e.unquoted()}" } }
  parse(text) catch mistake {
    place = if mistake.line is some(line) { "{path}, line {line}" } else { "{path}" }
    fail BadInput { message: "{place}: {mistake.message}" }
  }
}

// Tries `scan`, and leaves it to `parse` to deal with whatever that can't, or to say what's wrong.
fn read_large_sheet<T: Owned>(
  path: Path,
  scan: fn(Source) -> T fails Unusual,
  parse: fn(Str) -> T fails Mistake,
) -> T {
  // A pipe can only be read once, so it has to be held in memory.
  is_file = (io.stat(path)?.kind == :file) catch _ { false }
  if not is_file {
    return read_sheet(path, text => scan(:text(text)) catch _ { parse(text) })
  }

  {
    file = io.open(path)
    file.fail_if_changed(() => scan(:file(file)))
  } catch _ {
    read_sheet(path, parse)
  }
}

fn record_path(folder: Path) -> Path { "{folder}/releases.csv" }

fn read_released(folder: Path) -> Released {
  path = record_path(folder)

  // A record that can't be read, such as a broken link, mustn't put every case back in stock.
  is_missing = (not io.exists(path)) catch _ { false }
  if is_missing { return Released.new() }
  read_large_sheet(
    path,
    source => release_file.scan(source),
    text => release_file.pack(release_file.parse(text)),
  )
}

fn read_cellar(folder: Path, day: Date, wanted: Wanted) -> Cellar {
  claim if succeeds { result.stock.catalog.extends(wanted.catalog) }

  charges = read_sheet("{folder}/charges.csv", tariff.parse)
  rates = read_sheet("{folder}/currencies.csv", stock_file.parse_currencies)
  released = read_released(folder)
  stock = read_large_sheet(
    "{folder}/stock.csv",
    source => stock_file.scan(source, rates, wanted, released: released),
    text => stock_file.pack(stock_file.parse(text, rates, released), rates, wanted),
  )
  Cellar { stock, tariff: charges, day }
}

fn read_requests(path: Path) -> Requests {
  read_large_sheet(
    path,
    source => request_file.scan(source),
    text => request_file.pack(request_file.parse(text)),
  )
}

fn print_statements(cellar: Cellar, only_owner: Str?) -> u8 {
  if only_owner is some(owner) and cellar.stock.count_of(0) == 0 {
    fail BadInput { message: "{owner} has no cases in the stock" }
  }

  report = Report.new(cellar)
  owner_count = if only_owner is none { cellar.stock.catalog.owners.count() } else { 1 }
  output.print_pages(report.plan_statements(owner_count), page => report.statement_page(page))
  0
}

const requests_per_page = 512

fn print_picks(cellar: Cellar, asked: Requests) -> u8 {
  proved require cellar.stock.catalog.extends(asked.catalog)

  picks = cellar.pick(asked)
  report = Report.new(cellar)
  firsts =
    List.filled_by(asked.size().ceil_div(requests_per_page), page => page * requests_per_page)
  output.print_pages(
    firsts,
    first => report.pick_lists(asked, picks, first, first + requests_per_page),
  )
  if picks.is_any_short() { exit_short } else { 0 }
}

fn run(options: Options) -> u8 {
  day = options.on else time.date(Clock.now() + singapore_offset)
  match options.command {
    :statement(cellar, chosen) => {
      owner = chosen.owner.map(typed => tidy(typed))
      print_statements(read_cellar(cellar.path(), day, Wanted.held_by(owner)), owner)
    }
    :pick(cellar, file) => {
      asked = read_requests(file.path())
      print_picks(read_cellar(cellar.path(), day, Wanted.for_requests(asked)), asked)
    }
    :summary(cellar, days) => {
      output.print(summary.text(read_sheet(record_path(cellar.path()), release_file.parse), days))
      0
    }
  }
}

fn main() -> u8 {
  options = cli.read<Options>("unbond") catch e { return cli.report(e) }
  run(options) catch failure {
    match failure {
      BadInput(e) => io.report(exit_bad_input, "unbond: {system.unquoted_line(e.message)}")
      io.Error(e) => io.report(exit_output_lost, "unbond: the output is incomplete: {e}")
    }
  }
}
