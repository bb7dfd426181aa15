// The command `unbond`. Only this module reads files or prints.
import cli
import io
import system
import time { Date }
import ./buffer { Buffer }
import ./catalog { Catalog }
import ./cellar { Cellar }
import ./output
import ./report { Report }
import ./request_file
import ./requests { Requests }
import ./sheet { Mistake }
import ./stock_file
import ./tariff

// Prices taking wine out of a bonded cellar. CELLAR is a folder that has stock.csv, charges.csv and
// currencies.csv.
data Options {
  on: Date?,  // the day that the wine leaves, if it isn't today in Singapore
  command: Command,
}

type Command =
  | statement(cellar: cli.File, StatementOptions)  // print each owner's quotes
  | pick(cellar: cli.File, requests: cli.File)     // choose the cheapest cases for each request

data StatementOptions {
  owner: Text?,  // print only this owner's statement
}

Options is cli.Cli { on as "--on DATE", command as "COMMAND" }
StatementOptions is cli.Cli { owner as "--owner NAME" }

type BadInput { message: Text }

const exit_short = 1
const exit_bad_input = 2
const exit_output_lost = 3
const singapore_offset = 8h

fn read_sheet<T: Owned>(path: Path, parse: fn(Str) -> T fails Mistake) -> T {
  text = io.read_text(path) catch e { fail BadInput { message: "{e.unquoted()}" } }
  parse(text) catch mistake {
    fail BadInput { message: "{path}, line {mistake.line}: {mistake.message}" }
  }
}

fn read_cellar(folder: Path, day: Date, catalog: Catalog, only_owner: Str? = none) -> Cellar {
  charges = read_sheet("{folder}/charges.csv", tariff.parse)
  rates = read_sheet("{folder}/currencies.csv", stock_file.parse_currencies)
  cases = read_sheet("{folder}/stock.csv", text => stock_file.parse(text, rates))
    .into_filtered(row => only_owner is none or only_owner == row.owner)
  Cellar { stock: stock_file.pack(cases, rates, catalog), tariff: charges, day }
}

fn print_pages(count: Size, make_page: pure fn(Int, edit Buffer)) {
  output.stream(count, make_page, text => {
    Stdout.write(text)
    if Stdout.flush() is :failed(reason) { fail io.Error { path: "standard output", reason } }
  })
}

fn print_statements(cellar: Cellar, only_owner: Str?) -> u8 {
  batches = cellar.owner_batches(1024)
  if only_owner is some(owner) and batches.is_empty() {
    fail BadInput { message: "{owner} has no cases in the stock" }
  }

  report = Report.new(cellar)
  print_pages(batches.size, (page, edit out) => report.put_statements(batches[page], edit out))
  0
}

const requests_per_page = 512

fn print_picks(cellar: Cellar, asked: Requests) -> u8 {
  picks = cellar.pick(asked)
  report = Report.new(cellar)
  print_pages(asked.size.ceil_div(requests_per_page), (page, edit out) => {
    from = page * requests_per_page
    report.put_pick_lists(asked, picks, from, min(from + requests_per_page, asked.size), edit out)
  })

  if picks.is_any_short { exit_short } else { 0 }
}

fn run(options: Options) -> u8 {
  day = options.on else time.date(Clock.now() + singapore_offset)
  match options.command {
    :statement(cellar, chosen) =>
      print_statements(read_cellar(cellar.path(), day, Catalog.new(), chosen.owner), chosen.owner)
    :pick(cellar, file) => {
      asked = request_file.pack(read_sheet(file.path(), request_file.parse))
      print_picks(read_cellar(cellar.path(), day, asked.catalog), asked)
    }
  }
}

fn main() -> u8 {
  options = cli.read<Options>("unbond") catch e { return cli.report(e) }
  run(options) catch failure {
    match failure {
      BadInput(e) => io.report(exit_bad_input, "unbond: {system.unquoted_line(e.message)}")
      io.Error(e) => io.report(exit_output_lost, "unbond: the output is incomplete: {e}")
    }
  }
}
