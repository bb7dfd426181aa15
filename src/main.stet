// The command `unbond`. Only `inputs` and `record` open files.
import cli
import io
import printf
import system
import time { Date }
import unicode
import ./cellar { Cellar, Picks }
import ./delivery
import ./inputs { BadInput }
import ./output
import ./record { LockedRecord, NotSaved }
import ./release_file
import ./report { Report }
import ./requests { Requests }
import ./summary { Days }
import ./tidying { TidyName, tidy }
import ./wanted { Wanted }

// Prices taking wine out of a bonded cellar. CELLAR is a folder that has stock.csv, charges.csv and
// currencies.csv. Its record of releases is releases.csv.
data Options {
  on: Date?,  // the day that the wine leaves, if it isn't today in Singapore
  command: Command,
}

type Command =
  | statement(cellar: cli.File, StatementOptions)  // print each owner's quotes
  | pick(cellar: cli.File, requests: cli.File)  // choose the cheapest cases for each request
  | release(cellar: cli.File, requests: cli.File, ReleaseOptions)  // pick, and record the cases
  | summary(cellar: cli.File, Days)  // list what was released, with totals

data StatementOptions {
  owner: Text?,  // print only this owner's statement
}

data ReleaseOptions {
  ref: TidyName,  // the delivery order's reference
}

Options is cli.Cli { on as "--on DATE", command as "COMMAND" }
StatementOptions is cli.Cli { owner as "--owner NAME" }
ReleaseOptions is cli.Cli { ref as "--ref REF" }

const exit_short = 1
const exit_bad_input = 2
const exit_output_lost = 3
const exit_not_saved = 4
const singapore_offset = 8h

// Only `record.save` writes a file.
claim never uses files except [files.read, io.lock, record.save]

fn print_statements(cellar: Cellar, only_owner: Str?) -> u8 {
  if only_owner is some(owner) and cellar.stock.count_of(0) == 0 {
    fail BadInput { message: "{owner} has no cases in the stock" }
  }

  report = Report.new(cellar)
  owner_count = if only_owner is none { cellar.stock.catalog.owners.count() } else { 1 }
  output.print_pages(report.plan_statements(owner_count), page => report.statement_page(page))
  0
}

const requests_per_page = 512

fn print_picks(cellar: Cellar, asked: Requests, picks: Picks) -> u8 {
  proved require cellar.are_suitable(asked, picks)

  report = Report.new(cellar)
  firsts =
    List.filled_by(asked.size().ceil_div(requests_per_page), page => page * requests_per_page)
  output.print_pages(
    firsts,
    first => report.pick_lists(asked, picks, first, first + requests_per_page),
  )
  if picks.is_any_short() { exit_short } else { 0 }
}

fn release(folder: Path, day: Date, asked: Requests, ref: TidyName) -> u8 {
  // Nothing is printed until the release has been saved, unless it's short.
  claim before print_picks(_, _, printed) { printed.is_any_short() or record.save returned _ }
  claim before output.print(_) { pick_and_record returned _ }

  (cellar, picks) = pick_and_record(folder, day, asked, ref)
  exit_code = print_picks(cellar, asked, picks)
  outcome = if picks.is_any_short() {
    "Nothing was released."
  } else {
    count = asked.in_turn(0, asked.size()).sum(request => picks.of(request.turn).size)
    "Released {count.with_noun("case", "cases")} as {printf.replace_control_chars(ref.text)}."
  }

  output.print("\n{outcome}\n")
  exit_code
}

// Other releases wait until this returns, but not for the printing, which a pipe can hold up.
fn pick_and_record(folder: Path, day: Date, asked: Requests, ref: TidyName) -> (Cellar, Picks) {
  claim if succeeds { result.0.are_suitable(asked, result.1) }
  claim if succeeds {
    if result.1.is_any_short() { record.save never called } else { record.save returned _ }
  }

  claim before record.save(_, earlier, extended) {
    io.lock returned _ and if earlier is some(text) { text.bytes.is_prefix_of(extended.bytes) }
  }

  // A ref that's on record releases no more wine, whatever its capitals.
  claim before record.save(_, earlier, _) {
    if earlier is some(text) {
      any record.released_in(_, contents) returned found {
        contents == :in_memory(text)
          and every used in found.refs { unicode.name_key(used) != unicode.name_key(ref.text) }
      }
    }
  }

  locked = LockedRecord.open(folder)
  if locked.released.has_ref(ref.text) {
    fail BadInput { message: "{locked.path}: {ref} is already on record" }
  }

  cellar = inputs.read_cellar(folder, day, Wanted.for_requests(asked), locked.released)
  picks = cellar.pick(asked)
  if not picks.is_any_short() { locked.add(delivery.rows(cellar, asked, picks, ref)) }
  (cellar, picks)
}

fn run(options: Options) -> u8 {
  day = options.on else time.date(Clock.now() + singapore_offset)
  match options.command {
    :statement(cellar, chosen) => {
      owner = chosen.owner.map(typed => tidy(typed))
      released = record.read_released(cellar.path())
      print_statements(
        inputs.read_cellar(cellar.path(), day, Wanted.held_by(owner), released),
        owner,
      )
    }
    :pick(cellar, file) => {
      asked = inputs.read_requests(file.path())
      released = record.read_released(cellar.path())
      held = inputs.read_cellar(cellar.path(), day, Wanted.for_requests(asked), released)
      print_picks(held, asked, held.pick(asked))
    }
    :release(cellar, file, order) => {
      asked = inputs.read_requests(file.path())
      if asked.size() == 0 {
        fail BadInput { message: "{file.path()}: there are no requests" }
      }

      release(cellar.path(), day, asked, order.ref)
    }
    :summary(cellar, days) => {
      output.print(
        summary.text(inputs.read_sheet(record.path_in(cellar.path()), release_file.parse), days)
      )
      0
    }
  }
}

fn main() -> u8 {
  options = cli.read<Options>("unbond") catch e { return cli.report(e) }
  run(options) catch failure {
    match failure {
      BadInput(e) => io.report(exit_bad_input, "unbond: {system.unquoted_line(e.message)}")
      NotSaved(e) => {
        warning: LogLine = if e.are_rows_left {
          ", and its rows couldn't be taken out again"
        } else {
          ""
        }

        io.report(exit_not_saved, "unbond: the release couldn't be saved: {e.cause}{warning}")
      }
      io.Error(e) => io.report(exit_output_lost, "unbond: the output is incomplete: {e}")
    }
  }
}
