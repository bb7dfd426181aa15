// Runs the real main on a simulated machine. The tests of each rule are in commands/, and this has
// what they share, and the comparison with the plain version.
import random
import server/scenarios { CommandResult, run_command, write_file }
import ./generated
import ./plain
import ./request_file
import ./samples
import ./tariff

pub const example_stock: Str = embed "../example/stock.csv"
pub const example_requests: Str = embed "../example/requests.csv"

pub const anns_statement = """
  Statement for Ann Tan on 2027-01-08, in SGD

  For local release
  Case   Wine                 Bottles      Value    Duty       GST  Storage    To pay
  A1     Château Latour 2010  6x750     7,192.50   53.46    652.14    15.00    720.60
  A2     Château Latour 2010  6x750     6,802.95   53.46    617.08   102.00    772.54
  A3     Château Latour 2015  3x1500    3,900.00   51.48    355.63    21.00    428.11
  Total                                17,895.45  158.40  1,624.85   138.00  1,921.25
  No quote for A4 (Taylor's Port 1963): its alcohol strength is unknown.

  For export
  Case   Wine                 Bottles      Value  Storage  Permit  To pay
  A1     Château Latour 2010  6x750     7,192.50    15.00   30.00   45.00
  A2     Château Latour 2010  6x750     6,802.95   102.00   30.00  132.00
  A3     Château Latour 2015  3x1500    3,900.00    21.00   30.00   51.00
  A4     Taylor's Port 1963   12x750    4,795.00    96.25   30.00  126.25
  Total                                22,690.45   234.25  120.00  354.25

  """

pub const example_picks = """
  Request 1: Ann Tan, 2 cases of Château Latour, for local release
  Case   Wine                 Bottles      Value    Duty       GST  Storage    To pay
  A3     Château Latour 2015  3x1500    3,900.00   51.48    355.63    21.00    428.11
  A1     Château Latour 2010  6x750     7,192.50   53.46    652.14    15.00    720.60
  Total                                11,092.50  104.94  1,007.77    36.00  1,148.71

  Request 2: Ann Tan, 1 case of Château Latour 2010 in 6x750, for export
  Case   Wine                 Bottles     Value  Storage  Permit  To pay
  A2     Château Latour 2010  6x750    6,802.95   102.00   30.00  132.00
  Total                                6,802.95   102.00   30.00  132.00

  """

pub const example_releases: [Str] = [
  "D1,2027-01-08,A3,Ann Tan,Château Latour,2015,3x1500,13.00,local,3900.00,51.48,355.63,21.00,0.00,428.11",
  "D1,2027-01-08,A1,Ann Tan,Château Latour,2010,6x750,13.50,local,7192.50,53.46,652.14,15.00,0.00,720.60",
  "D1,2027-01-08,A2,Ann Tan,Château Latour,2010,6x750,13.50,export,6802.95,0.00,0.00,102.00,30.00,132.00",
]

pub const summary_of_the_day = "summary cellar --from 2027-01-08 --to 2027-01-08"

pub fn with_cellar(scene: fn()) {
  files = [
    ("cellar/charges.csv", samples.charges),
    ("cellar/currencies.csv", samples.currencies),
    ("cellar/stock.csv", example_stock),
    ("requests.csv", example_requests),
  ]
  scenarios.run(main, autostart: false, files: files.map(x => (x.0, x.1.bytes)), scene)
}

pub fn write_requests(rows: [Str]) { write_file("requests.csv", samples.requests_text(rows)) }

pub fn write_named_requests(rows: [Str]) {
  write_file("requests.csv", samples.requests_text(rows, ",case"))
}

pub fn write_record(rows: [Str]) { write_file("cellar/releases.csv", samples.record_text(rows)) }

// A row of the record, of which only the id and the day matter to the stock.
pub fn left_on(id: Str, day: Str) -> Text {
  "D4,{day},{id},Ann Tan,Krug,NV,6x750,12.00,export,1000.00,0.00,0.00,1.50,30.00,31.50"
}

pub fn release_as(ref: Str) -> CommandResult {
  run_command("release cellar requests.csv --ref \"{ref}\" --on 2027-01-08")
}

// Returns what `statement`, `statement --owner` and `pick` each do.
pub fn run_every_command(stock: Str, asked: Str, owner: Str) -> List<CommandResult> {
  write_file("cellar/stock.csv", stock)
  write_file("requests.csv", asked)
  commands: List<Text> = [
    "statement cellar",
    "statement cellar --owner \"{owner}\"",
    "pick cellar requests.csv",
  ]
  commands.map(command => run_command("{command} --on 2027-01-08"))
}

pub fn refused(message: Str) -> CommandResult {
  CommandResult { exit_code: 2, stderr: "unbond: {message}\n" }
}

test "all that's printed matches the plain version" (seed: u64) with scenarios {
  var rng = random.new(seed)
  charges = generated.any_charges(edit rng)
  stock_text = generated.any_stock_file(edit rng, rng.below(40))
  cellar = plain.Cellar {
    cases: samples.parse_stock(stock_text),
    tariff: tariff.parse(charges),
    day: samples.day,
  }

  requests_text = generated.any_request_file(edit rng, rng.below(12), cellar.cases)
  asked = request_file.parse(requests_text)
  is_short = cellar.pick(asked).sum(picks => picks.size) < asked.sum(request => Int(request.cases))
  with_cellar(() => {
    write_file("cellar/charges.csv", charges)
    write_file("cellar/stock.csv", stock_text)
    write_file("requests.csv", requests_text)
    expect run_command("statement cellar --on 2027-01-08")
      == CommandResult { stdout: cellar.statements() }
    expect run_command("pick cellar requests.csv --on 2027-01-08")
      == CommandResult { exit_code: if is_short { 1 } else { 0 }, stdout: cellar.pick_lists(asked) }
    anns = run_command("statement cellar --on 2027-01-08 --owner Ann")
    if cellar.cases.any(case => case.owner.text == "Ann") {
      expect anns == CommandResult { stdout: cellar.statement("Ann") }
    } else {
      expect anns == refused("Ann has no cases in the stock")
    }
  })
}
