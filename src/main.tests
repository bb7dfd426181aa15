// Runs the real main on a simulated machine. The tests of each rule are in commands/, and this has
// what they share, and the comparison with the plain version.
import random
import tasks
import server/scenarios { CommandResult, read_file, run_command, write_file }
import ./generated
import ./plain
import ./samples { too_long_to_scan }

pub const example_stock: Str = embed "../example/stock.csv"
pub const example_requests: Str = embed "../example/requests.csv"

pub const anns_statement = """
  Statement for Ann Tan on 2027-01-08, in SGD

  For local release
  Case   Wine                 Bottles      Value    Duty       GST  Storage    To pay
  A1     Château Latour 2010  6x750     7,192.50   53.46    652.14    15.00    720.60
  A2     Château Latour 2010  6x750     6,802.95   53.46    617.08   102.00    772.54
  A3     Château Latour 2015  3x1500    3,900.00   51.48    355.63    21.00    428.11
  Total                                17,895.45  158.40  1,624.85   138.00  1,921.25
  No quote for A4 (Taylor's Port 1963): its alcohol strength is unknown.

  For export
  Case   Wine                 Bottles      Value  Storage  Permit  To pay
  A1     Château Latour 2010  6x750     7,192.50    15.00   30.00   45.00
  A2     Château Latour 2010  6x750     6,802.95   102.00   30.00  132.00
  A3     Château Latour 2015  3x1500    3,900.00    21.00   30.00   51.00
  A4     Taylor's Port 1963   12x750    4,795.00    96.25   30.00  126.25
  Total                                22,690.45   234.25  120.00  354.25

  """

pub const example_picks = """
  Request 1: Ann Tan, 2 cases of Château Latour, for local release
  Case   Wine                 Bottles      Value    Duty       GST  Storage    To pay
  A3     Château Latour 2015  3x1500    3,900.00   51.48    355.63    21.00    428.11
  A1     Château Latour 2010  6x750     7,192.50   53.46    652.14    15.00    720.60
  Total                                11,092.50  104.94  1,007.77    36.00  1,148.71

  Request 2: Ann Tan, 1 case of Château Latour 2010 in 6x750, for export
  Case   Wine                 Bottles     Value  Storage  Permit  To pay
  A2     Château Latour 2010  6x750    6,802.95   102.00   30.00  132.00
  Total                                6,802.95   102.00   30.00  132.00

  """

pub const example_releases: [Str] = [
  "D1,2027-01-08,A3,Ann Tan,Château Latour,2015,3x1500,13.00,local,3900.00,51.48,355.63,21.00,0.00,428.11",
  "D1,2027-01-08,A1,Ann Tan,Château Latour,2010,6x750,13.50,local,7192.50,53.46,652.14,15.00,0.00,720.60",
  "D1,2027-01-08,A2,Ann Tan,Château Latour,2010,6x750,13.50,export,6802.95,0.00,0.00,102.00,30.00,132.00",
]

pub const summary_of_the_day = "summary cellar --from 2027-01-08 --to 2027-01-08"

pub fn with_cellar(scene: fn()) {
  files = [
    ("cellar/charges.csv", samples.charges),
    ("cellar/currencies.csv", samples.currencies),
    ("cellar/stock.csv", example_stock),
    ("requests.csv", example_requests),
  ]
  scenarios.run(main, autostart: false, files: files.map(x => (x.0, x.1.bytes)), scene)
}

pub fn write_requests(rows: [Str]) { write_file("requests.csv", samples.requests_text(rows)) }

pub fn write_named_requests(rows: [Str]) {
  write_file("requests.csv", samples.requests_text(rows, ",case"))
}

pub fn write_record(rows: [Str]) { write_file("cellar/releases.csv", samples.record_text(rows)) }

// A row of the record, of which only the id and the day matter to the stock.
pub fn left_on(id: Str, day: Str) -> Text {
  "D4,{day},{id},Ann Tan,Krug,NV,6x750,12.00,export,1000.00,0.00,0.00,1.50,30.00,31.50"
}

pub fn release_as(ref: Str) -> CommandResult {
  run_command("release cellar requests.csv --ref \"{ref}\" --on 2027-01-08")
}

// Returns what `statement`, `statement --owner` and `pick` each do.
pub fn run_every_command(stock: Str, asked: Str, owner: Str) -> List<CommandResult> {
  write_file("cellar/stock.csv", stock)
  write_file("requests.csv", asked)
  commands: List<Text> = [
    "statement cellar",
    "statement cellar --owner \"{owner}\"",
    "pick cellar requests.csv",
  ]
  commands.map(command => run_command("{command} --on 2027-01-08"))
}

pub fn refused(message: Str) -> CommandResult {
  CommandResult { exit_code: 2, stderr: "unbond: {message}\n" }
}

test "all that's printed matches the plain version" (seed: u64) with scenarios {
  var rng = random.new(seed)
  charges = generated.any_charges(edit rng)
  stock_text = generated.any_stock_file(edit rng, rng.below(40))
  cellar = plain.Cellar {
    cases: samples.parse_stock(stock_text),
    tariff: tariff.parse(charges),
    day: samples.day,
  }

  requests_text = generated.any_request_file(edit rng, rng.below(12), cellar.cases)
  asked = request_file.parse(requests_text)
  is_short = cellar.pick(asked).sum(picks => picks.size) < asked.sum(request => Int(request.cases))
  with_cellar(() => {
    write_file("cellar/charges.csv", charges)
    write_file("cellar/stock.csv", stock_text)
    write_file("requests.csv", requests_text)
    expect run_command("statement cellar --on 2027-01-08")
      == CommandResult { stdout: cellar.statements() }
    expect run_command("pick cellar requests.csv --on 2027-01-08")
      == CommandResult { exit_code: if is_short { 1 } else { 0 }, stdout: cellar.pick_lists(asked) }
    anns = run_command("statement cellar --on 2027-01-08 --owner Ann")
    if cellar.cases.any(case => case.owner.text == "Ann") {
      expect anns == CommandResult { stdout: cellar.statement("Ann") }
    } else {
      expect anns == refused("Ann has no cases in the stock")
    }
  })
}

test "a release prints what a pick would, and records each case" with scenarios {
  with_cellar(() => {
    expect release_as(" D1\u{200b}")
      == CommandResult { stdout: "{example_picks}\nReleased 3 cases as D1.\n" }
    expect read_file("cellar/releases.csv") == samples.record_text(example_releases)
    expect read_file("cellar/stock.csv") == example_stock
  })
}

test "a ref that's blank or on record is a mistake, and so is asking for nothing" with scenarios {
  with_cellar(() => {
    write_record(example_releases)
    write_requests(["Bo Lim,Krug,,,1,local"])
    expect release_as("D1\u{a0}") == refused("cellar/releases.csv: D1 is already on record")
    blank = release_as(each("", "\u{a0}\u{ad}"))
    expect blank.exit_code == 2 and blank.stdout.is_empty()
    expect blank.stderr.contains("--ref") and blank.stderr.contains("can't be blank")
    expect run_command("release attic requests.csv --ref D2")
      == refused("attic/: no such file or folder")
    write_requests([])
    expect release_as("D2") == refused("requests.csv: there are no requests")
    expect read_file("cellar/releases.csv") == samples.record_text(example_releases)
    write_requests(["Bo Lim,Krug,,,1,local"])
    expect release_as("d2").stdout.ends_with("\n\nReleased 1 case as d2.\n")
  })
}

test "if any request is short nothing is released, until a row is deleted" with scenarios {
  picks = """
    Request 1: Bo Lim, 1 case of Krug, for local release
    Case   Wine     Bottles          Value   Duty     GST  Storage  To pay
    B2     Krug NV  4x750+1x1500  2,090.88  49.50  192.63     9.00  251.13
    Total                         2,090.88  49.50  192.63     9.00  251.13

    Request 2: Ann Tan, 1 case of Château Latour, for export
    Short by 1: the owner has no matching case left with a quote for export.

    Nothing was released.

    """
  with_cellar(() => {
    write_requests(["Bo Lim,Krug,,,2,local"])
    expect release_as("D2").exit_code == 1 and read_file("cellar/releases.csv") is none
    write_record(example_releases)
    write_requests(["Bo Lim,Krug,,,1,local", "Ann Tan,Château Latour,,,1,export"])
    expect release_as("D2") == CommandResult { exit_code: 1, stdout: picks }
    expect read_file("cellar/releases.csv") == samples.record_text(example_releases)
    write_record(example_releases[1..])
    expect release_as("D2").stdout.ends_with("\n\nReleased 2 cases as D2.\n")
  })
}

test "a release adds to a record that a spreadsheet saved, with a sum for each kind of charge"
    with scenarios {
  charges = generated.charges_file([
    "Duty,local,duty,,,88",
    "Handling,both,fee,,,8",
    "GST,local,tax,,,9",
    "Storage,both,storage,,,1.50",
    "Delivery,local,fee,,,25.50",
  ])
  saved_rows: [Str] = [
    "\u{feff}Case,Ref,Day,Route,Owner,Wine,Vintage,Bottles,ABV,Driver,To_pay,Value,Duty,Tax,Storage,Fee",
    "A3\u{a0},D7,2027-01-31,local,Ann Tan,Château Latour,2015,3x1500,13,\"Van 2, morning\",429.61,3900,51.48,355.63,22.5,0",
    "Z1,D5,2026-12-31,local,Bo Lim,Krug,NV,6x750,12,,143.3,1000,47.52,94.28,1.5,0",
    "Z2,D6,2027-01-01,local,\"Lim, Zoë\",Krug,NV,6x750,12,,129.9,1000,47.52,80.88,1.5,0",
    "A4,D8,2027-02-01,export,Ann Tan,Taylor's Port,1963,12x750,,,129,4795,0,0,99,30",
  ]
  added = "A1,D9,2027-01-08,local,Ann Tan,Château Latour,2010,6x750,13.50,,754.82,7192.50,53.46,652.86,15.00,33.50"
  printed = """
    Request 1: Ann Tan, 1 case of Château Latour, for local release
    Case   Wine                 Bottles     Value   Duty  Handling     GST  Storage  Delivery  To pay
    A1     Château Latour 2010  6x750    7,192.50  53.46      8.00  652.86    15.00     25.50  754.82
    Total                                7,192.50  53.46      8.00  652.86    15.00     25.50  754.82

    Released 1 case as D9.

    """
  listed = """
    Releases from 2027-01-01 to 2027-01-31, in SGD

    For local release
    Day         Ref  Case  Owner         Value    Duty       Tax  Storage    Fee    To pay
    2027-01-01  D6   Z2    Lim, Zoë   1,000.00   47.52     80.88     1.50   0.00    129.90
    2027-01-08  D9   A1    Ann Tan    7,192.50   53.46    652.86    15.00  33.50    754.82
    2027-01-31  D7   A3    Ann Tan    3,900.00   51.48    355.63    22.50   0.00    429.61
    Total                            12,092.50  152.46  1,089.37    39.00  33.50  1,314.33

    For export
    None.

    """
  saved = saved_rows.join("\r\n")
  with_cellar(() => {
    write_file("cellar/charges.csv", charges)
    write_file("cellar/releases.csv", saved)
    write_requests(["Ann Tan,Château Latour,,,1,local"])
    expect release_as("D9") == CommandResult { stdout: printed }
    expect read_file("cellar/releases.csv") == "{saved}\r\n{added}\r\n"
    expect run_command("summary cellar --from 2027-01-01 --to 2027-01-31")
      == CommandResult { stdout: listed }
  })
}

test "a release is recorded whole or not at all, whatever stops it" with scenarios {
  set_time_limit(120s)
  with_cellar(() => {
    if each(false, true) { write_record([left_on("Z1", "2027-01-08")]) }
    scenarios.check_all_or_nothing("release cellar requests.csv --ref D1 --on 2027-01-08", reads: [
      summary_of_the_day,
    ])
  })
}

test "releases that run at the same time take turns" with scenarios {
  // The second may repeat the ref, or be left with too few cases.
  (ref, count) = each(("D2", 1), ("D1", 1), ("d1", 1), ("D2", 2))
  with_cellar(() => {
    if each(false, true) { write_record([left_on("Z1", "2027-01-08")]) }
    write_requests(["Ann Tan,Château Latour,,,{count},local"])
    scenarios.check_concurrent(
      "release cellar requests.csv --ref D1 --on 2027-01-08",
      "release cellar requests.csv --ref {ref} --on 2027-01-08",
    )
  })
}

test "a release that can't be saved prints nothing, and leaves the record as it was"
    with scenarios {
  earlier: Text? = each(none, some(samples.record_text([left_on("Z1", "2027-01-08")])))
  with_cellar(() => {
    if earlier is some(text) { write_file("cellar/releases.csv", text) }
    for passing in 0..20 {
      scenarios.main_host().edit_disk(disk => disk.failing_changes = [passing])
      outcome = release_as("D1")
      if outcome.exit_code == 0 {
        expect passing > 0
        break
      }

      expect outcome.exit_code == 4 and outcome.stdout.is_empty()
      expect outcome.stderr.starts_with("unbond: the release couldn't be saved: ")
      expect read_file("cellar/releases.csv") == earlier
    }

    expect run_command(summary_of_the_day).stdout.contains("1,148.71")
  })
}

test "if a failed release can't be taken out of the record, it says so" with scenarios {
  with_cellar(() => {
    var was_warned = false
    for passing in 0..20 {
      write_record([])
      scenarios.main_host().edit_disk(disk => disk.failing_changes = [passing] + List.filled(20, 0))
      outcome = release_as("D1")
      scenarios.main_host().edit_disk(disk => disk.failing_changes = [])
      is_warned = outcome.stderr.ends_with(", and its rows couldn't be taken out again\n")
      expect (read_file("cellar/releases.csv") != samples.record_text([]))
        == (outcome.exit_code == 0 or is_warned)
      was_warned |= is_warned
    }

    expect was_warned
  })
}

test "an id is text, and the record's cells are written just as they are" with scenarios {
  row = "D1,2027-01-08,007,=Cy,Hock,,6x750,9.00,export,1.00,0.00,0.00,1.50,30.00,31.50"
  held = ["7", "007"].map(id => "{id},=Cy,Hock,,6x750,9,1,SGD,2027-01-08")
  with_cellar(() => {
    write_file("cellar/stock.csv", samples.stock_text([held.join("\n")]))
    write_named_requests(["=Cy,Hock,,,1,export,007"])
    expect release_as("D1").exit_code == 0
    expect read_file("cellar/releases.csv") == samples.record_text([row])
  })
}

test "a ref that's on record is refused in other capitals too" with scenarios {
  listed = """
    Releases from 2027-01-01 to 2027-01-31, in SGD

    For local release
    Day         Ref   Case  Owner       Value   Duty     Tax  Storage   Fee  To pay
    2027-01-08  Do-1  A2    Ann Tan  6,802.95  53.46  617.08   102.00  0.00  772.54
    Total                            6,802.95  53.46  617.08   102.00  0.00  772.54

    For export
    None.

    """
  with_cellar(() => {
    write_named_requests(["Ann Tan,Château Latour,2010,,1,local,A2"])
    expect release_as("Do-1").exit_code == 0
    write_requests(["Ann Tan,Château Latour,,,1,local"])
    expect release_as("dO-1") == refused("cellar/releases.csv: dO-1 is already on record")
    expect run_command("summary cellar --from 2027-01-01 --to 2027-01-31")
      == CommandResult { stdout: listed }
  })
}

test "each delivery order is released just once, however its ref is typed" (seed: u64)
    with scenarios {
  var rng = random.new(seed)
  held = List.filled_by(4, id => "C{id},Cy,Hock,,6x750,9,1,SGD,2026-01-01")
  with_cellar(() => {
    write_file("cellar/stock.csv", samples.stock_text([held.join("\n")]))
    write_requests(["Cy,Hock,,,1,local"])
    var done = Set<Text>()
    for _ in held {
      order = generated.one_of(edit rng, ["do 1", "dó 1", "d'o 1", "οδός 1", "straße 1"])
      ref = generated.recapitalize(edit rng, order)
      earlier = read_file("cellar/releases.csv")
      outcome = release_as(generated.retype(edit rng, ref))
      if done.add(order) {
        expect outcome.stdout.ends_with("\nReleased 1 case as {ref}.\n")
        expect read_file("cellar/releases.csv") is some(record) and record.contains("\n{ref},")
      } else {
        expect outcome == refused("cellar/releases.csv: {ref} is already on record")
        expect read_file("cellar/releases.csv") == earlier
      }
    }
  })
}
