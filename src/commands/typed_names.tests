// How an id, an owner or a wine was typed makes no difference.
import random
import server/scenarios { CommandResult, read_file, run_command, write_file }
import ../generated
import ../main {
  anns_statement, example_requests, example_stock, refused, release_as, run_every_command,
  with_cellar, write_requests,
}
import ../samples

with scenarios

test "spaces around an owner's name don't count, as in the files" {
  with_cellar(() => {
    expect run_command("statement cellar --on 2027-01-08 --owner ' Ann Tan '")
      == CommandResult { stdout: anns_statement }
  })
}

const anns_latour = """
  Request 1: Ann Tan, 2 cases of Château Latour, for local release
  Case   Wine                 Bottles      Value    Duty       GST  Storage    To pay
  A3     Château Latour 2015  3x1500    3,900.00   51.48    355.63    21.00    428.11
  A1     Château Latour 2010  6x750     7,192.50   53.46    652.14    15.00    720.60
  Total                                11,092.50  104.94  1,007.77    36.00  1,148.71

  """

test "a case isn't passed over for how its owner or wine is spaced" {
  stock = example_stock
    .replace("A1,Ann Tan,Château Latour", "A1,Ann  Tan,Château\u{a0}Latour\u{200b}")
    .replace("A3,Ann Tan", "A3,Ann Tan\u{a0}")
  with_cellar(() => {
    write_file("cellar/stock.csv", stock)
    write_requests(["\u{200e}Ann Tan,Château  Latour,,,2,local"])
    expect run_command("pick cellar requests.csv --on 2027-01-08")
      == CommandResult { stdout: anns_latour }
  })
}

test "a curly apostrophe doesn't hide the cheapest case" {
  more = """
    T1,Ann Tan,Graham’s,,6x750,20,100,SGD,2026-12-20
    T2,Ann Tan,Graham's,,6x750,20,900,SGD,2026-12-20
    """
  order = """
    owner,wine,vintage,bottles,cases,route,note
    Ann Tan,Graham's,,,1,local,by Friday
    Ann Tan,Taylor’s Port,1963,,1,export,
    """
  picks = """
    Request 1: Ann Tan, 1 case of Graham's, for local release
    Case   Wine      Bottles   Value   Duty    GST  Storage  To pay
    T1     Graham's  6x750    100.00  79.20  16.13     1.50   96.83
    Total                     100.00  79.20  16.13     1.50   96.83

    Request 2: Ann Tan, 1 case of Taylor's Port 1963, for export
    Case   Wine                Bottles     Value  Storage  Permit  To pay
    A4     Taylor's Port 1963  12x750   4,795.00    96.25   30.00  126.25
    Total                               4,795.00    96.25   30.00  126.25

    """
  with_cellar(() => {
    write_file("cellar/stock.csv", "{example_stock}{more}")
    write_file("requests.csv", order)
    expect run_command("pick cellar requests.csv --on 2027-01-08")
      == CommandResult { stdout: picks }
    expect release_as("Ann’s").stdout.ends_with("\nReleased 2 cases as Ann's.\n")
    expect read_file("cellar/releases.csv") is some(record)
      and record.contains("\nAnn's,2027-01-08,T1,Ann Tan,Graham's,")
  })
}

test "an owner has one statement, whatever the shape of their apostrophe" {
  stock = """
    case,\u{200b}Owner\u{a0},wine,vintage,bottles,abv,value,currency,arrived
    P1,Pat O'Neil,Krug,NV,6x750,12,900,SGD,2026-12-20
    P2,Pat O’Neil,Krug,NV,6x750,12,0.01,SGD,2026-12-20
    """
  statement = """
    Statement for Pat O'Neil on 2027-01-08, in SGD

    For local release
    Case   Wine     Bottles   Value   Duty    GST  Storage  To pay
    P1     Krug NV  6x750    900.00  47.52  85.28     1.50  134.30
    P2     Krug NV  6x750      0.01  47.52   4.28     1.50   53.30
    Total                    900.01  95.04  89.56     3.00  187.60

    For export
    Case   Wine     Bottles   Value  Storage  Permit  To pay
    P1     Krug NV  6x750    900.00     1.50   30.00   31.50
    P2     Krug NV  6x750      0.01     1.50   30.00   31.50
    Total                    900.01     3.00   60.00   63.00

    """
  with_cellar(() => {
    write_file("cellar/stock.csv", stock)
    for option in ["--owner 'Pat O‘Neil'", ""] {
      expect run_command("statement cellar {option} --on 2027-01-08")
        == CommandResult { stdout: statement }
    }
  })
}

test "names are printed as tidied, and capitals and accents still count" {
  stock = samples.stock_text([
    "Z\u{ad}1,Zoë Ng,Krug,NV,6x750,12,1000,SGD,2027-01-08",
    "Z2,zoë ng,Krug,NV,6x750,12,1000,SGD,2027-01-08",
    "z1,Zoe\u{308} \u{200b} Ng,Cha\u{302}teau Latour\u{a0},2010,6x750,13.5,2000,SGD,2026-12-08",
    "Z4,Zoe Ng,Krug,NV,6x750,12,1000,SGD,2027-01-08",
  ])
  statement = """
    Statement for Zoë Ng on 2027-01-08, in SGD

    For local release
    Case   Wine                 Bottles     Value    Duty     GST  Storage  To pay
    Z1     Krug NV              6x750    1,000.00   47.52   94.28     1.50  143.30
    z1     Château Latour 2010  6x750    2,000.00   53.46  184.81     3.00  241.27
    Total                                3,000.00  100.98  279.09     4.50  384.57

    For export
    Case   Wine                 Bottles     Value  Storage  Permit  To pay
    Z1     Krug NV              6x750    1,000.00     1.50   30.00   31.50
    z1     Château Latour 2010  6x750    2,000.00     3.00   30.00   33.00
    Total                                3,000.00     4.50   60.00   64.50

    """
  with_cellar(() => {
    write_file("cellar/stock.csv", stock)
    expect run_command("statement cellar --owner 'Zoe\u{308}\u{a0}Ng' --on 2027-01-08")
      == CommandResult { stdout: statement }
  })
}

test "how the names were typed changes nothing that's printed" (seed: u64) {
  var rng = random.new(seed)
  held = generated.any_cases(edit rng, 1 + rng.below(25))
  asked = generated.any_requests(edit rng, rng.below(12))
  owner = generated.one_of(edit rng, ["Ann", "Bo O'Lim", "Zoë"])
  retyped_held = generated.retype_rows(edit rng, held, names: 3)
  retyped_asked = generated.retype_rows(edit rng, asked, names: 2)
  with_cellar(() => {
    expected = run_every_command(
      generated.stock_file_of(edit rng, held),
      generated.request_file_of(edit rng, asked),
      owner,
    )
    expect expected[0].exit_code == 0 and expected[2].exit_code <= 1
    expect expected == run_every_command(
      generated.stock_file_of(edit rng, retyped_held),
      generated.request_file_of(edit rng, retyped_asked),
      generated.retype(edit rng, owner),
    )
  })
}

test "an id with a no-break space after it is the same case" {
  again = "A3\u{a0},Ann Tan,Château Latour,2015,3x1500,13,3900,SGD,2025-11-20\n"
  with_cellar(() => {
    write_file("cellar/stock.csv", "{example_stock}{again}")
    write_requests(["Ann Tan,Château Latour,,,2,local"])
    expect run_command("pick cellar requests.csv --on 2027-01-08")
      == refused("cellar/stock.csv, line 8: case A3 is listed twice")
  })
}

test "a case that's listed twice is refused, however its id was typed" (seed: u64) {
  var rng = random.new(seed)
  id = generated.one_of(edit rng, [
    "C1",
    "C 1",
    "C'1",
    "Lot 20190001",
    "Côte 1",
    "LOT 2019/SG/000001 B",
  ])
  rows = List
    .filled_by(2, _ => generated.retype(edit rng, id))
    .map(typed => if typed.has('\n') { "\"{typed}\"" } else { typed })
    .map(cell => "{cell},Cy,Hock,,6x750,9,1,SGD,2026-01-01\n")
  message = "cellar/stock.csv, line {8 + rows[0].count("\n")}: case {id} is listed twice"
  with_cellar(() => {
    results = run_every_command(example_stock + rows.join(""), example_requests, "Ann Tan")
    expect results == List.filled(3, refused(message))
  })
}

test "an owner of only spaces and invisible marks is blank" {
  with_cellar(() => {
    write_file("cellar/stock.csv", example_stock.replace("B1,Bo Lim", "B1,\u{200b}\u{a0}"))
    expect run_command("statement cellar --on 2027-01-08")
      == refused("cellar/stock.csv, line 5: owner: can't be blank")
  })
}

test "a name that shows nothing is blank, wherever it is" {
  nothing = each("", "\u{a0}", "\u{ad}", "\u{200e} \u{3000}\u{fe0f}")
  (case, request, message) = each(
    ("_,Cy,Hock", "Cy,Hock", "cellar/stock.csv, line 8: case"),
    ("C1,_,Hock", "Cy,Hock", "cellar/stock.csv, line 8: owner"),
    ("C1,Cy,_", "Cy,Hock", "cellar/stock.csv, line 8: wine"),
    ("C1,Cy,Hock", "_,Hock", "requests.csv, line 4: owner"),
    ("C1,Cy,Hock", "Cy,_", "requests.csv, line 4: wine"),
  )
  with_cellar(() => {
    results = run_every_command(
      "{example_stock}{case.replace("_", nothing)},,6x750,9,1,SGD,2026-01-01",
      "{example_requests}{request.replace("_", nothing)},,,1,local",
      "Ann Tan",
    )
    stopped = if case.has('_') { results[..] } else { results[2..] }
    for outcome in stopped { expect outcome == refused("{message}: can't be blank") }
  })
}
