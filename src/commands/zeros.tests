// A 0 may stand for an empty cell, so a strength of 0 is unknown, and a value of 0 is a mistake.
import server/scenarios { CommandResult, read_file, run_command, write_file }
import ../generated
import ../main {
  example_releases, example_requests, example_stock, refused, release_as, run_every_command,
  with_cellar, write_record, write_requests,
}
import ../samples { too_long_to_scan }

with scenarios

test "a case of strength 0 can be picked for export, but not for local release" {
  picks = """
    Request 1: Ann Tan, 2 cases of Château Latour 2010, for local release
    Case   Wine                 Bottles     Value   Duty     GST  Storage  To pay
    A2     Château Latour 2010  6x750    6,802.95  53.46  617.08   102.00  772.54
    Total                                6,802.95  53.46  617.08   102.00  772.54
    Short by 1: the owner has no matching case left with a quote for local release.

    Request 2: Ann Tan, 1 case of Château Latour 2010, for export
    Case   Wine                 Bottles     Value  Storage  Permit  To pay
    A1     Château Latour 2010  6x750    7,192.50    15.00   30.00   45.00
    Total                                7,192.50    15.00   30.00   45.00

    """
  with_cellar(() => {
    write_file("cellar/stock.csv", example_stock.replace("13.5,4200", "0,4200"))
    write_requests([
      "Ann Tan,Château Latour,2010,,2,local",
      "Ann Tan,Château Latour,2010,,1,export",
    ])
    expect run_command("pick cellar requests.csv --on 2027-01-08")
      == CommandResult { exit_code: 1, stdout: picks }
  })
}

test "a strength of 0.00 is unknown, and 0.01 is known" {
  stock = samples.stock_text([
    "C1,Bo Lim,Krug,NV,6x750,0.00,1000,SGD,2027-01-08",
    "C2,Bo Lim,Grape Must,,6x750,0.01,100,SGD,2027-01-08",
  ])
  charges =
    generated.charges_file(["Excise,local,duty,,,0", "GST,both,tax,,,0", "Handling,both,fee,,,5"])
  statement = """
    Statement for Bo Lim on 2027-01-08, in SGD

    For local release
    Case   Wine        Bottles   Value  Excise   GST  Handling  To pay
    C2     Grape Must  6x750    100.00    0.00  0.00      5.00    5.00
    Total                       100.00    0.00  0.00      5.00    5.00
    No quote for C1 (Krug NV): its alcohol strength is unknown.

    For export
    Case   Wine        Bottles     Value   GST  Handling  To pay
    C1     Krug NV     6x750    1,000.00  0.00      5.00    5.00
    C2     Grape Must  6x750      100.00  0.00      5.00    5.00
    Total                       1,100.00  0.00     10.00   10.00

    """
  with_cellar(() => {
    write_file("cellar/stock.csv", stock)
    write_file("cellar/charges.csv", charges)
    expect run_command("statement cellar --on 2027-01-08") == CommandResult { stdout: statement }
  })
}

test "a strength of 0 is just as a blank, however it's written and whichever reader reads it" {
  zero = each("0", "0.0", "00", ".0", "0.", "+0", "-0", "0.000000000", " 0\t", `"0.00"`)
  padding = each("", too_long_to_scan)
  stock = example_stock.replace("A1", "A1{padding}")
  with_cellar(() => {
    expect run_every_command(stock.replace(",13,", ",{zero},"), example_requests, "Ann Tan")
      == run_every_command(stock.replace(",13,", ",,"), example_requests, "Ann Tan")
  })
}

const value_range = "value: must be more than 0 and at most 1000000000000"

test "a value of 0 is a mistake, even in a case that nobody asks for" {
  with_cellar(() => {
    write_requests(["Ann Tan,Château Latour,,,1,local"])
    write_file("cellar/stock.csv", example_stock.replace("4200", "0"))
    expect release_as("D1") == refused("cellar/stock.csv, line 2: {value_range}")
    expect read_file("cellar/releases.csv") is none
    write_file("cellar/stock.csv", example_stock.replace("240000", "0.00"))
    expect run_command("pick cellar requests.csv --on 2027-01-08")
      == refused("cellar/stock.csv, line 7: {value_range}")
  })
}

test "a value of 0 stops every command, however it's written and whichever row it's in" {
  zero = each("0", "0.000", "00", ".0", "0.", "+0", "-0", "0.000000000", " 0\t", `"0.00"`)
  (value, line) = each(("4200", 2), ("3900", 4), ("240000", 7))  // Asked for, gone, and neither.
  stopped = refused("cellar/stock.csv, line {line}: {value_range}")
  with_cellar(() => {
    write_record(example_releases[..1])
    expect run_every_command(example_stock.replace(value, zero), example_requests, "Ann Tan")
      == List.filled(3, stopped)
    expect release_as("D2") == stopped
    expect read_file("cellar/releases.csv") == samples.record_text(example_releases[..1])
  })
}
