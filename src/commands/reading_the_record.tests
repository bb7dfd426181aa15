// A case on record is gone, a mistake there stops every command, and older records still open.
import server/scenarios { CommandResult, read_file, run_command, write_file }
import ../main {
  example_picks, example_releases, example_requests, example_stock, left_on, refused, release_as,
  run_every_command, with_cellar, write_record, write_requests,
}
import ../samples { too_long_to_scan }

with scenarios

test "a case on record is gone, even on a day before it left" {
  statements = """
    Statement for Bo Lim on 2027-01-07, in SGD

    For local release
    Case   Wine                 Bottles          Value    Duty     GST  Storage  To pay
    B1     Château Latour 2010  6x750         2,500.00   53.46  229.81     3.00  286.27
    B2     Krug NV              4x750+1x1500  2,090.88   49.50  192.63     7.50  249.63
    Total                                     4,590.88  102.96  422.44    10.50  535.90

    For export
    Case   Wine                 Bottles          Value  Storage  Permit  To pay
    B1     Château Latour 2010  6x750         2,500.00     3.00   30.00   33.00
    B2     Krug NV              4x750+1x1500  2,090.88     7.50   30.00   37.50
    Total                                     4,590.88    10.50   60.00   70.50

    Statement for Ann Tan on 2027-01-07, in SGD

    For local release
    No quote for A4 (Taylor's Port 1963): its alcohol strength is unknown.

    For export
    Case   Wine                Bottles     Value  Storage  Permit  To pay
    A4     Taylor's Port 1963  12x750   4,795.00    96.25   30.00  126.25
    Total                               4,795.00    96.25   30.00  126.25

    """
  with_cellar(() => {
    write_record(example_releases)
    expect run_command("statement cellar --on 2027-01-07") == CommandResult { stdout: statements }
  })
}

test "every command answers as if a released case's row weren't in the stock" {
  gone: [Str] = each(["A1"], ["A3", "B1"], ["A1", "A2", "A3", "A4"])
  padding = each("", too_long_to_scan)
  kept = example_stock.lines().filter(line => not gone.has(line.cut(',').0))
  with_cellar(() => {
    expected = run_every_command(kept.join("\n"), example_requests, "Ann Tan")
    write_record([gone.map(id => left_on("{id}\u{a0}", "2030-01-01")).join("\n")])
    stock = example_stock.replace("A1", "A\u{ad}1{padding}")
    expect run_every_command(stock, example_requests, "Ann Tan") == expected
    expect run_every_command(kept.join("\n"), example_requests, "Ann Tan") == expected
  })
}

test "a released case's row is still checked, and its id can't be reused" {
  (stock, day, message) = each(
    (
      Text(example_stock),
      "2026-11-30",
      "5: case B1 arrived after it was released, but an id can't be reused",
    ),
    (example_stock.replace("B1,Bo Lim", "B1,"), "2026-12-01", "5: owner: can't be blank"),
    (
      example_stock.replace("2500,SGD", "2500,USD"),
      "2026-12-01",
      "5: there's no exchange rate for USD",
    ),
    (example_stock.replace("B2", "B1"), "2026-12-01", "7: case B1 is listed twice"),
  )
  with_cellar(() => {
    write_record([left_on("B1", day)])
    expect run_every_command(stock, example_requests, "Ann Tan")
      == List.filled(3, refused("cellar/stock.csv, line {message}"))
    expect release_as("D1") == refused("cellar/stock.csv, line {message}")
  })
}

test "a mistake in the record stops every command" {
  (row, message) = each(
    (left_on("Z1", "2026-01-02"), "case Z1 is listed twice"),
    (left_on("Z2", "2026-1-2"), "day: must be a date, such as 2026-01-02"),
    (
      left_on("Z2", "2026-01-02").replace("31.50", "31.51"),
      "duty, tax, storage and fee don't add up to to_pay",
    ),
  )
  stopped = refused("cellar/releases.csv, line 3: {message}")
  with_cellar(() => {
    write_record([left_on("Z1", "2026-01-01"), row])
    expect run_every_command(example_stock, example_requests, "Ann Tan") == List.filled(3, stopped)
    expect run_command("summary cellar --from 2027-01-08 --to 2027-01-08") == stopped
    expect release_as("D1") == stopped
  })
}

test "a release adds nothing to a record whose first row doesn't add up" {
  row = "D1,2027-01-05,Z1,Bo Lim,Krug,NV,6x750,12.00,export,1000.00,0.00,0.00,1.50,30.00,31.51"
  with_cellar(() => {
    write_record([row])
    expect release_as("D2")
      == refused("cellar/releases.csv, line 2: duty, tax, storage and fee don't add up to to_pay")
    expect read_file("cellar/releases.csv") == samples.record_text([row])
  })
}

test "an older record opens with D1 and d1, a value of 0 and a curly apostrophe" {
  listed = """
    Releases from 2027-01-01 to 2027-01-31, in SGD

    For local release
    Day         Ref  Case  Owner    Value   Duty   Tax  Storage   Fee  To pay
    2027-01-08  D1   A1    Ann Tan   0.00  53.46  4.81    15.00  0.00   73.27
    Total                            0.00  53.46  4.81    15.00  0.00   73.27

    For export
    Day         Ref  Case  Owner        Value  Duty   Tax  Storage    Fee  To pay
    2027-01-08  d1   P2    Pat O'Neil  100.00  0.00  0.00     1.50  30.00   31.50
    Total                              100.00  0.00  0.00     1.50  30.00   31.50

    """
  with_cellar(() => {
    write_record([
      "D1,2027-01-08,A1,Ann Tan,Château Latour,2010,6x750,13.50,local,0.00,53.46,4.81,15.00,0.00,73.27",
      "d1,2027-01-08,P2,Pat O’Neil,Krug,NV,6x750,12.00,export,100.00,0.00,0.00,1.50,30.00,31.50",
    ])
    expect run_command("summary cellar --from 2027-01-01 --to 2027-01-31")
      == CommandResult { stdout: listed }
    write_requests(["Bo Lim,Krug,,,1,local"])
    expect release_as("D2").exit_code == 0
  })
}

test "an older record opens with two ids that now tidy alike, and that case stays gone" {
  (early, late) = (left_on("C'1", "2026-06-01"), left_on("C’1", "2027-01-08"))
  stock = "{example_stock}C’1,Ann Tan,Château Latour,2010,6x750,12,1,SGD,2026-12-01"
  with_cellar(() => {
    expected = run_every_command(example_stock, example_requests, "Ann Tan")
    write_record(each([early, late], [late, early]).map(row => row[..]))
    expect run_every_command(stock, example_requests, "Ann Tan") == expected
    expect release_as("D1").stdout == "{example_picks}\nReleased 3 cases as D1.\n"
    expect run_command("summary cellar --from 2026-01-01 --to 2027-01-08").stdout.count("C'1") == 2
  })
}

test "a release adds to a record that has both C'1 and C’1, and both are summed up" {
  gone = "C’1,Ann Tan,Château Latour,2010,6x750,12,100,SGD,2026-12-01"
  printed = """
    Request 1: Ann Tan, 1 case of Château Latour 2010, for export
    Case   Wine                 Bottles     Value  Storage  Permit  To pay
    A1     Château Latour 2010  6x750    7,192.50    15.00   30.00   45.00
    Total                                7,192.50    15.00   30.00   45.00

    Released 1 case as D3.

    """
  listed = """
    Releases from 2026-06-01 to 2027-01-08, in SGD

    For local release
    None.

    For export
    Day         Ref  Case  Owner       Value  Duty   Tax  Storage    Fee  To pay
    2026-06-01  D1   C'1   Ann Tan  1,000.00  0.00  0.00     1.50  30.00   31.50
    2027-01-05  D2   C'1   Ann Tan    100.00  0.00  0.00     3.00  30.00   33.00
    2027-01-08  D3   A1    Ann Tan  7,192.50  0.00  0.00    15.00  30.00   45.00
    Total                           8,292.50  0.00  0.00    19.50  90.00  109.50

    """
  with_cellar(() => {
    write_file("cellar/stock.csv", "{example_stock}{gone}")
    write_record([
      "D1,2026-06-01,C'1,Ann Tan,Krug,NV,6x750,12.00,export,1000.00,0.00,0.00,1.50,30.00,31.50",
      "D2,2027-01-05,C’1,Ann Tan,Château Latour,2010,6x750,12.00,export,100.00,0.00,0.00,3.00,30.00,33.00",
    ])
    write_requests(["Ann Tan,Château Latour,2010,,1,export"])
    expect release_as("D3") == CommandResult { stdout: printed }
    expect run_command("summary cellar --from 2026-06-01 --to 2027-01-08")
      == CommandResult { stdout: listed }
  })
}
