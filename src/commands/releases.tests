// What a release prints and records.
import server/scenarios { CommandResult, read_file, run_command, write_file }
import ../generated
import ../main {
  example_picks, example_releases, example_stock, release_as, with_cellar, write_named_requests,
  write_record, write_requests,
}
import ../samples

with scenarios

test "a release prints what a pick would, and records each case" {
  with_cellar(() => {
    expect release_as(" D1\u{200b}")
      == CommandResult { stdout: "{example_picks}\nReleased 3 cases as D1.\n" }
    expect read_file("cellar/releases.csv") == samples.record_text(example_releases)
    expect read_file("cellar/stock.csv") == example_stock
  })
}

test "if any request is short nothing is released, until a row is deleted" {
  picks = """
    Request 1: Bo Lim, 1 case of Krug, for local release
    Case   Wine     Bottles          Value   Duty     GST  Storage  To pay
    B2     Krug NV  4x750+1x1500  2,090.88  49.50  192.63     9.00  251.13
    Total                         2,090.88  49.50  192.63     9.00  251.13

    Request 2: Ann Tan, 1 case of Château Latour, for export
    Short by 1: the owner has no matching case left with a quote for export.

    Nothing was released.

    """
  with_cellar(() => {
    write_requests(["Bo Lim,Krug,,,2,local"])
    expect release_as("D2").exit_code == 1 and read_file("cellar/releases.csv") is none
    write_record(example_releases)
    write_requests(["Bo Lim,Krug,,,1,local", "Ann Tan,Château Latour,,,1,export"])
    expect release_as("D2") == CommandResult { exit_code: 1, stdout: picks }
    expect read_file("cellar/releases.csv") == samples.record_text(example_releases)
    write_record(example_releases[1..])
    expect release_as("D2").stdout.ends_with("\n\nReleased 2 cases as D2.\n")
  })
}

test "a release adds to a record that a spreadsheet saved, with a sum for each kind of charge" {
  charges = generated.charges_file([
    "Duty,local,duty,,,88",
    "Handling,both,fee,,,8",
    "GST,local,tax,,,9",
    "Storage,both,storage,,,1.50",
    "Delivery,local,fee,,,25.50",
  ])
  saved_rows: [Str] = [
    "\u{feff}Case,Ref,Day,Route,Owner,Wine,Vintage,Bottles,ABV,Driver,To_pay,Value,Duty,Tax,Storage,Fee",
    "A3\u{a0},D7,2027-01-31,local,Ann Tan,Château Latour,2015,3x1500,13,\"Van 2, morning\",429.61,3900,51.48,355.63,22.5,0",
    "Z1,D5,2026-12-31,local,Bo Lim,Krug,NV,6x750,12,,143.3,1000,47.52,94.28,1.5,0",
    "Z2,D6,2027-01-01,local,\"Lim, Zoë\",Krug,NV,6x750,12,,129.9,1000,47.52,80.88,1.5,0",
    "A4,D8,2027-02-01,export,Ann Tan,Taylor's Port,1963,12x750,,,129,4795,0,0,99,30",
  ]
  added = "A1,D9,2027-01-08,local,Ann Tan,Château Latour,2010,6x750,13.50,,754.82,7192.50,53.46,652.86,15.00,33.50"
  printed = """
    Request 1: Ann Tan, 1 case of Château Latour, for local release
    Case   Wine                 Bottles     Value   Duty  Handling     GST  Storage  Delivery  To pay
    A1     Château Latour 2010  6x750    7,192.50  53.46      8.00  652.86    15.00     25.50  754.82
    Total                                7,192.50  53.46      8.00  652.86    15.00     25.50  754.82

    Released 1 case as D9.

    """
  listed = """
    Releases from 2027-01-01 to 2027-01-31, in SGD

    For local release
    Day         Ref  Case  Owner         Value    Duty       Tax  Storage    Fee    To pay
    2027-01-01  D6   Z2    Lim, Zoë   1,000.00   47.52     80.88     1.50   0.00    129.90
    2027-01-08  D9   A1    Ann Tan    7,192.50   53.46    652.86    15.00  33.50    754.82
    2027-01-31  D7   A3    Ann Tan    3,900.00   51.48    355.63    22.50   0.00    429.61
    Total                            12,092.50  152.46  1,089.37    39.00  33.50  1,314.33

    For export
    None.

    """
  saved = saved_rows.join("\r\n")
  with_cellar(() => {
    write_file("cellar/charges.csv", charges)
    write_file("cellar/releases.csv", saved)
    write_requests(["Ann Tan,Château Latour,,,1,local"])
    expect release_as("D9") == CommandResult { stdout: printed }
    expect read_file("cellar/releases.csv") == "{saved}\r\n{added}\r\n"
    expect run_command("summary cellar --from 2027-01-01 --to 2027-01-31")
      == CommandResult { stdout: listed }
  })
}

test "an id is text, and the record's cells are written just as they are" {
  row = "D1,2027-01-08,007,=Cy,Hock,,6x750,9.00,export,1.00,0.00,0.00,1.50,30.00,31.50"
  held = ["7", "007"].map(id => "{id},=Cy,Hock,,6x750,9,1,SGD,2027-01-08")
  with_cellar(() => {
    write_file("cellar/stock.csv", samples.stock_text([held.join("\n")]))
    write_named_requests(["=Cy,Hock,,,1,export,007"])
    expect release_as("D1").exit_code == 0
    expect read_file("cellar/releases.csv") == samples.record_text([row])
  })
}
