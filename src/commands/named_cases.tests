// Requests that name the case that they want.
import server/scenarios { CommandResult, read_file, run_command, write_file }
import ../main {
  example_picks, example_requests, left_on, refused, release_as, with_cellar, write_named_requests,
  write_record,
}
import ../samples { too_long_to_scan }

with scenarios

test "a request gets the case that it names, whatever it costs" {
  picks = """
    Request 1: Ann Tan, case A2 of Château Latour 2010, for local release
    Case   Wine                 Bottles     Value   Duty     GST  Storage  To pay
    A2     Château Latour 2010  6x750    6,802.95  53.46  617.08   102.00  772.54
    Total                                6,802.95  53.46  617.08   102.00  772.54

    Request 2: Bo Lim, case B2 of Krug NV in 4x750+1x1500, for export
    Case   Wine     Bottles          Value  Storage  Permit  To pay
    B2     Krug NV  4x750+1x1500  2,090.88     9.00   30.00   39.00
    Total                         2,090.88     9.00   30.00   39.00

    """
  with_cellar(() => {
    write_named_requests([
      "Ann Tan,Château Latour,2010,,1,local,A2",
      "Bo Lim,Krug,NV,4x750+1x1500,1,export,B2",
    ])
    expect run_command("pick cellar requests.csv --on 2027-01-08")
      == CommandResult { stdout: picks }
  })
}

test "a named case is kept for a later request" {
  picks = """
    Request 1: Ann Tan, 2 cases of Château Latour, for local release
    Case   Wine                 Bottles      Value    Duty       GST  Storage    To pay
    A1     Château Latour 2010  6x750     7,192.50   53.46    652.14    15.00    720.60
    A2     Château Latour 2010  6x750     6,802.95   53.46    617.08   102.00    772.54
    Total                                13,995.45  106.92  1,269.22   117.00  1,493.14

    Request 2: Ann Tan, case A3 of Château Latour, for export
    Case   Wine                 Bottles     Value  Storage  Permit  To pay
    A3     Château Latour 2015  3x1500   3,900.00    21.00   30.00   51.00
    Total                                3,900.00    21.00   30.00   51.00

    """
  with_cellar(() => {
    write_named_requests([
      "Ann Tan,Château Latour,,,2,local,",
      "Ann Tan,Château Latour,,,1,export,A3",
    ])
    expect run_command("pick cellar requests.csv --on 2027-01-08")
      == CommandResult { stdout: picks }
  })
}

test "a named case is kept even if that leaves an earlier request short" {
  picks = """
    Request 1: Ann Tan, 1 case of Château Latour 2015, for local release
    Short by 1: the owner has no matching case left with a quote for local release.

    Request 2: Ann Tan, case A3 of Château Latour, for local release
    Case   Wine                 Bottles     Value   Duty     GST  Storage  To pay
    A3     Château Latour 2015  3x1500   3,900.00  51.48  355.63    21.00  428.11
    Total                                3,900.00  51.48  355.63    21.00  428.11

    """
  with_cellar(() => {
    write_named_requests([
      "Ann Tan,Château Latour,2015,,1,local,",
      "Ann Tan,Château Latour,,,1,local,A3",
    ])
    expect run_command("pick cellar requests.csv --on 2027-01-08")
      == CommandResult { exit_code: 1, stdout: picks }
  })
}

test "a request that can't have its case gets no other" {
  picks = """
    Request 1: Ann Tan, case A9 of Château Latour, for local release
    Short by 1: the owner has no matching case left with a quote for local release.

    Request 2: Bo Lim, case B1 of Krug, for local release
    Short by 1: the owner has no matching case left with a quote for local release.

    """
  with_cellar(() => {
    write_named_requests(["Ann Tan,Château Latour,,,1,local,A9", "Bo Lim,Krug,,,1,local,B1"])
    expect run_command("pick cellar requests.csv --on 2027-01-08")
      == CommandResult { exit_code: 1, stdout: picks }
  })
}

test "a named case goes to the first request that can have it, and otherwise stays free" {
  picks = """
    Request 1: Ann Tan, case A4 of Taylor's Port, for local release
    Short by 1: the owner has no matching case left with a quote for local release.

    Request 2: Ann Tan, case A4 of Taylor's Port, for export
    Case   Wine                Bottles     Value  Storage  Permit  To pay
    A4     Taylor's Port 1963  12x750   4,795.00    96.25   30.00  126.25
    Total                               4,795.00    96.25   30.00  126.25

    Request 3: Ann Tan, case A4 of Taylor's Port, for export
    Short by 1: the owner has no matching case left with a quote for export.

    Request 4: Ann Tan, case A3 of Château Latour 2010, for local release
    Short by 1: the owner has no matching case left with a quote for local release.

    Request 5: Ann Tan, 1 case of Château Latour, for local release
    Case   Wine                 Bottles     Value   Duty     GST  Storage  To pay
    A3     Château Latour 2015  3x1500   3,900.00  51.48  355.63    21.00  428.11
    Total                                3,900.00  51.48  355.63    21.00  428.11

    """
  with_cellar(() => {
    write_named_requests([
      "Ann Tan,Taylor's Port,,,1,local,A4",
      "Ann Tan,Taylor's Port,,,1,export,A4",
      "Ann Tan,Taylor's Port,,,1,export,A4",
      "Ann Tan,Château Latour,2010,,1,local,A3",
      "Ann Tan,Château Latour,,,1,local,",
    ])
    expect run_command("pick cellar requests.csv --on 2027-01-08")
      == CommandResult { exit_code: 1, stdout: picks }
  })
}

test "a request that names a case has to ask for 1" {
  stopped = refused("requests.csv, line 3: cases: must be 1 for a request that names a case")
  with_cellar(() => {
    write_named_requests(["Bo Lim,Krug,,,1,local,", "Ann Tan,Château Latour,,,2,local,A2"])
    expect run_command("pick cellar requests.csv --on 2027-01-08") == stopped
    expect release_as("D1") == stopped and read_file("cellar/releases.csv") is none
  })
}

test "a blank case column changes nothing, whichever reader reads it" {
  blank = each("", "\"\"", "\u{a0}\u{200b}", too_long_to_scan)
  with_cellar(() => {
    rows = example_requests.lines()[1..].map(row => "{row},{blank}")
    write_named_requests([rows.join("\n")])
    expect run_command("pick cellar requests.csv --on 2027-01-08")
      == CommandResult { stdout: example_picks }
  })
}

test "named cases are released in the file's order, and only if all can be" {
  short = """
    Request 1: Bo Lim, case B2 of Krug, for local release
    Case   Wine     Bottles          Value   Duty     GST  Storage  To pay
    B2     Krug NV  4x750+1x1500  2,090.88  49.50  192.63     9.00  251.13
    Total                         2,090.88  49.50  192.63     9.00  251.13

    Request 2: Ann Tan, case A9 of Château Latour, for local release
    Short by 1: the owner has no matching case left with a quote for local release.

    Nothing was released.

    """
  printed = """
    Request 1: Ann Tan, 1 case of Château Latour, for local release
    Case   Wine                 Bottles     Value   Duty     GST  Storage  To pay
    A3     Château Latour 2015  3x1500   3,900.00  51.48  355.63    21.00  428.11
    Total                                3,900.00  51.48  355.63    21.00  428.11

    Request 2: Ann Tan, case A2 of Château Latour 2010 in 6x750, for local release
    Case   Wine                 Bottles     Value   Duty     GST  Storage  To pay
    A2     Château Latour 2010  6x750    6,802.95  53.46  617.08   102.00  772.54
    Total                                6,802.95  53.46  617.08   102.00  772.54

    Request 3: Bo Lim, case B2 of Krug, for local release
    Case   Wine     Bottles          Value   Duty     GST  Storage  To pay
    B2     Krug NV  4x750+1x1500  2,090.88  49.50  192.63     9.00  251.13
    Total                         2,090.88  49.50  192.63     9.00  251.13

    Released 3 cases as D1.

    """
  listed = """
    Releases from 2027-01-01 to 2027-01-31, in SGD

    For local release
    Day         Ref  Case  Owner        Value    Duty       Tax  Storage   Fee    To pay
    2027-01-08  D1   A3    Ann Tan   3,900.00   51.48    355.63    21.00  0.00    428.11
    2027-01-08  D1   A2    Ann Tan   6,802.95   53.46    617.08   102.00  0.00    772.54
    2027-01-08  D1   B2    Bo Lim    2,090.88   49.50    192.63     9.00  0.00    251.13
    Total                           12,793.83  154.44  1,165.34   132.00  0.00  1,451.78

    For export
    None.

    """
  order = """
    Case,owner,wine,vintage,bottles,cases,route
    ,Ann Tan,Château Latour,,,1,local
     A2 ,Ann Tan,Château Latour,2010,6x750,1,local
    B2,Bo Lim,Krug,,,1,local

    """
  with_cellar(() => {
    write_named_requests(["Bo Lim,Krug,,,1,local,B2", "Ann Tan,Château Latour,,,1,local,A9"])
    expect release_as("D1") == CommandResult { exit_code: 1, stdout: short }
    write_file("requests.csv", order)
    expect release_as("D1") == CommandResult { stdout: printed }
    expect run_command("summary cellar --from 2027-01-01 --to 2027-01-31")
      == CommandResult { stdout: listed }
  })
}

test "a named case that's on record can't be released again" {
  short = """
    Request 1: Ann Tan, case A2 of Château Latour, for export
    Short by 1: the owner has no matching case left with a quote for export.

    Nothing was released.

    """
  with_cellar(() => {
    write_record([left_on("A2", "2027-01-08")])
    write_named_requests(["Ann Tan,Château Latour,,,1,export,A2"])
    expect release_as("D1") == CommandResult { exit_code: 1, stdout: short }
  })
}
