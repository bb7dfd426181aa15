// Filling requests that name no case.
import server/scenarios { CommandResult, run_command, write_file }
import ../main { example_picks, example_requests, with_cellar, write_requests }
import ../samples

with scenarios

test "requests are filled in turn, from the owner's own cases" {
  with_cellar(() => {
    expect run_command("pick cellar requests.csv --on 2027-01-08")
      == CommandResult { stdout: example_picks }
  })
}

test "a request that can't be filled gets what there is, and the exit code is 1" {
  shortfalls = """
    Request 3: Ann Tan, 1 case of Taylor's Port, for local release
    Short by 1: the owner has no matching case left with a quote for local release.

    Request 4: Bo Lim, 3 cases of krug NV in 4x750+1x1500, for export
    Case   Wine     Bottles          Value  Storage  Permit  To pay
    B2     Krug NV  4x750+1x1500  2,090.88     9.00   30.00   39.00
    Total                         2,090.88     9.00   30.00   39.00
    Short by 2: the owner has no matching case left with a quote for export.

    """
  with_cellar(() => {
    more = "Ann Tan,Taylor's Port,,,1,local\nBo Lim,krug,NV,1x1500+4x750,3,export"
    write_file("requests.csv", "{example_requests}{more}")
    expect run_command("pick cellar requests.csv --on 2027-01-08")
      == CommandResult { exit_code: 1, stdout: "{example_picks}\n{shortfalls}" }
  })
}

test "bottles match as whole contents in any order, and a tie goes to the first in stock" {
  stock = samples.stock_text([
    "K9,Cy Ng,Krug,NV,4x750+1x1500,12,2000,SGD,2026-12-20",
    "K1,Cy Ng,KRUG,nv,1x1500+4x750,12,1000,SGD,2026-12-20",
    "K0,CY NG,Krug,NV,4x750+1x1500,12,1,SGD,2026-12-20",
    "K2,Cy Ng,Krug,NV,4x750,12,1,SGD,2026-12-20",
  ])
  picks = """
    Request 1: Cy Ng, 1 case of krug in 4x750+1x1500, for export
    Case   Wine     Bottles          Value  Storage  Permit  To pay
    K9     Krug NV  4x750+1x1500  2,000.00     1.50   30.00   31.50
    Total                         2,000.00     1.50   30.00   31.50

    Request 2: Cy Ng, 2 cases of krug in 4x750+1x1500, for local release
    Case   Wine     Bottles          Value   Duty    GST  Storage  To pay
    K1     KRUG NV  4x750+1x1500  1,000.00  47.52  94.28     1.50  143.30
    Total                         1,000.00  47.52  94.28     1.50  143.30
    Short by 1: the owner has no matching case left with a quote for local release.

    """
  with_cellar(() => {
    write_file("cellar/stock.csv", stock)
    write_requests(["Cy Ng,krug,,2x750+1x1500+2x750,1,export", "Cy Ng,krug,,1x1500+4x750,2,local"])
    expect run_command("pick cellar requests.csv --on 2027-01-08")
      == CommandResult { exit_code: 1, stdout: picks }
  })
}
