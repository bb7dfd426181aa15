// Who gets a statement, on which day, and how it looks.
import tasks
import server/scenarios { CommandResult, run_command, write_file }
import ../main { anns_statement, refused, with_cellar }
import ../samples

with scenarios

test "each owner gets a statement of their own cases" {
  with_cellar(() => {
    expect run_command("statement cellar --on 2027-01-08 --owner 'Ann Tan'")
      == CommandResult { stdout: anns_statement }
    bos = run_command("statement cellar --on 2027-01-08 --owner 'Bo Lim'").stdout
    expect bos.starts_with("Statement for Bo Lim")
    expect run_command("statement cellar --on 2027-01-08")
      == CommandResult { stdout: "{anns_statement}\n{bos}" }
    expect run_command("statement cellar --owner Ann") == refused("Ann has no cases in the stock")
  })
}

test "an empty cellar has no statements" {
  with_cellar(() => {
    write_file("cellar/stock.csv", samples.stock_text([]))
    expect run_command("statement cellar") == CommandResult {}
  })
}

test "the day changes at midnight in Singapore" {
  with_cellar(() => {
    // The simulated clock starts just after 17:00 there.
    _ = tasks.sleep(6h)
    expect run_command("statement cellar").stdout.contains("on 2027-03-01")
    _ = tasks.sleep(1h)
    expect run_command("statement cellar").stdout.contains("on 2027-03-02")
  })
}

test "bands include their limits, and a month with no such day begins on the next 1st" {
  stock = samples.stock_text([
    "E1,Cy Ng,Grape Must,,6x750,0.5,100,SGD,2027-01-31",
    "E2,Cy Ng,Grape Must,,6x750+1x1,0.51,100.005,sgd,2027-01-28",
    "E3,Cy Ng,Krug,NV,6x750,12,1000,SGD,2027-03-01",
  ])
  in_february = """
    Statement for Cy Ng on 2027-02-28, in SGD

    For local release
    Case   Wine        Bottles     Value  Duty    GST  Storage  To pay
    E1     Grape Must  6x750      100.00  0.00   9.00     1.50   10.50
    E2     Grape Must  1x1+6x750  100.01  2.02   9.18     5.50   16.70
    Total                         200.01  2.02  18.18     7.00   27.20
    No quote for E3 (Krug NV): it hasn't arrived yet.

    For export
    Case   Wine        Bottles     Value  Storage  Permit  To pay
    E1     Grape Must  6x750      100.00     1.50   30.00   31.50
    E2     Grape Must  1x1+6x750  100.01     5.50   30.00   35.50
    Total                         200.01     7.00   60.00   67.00
    No quote for E3 (Krug NV): it hasn't arrived yet.

    """
  in_march = """
    Statement for Cy Ng on 2027-03-01, in SGD

    For local release
    Case   Wine        Bottles       Value   Duty     GST  Storage  To pay
    E1     Grape Must  6x750        100.00   0.00    9.00     3.00   12.00
    E2     Grape Must  1x1+6x750    100.01   2.02    9.18     5.50   16.70
    E3     Krug NV     6x750      1,000.00  47.52   94.28     1.50  143.30
    Total                         1,200.01  49.54  112.46    10.00  172.00

    For export
    Case   Wine        Bottles       Value  Storage  Permit  To pay
    E1     Grape Must  6x750        100.00     3.00   30.00   33.00
    E2     Grape Must  1x1+6x750    100.01     5.50   30.00   35.50
    E3     Krug NV     6x750      1,000.00     1.50   30.00   31.50
    Total                         1,200.01    10.00   90.00  100.00

    """
  with_cellar(() => {
    write_file("cellar/stock.csv", stock)
    expect run_command("statement cellar --on 2027-02-28") == CommandResult { stdout: in_february }
    expect run_command("statement cellar --on 2027-03-01") == CommandResult { stdout: in_march }
  })
}

test "names can't send commands to the terminal" {
  with_cellar(() => {
    row = "A\u{1b},Ann\u{1b},Hock\u{1b},,6x750,,1,SGD,2026-01-01"
    write_file("cellar/stock.csv", samples.stock_text([row]))
    printed = run_command("statement cellar").stdout
    expect printed.contains("Hock") and not printed.contains("\u{1b}")
  })
}
