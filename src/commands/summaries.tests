// Summing up what was released.
import server/scenarios { CommandResult, run_command }
import ../main { example_releases, refused, with_cellar, write_record }

with scenarios

test "a summary has totals for each route, and reads only the record" {
  listed = """
    Releases from 2027-01-08 to 2027-01-08, in SGD

    For local release
    Day         Ref  Case  Owner        Value    Duty       Tax  Storage   Fee    To pay
    2027-01-08  D1   A3    Ann Tan   3,900.00   51.48    355.63    21.00  0.00    428.11
    2027-01-08  D1   A1    Ann Tan   7,192.50   53.46    652.14    15.00  0.00    720.60
    Total                           11,092.50  104.94  1,007.77    36.00  0.00  1,148.71

    For export
    Day         Ref  Case  Owner       Value  Duty   Tax  Storage    Fee  To pay
    2027-01-08  D1   A2    Ann Tan  6,802.95  0.00  0.00   102.00  30.00  132.00
    Total                           6,802.95  0.00  0.00   102.00  30.00  132.00

    """
  with_cellar(() => {
    write_record(example_releases)
    for name in ["stock", "charges", "currencies"] { scenarios.remove_file("cellar/{name}.csv") }
    expect run_command("summary cellar --from 2027-01-08 --to 2027-01-08")
      == CommandResult { stdout: listed }
  })
}

test "a summary needs a record, and its days in order" {
  with_cellar(() => {
    expect run_command("summary cellar --from 2027-01-08 --to 2027-01-08")
      == refused("cellar/releases.csv: no such file or folder")
    write_record(example_releases)
    backward = run_command("summary cellar --from 2027-01-09 --to 2027-01-08")
    expect backward.exit_code == 2 and backward.stdout.is_empty()
    expect backward.stderr.starts_with("unbond: --from is after --to")
  })
}
