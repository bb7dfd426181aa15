// Which columns are read, ignored or refused.
import random
import server/scenarios { CommandResult, read_file, run_command, write_file }
import ../generated
import ../main {
  anns_statement, example_releases, example_stock, refused, release_as, summary_of_the_day,
  with_cellar,
}
import ../samples

with scenarios

test "two extra columns may have the same heading" {
  with_cellar(() => {
    write_file("cellar/stock.csv", example_stock.replace("\n", ",Notes,Notes\n"))
    expect run_command("statement cellar --on 2027-01-08 --owner 'Ann Tan'")
      == CommandResult { stdout: anns_statement }
  })
}

test "a no-break space in the case heading doesn't release another case" {
  printed = """
    Request 1: Ann Tan, case A2 of Château Latour 2010, for local release
    Case   Wine                 Bottles     Value   Duty     GST  Storage  To pay
    A2     Château Latour 2010  6x750    6,802.95  53.46  617.08   102.00  772.54
    Total                                6,802.95  53.46  617.08   102.00  772.54

    Released 1 case as Do-1.

    """
  with_cellar(() => {
    row = "Ann Tan,Château Latour,2010,,1,local,A2"
    write_file("requests.csv", samples.requests_text([row], ",case\u{a0}"))
    expect release_as("Do-1") == CommandResult { stdout: printed }
  })
}

test "a request's heading that only starts with case is a mistake" {
  stopped = refused("requests.csv, line 1: the heading Case ID is too like case to be ignored")
  with_cellar(() => {
    row = "Ann Tan,Château Latour,,,1,local,A1"
    write_file("requests.csv", samples.requests_text([row], ",Case ID"))
    expect run_command("pick cellar requests.csv --on 2027-01-08") == stopped
    expect release_as("DO-2") == stopped and read_file("cellar/releases.csv") is none
  })
}

test "how any file's headings were typed changes nothing that's released" (seed: u64) {
  var rng = random.new(seed)
  order = samples.requests_text(["Ann Tan,Château Latour,,,1,local,A2"], ",case")
  files: List<(Text, Text)> = [
    ("cellar/charges.csv", samples.charges),
    ("cellar/currencies.csv", samples.currencies),
    ("cellar/stock.csv", example_stock),
    ("cellar/releases.csv", samples.record_text(example_releases[..1])),
    ("requests.csv", order),
  ]
  with_cellar(() => {
    for (path, text) in files { write_file(path, text) }
    expected = (release_as("D2"), run_command(summary_of_the_day))
    expect expected.0.exit_code == 0 and expected.1.stdout.contains("A2")
    for (path, text) in files {
      (header, some(rows)) = text.cut('\n') else panic("each file has rows")
      headings = header.split(',').map(heading => generated.retype_heading(edit rng, heading))
      write_file(path, "{headings.join(",")}\n{rows}")
    }

    expect (release_as("D2"), run_command(summary_of_the_day)) == expected
  })
}
