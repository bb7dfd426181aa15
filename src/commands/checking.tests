// Every row of the cellar's files is checked, and a mistake stops the run.
import server/scenarios { CommandResult, run_command, write_file }
import ../generated
import ../main {
  anns_statement, example_picks, example_requests, example_stock, refused, with_cellar,
  write_requests,
}
import ../samples { too_long_to_scan }

with scenarios

test "a mistake is reported by file and line, and nothing is quoted" {
  with_cellar(() => {
    expect run_command("statement attic") == refused("attic/charges.csv: no such file or folder")
    write_file("cellar/stock.csv", "{example_stock}C1,Cy,Hock,,6x750,9,1,USD,2026-01-01")
    expect run_command("statement cellar")
      == refused("cellar/stock.csv, line 8: there's no exchange rate for USD")
  })
}

test "cases that aren't wanted are still checked" {
  (row, message) = each(
    ("B1,Cy,Hock,,6x750,9,1,SGD,2026-01-01", "case B1 is listed twice"),
    ("C1, ,Hock,,6x750,9,1,SGD,2026-01-01", "owner: can't be blank"),
    ("C1,Cy,Hock,,6x750,101,1,SGD,2026-01-01", "abv: must be 0 to 100"),
  )
  with_cellar(() => {
    write_file("cellar/stock.csv", "{example_stock}{row}")
    for command in ["statement cellar --owner 'Ann Tan'", "pick cellar requests.csv"] {
      expect run_command(command) == refused("cellar/stock.csv, line 8: {message}")
    }
  })
}

test "one owner's statement stops for another's currency that has no rate" {
  with_cellar(() => {
    write_file("cellar/stock.csv", example_stock.replace("JPY", "USD"))
    expect run_command("statement cellar --owner 'Ann Tan' --on 2027-01-08")
      == refused("cellar/stock.csv, line 7: there's no exchange rate for USD")
  })
}

test "a byte that isn't UTF-8 is refused in any column" {
  header = "{samples.stock_header},note\n"
  row = "A,Ann,Hock,,6x750,9,1,SGD,2026-01-01,x\nB,Bo,Hock,,6x750,9,1,SGD,2026-01-01,x\n"
  with_cellar(() => {
    for at in row.find_or_end('B')..row.size {
      if row[at] is not ',' | '\n' { continue }
      write_file("cellar/stock.csv", concat([header, row[..at], [0xc3], row[at..]]))
      for command in ["statement cellar", "statement cellar --owner Ann"] {
        expect run_command(command) == refused("cellar/stock.csv: it isn't UTF-8 text")
      }
    }
  })
}

test "every run stops if local release has no duty or no tax" {
  (rows, missing) = each(
    ("Duty,local,duty,0.5,,0\nDuty,local,duty,,,88", "tax"),
    ("Duty,local,duty,,,88\nLevy,export,tax,,,1", "tax"),
    ("GST,local,tax,,,9\nStorage,both,storage,,,1.50", "duty"),
    ("", "duty or tax"),
  )
  message = "cellar/charges.csv: there's no charge of kind {missing} for local release"
  with_cellar(() => {
    write_file("cellar/charges.csv", generated.charges_file([rows]))
    write_requests(["Ann Tan,Château Latour,,,1,export"])
    for command in [
      "statement cellar",
      "statement cellar --owner 'Ann Tan'",
      "pick cellar requests.csv",
    ] {
      expect run_command("{command} --on 2027-01-08") == refused(message)
    }
  })
}

test "a row that's too long to scan is read the plain way" {
  with_cellar(() => {
    write_file("cellar/stock.csv", example_stock.replace("A1", "A1{too_long_to_scan}"))
    write_file("requests.csv", example_requests.replace("local", "local{too_long_to_scan}"))
    expect run_command("statement cellar --on 2027-01-08 --owner 'Ann Tan'")
      == CommandResult { stdout: anns_statement }
    expect run_command("pick cellar requests.csv --on 2027-01-08")
      == CommandResult { stdout: example_picks }
  })
}
