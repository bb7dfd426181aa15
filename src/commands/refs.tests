// A delivery order is released just once.
import random
import server/scenarios { CommandResult, read_file, run_command, write_file }
import ../generated
import ../main {
  example_releases, refused, release_as, with_cellar, write_named_requests, write_record,
  write_requests,
}
import ../samples

with scenarios

test "a ref that's blank or on record is a mistake, and so is asking for nothing" {
  with_cellar(() => {
    write_record(example_releases)
    write_requests(["Bo Lim,Krug,,,1,local"])
    expect release_as("D1\u{a0}") == refused("cellar/releases.csv: D1 is already on record")
    blank = release_as(each("", "\u{a0}\u{ad}"))
    expect blank.exit_code == 2 and blank.stdout.is_empty()
    expect blank.stderr.contains("--ref") and blank.stderr.contains("can't be blank")
    expect run_command("release attic requests.csv --ref D2")
      == refused("attic/: no such file or folder")
    write_requests([])
    expect release_as("D2") == refused("requests.csv: there are no requests")
    expect read_file("cellar/releases.csv") == samples.record_text(example_releases)
    write_requests(["Bo Lim,Krug,,,1,local"])
    expect release_as("d2").stdout.ends_with("\n\nReleased 1 case as d2.\n")
  })
}

test "a ref that's on record is refused in other capitals too" {
  listed = """
    Releases from 2027-01-01 to 2027-01-31, in SGD

    For local release
    Day         Ref   Case  Owner       Value   Duty     Tax  Storage   Fee  To pay
    2027-01-08  Do-1  A2    Ann Tan  6,802.95  53.46  617.08   102.00  0.00  772.54
    Total                            6,802.95  53.46  617.08   102.00  0.00  772.54

    For export
    None.

    """
  with_cellar(() => {
    write_named_requests(["Ann Tan,Château Latour,2010,,1,local,A2"])
    expect release_as("Do-1").exit_code == 0
    write_requests(["Ann Tan,Château Latour,,,1,local"])
    expect release_as("dO-1") == refused("cellar/releases.csv: dO-1 is already on record")
    expect run_command("summary cellar --from 2027-01-01 --to 2027-01-31")
      == CommandResult { stdout: listed }
  })
}

test "each delivery order is released just once, however its ref is typed" (seed: u64) {
  var rng = random.new(seed)
  held = List.filled_by(4, id => "C{id},Cy,Hock,,6x750,9,1,SGD,2026-01-01")
  with_cellar(() => {
    write_file("cellar/stock.csv", samples.stock_text([held.join("\n")]))
    write_requests(["Cy,Hock,,,1,local"])
    var done = Set<Text>()
    for _ in held {
      order = generated.one_of(edit rng, ["do 1", "dó 1", "d'o 1", "οδός 1", "straße 1"])
      ref = generated.recapitalize(edit rng, order)
      earlier = read_file("cellar/releases.csv")
      outcome = release_as(generated.retype(edit rng, ref))
      if done.add(order) {
        expect outcome.stdout.ends_with("\nReleased 1 case as {ref}.\n")
        expect read_file("cellar/releases.csv") is some(record) and record.contains("\n{ref},")
      } else {
        expect outcome == refused("cellar/releases.csv: {ref} is already on record")
        expect read_file("cellar/releases.csv") == earlier
      }
    }
  })
}
