// A release is saved whole or not at all, through crashes, failing disks and rival releases.
import server/scenarios { read_file, run_command, write_file }
import ../main {
  left_on, release_as, summary_of_the_day, with_cellar, write_record, write_requests,
}
import ../samples

with scenarios

test "a release is recorded whole or not at all, whatever stops it" {
  set_time_limit(120s)
  with_cellar(() => {
    if each(false, true) { write_record([left_on("Z1", "2027-01-08")]) }
    scenarios.check_all_or_nothing("release cellar requests.csv --ref D1 --on 2027-01-08", reads: [
      summary_of_the_day,
    ])
  })
}

test "releases that run at the same time take turns" {
  // The second may repeat the ref, or be left with too few cases.
  (ref, count) = each(("D2", 1), ("D1", 1), ("d1", 1), ("D2", 2))
  with_cellar(() => {
    if each(false, true) { write_record([left_on("Z1", "2027-01-08")]) }
    write_requests(["Ann Tan,Château Latour,,,{count},local"])
    scenarios.check_concurrent(
      "release cellar requests.csv --ref D1 --on 2027-01-08",
      "release cellar requests.csv --ref {ref} --on 2027-01-08",
    )
  })
}

test "a release that can't be saved prints nothing, and leaves the record as it was" {
  earlier: Text? = each(none, some(samples.record_text([left_on("Z1", "2027-01-08")])))
  with_cellar(() => {
    if earlier is some(text) { write_file("cellar/releases.csv", text) }
    for passing in 0..20 {
      scenarios.main_host().edit_disk(disk => disk.failing_changes = [passing])
      outcome = release_as("D1")
      if outcome.exit_code == 0 {
        expect passing > 0
        break
      }

      expect outcome.exit_code == 4 and outcome.stdout.is_empty()
      expect outcome.stderr.starts_with("unbond: the release couldn't be saved: ")
      expect read_file("cellar/releases.csv") == earlier
    }

    expect run_command(summary_of_the_day).stdout.contains("1,148.71")
  })
}

test "if a failed release can't be taken out of the record, it says so" {
  with_cellar(() => {
    var was_warned = false
    for passing in 0..20 {
      write_record([])
      scenarios.main_host().edit_disk(disk => disk.failing_changes = [passing] + List.filled(20, 0))
      outcome = release_as("D1")
      scenarios.main_host().edit_disk(disk => disk.failing_changes = [])
      is_warned = outcome.stderr.ends_with(", and its rows couldn't be taken out again\n")
      expect (read_file("cellar/releases.csv") != samples.record_text([]))
        == (outcome.exit_code == 0 or is_warned)
      was_warned |= is_warned
    }

    expect was_warned
  })
}
