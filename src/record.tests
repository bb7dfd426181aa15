import sim
import system { FakeDisk }
import tasks
import ./samples

with Fs, Disk, FileInfo, FileControl = FakeDisk.new()

test "a release doesn't overwrite what another program has saved meanwhile" {
  (earlier, theirs) = (each(none, some("old")), each("edited", "old and new"))
  io.save("releases.csv", theirs)
  expect save("releases.csv", earlier, "old and new") fails NotSaved { .. }
  expect io.read_text("releases.csv") == theirs
}

fn record_of(ids: [Str]) -> Text {
  rows = ids.map(id => "D1,2027-01-08,{id},Bo,Krug,,6x750,,export,1,0,0,0,0,0")
  samples.record_text([rows.join("\n")])
}

fn add_rows_for(ids: [Str]) {
  rows = ids.flat_map(id => release_file.parse(record_of([id])))
  tasks.isolated(() => LockedRecord.open("cellar").add(rows))
}

test "nothing is saved if a case would be on record twice, whatever its apostrophes" {
  sim.allow_panics(1)
  ids: [Str] = each(["C1", "A1"], ["B'1"], ["C1", "C1"])
  earlier = record_of(["A1", "B’1"])
  io.make_folders("cellar")
  io.save("cellar/releases.csv", earlier)
  expect add_rows_for(ids) fails tasks.StopReport { .. }
  expect io.read_text("cellar/releases.csv") == earlier
  add_rows_for(["C1", "C2"])
  expect read_released("cellar").size() == 4
}
