// The cellar's record of releases, as a file that may not exist yet. `release_file` has its format.
import file_changes { Snapshot }
import io
import ./inputs { BadInput, Contents }
import ./release_file { ReleaseRow }
import ./released { Released }

pub data NotSaved { cause: io.Error, are_rows_left: Bool = false }

pub fn path_in(folder: Path) -> Path { "{folder}/releases.csv" }

// A record that can't be read, such as a broken link, mustn't put every case back in stock.
fn is_missing(path: Path) -> Bool {
  (not io.exists(path)) catch _ { false }
}

// For the commands that change nothing, and so needn't take turns or keep the text.
pub fn read_released(folder: Path) -> Released {
  path = path_in(folder)
  if is_missing(path) { Released.new() } else { released_in(path, :on_disk) }
}

// This and `save` are public only so that the claims in main.stet can name them.
pub fn released_in(path: Path, contents: Contents) -> Released {
  inputs.read_large_sheet(
    path,
    source => release_file.scan(source),
    text => release_file.pack(release_file.parse(text)),
    contents,
  )
}

// The record as a release found it. Other releases wait until this is dropped.
pub type LockedRecord {
  pub readonly path: Path,
  pub readonly text: Text?,  // This is none if there's no record yet.
  pub readonly released: Released,
  lock: io.Lock,
}

pub fn LockedRecord.open(folder: Path) -> LockedRecord {
  lock = io.lock("{folder}/") catch e {
    if e.reason is :missing | :not_folder { fail BadInput { message: "{e.unquoted()}" } }
    fail NotSaved { cause: e }
  }

  path = path_in(folder)
  if is_missing(path) {
    return LockedRecord { path, text: none, released: Released.new(), lock }
  }

  text = inputs.read_text(path)
  released = released_in(path, :in_memory(text))
  LockedRecord { path, text, released, lock }
}

// Saves the record with these rows after its own.
pub fn LockedRecord.add(take self, rows: [ReleaseRow]) {
  extended = release_file.with_rows(@text, rows)
  check_each_case_is_new(@path, extended, @released.size() + rows.size)
  save(@path, @text, extended)
}

// The last guard against releasing a case twice, should one get past the stock's readers. It counts
// cases, since a record can be sound and still have two rows for one (see `RecordedId`).
fn check_each_case_is_new(path: Path, extended: Str, expected_cases: Int) {
  found = released_in(path, :in_memory(extended)) catch _ { panic("the new record is sound") }
  if found.size() != expected_cases { panic("each new row is for a case that isn't on record") }
}

// The umask narrows this. With no mode, a new record would be private, whatever the umask.
const new_file_mode = 0o666

// This fails if another program, such as a spreadsheet, has saved the record since it was read.
pub fn save(path: Path, earlier: Str?, extended: Str) {
  seen = Snapshot { bytes: earlier.map(text => copy text.bytes) }
  seen.replace_if_unchanged(path, extended, mode: new_file_mode) catch e {
    if e.reason is :changed or not holds(path, extended) { fail NotSaved { cause: e } }

    // Only the last sync failed, so the file has been replaced, and has to be put back.
    written = Snapshot { bytes: copy extended.bytes }
    {
      match earlier {
        some(text) => written.replace_if_unchanged(path, text)
        none => written.remove_if_unchanged(path)
      }
    } catch _ {}  // What counts is whether the rows are still there.

    fail NotSaved { cause: e, are_rows_left: holds(path, extended) }
  }
}

fn holds(path: Path, text: Str) -> Bool {
  (io.read(path) == text.bytes) catch _ { false }
}
