import io
import system { FakeDisk }
import ./cells { Unusual }

test "a file that changes while it's scanned is read again"
    with Fs, Disk, FileInfo, FileControl = FakeDisk.new() {
  io.save("stock.csv", "old")
  found = read_large_sheet<Text>(
    "stock.csv",
    _ => {
      io.open_to_write("stock.csv").add(" and new") catch _ { fail Unusual {} }
      "half of each"
    },
    text => text,
  )
  expect found == "old and new"
}
