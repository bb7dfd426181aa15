import system { FakeDisk }

test "a read that fails or falls short isn't taken for rows"
    with Fs, Disk, FileInfo, FileControl = FakeDisk.new() {
  io.save("stock.csv", "four")
  file = io.open("stock.csv")
  var piece = [u8(0); 5]
  expect Source.file(file).read(0, edit piece[..4]) succeeds
  expect Source.file(file).read(0, edit piece) fails Unusual {}
  Disk.read_at_yielding.answer_next(:failed(:denied))
  expect Source.file(file).read(0, edit piece[..4]) fails Unusual {}
}
