import system { FakeDisk }

with Fs, Disk, FileInfo, FileControl = FakeDisk.new()

test "a search finds what was added and corrected, oldest first" {
  fill_store()
  write(db, :add, batch([(32, 25)]))
  write(db, :correct, batch([(1, 22)]))
  expect values() == [1, 22, 20, 25, 30]
  expect values(Range { min: 21, max: 25 }) == [22, 25]
}

test "a search reads only the blocks that could match" {
  fill_store()
  for number in [2, 3] { io.remove("db/{block_files.block_name(number)}") }
  expect visits(Range { min: 10, max: 29 }) == [:skipped, :opened, :skipped]
}

test "a block whose summary is out of date is scanned, even after another write" {
  fill_store()
  stale = io.read("db/summaries")
  write(db, :correct, batch([(31, 50)]))
  io.save("db/summaries", stale)
  expect values(Range { min: 50 }) == [50]
  write(db, :add, batch([(32, 0)]))
  expect visits(Range { min: 50 }) == [:skipped, :scanned, :skipped]
}
