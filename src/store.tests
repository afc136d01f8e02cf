import system { FakeDisk }
import ./blocks { Value }

with Fs, Disk, FileInfo, FileControl = FakeDisk.new()

const db: Path = "db"

// Each reading is a day of 1970 and a value, so days 0, 31 and 59 are in three different blocks.
fn batch(readings: [(Int, Value)]) -> Batch {
  var batch = Batch.empty()
  for (day, value) in readings {
    batch.push("roof", Reading { time: Moment.epoch() + 24h * day, value })
  }

  batch
}

fn values(range: Range = Range {}) -> List<Value> {
  search(db, Query { range }).flat_map(found => found.readings.map(reading => reading.value))
}

fn fill_store() {
  create(db)
  write(db, :add, batch([(31, 20), (0, 1), (59, 30), (1, 9)]))
}

test "a search finds what was added and corrected, oldest first" {
  fill_store()
  write(db, :add, batch([(32, 25)]))
  write(db, :correct, batch([(1, 22)]))
  expect values() == [1, 22, 20, 25, 30]
  expect values(Range { min: 21, max: 25 }) == [22, 25]
}

test "a batch with one bad reading changes no file" {
  fill_store()
  files = copy Fs.files
  expect write(db, :add, batch([(2, 5), (31, 21)])) fails Refused { .. }
  expect write(db, :correct, batch([(0, 5), (90, 21)])) fails Refused { .. }
  expect Fs.files == files
}

test "a write removes replaced and uncommitted blocks, and no other file" {
  fill_store()
  for name in ["00000004.block", "00000009.block", "9.block"] { io.save("db/{name}", "?") }
  write(db, :correct, batch([(0, 2)]))
  expect folder.list_blocks(db) == [1, 3, 4] and io.exists("db/9.block")
}

test "a write that fills the disk gives the room back" {
  fill_store()
  Fs.free_bytes = 100
  expect write(db, :correct, batch([(0, 2), (31, 2), (59, 2)])) fails io.Error { reason: :full, .. }
  expect folder.list_blocks(db) == [1, 2, 3] and values() == [1, 9, 20, 30]
}

test "creating a store again keeps its readings" {
  fill_store()
  create(db)
  expect values() == [1, 9, 20, 30]
}

test "a store that has lost its catalog isn't taken for an empty one" {
  fill_store()
  io.remove("db/catalog")
  expect create(db) fails folder.Problem.not_empty
  expect write(db, :add, batch([(0, 1)])) fails folder.Problem.not_a_store
  expect folder.list_blocks(db) == [1, 2, 3]
}

fn visits(range: Range) -> List<Visit> { search(db, Query { range }).map(found => found.visit) }

test "a search reads only the blocks that could match" {
  fill_store()
  for number in [2, 3] { folder.remove_block(db, number) }
  expect visits(Range { min: 10, max: 29 }) == [:skipped, :opened, :skipped]
}

test "a correction widens its block's bounds, and never narrows them" {
  fill_store()
  write(db, :correct, batch([(31, 50)]))
  expect values(Range { min: 50 }) == [50]
  expect visits(Range { min: 20, max: 20 }) == [:skipped, :opened, :skipped]
}

test "a block whose summary is out of date is scanned, even after another write" {
  fill_store()
  stale = io.read("db/summaries")
  write(db, :correct, batch([(31, 50)]))
  io.save("db/summaries", stale)
  expect values(Range { min: 50 }) == [50]
  write(db, :add, batch([(32, 0)]))
  expect visits(Range { min: 50 }) == [:skipped, :scanned, :skipped]
}

test "summaries that can't be read or saved stop neither a write nor a search" {
  fill_store()
  Fs.denied = ["db/summaries"]
  write(db, :correct, batch([(31, 50)]))
  expect values(Range { min: 50 }) == [50]
  expect visits(Range { min: 50 }) == [:scanned, :scanned, :scanned]
}

fn all_bounds() -> List<(Value, Value)?> {
  list(db).map(listing => listing.summary.map(bounds => (bounds.low, bounds.high)))
}

test "a rebuild narrows bounds to the readings" {
  fill_store()
  write(db, :correct, batch([(1, 5), (31, 50)]))
  expect all_bounds() == [(1, 9), (20, 50), (30, 30)]
  expect rebuild(db) == Rebuilt { count: 3, damaged: [] }
  expect all_bounds() == [(1, 5), (50, 50), (30, 30)]
}

test "a rebuild doesn't narrow a damaged block" {
  fill_store()
  write(db, :correct, batch([(1, 5), (31, 50)]))
  io.save("db/00000004.block", "?")
  expect rebuild(db).damaged.map(entry => entry.version.number) == [4]
  expect all_bounds() == [(1, 9), (50, 50), (30, 30)]
}

test "a rebuild narrows nothing if a block can't be synced or opened" {
  fill_store()
  write(db, :correct, batch([(31, 50)]))
  if each(true, false) { Fs.failing_syncs = 1 } else { Fs.denied = ["db/00000004.block"] }
  expect rebuild(db) fails io.Error { .. }
  expect all_bounds() == [(1, 9), (20, 50), (30, 30)]
}
