import system { FakeDisk }

with Fs, Disk, FileInfo, FileControl = FakeDisk.new()

// Returns a reading for every hour of January 1970, each with a value of its own.
fn full_month(first: Int) -> List<Reading> {
  List.filled_by(744, hour => Reading {
    time: Moment.epoch() + 1h * hour,
    value: blocks.Value(first + hour),
  })
}

test "a full month of hourly readings is stored, and can all be corrected" {
  create(db)
  for (action, readings) in [(Action.add, full_month(0)), (Action.correct, full_month(1000))] {
    var month = Batch.empty()
    for reading in readings { month.push("roof", reading) }
    write(db, action, month)
    expect search(db, Query { range: Range {} }).map(found => found.readings) == [readings]
  }
}

test "of two corrections to one reading, the later wins" {
  fill_store()
  write(db, :correct, batch([(0, 5), (1, 6), (0, 4)]))
  expect values() == [4, 6, 20, 30]
}

test "a correction widens its block's bounds, and never narrows them" {
  fill_store()
  write(db, :correct, batch([(31, 50)]))
  expect values(Range { min: 50 }) == [50]
  expect visits(Range { min: 20, max: 20 }) == [:skipped, :opened, :skipped]
}

test "a removal counts what it took out, and leaves narrowing to a rebuild" {
  fill_store()
  expect write(db, :remove, batch([(1, 9), (1, 9), (2, 9), (90, 9)])) == 1
  expect values() == [1, 20, 30] and all_bounds() == [(1, 9), (20, 20), (30, 30)]
  _ = rebuild(db)
  expect all_bounds() == [(1, 1), (20, 20), (30, 30)]
}

test "a block leaves with its last reading, and its month can start afresh" {
  fill_store()
  expect write(db, :remove, batch([(31, 20)])) == 1
  expect file_numbers() == [2, 3] and all_bounds() == [(1, 9), (30, 30)]
  write(db, :add, batch([(31, 5)]))
  expect all_bounds() == [(1, 9), (5, 5), (30, 30)] and not io.exists("db/set-aside")
}

test "a batch with one bad reading changes no file" {
  fill_store()
  io.save("db/00000009.block", "?")
  files = copy Fs.files
  expect write(db, :add, batch([(2, 5), (31, 21)])) fails Refused { .. }
  expect write(db, :correct, batch([(0, 5), (90, 21)])) fails Refused { .. }
  expect write(db, :remove, batch([(0, 1), (31, 21)])) fails Refused { .. }
  expect Fs.files == files
}

test "a write leaves nothing in a folder that isn't a store" {
  io.make_folders(db)
  expect write(db, :add, batch([(0, 1)])) fails folder.Problem.not_a_store
  expect io.list_names(db).is_empty()
}

test "a write that fills the disk gives the room back" {
  fill_store()
  Fs.free_bytes = 100
  expect write(db, :correct, batch([(0, 2), (31, 2), (59, 2)])) fails io.Error { reason: :full, .. }
  expect file_numbers() == [1, 2, 3] and values() == [1, 9, 20, 30]
  expect not io.exists("db/set-aside")
}

test "a write that finds its new file's name taken leaves that file alone" {
  fill_store()
  Fs.ignores_case = true
  io.save("db/00000005.BLOCK", "?")
  expect write(db, :correct, batch([(0, 2), (31, 2)])) fails io.Error { reason: :exists, .. }
  expect file_numbers() == [1, 2, 3] and io.exists("db/00000005.BLOCK")
}

test "summaries that can't be read or saved stop neither a write nor a search" {
  fill_store()
  Fs.denied = ["db/summaries"]
  write(db, :correct, batch([(31, 50)]))
  expect values(Range { min: 50 }) == [50]
  expect visits(Range { min: 50 }) == [:scanned, :scanned, :scanned]
}

test "the other blocks keep their summaries if a removal can't save them" {
  fill_store()
  Fs.denied = ["db/summaries"]
  write(db, :remove, batch([(31, 20)]))
  Fs.denied = []
  expect all_bounds() == [(1, 9), (30, 30)]
}
