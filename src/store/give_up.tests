import system { FakeDisk, FsError }

with Fs, Disk, FileInfo, FileControl = FakeDisk.new()

// In `fill_store`, this is block 1, and has the first of the summaries' records.
const february = BlockKey.of("roof", Moment.epoch() + 24h * 31)

test "a damaged block is given up, unless its file can't be moved" {
  fill_store()
  io.save("db/00000001.block", "?")
  io.save("db/set-aside", "?")
  expect give_up(db, february) fails io.Error { .. }
  expect file_numbers() == [1, 2, 3] and list(db).size == 3

  io.remove("db/set-aside")
  give_up(db, february)
  expect values() == [1, 9, 30] and io.read("db/set-aside/00000001.block") == "?".bytes
}

test "however a give-up ends, the file is kept and the other blocks are as they were" {
  fill_store()
  write(db, :correct, batch([(1, 5)]))
  io.save("db/00000001.block", "?")
  step = each(0..=16)
  is_cut = each(true, false)
  if is_cut { Disk.power_loss_after = step } else { Fs.failing_changes = [step] }
  var is_done = true
  give_up(db, february) catch _ { is_done = false }
  if step == 16 { expect is_done }
  Fs.failing_changes = []
  if is_cut { Disk.restart(each(0..6)) }

  expect ["db", "db/set-aside"].any(place => Fs.files.get("{place}/00000001.block") == "?".bytes)
  if not is_done and list(db).size == 3 {
    expect values() fails Unusable { flaw: :missing(_) | :damaged, .. }
    expect all_bounds() == [(1, 9), (20, 20), (30, 30)]
    give_up(db, february)
  }

  expect values() == [1, 5, 30] and all_bounds() == [(1, 9), (30, 30)]
  expect io.read("db/set-aside/00000001.block") == "?".bytes
}

test "a file that's put back after its block was given up is set aside" {
  fill_store()
  io.rename("db/00000001.block", "backup")
  give_up(db, february)
  io.copy_file("backup", "db/00000001.block")
  if each(true, false) { write(db, :add, batch([(31, 5)])) } else { _ = rebuild(db) }
  expect io.read("db/set-aside/00000001.block") == io.read("backup")
}

test "whichever call the disk fails, a sound block isn't given up" {
  fill_store()
  files = copy Fs.files
  call = each(0..=30)
  Fs.failing_calls = [call]
  expect give_up(db, february) fails _
  if call == 30 { expect not Fs.failing_calls.is_empty() }  // It makes fewer calls.
  expect Fs.files == files
}

test "a sound block isn't given up because one read gives the wrong bytes" {
  fill_store()
  Fs.read.answer_next(:ok(io.read("db/catalog")))
  Fs.read.answer_next(:ok(copy "?".bytes))
  expect give_up(db, february) fails NotGivenUp.sound(_)
}

test "a block isn't given up because too many files are open" {
  fill_store()
  Fs.read.answer_next(:ok(io.read("db/catalog")))
  Fs.read.answer_next(:failed(:too_many))
  expect give_up(db, february) fails NotGivenUp.unreadable(io.Error { reason: :too_many, .. })
}

test "whatever error its reads give, a block whose file is there isn't given up" (reason: FsError) {
  fill_store()
  files = copy Fs.files
  Fs.read.answer_next(:ok(io.read("db/catalog")))
  Fs.read.answer_next(:failed(reason))
  if reason is :too_large { Fs.read.answer_next(:failed(reason)) }  // It's measured and read again.
  expect give_up(db, february) fails NotGivenUp.unreadable(_)
  expect Fs.files == files
}

test "whatever keeps its file from opening, a block isn't given up" {
  fill_store()
  obstruct(1, each(Obstacle.all))
  (names, files) = (io.list_names(db), copy Fs.files)
  expect give_up(db, february) fails NotGivenUp.unreadable(_)
  expect io.list_names(db) == names and Fs.files == files
}
