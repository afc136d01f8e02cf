import system { FakeDisk }

with Fs, Disk, FileInfo, FileControl = FakeDisk.new()

test "a write removes replaced blocks, sets strays aside, and touches no other file" {
  fill_store()
  for name in ["00000004.block", "00000009.block", "9.block"] { io.save("db/{name}", "?") }
  write(db, :correct, batch([(0, 2)]))
  expect file_numbers() == [1, 3, 4] and io.exists("db/9.block")
  expect io.list_names("db/set-aside") == ["00000004.block", "00000009.block"]
}

test "a leftover with a replaced number is only removed if a later version has replaced it" {
  fill_store()
  replaced = io.read("db/00000002.block")
  write(db, :correct, batch([(0, 2)]))
  other = Block.empty().with_added([Reading { time: Moment.epoch() + 1h, value: 5 }])
  unreplaced = block_files.encode_block(BlockKey.of("roof", Moment.epoch()), other)

  is_replaced = each(true, false)
  io.save("db/00000002.block", if is_replaced { replaced } else { unreplaced })
  io.save("db/set-aside", "?")
  _ = rebuild(db)
  expect file_numbers().has(2) != is_replaced
}

test "a stray that can't be moved stays put, and stops a write but not a rebuild" {
  fill_store()
  for name in ["00000005.block", "00000009.block"] { io.save("db/{name}", "?") }
  Fs.denied = ["db/00000005.block"]
  expect write(db, :correct, batch([(0, 2)])) fails io.Error { reason: :denied, .. }
  expect rebuild(db) == Rebuilt { count: 3, unchecked: [] }
  expect file_numbers() == [1, 2, 3, 5] and values() == [1, 9, 20, 30]
  expect io.list_names("db/set-aside") == ["00000009.block"]
}

test "a stray outlasts a fault at any step of its move, the next write and a power cut" {
  fill_store()
  io.save("db/00000004.block", "?")
  world = World { era: :early_1970, scale: :whole }
  step = each(0..=12)
  fault: Fault = each(:disk_error(step), :power_cut(step, 0), :power_cut(step, 1))
  _ = attempt(world, each(Work.add([]), Work.rebuild), fault)
  if each(true, false) { write(db, :correct, batch([(0, 2)])) }
  Disk.restart(each(0..3))
  expect (files_in(db).values() + files_in("db/set-aside").values()).has(copy "?".bytes)
}

test "an old version that an interrupted removal left is set aside, and never searched" {
  fill_store()
  had = files_in(db)
  removal = batch([(31, 20), (1, 9)])
  write(db, :remove, removal)
  for name, file in had { io.save("db/{name}", file) }
  expect values() == [1, 30]
  if each(true, false) { expect write(db, :remove, removal) == 0 } else { _ = rebuild(db) }
  expect values() == [1, 30] and file_numbers() == [3, 4]
  expect io.list_names("db/set-aside") == ["00000001.block", "00000002.block"]
}

test "an old version isn't set aside while a power cut could bring its catalog back" {
  fill_store()
  (older, file) = (io.read("db/catalog"), io.read("db/00000001.block"))
  removal = batch([(31, 20)])
  write(db, :remove, removal)

  // This is what a kill leaves between the catalog's rename and its sync.
  if each(true, false) { io.make_folders("db/set-aside") }
  io.rename("db/catalog", "db/newer")
  io.save("db/00000001.block", file)
  io.save("db/catalog", older)
  io.rename("db/newer", "db/catalog", durable: false)

  step = each(0..=24)
  Disk.power_loss_after = step
  count: Int? = write(db, :remove, removal) catch _ { none }
  if step == 24 { expect count == 0 }
  Disk.restart(each(0..8))
  expect values() == [1, 9, 30] or (count is none and values() == [1, 9, 20, 30])
}

// These histories are about the files. A step may put back the catalog that any earlier one found.
type FileStep = work(Work, Fault) | restore(u8)
type FileSteps = List<FileStep> where it.size <= 15

fn current_catalog() -> Catalog { folder.read_catalog(folder.lock(db, :reader)) }

// Returns the block whose current version is these bytes.
fn owner(catalog: Catalog, file: [u8]) -> BlockKey? {
  entries = catalog.entries()
  entry = try entries.first_where(entry => block_files.decode_block(entry, file) is not none)
  entry.key
}

// What isn't a whole block, and has a number that the catalog has replaced, goes by that number.
fn is_torn_leftover(catalog: Catalog, name: Str, file: [u8]) -> Bool {
  block_files.decode_unvouched(file) is none
    and name < block_files.block_name(catalog.next_number)
    and catalog.entries().all(entry => block_files.block_name(entry.version.number) != name)
}

fn expect_no_file_lost(world: World, start: Start, steps: [FileStep]) {
  _ = fill_to_start(world, start)
  var backups = List<List<u8>>(), replaced = Set<List<u8>>(), unsynced_moves = Set<Text>()
  for step in steps {
    backups.push(io.read("db/catalog"))
    match step {
      :restore(at) => io.save("db/catalog", backups[Int(at) % backups.size])
      :work(work, fault) => {
        (had, had_aside, catalog) = (files_in(db), files_in("db/set-aside"), current_catalog())
        _ = attempt(world, work, fault)
        (has, has_aside, saved) = (files_in(db), files_in("db/set-aside"), current_catalog())

        for name, file in had {
          if owner(catalog, file) is not none and owner(saved, file) is none { replaced.add(file) }
          if is_torn_leftover(catalog, name, file) { continue }
          expect has.get(name) == file or has_aside.values().has(file) or replaced.has(file)
        }

        for name, file in had_aside {
          may_be_undone = fault is :power_cut(_, _) and unsynced_moves.has(name)
          expect has_aside.get(name) == file or (may_be_undone and has.values().has(file))
        }

        if fault is :power_cut(_, _) { unsynced_moves = Set() }
        if fault is :disk_error(_) {
          unsynced_moves.extend(has_aside.keys().filter(name => not had_aside.has(name)))
        }
      }
    }
  }
}

test "however a command ends, a block's file is only destroyed once a saved write has replaced it" (
  world: World,
  start: Start,
  steps: FileSteps,
) {
  expect_no_file_lost(world, start, steps)
}

test "a power cut may undo a move whose sync failed, but the file is then back where it was" {
  first: Work = each(:correct([((:roof, 1), 2)]), :remove([((:roof, 1), 1)]))
  start: Start = [0, 1, none, none, none, none, none, none]
  expect_no_file_lost(World { era: :leap_day, scale: :millionths }, start, [
    :work(first, :no_fault),
    :restore(0),
    :work(:add([]), :disk_error(2)),
    :work(:add([]), :disk_error(2)),
    :work(:rebuild, :power_cut(0, 0)),
  ])
}

// Adds each row and then corrects it, so that most of them save something.
fn steps_of(rows: Rows) -> List<FileStep> {
  var steps = List<FileStep>()
  for (place, level) in rows {
    steps.push(:work(:add([(place, 0)]), :no_fault))
    steps.push(:work(:correct([(place, level)]), :no_fault))
  }

  steps
}

test "no file is lost when two histories branch from one catalog, and share its numbers" (
  world: World,
  start: Start,
  first: Rows,
  second: Rows,
  last: Work,
) {
  back_to_start: List<FileStep> = [:restore(0)]
  back_to_first: List<FileStep> = [:restore(u8(steps_of(first).size)), :work(last, :no_fault)]
  steps = steps_of(first) + back_to_start + steps_of(second) + back_to_first
  expect_no_file_lost(world, start, steps)
}
