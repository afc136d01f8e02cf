import system { FakeDisk }

with Fs, Disk, FileInfo, FileControl = FakeDisk.new()

test "a rebuild narrows bounds to the readings" {
  fill_store()
  write(db, :correct, batch([(1, 5), (31, 50)]))
  expect all_bounds() == [(1, 9), (20, 50), (30, 30)]
  expect rebuild(db) == Rebuilt { count: 3, unchecked: [] }
  expect all_bounds() == [(1, 5), (50, 50), (30, 30)]
}

test "a rebuild doesn't narrow a damaged block" {
  fill_store()
  write(db, :correct, batch([(1, 5), (31, 50)]))
  io.save("db/00000004.block", "?")
  expect rebuild(db).unchecked is [Unusable { entry, flaw: :damaged }] and entry.version.number == 4
  expect all_bounds() == [(1, 9), (50, 50), (30, 30)]
}

test "a rebuild goes on past a folder in a block's place, even if that fails to sync" {
  fill_store()
  write(db, :correct, batch([(1, 5), (31, 50)]))
  obstruct(4, :folder)  // If this syncs, it then can't be read, like a bad sector.
  Fs.failing_syncs = each(0, 1)
  expect rebuild(db).count == 2
  expect all_bounds() == [(1, 9), (50, 50), (30, 30)]
}

fn has_error_for(unchecked: [Unusable], file: Str) -> Bool {
  unchecked.any(block => block.flaw is :unreadable(error) and "{error}".contains(file))
}

test "whichever call the disk fails, a rebuild narrows just the blocks that it checked" {
  fill_store()
  write(db, :correct, batch([(1, 5), (31, 50)]))
  wide = all_bounds()
  exact: List<(blocks.Value, blocks.Value)?> = [(1, 5), (50, 50), (30, 30)]

  call = each(0..=80)
  Fs.failing_calls = [call]
  rebuilt: Rebuilt? = rebuild(db) catch io.Error(_) { none }
  if call == 80 { expect not Fs.failing_calls.is_empty() }  // A rebuild makes fewer calls.
  Fs.failing_calls = []

  unchecked = rebuilt?.unchecked else {
    expect all_bounds() == wide or all_bounds() == exact
    return
  }

  for at, listing in list(db) {
    file = block_files.block_name(listing.entry.version.number)
    expect all_bounds()[at] == if has_error_for(unchecked, file) { wide[at] } else { exact[at] }
  }
}

test "a rebuild narrows nothing if a block can't be synced" {
  fill_store()
  write(db, :correct, batch([(31, 50)]))
  Fs.failing_syncs = 1
  expect rebuild(db) fails io.Error { .. }
  expect all_bounds() == [(1, 9), (20, 50), (30, 30)]
}

// Beyond 32 files, syncing goes another way, and on a Mac yet another.
type BlockCount = Int where 2 <= it <= 50
type Obstacles = List<(u8, Obstacle)> where it.size <= 4

test "whichever blocks can't be opened, a rebuild narrows all of the others unless a sync fails" (
  count: BlockCount,
  obstacles: Obstacles,
  is_mac: Bool,
  does_sync_fail: Bool,
) {
  create(db)
  write(db, :add, batch(List.filled_by(count, at => (31 * at, 1))))
  write(db, :correct, batch(List.filled_by(count, at => (31 * at, 2))))
  listings = list(db)
  shut = Map.of(obstacles, ((at, obstacle)) => (Int(at) % listings.size, obstacle))
  for at, obstacle in shut { obstruct(listings[at].entry.version.number, obstacle) }

  Fs.syncs_like_mac = is_mac
  if does_sync_fail {
    // A folder in a block's place may take the first failure, and the second is then a real
    // block's.
    Fs.failing_syncs = if shut.values().has(:folder) { 2 } else { 1 }
    expect rebuild(db) fails io.Error { reason: :other, .. }
  } else {
    rebuilt = rebuild(db)
    expect rebuilt.count == listings.size - shut.size and rebuilt.unchecked.size == shut.size
    for at, _ in shut {
      file = block_files.block_name(listings[at].entry.version.number)
      expect has_error_for(rebuilt.unchecked, file)
    }
  }

  for at, found in all_bounds() {
    expect found == if does_sync_fail or shut.has(at) { (1, 2) } else { (2, 2) }
  }
}
