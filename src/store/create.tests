import system { FakeDisk }

with Fs, Disk, FileInfo, FileControl = FakeDisk.new()

test "whatever state a store is in, create makes, replaces and removes nothing in it" {
  fill_store()
  if each(true, false) { io.remove("db/gate") }
  if each(true, false) { io.save("db/00000009.block", "?") }
  is_damaged = each(true, false)
  if is_damaged { io.save("db/catalog", "?") }

  had = io.list(db)
  if is_damaged { expect create(db) fails folder.Problem.damaged_catalog } else { create(db) }
  expect io.list(db) == had  // That has each file's identity and time.
  if not is_damaged { expect values() == [1, 9, 20, 30] }
}

test "a store that has lost its catalog isn't taken for an empty one" {
  fill_store()
  io.remove("db/catalog")
  expect create(db) fails folder.Problem.not_empty
  expect write(db, :add, batch([(0, 1)])) fails folder.Problem.not_a_store
  expect file_numbers() == [1, 2, 3]
}
