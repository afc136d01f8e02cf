// What a write and a rebuild do with the block files that the catalog doesn't name. One that a
// saved write has replaced is removed. Any other is a stray, and is set aside.
part of store

// Returns the numbers of the block files that the catalog doesn't name.
fn list_unused(store: Locked, catalog: Catalog) -> List<Int> {
  claim if succeeds {
    every number in result { not names(catalog, number) }
  }

  in_use = Set.of(catalog.versions.map((_, version) => Int(version.number)))
  folder.list_file_numbers(store).filter(number => not in_use.has(number))
}

// A stray is an unused file that no saved write has replaced. It may be a killed write's leftover,
// a given-up file that was put back, or the only copy of what was saved under another catalog.
fn find_strays(store: Locked, catalog: Catalog) -> Set<Int> {
  claim if succeeds {
    every number in result { not names(catalog, number) }
  }

  var strays = Set<Int>()
  for number in list_unused(store, catalog) {
    if not catalog.accounts_for(number) or may_be_unreplaced(store, catalog, number) {
      strays.add(number)
    }
  }

  strays
}

// While an older catalog is back, it gives out numbers that this one has used and replaced. So a
// leftover that's a whole block only counts as replaced if a later version has all of its times.
// What an interrupted removal leaves can't be told from such a file, so that's set aside too.
fn may_be_unreplaced(store: Locked, catalog: Catalog, number: Int) -> Bool {
  found = folder.read_leftover(store, number) catch _ { return true }
  leftover = found else return false
  key = leftover.key
  version = catalog.versions.get(key) else return true
  :sound(current) = folder.inspect_block(store, Entry { key, version }) else return true
  times = Set.of(current.readings.map(reading => reading.time))
  version.number < number or leftover.block.readings.any(reading => not times.has(reading.time))
}

// Moves all the strays that it can, and fails if any is left.
fn set_aside_strays(store: Locked, strays: Set<Int>) {
  claim if succeeds { folder.set_aside never failed }
  claim before folder.set_aside(_, _) { folder.make_set_aside returned _ }

  if strays.is_empty() { return }

  // This also syncs the catalog. After a killed removal, the one on disk may still name a stray.
  folder.make_set_aside(store)
  var errors = List<io.Error>()
  for number in strays {
    folder.set_aside(store, number) catch e { errors.push(e) }
  }

  if errors.size < strays.size { warn_of_moves(store, strays.size - errors.size) }
  folder.sync_set_aside(store)
  if errors.first() is some(error) { fail error }
}

fn warn_of_moves(store: Locked, count: Int) {
  place = folder.set_aside_place(store)
  message = "moved {count.with_noun("file", "files")} that the catalog doesn't name to {place}"
  Log.line("readings: warning: {system.unquoted_line(message)}")
}

// Removes the versions that the catalog has replaced. It has to be safely on disk, or a power cut
// could bring back an older one that needs them.
fn remove_replaced(store: Locked, catalog: Catalog, kept: Set<Int> = Set()) {
  for number in list_unused(store, catalog) {
    if catalog.accounts_for(number) and not kept.has(number) { folder.remove_block(store, number) }
  }
}

// A rebuild gives out no numbers, so it can leave a stray that can't be moved.
fn clear_unused(store: Locked, catalog: Catalog) {
  strays = find_strays(store, catalog)
  set_aside_strays(store, strays) catch e { warn("a file wasn't moved to set-aside", e) }
  remove_replaced(store, catalog, kept: strays)
}
