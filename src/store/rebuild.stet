// Rebuilds the summaries. This is the only operation that narrows bounds.
part of store

// Why a rebuild couldn't check a block: it's missing or damaged, or the disk gave an error.
pub type Unchecked = problem(folder.Problem) | error(io.Error)

pub data Rebuilt { count: Int, unchecked: List<Unchecked> }

// Reads every block, and gives it its exact bounds. One that can't be read keeps its summary.
pub fn rebuild(path: Path) -> Rebuilt {
  claim is_locked_once(path, :writer)

  // No block is checked until the blocks and the catalog are safely on disk.
  claim before folder.read_block(_, entry) {
    (any folder.sync_blocks(_, synced) returned _ { synced.has(entry.version.number) })
      and any folder.save_catalog(_, saved) returned _ {
        saved.versions.get(entry.key) == entry.version
      }
  }

  // A summary only changes to one that covers all that was just read from its block.
  claim before folder.save_summaries(_, _, saved) {
    every key, now in saved {
      (any folder.read_summaries(_, _) returned found { found.get(key) == now })
        or any folder.read_block(_, entry) returned block {
          entry.key == key and covers(now, block.readings)
        }
    }
  }

  claim before folder.save_summaries(_, catalog, saved) { are_justified(path, catalog, saved) }

  // No summary is dropped, and every block that can be read gets its exact bounds.
  claim if succeeds { folder.save_summaries returned _ }
  claim before folder.save_summaries(_, _, saved) {
    any folder.read_summaries(_, _) returned found {
      every key, _ in found { saved.has(key) }
    }
  }

  claim before folder.save_summaries(_, catalog, saved) {
    folder.read_catalog returned catalog
      and every entry in catalog.entries() { was_rechecked(entry, saved.get(entry.key)) }
  }

  // It only gives up if it can't get the store, sync it or save it, and never over reading a block.
  claim fails
    == (folder.lock failed _
      or folder.read_catalog failed _
      or sync_openable failed _
      or folder.save_catalog failed _
      or folder.save_summaries failed _)

  // A block that wasn't checked is never passed off as rebuilt.
  claim if succeeds {
    result.unchecked.is_empty()
      == (folder.check_opens never failed and folder.read_block never failed)
  }

  // It changes no reading.
  claim before folder.save_catalog(_, saved) { folder.read_catalog returned saved }
  claim before folder.remove_block(_, number) {
    any folder.save_catalog(_, saved) returned _ { has_replaced(saved, number) }
  }

  claim before folder.set_aside(_, number) {
    any folder.save_catalog(_, saved) returned _ { not names(saved, number) }
  }

  store = folder.lock(path, :writer)
  catalog = folder.read_catalog(store)

  // What can be read may not be on disk yet, after a killed write or in a store that was copied.
  var unchecked = List<Unchecked>()
  entries = sync_openable(store, catalog.entries(), edit unchecked)
  folder.save_catalog(store, catalog)
  clear_unused(store, catalog) catch e { warn("old blocks weren't removed", e) }

  var rebuilt = folder.read_summaries(store, catalog)
  for at, entry in entries {
    invariant every i in 0..at { was_rechecked(entries[i], rebuilt.get(entries[i].key)) }

    block = folder.read_block(store, entry) catch failure {
      unchecked.push(match failure {
        folder.Problem(problem) => :problem(problem)
        io.Error(error) => :error(error)
      })

      continue
    }

    if bounds.exact(block.readings) is some(exact) { rebuilt[entry.key] = exact }
  }

  folder.save_summaries(store, catalog, rebuilt)
  Rebuilt { count: catalog.versions.size - unchecked.size, unchecked }
}

// The block was read and has exactly these bounds, or else opening or reading it failed.
spec fn was_rechecked(entry: Entry, summary: Bounds?) -> Bool {
  folder.check_opens(_, entry) failed _
    or folder.read_block(_, entry) failed _
    or any folder.read_block(_, asked) returned block {
      asked == entry and (block.readings.is_empty() or summary == bounds.exact(block.readings))
    }
}

// Puts the blocks safely on disk, apart from any whose files can't be opened, and returns the rest.
fn sync_openable(store: Locked, entries: [Entry], edit unchecked: List<Unchecked>) -> List<Entry> {
  // A failed sync is only passed over if it was of a file that doesn't open. Any other may have
  // lost bytes, and a second try could succeed without them.
  claim if succeeds {
    not any folder.sync_blocks(_, _) failed failure { not was_unopenable(failure.path) }
  }

  // Such a file is never why it gives up, unless the others then fail to sync without it.
  claim if fails {
    any folder.sync_blocks(_, synced) failed failure {
      not was_unopenable(failure.path) or every number in synced {
        any folder.check_opens(_, entry) returned _ { entry.version.number == number }
      }
    }
  }

  folder.sync_blocks(store, numbers_of(entries)) catch failure {
    (openable, errors) = find_openable(store, entries)
    if errors.all(error => error.path != failure.path) { fail failure }
    folder.sync_blocks(store, numbers_of(openable))
    for error in errors { unchecked.push(:error(error)) }
    return openable
  }

  entries
}

spec fn was_unopenable(file: Str) -> Bool {
  any folder.check_opens(_, _) failed error { error.path == file }
}

fn numbers_of(entries: [Entry]) -> List<Int> { entries.map(entry => Int(entry.version.number)) }

// Returns the blocks whose files open or are missing, and the others' errors.
fn find_openable(store: Locked, entries: [Entry]) -> (List<Entry>, List<io.Error>) {
  claim every entry in entries { result.0.has(entry) or folder.check_opens(_, entry) failed _ }
  claim every entry in result.0 {
    entries.has(entry) and folder.check_opens(_, entry) returned _
  }

  claim every error in result.1 { was_unopenable(error.path) }
  claim every folder.check_opens(_, _) failed error { result.1.has(error) }

  var openable = List<Entry>(), errors = List<io.Error>()
  for entry in entries {
    folder.check_opens(store, entry) catch error {
      errors.push(error)
      continue
    }

    openable.push(entry)
  }

  (openable, errors)
}
