// Rebuilds the summaries. This is the only operation that narrows bounds.
part of store

pub data Rebuilt { count: Int, unchecked: List<Unusable> }

// Reads every block, and gives it its exact bounds. One that can't be read keeps its summary.
pub fn rebuild(path: Path) -> Rebuilt {
  claim is_locked_once(path, :writer)

  // No block is checked until the blocks and the catalog are safely on disk.
  claim before folder.read_block(_, entry) {
    (any folder.sync_blocks(_, synced) returned _ { synced.has(entry.version.number) })
      and any folder.save_catalog(_, saved) returned _ {
        saved.versions.get(entry.key) == entry.version
      }
  }

  // A summary only changes to one that covers all that was just read from its block.
  claim before folder.save_summaries(_, _, saved) {
    every key, now in saved {
      (any folder.read_summaries(_, _) returned found { found.get(key) == now })
        or any folder.read_block(_, entry) returned block {
          entry.key == key and covers(now, block.readings)
        }
    }
  }

  claim before folder.save_summaries(_, catalog, saved) { are_justified(path, catalog, saved) }

  // No summary is dropped, and every block that can be read gets its exact bounds.
  claim if succeeds { folder.save_summaries returned _ }
  claim before folder.save_summaries(_, _, saved) {
    any folder.read_summaries(_, _) returned found {
      every key, _ in found { saved.has(key) }
    }
  }

  claim before folder.save_summaries(_, catalog, saved) {
    folder.read_catalog returned catalog
      and every entry in catalog.entries() { was_rechecked(entry, saved.get(entry.key)) }
  }

  // It only gives up if it can't get the store, sync it or save it, and never over reading a block.
  claim fails
    == (folder.lock failed _
      or folder.read_catalog failed _
      or sync_all_but_shut failed _
      or folder.save_catalog failed _
      or folder.save_summaries failed _)

  // A block that wasn't checked is never passed off as rebuilt.
  claim if succeeds {
    result.unchecked.is_empty()
      == (folder.flaw_on_opening never returned some(:unreadable(_))
        and folder.read_block never failed)
  }

  // It changes no reading.
  claim before folder.save_catalog(_, saved) { folder.read_catalog returned saved }
  claim before folder.remove_block(_, number) {
    any folder.save_catalog(_, saved) returned _ { has_replaced(saved, number) }
  }

  claim before folder.set_aside(_, number) {
    any folder.save_catalog(_, saved) returned _ { not names(saved, number) }
  }

  store = folder.lock(path, :writer)
  catalog = folder.read_catalog(store)

  // What can be read may not be on disk yet, after a killed write or in a store that was copied.
  var unchecked = List<Unusable>()
  entries = sync_all_but_shut(store, catalog.entries(), edit unchecked)
  folder.save_catalog(store, catalog)
  clear_unused(store, catalog) catch e { warn("old blocks weren't removed", e) }

  var rebuilt = folder.read_summaries(store, catalog)
  for at, entry in entries {
    invariant every i in 0..at { was_rechecked(entries[i], rebuilt.get(entries[i].key)) }

    block = folder.read_block(store, entry) catch unusable {
      unchecked.push(unusable)
      continue
    }

    if bounds.exact(block.readings) is some(exact) { rebuilt[entry.key] = exact }
  }

  folder.save_summaries(store, catalog, rebuilt)
  Rebuilt { count: catalog.versions.size - unchecked.size, unchecked }
}

// The block was read and has exactly these bounds, or else opening or reading it failed.
spec fn was_rechecked(entry: Entry, summary: Bounds?) -> Bool {
  was_shut(entry)
    or folder.read_block(_, entry) failed _
    or any folder.read_block(_, asked) returned block {
      asked == entry and (block.readings.is_empty() or summary == bounds.exact(block.readings))
    }
}

// A block is shut if its file is there and won't open. This puts all the others safely on disk and
// returns them, and counts the shut ones as unchecked.
//
// It syncs first, and only looks for shut blocks if that fails. Opening every file beforehand made
// a rebuild of 15,000 blocks a quarter slower.
fn sync_all_but_shut(
  store: Locked,
  entries: [Entry],
  edit unchecked: List<Unusable>,
) -> List<Entry> {
  // A failed sync is only passed over if it was of a shut block. Any other may have lost bytes, and
  // a second try could succeed without them.
  claim if succeeds {
    not any folder.sync_blocks(_, _) failed failure { not was_shut_file(failure.path) }
  }

  // A shut block is never why it gives up, unless the others then fail to sync without it.
  claim if fails {
    any folder.sync_blocks(_, synced) failed failure {
      not was_shut_file(failure.path) or every number in synced {
        any folder.flaw_on_opening(_, entry) returned flaw {
          entry.version.number == number and flaw is not some(:unreadable(_))
        }
      }
    }
  }

  folder.sync_blocks(store, numbers_of(entries)) catch failure {
    (shut, others) = separate_shut(store, entries)
    if not shut.any(block => block.flaw is :unreadable(error) and error.path == failure.path) {
      fail failure
    }

    folder.sync_blocks(store, numbers_of(others))
    unchecked.append(shut)
    return others
  }

  entries
}

fn numbers_of(entries: [Entry]) -> List<Int> { entries.map(entry => Int(entry.version.number)) }

// Returns the shut blocks, and then the others. A missing file is among the others, since it stops
// no sync, and is reported when its turn comes to be read.
fn separate_shut(store: Locked, entries: [Entry]) -> (List<Unusable>, List<Entry>) {
  claim every entry in entries { result.1.has(entry) or was_shut(entry) }
  claim every entry in result.1 {
    entries.has(entry) and any folder.flaw_on_opening(_, asked) returned flaw {
      asked == entry and flaw is not some(:unreadable(_))
    }
  }

  claim every block in result.0 {
    block.flaw is :unreadable(error) and was_shut_file(error.path)
  }

  claim every folder.flaw_on_opening(_, entry) returned flaw {
    if flaw is some(:unreadable(error)) {
      result.0.has(Unusable { entry, flaw: :unreadable(error) })
    }
  }

  var shut = List<Unusable>(), others = List<Entry>()
  for entry in entries {
    if folder.flaw_on_opening(store, entry) is some(flaw) and flaw is :unreadable(_) {
      shut.push(Unusable { entry, flaw })
    } else {
      others.push(entry)
    }
  }

  (shut, others)
}

spec fn was_shut(entry: Entry) -> Bool {
  folder.flaw_on_opening(_, entry) returned some(:unreadable(_))
}

spec fn was_shut_file(file: Str) -> Bool {
  any folder.flaw_on_opening(_, _) returned some(:unreadable(error)) { error.path == file }
}
