// Adds, corrects and removes readings.
//
// A write never touches a file that's in use. It writes new block files, syncs them, and then
// replaces the catalog in one step. So a crash at any point leaves the old store or the new one.
// The summaries are saved last. If a crash comes first, the changed blocks have none.
part of store

pub data Refused { sensor: Text, reason: blocks.Refusal }

// The new contents of blocks, which haven't been written yet. An empty one leaves the store.
type Drafts = Map<BlockKey, Block>

// Makes all of the batch's changes or none of them. They're safely on disk if this returns.
// Returns how many readings it took out.
pub fn write(path: Path, action: Action, batch: Batch) -> ignorable Int {
  claim is_locked_once(path, :writer)
  claim succeeds == (folder.save_catalog returned _)

  // A batch is only refused for a reason, and before any file has changed.
  claim if fails Refused(_) {
    any folder.read_catalog(_) returned found { has_refusable_block(action, batch, found) }
  }

  claim if fails Refused(_) {
    folder.write_block never called
      and folder.save_catalog never called
      and folder.remove_block never called
      and folder.set_aside never called
  }

  // Each block that the batch has readings for is saved with the action applied, and never empty.
  // The others stay as they were.
  claim before folder.save_catalog(_, saved) {
    any folder.read_catalog(_) returned found {
      (every key, readings in batch.by_block { is_stored(action, key, readings, found, saved) })
        and every key: BlockKey {
          batch.by_block.has(key) or saved.versions.get(key) == found.versions.get(key)
        }
    }
  }

  // The catalog is replaced once, and only when every new block is safely on disk.
  claim folder.save_catalog.calls.size <= 1
  claim before folder.save_catalog(_, saved) { write_drafts returned saved }
  claim never uses folder.write_block except [write_drafts]

  // So is each block that the batch has readings for, even one that it leaves as it was.
  claim before folder.save_catalog(_, saved) {
    any folder.sync_blocks(_, synced) returned _ {
      every key, _ in batch.by_block {
        if saved.versions.get(key) is some(version) { synced.has(version.number) }
      }
    }
  }

  // No file is removed that the catalog on disk might name, or that's about to be committed.
  claim before folder.save_catalog(_, _) {
    after folder.write_block(_, _, _) returned _ { folder.remove_block never called }
  }

  // A file is only removed if a saved write has replaced it, or this one has just made it.
  claim before folder.remove_block(_, number) {
    if folder.save_catalog called {
      any folder.save_catalog(_, saved) returned _ { has_replaced(saved, number) }
    } else {
      folder.write_block(_, number, _) called
        and any folder.read_catalog(_) returned found { number >= found.next_number }
    }
  }

  // No file that's in use is set aside, and nothing is written if a stray couldn't be.
  claim before folder.set_aside(_, number) {
    folder.write_block never called
      and any folder.read_catalog(_) returned found { not names(found, number) }
  }

  claim before write_drafts(_, _, _) { set_aside_strays returned _ }

  // The summaries are true of the blocks that were written.
  claim before folder.save_summaries(_, catalog, saved) {
    any write_drafts(_, _, written) returned committed {
      catalog == committed and every key, block in written { is_true_of(saved.get(key), block) }
    }
  }

  claim before folder.save_summaries(_, catalog, saved) { are_justified(path, catalog, saved) }

  // No bounds narrow, and a block that had none is given none.
  claim before folder.save_summaries(_, _, saved) {
    any folder.read_summaries(_, catalog) returned found {
      folder.read_catalog returned catalog
        and summaries.is_no_narrower(saved, found)
        and every key, _ in catalog.versions { saved.has(key) == found.has(key) }
    }
  }

  store = folder.lock(path, :writer)
  before = folder.read_catalog(store)
  (drafts, removed_count) = draft_blocks(store, before, action, batch)

  set_aside_strays(store, find_strays(store, before))
  after = write_drafts(store, before, drafts, batch)

  // This is saved even if nothing changed, since the run that made the same change may have been
  // killed before its catalog reached the disk.
  folder.save_catalog(store, after)

  // The write has happened, so nothing from here on may fail it.
  remove_replaced(store, after) catch e { warn("old blocks weren't removed", e) }
  widened = summaries.after_write(folder.read_summaries(store, before), before, drafts)
  folder.save_summaries(store, after, widened) catch e { warn("the summaries weren't saved", e) }
  removed_count
}

// In `saved`, the block holds what the action makes of the block that `found` had.
spec fn is_stored(
  action: Action,
  key: BlockKey,
  readings: [Reading],
  found: Catalog,
  saved: Catalog,
) -> Bool {
  any was: Block {
    was_found(found, key, was)
      and if saved.versions.get(key) == found.versions.get(key) {
        is_applied(action, readings, was, was)
      } else {
        any now: Block {
          was_put(saved, key, now) and is_applied(action, readings, was, now)
        }
      }
  }
}

// The catalog has a new file with this block, or else the block is empty and it has none.
spec fn was_put(catalog: Catalog, key: BlockKey, block: Block) -> Bool {
  if block.readings.is_empty() {
    not catalog.versions.has(key)
  } else {
    was_written(catalog, key, block)
  }
}

spec fn has_refusable_block(action: Action, batch: Batch, found: Catalog) -> Bool {
  any key, readings in batch.by_block {
    any was: Block {
      was_found(found, key, was) and is_refusable(action, readings, was)
    }
  }
}

// Works out the new contents of each block that the batch changes, and how many readings they lose.
fn draft_blocks(store: Locked, catalog: Catalog, action: Action, batch: Batch) -> (Drafts, Int) {
  // A block only goes without a draft if the batch would leave it as it is.
  claim if succeeds {
    every key, readings in batch.by_block {
      any was: Block {
        was_found(catalog, key, was)
          and is_applied(action, readings, was, result.0.get(key) else was)
      }
    }
  }

  claim if succeeds {
    every key, _ in result.0 { batch.by_block.has(key) }
  }

  claim if fails Refused(_) { has_refusable_block(action, batch, catalog) }

  var drafts = Drafts(), removed_count = 0
  for key, readings in batch.by_block {
    invariant every done, given in batch.by_block {
      _rest.has(done) or any had: Block {
        was_found(catalog, done, had) and is_applied(action, given, had, drafts.get(done) else had)
      }
    }

    invariant every done, _ in drafts { batch.by_block.has(done) and not _rest.has(done) }

    was = match catalog.versions.get(key) {
      some(version) => folder.read_block(store, Entry { key, version })
      none => Block.empty()
    }

    block = apply(was, action, readings) catch reason {
      fail Refused { sensor: key.sensor, reason }
    }

    if action is :remove { removed_count += was.readings.size - block.readings.size }
    if block != was { drafts[key] = block }
  }

  (drafts, removed_count)
}

// Puts the drafts safely on disk with the batch's other blocks, and returns the catalog that would
// commit them.
fn write_drafts(store: Locked, before: Catalog, drafts: Drafts, batch: Batch) -> Catalog {
  claim before folder.write_block(_, _, _) { folder.sync_blocks never called }
  claim if succeeds {
    any folder.sync_blocks(_, synced) returned _ {
      every key, version in result.versions {
        (before.versions.get(key) == version and not batch.by_block.has(key))
          or synced.has(version.number)
      }
    }
  }

  // Each draft becomes its block's version or takes it out, and blocks with no draft stay as they
  // were.
  claim if succeeds {
    every key, block in drafts {
      was_put(result, key, block)
        and (block.readings.is_empty() or result.versions.get(key) != before.versions.get(key))
    }
  }

  claim if succeeds {
    every key: BlockKey {
      drafts.has(key) or result.versions.get(key) == before.versions.get(key)
    }
  }

  claim before folder.remove_block(_, number) {
    number >= before.next_number and folder.write_block(_, number, _) called
  }

  var catalog = copy before, made = List<Int>()
  {
    for key, block in drafts {
      invariant catalog.next_number >= before.next_number
      invariant every number in made { number >= before.next_number }
      invariant every named, current in catalog.versions {
        before.versions.get(named) == current or made.has(current.number)
      }

      if block.readings.is_empty() {
        catalog.drop_emptied(key)
        continue
      }

      contents = block_files.encode_block(key, block)
      version = catalog.put(key, contents)
      proof block_files.a_block_reads_back(Entry { key, version }, block)
      made.push(version.number)
      folder.write_block(store, version.number, contents)
    }

    // In a store that was just copied, even a block that hasn't changed may be only in memory.
    folder.sync_blocks(store, made + unchanged_numbers(before, drafts, batch))
  } catch e {
    if e.reason is :exists { _ = made.pop() }  // That file is someone else's.

    // Give back the room, in case the disk is full. The first failure is the one to report.
    for number in made {
      folder.remove_block(store, number) catch _ {}
    }

    fail e
  }

  catalog
}

// Returns the numbers of the blocks that the batch has readings for, and leaves as they are.
fn unchanged_numbers(catalog: Catalog, drafts: Drafts, batch: Batch) -> List<Int> {
  claim every key, _ in batch.by_block {
    if not drafts.has(key) and catalog.versions.get(key) is some(version) {
      result.has(version.number)
    }
  }

  var numbers = List<Int>()
  for key, _ in batch.by_block {
    if not drafts.has(key) and catalog.versions.get(key) is some(version) {
      numbers.push(version.number)
    }
  }

  numbers
}
