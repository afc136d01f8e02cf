// Takes a lost block out of the store, so that its month can be used again.
part of store

// Why a block wasn't given up.
pub type NotGivenUp = absent(BlockKey) | sound(BlockKey)

// A block wasn't given up, since its file is there and gave this error.
pub data Unreadable { error: io.Error }

// Takes a block that's missing or damaged out of the store, and sets its file aside.
// That's safely on disk if this returns. The next write or rebuild drops its summary's record.
pub fn give_up(path: Path, key: BlockKey) {
  claim is_locked_once(path, :writer)
  claim succeeds == (folder.save_catalog returned _)

  // It's only refused for a reason, and before any file has changed.
  claim if fails NotGivenUp(_) {
    folder.read_if_sound returned some(_)
      or any folder.read_catalog(_) returned found { not found.versions.has(key) }
  }

  claim if fails Unreadable(_) { folder.read_if_sound failed _ }
  claim if fails NotGivenUp(_) or fails Unreadable(_) {
    folder.make_set_aside never called
      and folder.set_aside never called
      and folder.save_catalog never called
  }

  // Only this block's file is moved, and only this block leaves the catalog, if it's lost.
  claim before folder.set_aside(_, number) {
    any folder.read_catalog(_) returned found {
      was_lost(found, key) and found.versions.get(key)?.number == number
    }
  }

  claim before folder.save_catalog(_, saved) {
    any folder.read_catalog(_) returned found {
      was_lost(found, key) and not saved.versions.has(key) and every other: BlockKey {
        other == key or saved.versions.get(other) == found.versions.get(other)
      }
    }
  }

  // No file becomes one that a later command may remove.
  claim before folder.save_catalog(_, saved) {
    any folder.read_catalog(_) returned found {
      every number: Size {
        has_replaced(found, number) or not has_replaced(saved, number)
      }
    }
  }

  claim before folder.save_catalog(_, _) {
    folder.set_aside never failed
      and after folder.set_aside(_, _) returned _ { folder.sync_set_aside returned _ }
  }

  store = folder.lock(path, :writer)
  var catalog = folder.read_catalog(store)
  version = catalog.versions.get(key) else fail NotGivenUp.absent(key)
  entry = Entry { key, version }
  is_there = folder.list_file_numbers(store).has(version.number)

  // It gets a second try, so that one slip of the disk doesn't cost a sound block.
  for _ in 0..2 {
    block = folder.read_if_sound(store, entry) catch error {
      if is_there or error.reason is not :missing { fail Unreadable { error } }
      none
    }

    if block is not none { fail NotGivenUp.sound(key) }
  }

  if is_there {
    folder.make_set_aside(store)
    folder.set_aside(store, version.number)
  }

  // A file that's missing may have been moved by a run that was killed before this sync.
  folder.sync_set_aside(store)
  catalog.give_up(entry)
  folder.save_catalog(store, catalog)
}

// The catalog's version of the block was found to be damaged, or its file isn't in the folder. No
// read found it sound, and none failed on a file that's there.
spec fn was_lost(catalog: Catalog, key: BlockKey) -> Bool {
  catalog.versions.get(key) is some(version)
    and folder.read_if_sound(_, Entry { key, version }) called
    and (every folder.read_if_sound(_, _) returned block { block is none })
    and not any folder.read_if_sound(_, _) failed error {
      error.reason is not :missing
        or not any folder.list_file_numbers(_) returned there { not there.has(version.number) }
    }
}
