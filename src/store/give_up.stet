// Takes a lost block out of the store, so that its month can be used again.
part of store

// Why a block was kept.
pub type NotGivenUp =
  | absent(BlockKey)      // the catalog doesn't have it
  | sound(BlockKey)       // it was read whole
  | unreadable(io.Error)  // its file gave this error, and may still be sound

// Takes a block that's missing or damaged out of the store, and sets its file aside.
// That's safely on disk if this returns. The next write or rebuild drops its summary's record.
pub fn give_up(path: Path, key: BlockKey) {
  claim is_locked_once(path, :writer)
  claim succeeds == (folder.save_catalog returned _)

  // It's only refused for a reason, and before any file has changed.
  claim if fails NotGivenUp.absent(_) {
    any folder.read_catalog(_) returned found { not found.versions.has(key) }
  }

  claim if fails NotGivenUp.sound(_) { folder.inspect_block returned :sound(_) }
  claim if fails NotGivenUp.unreadable(_) {
    folder.inspect_block returned :flawed(:missing(_) | :unreadable(_))
  }

  claim if fails NotGivenUp(_) {
    folder.make_set_aside never called
      and folder.set_aside never called
      and folder.save_catalog never called
  }

  // Only this block's file is moved, and only this block leaves the catalog, if it's lost.
  claim before folder.set_aside(_, number) {
    any folder.read_catalog(_) returned found {
      was_lost(found, key) and found.versions.get(key)?.number == number
    }
  }

  claim before folder.save_catalog(_, saved) {
    any folder.read_catalog(_) returned found {
      was_lost(found, key) and not saved.versions.has(key) and every other: BlockKey {
        other == key or saved.versions.get(other) == found.versions.get(other)
      }
    }
  }

  // No file becomes one that a later command may remove.
  claim before folder.save_catalog(_, saved) {
    any folder.read_catalog(_) returned found {
      every number: Size {
        has_replaced(found, number) or not has_replaced(saved, number)
      }
    }
  }

  claim before folder.save_catalog(_, _) {
    folder.set_aside never failed
      and after folder.set_aside(_, _) returned _ { folder.sync_set_aside returned _ }
  }

  store = folder.lock(path, :writer)
  var catalog = folder.read_catalog(store)
  version = catalog.versions.get(key) else fail NotGivenUp.absent(key)
  entry = Entry { key, version }
  is_there = folder.list_file_numbers(store).has(version.number)

  // An error stops it at once. The second look is for slips that would pass for a lost block: a
  // read that gives the wrong bytes with no error, or a file that's briefly neither listed nor
  // found.
  for _ in 0..2 {
    match folder.inspect_block(store, entry) {
      :sound(_) => fail NotGivenUp.sound(key)
      :flawed(:unreadable(error)) => fail NotGivenUp.unreadable(error)
      :flawed(:missing(error)) => if is_there { fail NotGivenUp.unreadable(error) }
      :flawed(:damaged) => {}
    }
  }

  if is_there {
    folder.make_set_aside(store)
    folder.set_aside(store, version.number)
  }

  // A file that's missing may have been moved by a run that was killed before this sync.
  folder.sync_set_aside(store)
  catalog.give_up(entry)
  folder.save_catalog(store, catalog)
}

// The catalog's version of the block was looked at, and every look found it damaged, or else
// missing with its file not in the folder's listing.
spec fn was_lost(catalog: Catalog, key: BlockKey) -> Bool {
  catalog.versions.get(key) is some(version)
    and folder.inspect_block(_, Entry { key, version }) called
    and every folder.inspect_block(_, _) returned found {
      found is :flawed(:damaged)
        or (found is :flawed(:missing(_))
          and any folder.list_file_numbers(_) returned there { not there.has(version.number) })
    }
}
