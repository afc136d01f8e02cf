// The storage engine: what each operation does to the files, and in which order.
//
// Each operation has a file in store/, with the terms that only its own claims use:
//
//     create       makes an empty store
//     write        adds, corrects or removes a batch of readings. `batches` has its input.
//     search       finds a query's matches
//     find_spells  finds the unbroken runs of those matches
//     rebuild      gives each block an exact summary
//     give_up      takes a lost block out of the store
//     list         gives each block's file and summary
//
// What they share is in three places. `queries` has what a search and spells do and assume alike,
// and `strays` what a write and a rebuild do with unused files. The rest is below.
//
// Every operation takes the lock once, and then goes by the catalog, which alone says what's in the
// store. So a change counts from the moment that the catalog is replaced, and not before.
part store/create, store/write, store/search, store/find_spells, store/rebuild, store/give_up
part store/list, store/batches, store/queries, store/strays

import io
import system
import ./block_files
import ./blocks { Block, Reading }
import ./bounds { Bounds, Range, covers, is_wanted }
import ./catalogs { BlockKey, Catalog, Entry }
import ./folder { Locked, Unusable }
import ./periods { Period, is_in_month, is_in_period }
import ./spells { Finder, History, Rule, Seen, Spell, are_spells_of, matches_in }
import ./summaries { Record, Summaries }

// Each call on the files needs a `Locked`, so this puts them all under one lock, of this store.
spec fn is_locked_once(path: Path, caller: folder.Caller) -> Bool {
  folder.lock.calls.size <= 1
    and every folder.lock(at, asking) returned _ { at == path and asking == caller }
}

// The catalog's version of the block was read and held this. One that it doesn't have is empty.
spec fn was_found(catalog: Catalog, key: BlockKey, block: Block) -> Bool {
  if catalog.versions.get(key) is some(version) {
    any folder.read_block(_, entry) returned got {
      entry.key == key and entry.version == version and got == block
    }
  } else {
    block.readings.is_empty()
  }
}

// The file of the catalog's version of the block was written, with bytes that read back as this.
spec fn was_written(catalog: Catalog, key: BlockKey, block: Block) -> Bool {
  catalog.versions.get(key) is some(version)
    and any folder.write_block(_, number, file) returned _ {
      number == version.number and block_files.decode_block(Entry { key, version }, file) == block
    }
}

// A missing summary says nothing, so it's true of any block.
spec fn is_true_of(summary: Bounds?, block: Block) -> Bool {
  if summary is some(bounds) { covers(bounds, block.readings) } else { true }
}

// Each summary was already recorded for this version of its block, or covers all that the version
// holds. So if the old file had no false record, the new one has none, which a search relies on.
// A block that has left the catalog gets no record.
spec fn are_justified(path: Path, catalog: Catalog, saved: Summaries) -> Bool {
  every key, bounds in saved {
    if catalog.versions.get(key) is some(version) {
      folder.was_recorded(path, Record { version, bounds }) or any block: Block {
        (was_written(catalog, key, block) or was_found(catalog, key, block))
          and covers(bounds, block.readings)
      }
    }
  }
}

// The file with this number holds some block's current version.
spec fn names(catalog: Catalog, number: Int) -> Bool {
  any _, version in catalog.versions { version.number == number }
}

// The catalog gave this number out, and it's neither in use nor given up.
spec fn has_replaced(catalog: Catalog, number: Int) -> Bool {
  number < catalog.next_number and not names(catalog, number) and not catalog.given_up.has(number)
}

fn warn(what: LogLine, error: io.Error) { Log.line("readings: warning: {what}: {error}") }
