// The storage engine: what each operation does to the files, and in which order.
//
// A write never touches a file that's in use. It writes new block files, syncs them, and then
// replaces the catalog in one step. So a crash at any point leaves the old store or the new one.
import io
import ./blocks { Block, Reading }
import ./bounds { Range }
import ./catalogs { BlockKey, Catalog }
import ./folder

// Readings to write together, grouped by the block that each belongs in.
pub type Batch { by_block: Map<BlockKey, List<Reading>> = Map() }

pub type Action = add | correct

pub data Refused { sensor: Text, reason: blocks.Refusal }

// The readings of one block that a search asked for.
pub data Matches { sensor: Text, readings: List<Reading> }

// A block's new contents, which haven't been written yet.
data Draft { key: BlockKey, block: Block }

pub fn Batch.empty() -> Batch { Batch {} }

pub fn Batch.push(edit self, sensor: Str, reading: Reading) {
  @by_block.get_or_insert(BlockKey.of(sensor, reading.time), []).push(reading)
}

pub fn Batch.size(self) -> Int {
  var size = 0
  for _, readings in @by_block { size += readings.size }
  size
}

// Makes an empty store, unless the folder already is one.
pub fn create(store: Path) {
  io.make_folders(store)
  _lock = folder.lock(store, shared: false)
  catalog = folder.read_catalog(store) catch folder.Problem.not_a_store {
    // These may be the blocks of a store that has lost its catalog, which a write would remove.
    if not folder.is_empty(store) { fail folder.Problem.not_empty }
    Catalog.empty()
  }

  folder.save_catalog(store, catalog)
}

// Makes all of the batch's changes or none of them. They're safely on disk if this returns.
pub fn write(store: Path, action: Action, batch: Batch) {
  _lock = folder.lock(store, shared: false)
  before = folder.read_catalog(store)
  drafts = draft_blocks(store, before, action, batch)

  remove_uncommitted(store, before)
  after = write_drafts(store, before, drafts) catch e {
    // Give back the room, in case the disk is full. The first failure is the one to report.
    remove_uncommitted(store, before) catch _ {}
    fail e
  }

  // This is saved even if nothing changed, since the run that made the same change may have been
  // killed before its catalog reached the disk.
  folder.save_catalog(store, after)

  remove_replaced(store, after) catch e { Log.line("warning: old blocks weren't removed: {e}") }
}

// Works out the new contents of each block that the batch changes.
fn draft_blocks(store: Path, catalog: Catalog, action: Action, batch: Batch) -> List<Draft> {
  var drafts = List<Draft>()
  for key, readings in batch.by_block {
    was = match catalog.versions.get(key) {
      some(version) => folder.read_block(store, catalogs.Entry { key, version })
      none => Block.empty()
    }

    block = apply(was, action, readings) catch reason {
      fail Refused { sensor: key.sensor, reason }
    }

    if block != was { drafts.push(Draft { key, block }) }
  }

  drafts
}

fn apply(was: Block, action: Action, readings: [Reading]) -> Block {
  match action {
    :add => was.with_added(readings)
    :correct => {
      var block = copy was
      for correction in readings { block.correct(correction) }
      block
    }
  }
}

// Puts the drafts safely on disk, and returns the catalog that would commit them.
fn write_drafts(store: Path, before: Catalog, drafts: [Draft]) -> Catalog {
  var catalog = copy before, written = List<Int>()
  for draft in drafts {
    contents = catalogs.encode_block(draft.key, draft.block)
    version = catalog.put(draft.key, contents)
    folder.write_block(store, version.number, contents)
    written.push(version.number)
  }

  folder.sync_blocks(store, written)
  catalog
}

// Removes the files of writes that never committed. No older catalog names them either, so it
// doesn't matter whether this one has reached the disk.
fn remove_uncommitted(store: Path, catalog: Catalog) {
  for number in folder.list_blocks(store) {
    if number >= catalog.next_number { folder.remove_block(store, number) }
  }
}

// Removes the files that the catalog doesn't name. It has to be safely on disk, or a power cut
// could bring back an older one that needs them.
fn remove_replaced(store: Path, catalog: Catalog) {
  in_use = Set.of(catalog.versions.map((_, version) => Int(version.number)))
  for number in folder.list_blocks(store) {
    if not in_use.has(number) { folder.remove_block(store, number) }
  }
}

// Returns the readings in the range, by sensor and then by time.
pub fn search(store: Path, range: Range) -> List<Matches> {
  _lock = folder.lock(store, shared: true)
  folder.read_catalog(store).entries().map(entry => {
    block = folder.read_block(store, entry)
    Matches { sensor: entry.key.sensor, readings: range.select(block.readings) }
  })
}
