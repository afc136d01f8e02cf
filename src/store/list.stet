// Lists the blocks, without opening them.
part of store

pub data Listing { entry: Entry, summary: Bounds? }

// Returns every block's entry and summary, by sensor and then by month.
pub fn list(path: Path) -> List<Listing> {
  claim is_locked_once(path, :reader)
  claim never uses files except [files.read, folder.lock]

  store = folder.lock(path, :reader)
  catalog = folder.read_catalog(store)
  known = folder.read_summaries(store, catalog)
  catalog.entries().map(entry => Listing { entry, summary: known.get(entry.key) })
}
