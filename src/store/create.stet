// Makes a store.
part of store

// Makes an empty store, unless the folder already is one.
pub fn create(path: Path) {
  claim is_locked_once(path, :creator)

  // It changes nothing in a store that exists, even a damaged one.
  claim io.Folder.make_folders never called
  claim before folder.save_catalog(_, saved) {
    folder.read_catalog failed folder.Problem.not_a_store
      and folder.is_empty returned true
      and saved.versions.is_empty()
  }

  io.make_folders(path) catch io.Error { reason: :not_folder, .. } {
    fail folder.Problem.not_a_folder
  }

  store = folder.lock(path, :creator)
  _ = folder.read_catalog(store) catch folder.Problem.not_a_store {
    // These may be the blocks of a store that has lost its catalog.
    if not folder.is_empty(store) { fail folder.Problem.not_empty }
    return folder.save_catalog(store, Catalog.empty())
  }

  folder.sync_catalog_name(store)
}
