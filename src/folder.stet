// The files in a store's folder, which can only be reached while its lock is held.
//
//     catalog     which file holds each block. Replacing it is what commits a write.
//     N.block     one version of one block, which is never changed
//     summaries   each block's bounds. Losing this costs only time.
//     gate/       an empty folder, which a writer locks to keep new readers out while it waits
//     set-aside/  block files that are no part of the store, kept for its owner to look at
import file_trees
import io
import ./blocks { Block }
import ./catalogs { BlockFile, Catalog, Entry }
import ./extents
import ./summaries { Record, Summaries }

pub type Problem = not_a_folder | not_a_store | not_empty | damaged_catalog | damaged_block(Entry)

pub data NotABlock { path: Text }

// A store that's locked until this is dropped. Only `lock` makes one.
pub type Locked { pub readonly path: Path, _lock: io.Lock }

// Waits for the store. Readers share it, and a writer has it to itself.
pub fn lock(store: Path, shared: Bool) -> Locked {
  claim if succeeds {
    result.path == store and io.lock(folder_path(store), shared: shared) returned _
  }

  claim never uses files except [files.read, io.lock, io.make_folders]
  claim if shared { io.make_folders never called }

  // The gate only decides who goes first, so a store with no usable one is still safe to use.
  _gate: io.Lock? = lock_gate(store, shared) catch _ { none }
  held = io.lock(folder_path(store), shared: shared) catch e {
    if e.reason is :missing { fail Problem.not_a_store }
    if e.reason is :not_folder { fail Problem.not_a_folder }
    fail e
  }

  Locked { path: store, _lock: held }
}

fn folder_path(store: Path) -> Path { "{store}/" }

// The system lets readers join each other for ever, however long a writer has been waiting. So
// everyone holds the gate until they have the store, and a waiting writer has it to itself.
fn lock_gate(store: Path, shared: Bool) -> io.Lock {
  gate: Path = "{store}/gate/"
  if not shared and io.exists(catalog_path(store)) { io.make_folders(gate, durable: false) }
  io.lock(gate, shared: shared)
}

// What a killed save leaves behind doesn't count.
pub fn is_empty(store: Locked) -> Bool {
  claim if succeeds {
    any io.list_names(path) returned names {
      path == store.path and result == every name in names { file_trees.is_unfinished(name) }
    }
  }

  io.list_names(store.path).all(name => file_trees.is_unfinished(name))
}

// A longer file is measured before it's read. A month of readings for every second is half as long.
const max_unmeasured_size = 64 * 1024 * 1024

// Reads a file that should have one saved value, from `start` to its end. Damage can make it longer
// than memory, so this returns none for a long file whose value doesn't end where it does.
fn read_saved(path: Path, start: Size = 0) -> List<u8>? {
  claim if succeeds and result is some(contents) { io.read(path, _) returned contents }
  claim before io.read(_, max_bytes) {
    max_bytes <= max_unmeasured_size
      or any extents.is_one_value(_, end, _) returned true { max_bytes == end }
  }

  io.read(path, max_unmeasured_size) catch io.Error { reason: :too_large, .. } {
    file = io.open(path)
    end = file.size()
    if not extents.is_one_value(start, end, (at, size) => read_piece(file, at, size)) {
      return none
    }

    io.read(path, end)
  }
}

fn read_piece(file: io.File, at: Int, size: Int) -> List<u8> {
  file.read_exact(at, size) else fail file.error(:changed)
}

fn catalog_path(store: Path) -> Path { "{store}/catalog" }

pub fn read_catalog(store: Locked) -> Catalog {
  claim if succeeds {
    any io.read(path, _) returned file {
      path == catalog_path(store.path) and Catalog.decode(file) == result
    }
  }

  // A catalog that's damaged or unreadable isn't taken for a missing one, which `create` replaces.
  claim if fails Problem.not_a_store { read_saved failed io.Error { reason: :missing, .. } }

  path = catalog_path(store.path)
  found = read_saved(path, catalogs.checksum_size) catch io.Error { reason: :missing, .. } {
    fail Problem.not_a_store
  }

  file = found else fail Problem.damaged_catalog
  Catalog.decode(file) else fail Problem.damaged_catalog
}

pub fn save_catalog(store: Locked, catalog: Catalog) {
  // It's replaced in one step, so there's never a moment without a whole catalog.
  claim never uses files except [io.save]
  claim io.save.calls.size <= 1
  claim if succeeds {
    any io.save(path, contents, durable) returned _ {
      path == catalog_path(store.path) and durable and contents == catalog.encode()
    }
  }

  io.save(catalog_path(store.path), catalog.encode())
}

fn summaries_path(store: Path) -> Path { "{store}/summaries" }

// The summaries' file was read, and had this record.
pub spec fn was_recorded(store: Path, record: Record) -> Bool {
  any read_start(path, _) returned file {
    path == summaries_path(store) and summaries.has_record(file, record)
  }
}

// Returns the file's first `max_bytes` bytes, or all of a shorter file.
fn read_start(path: Path, max_bytes: Int) -> List<u8> {
  claim if succeeds {
    any io.File.read_exact(file, at, _) returned contents {
      file.name == path.display() and at == 0 and contents == result
    }
  }

  file = io.open(path)
  read_piece(file, 0, min(file.size(), max_bytes))
}

// Whatever is wrong with this file, scanning the blocks gives the right answer.
pub fn read_summaries(store: Locked, catalog: Catalog) -> Summaries {
  claim every key, bounds in result {
    catalog.versions.get(key) is some(version)
      and was_recorded(store.path, Record { version, bounds })
  }

  // Damage can make the file any length, even more than memory holds.
  file = read_start(summaries_path(store.path), summaries.max_file_size(catalog)) catch e {
    if e.reason is not :missing { Log.line("readings: warning: {e}") }
    return Summaries()
  }

  summaries.decode(file, catalog)
}

pub fn save_summaries(store: Locked, catalog: Catalog, saved: Summaries) {
  claim never uses files except [io.save]
  claim if succeeds { io.save returned _ }
  claim before io.save(path, contents, _) {
    path == summaries_path(store.path) and contents == summaries.encode(saved, catalog)
  }

  io.save(summaries_path(store.path), summaries.encode(saved, catalog))
}

pub fn block_name(number: Int) -> Text { "{number.zero_pad(8)}.block" }

pub fn block_path(store: Path, number: Int) -> Path { "{store}/{block_name(number)}" }

// Returns none for any name that `block_name` doesn't give, so other people's files are left alone.
fn block_number(name: Str) -> Int? {
  digits = try name.strip_suffix(".block")
  number = try digits.to_int()
  if number > 0 and block_name(number) == name { number } else { none }
}

// Reads all of a block, and checks it against the catalog's checksum.
pub fn read_block(store: Locked, entry: Entry) -> Block {
  claim if succeeds {
    any io.read(path, _) returned file {
      path == block_path(store.path, entry.version.number)
        and catalogs.decode_block(entry, file) == result
    }
  }

  read_if_sound(store, entry) else fail Problem.damaged_block(entry)
}

// Returns none if the block is missing or damaged.
pub fn read_if_sound(store: Locked, entry: Entry) -> Block? {
  path = block_path(store.path, entry.version.number)
  file = read_saved(path) catch io.Error { reason: :missing, .. } { none }
  catalogs.decode_block(entry, try file)
}

// Reads a block's file from anywhere, with no catalog to check it against. Such a file is never
// changed, so this needs no lock.
pub fn read_unvouched(path: Path) -> BlockFile {
  claim if succeeds {
    any io.read(from, _) returned file {
      from == path and catalogs.decode_unvouched(file) == result
    }
  }

  file = read_saved(path) else fail NotABlock { path: path.display() }
  catalogs.decode_unvouched(file) else fail NotABlock { path: path.display() }
}

// The file isn't safe from a power cut until `sync_blocks`.
pub fn write_block(store: Locked, number: Int, contents: [u8]) {
  // The block's file is new, and gets these bytes and no others.
  claim never uses files except [io.create_new, io.File.add, io.File.close]
  claim io.File.add.calls.size <= 1
  claim if succeeds {
    any io.File.add(file, added) returned _ {
      file.name == block_path(store.path, number).display() and added == contents
    }
  }

  file = io.create_new(block_path(store.path, number), replacing: none)
  file.add(contents)
  file.close()
}

// Puts these blocks' contents and names safely on disk.
pub fn sync_blocks(store: Locked, numbers: [Int]) {
  claim never uses files except [io.sync_all, io.sync]
  claim if succeeds {
    any io.sync_all(paths) returned _ {
      every number in numbers { paths.has(block_path(store.path, number)) }
    }
  }

  claim if succeeds { io.sync(store.path) returned _ }

  io.sync_all(numbers.map(number => block_path(store.path, number)))
  io.sync(store.path)
}

// Returns the number of every block file, whether or not the catalog names it.
pub fn list_blocks(store: Locked) -> List<Int> {
  io.list_names(store.path).filter_map(name => block_number(name))
}

// A power cut may bring the file back, which does no harm.
pub fn remove_block(store: Locked, number: Int) {
  claim never uses files except [io.remove]
  claim before io.remove(path, _) { path == block_path(store.path, number) }

  io.remove(block_path(store.path, number), durable: false)
}

pub fn set_aside_path(store: Path) -> Path { "{store}/set-aside" }

// Call this before `set_aside`, or a power cut could take the folder and all that's in it.
// It syncs the store's folder, and so the catalog's name, even if set-aside was there already.
pub fn make_set_aside(store: Locked) {
  claim if succeeds { io.make_folders(set_aside_path(store.path), true) returned _ }

  io.make_folders(set_aside_path(store.path))
}

// Moves a block's file out of the store. A power cut may bring it back until `sync_set_aside`.
// An older catalog gives numbers out again, so a second N.block is named N-2.block, and so on.
pub fn set_aside(store: Locked, number: Int) {
  // The file is only renamed, and never over another.
  claim never uses files except [io.rename_new]
  claim before io.rename_new(from, _, _) { from == block_path(store.path, number) }
  claim if succeeds { io.rename_new returned _ }

  var name = block_name(number), tries = 1
  loop {
    to: Path = "{set_aside_path(store.path)}/{name}"
    io.rename_new(block_path(store.path, number), to, durable: false) catch e {
      if e.reason is not :exists { fail e }
      tries += 1
      name = "{number.zero_pad(8)}-{tries}.block"
      continue
    }

    return
  }
}

// Puts the moves safely on disk, the new names first.
pub fn sync_set_aside(store: Locked) {
  claim never uses files except [io.sync]
  claim if succeeds {
    io.sync(set_aside_path(store.path)) returned _ and io.sync(store.path) returned _
  }

  io.sync(set_aside_path(store.path))
  io.sync(store.path)
}

// So no two versions share a file.
pub proof fn a_name_reads_back(number: Size) {
  claim if number > 0 { block_number(block_name(number)) == number }
}
