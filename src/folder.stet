// The calls on a store's files. Each needs the store's lock, apart from `read_unvouched`, which
// reads one block's file from anywhere for `salvage`.
//
//     catalog     which file holds each block. Replacing it is what commits a write.
//     N.block     one version of one block, which is never changed
//     summaries   each block's bounds. Losing this costs only time.
//     gate/       an empty folder, which a writer locks to keep new readers out while it waits
//     set-aside/  block files that are no part of the store, kept for its owner to look at
import file_trees
import io
import ./block_files { BlockFile, block_name }
import ./blocks { Block }
import ./catalogs { Catalog, Entry }
import ./extents
import ./summaries { Record, Summaries }

const catalog_name = "catalog"
const summaries_name = "summaries"
const gate_name = "gate"
const set_aside_name = "set-aside"

pub type Problem = not_a_folder | not_a_store | not_empty | damaged_catalog

// Why a block can't be used.
pub type Flaw =
  | missing(io.Error)     // its file wasn't found
  | damaged               // its file has the wrong bytes, or is overlong
  | unreadable(io.Error)  // its file gave any other error, and so may still be sound

pub data Unusable { entry: Entry, flaw: Flaw }

pub type Inspection = sound(Block) | flawed(Flaw)

pub data NotABlock { path: Text }

// A store that's locked until this is dropped. Only `lock` makes one. The folder may be moved
// meanwhile, and another put at `path`, so its files are only ever reached through `files`.
pub type Locked { pub readonly path: Path, files: io.Folder, _lock: io.Lock }

// Who is asking for the store. Readers share it, and each of the others has it to itself.
pub type Caller =
  | reader
  | writer   // makes the gate, if the store has none
  | creator  // makes no gate, since `create` has to leave a store that exists as it is

// Waits for the caller's turn.
pub fn lock(store: Path, caller: Caller) -> Locked {
  claim if succeeds {
    result.path == store and any io.Folder.lock(locked, _, is_shared) returned _ {
      identical(locked, result.files) and is_shared == (caller is :reader)
    }
  }

  claim before io.Folder.open_to_read(path) { path == store }
  claim before io.Folder.open_to_edit(path) { path == store and caller is not :reader }
  claim never uses files except [
    files.read,
    io.Folder.open_to_edit,
    io.Folder.lock,
    io.Folder.make_folders,
  ]

  // It makes nothing until it has had a turn. Every other change needs a `Locked`.
  claim before io.Folder.make_folders(changed) {
    caller is :writer and any io.Folder.lock(locked) returned _ { identical(locked, changed) }
  }

  files = open_folder(store, caller) catch e {
    if e.reason is :missing { fail Problem.not_a_store }
    if e.reason is :not_folder { fail Problem.not_a_folder }
    fail e
  }

  // The gate only decides who goes first, so a store with no usable one is still safe to use.
  _gate: io.Lock? = lock_gate(files, caller) catch _ { none }
  held = files.lock(shared: caller is :reader)
  Locked { path: store, files, _lock: held }
}

fn open_folder(store: Path, caller: Caller) -> io.Folder {
  if caller is :reader { io.Folder.open_to_read(store) } else { io.Folder.open_to_edit(store) }
}

// The system lets readers join each other for ever, however long a writer has been waiting. So
// everyone holds the gate until they have the store, and a waiting writer has it to itself. While
// the writer is still waiting for the gate, a new reader can join one that holds it, and go first.
fn lock_gate(files: io.Folder, caller: Caller) -> io.Lock {
  if caller is :writer and not files.exists(gate_name) and files.exists(catalog_name) {
    _turn = files.lock(shared: true)  // Without a gate, a turn of its own might never come.
    files.make_folders(gate_name, durable: false)
  }

  files.subfolder(gate_name).lock(shared: caller is :reader)
}

// What a killed save leaves behind doesn't count.
pub fn is_empty(store: Locked) -> Bool {
  claim if succeeds {
    any io.Folder.list_names(_, below) returned names {
      below == "" and result == every name in names { file_trees.is_unfinished(name) }
    }
  }

  store.files.list_names().all(name => file_trees.is_unfinished(name))
}

// A longer file is measured before it's read. A month of readings for every second is half as long.
const max_unmeasured_size = 64 * 1024 * 1024

// Reads a file that should have one saved value, from `start` to its end. Damage can make it longer
// than memory, so this returns none for a long file whose value doesn't end where it does.
// `read` gives the whole file, unless it has more than so many bytes.
fn read_with_care(
  start: Size,
  read: fn(Int) -> List<u8> fails io.Error,
  open: fn() -> io.File fails io.Error,
) -> List<u8>? {
  read(max_unmeasured_size) catch io.Error { reason: :too_large, .. } {
    read(try measure(open(), start))
  }
}

// Reads one of the store's files in that way.
fn read_saved(store: Locked, name: Str, start: Size = 0) -> List<u8>? {
  claim if succeeds and result is some(contents) { io.Folder.read(_, name, _) returned contents }
  claim before io.Folder.read(_, _, max_bytes) { is_safe_to_read(max_bytes) }

  read_with_care(
    start,
    max_bytes => store.files.read(name, max_bytes),
    () => store.files.open(name),
  )
}

spec fn is_safe_to_read(max_bytes: Int) -> Bool {
  max_bytes <= max_unmeasured_size
    or any extents.is_one_value(_, end, _) returned true { max_bytes == end }
}

// Returns the file's size, if the value at `start` ends there.
fn measure(file: io.File, start: Size) -> Size? {
  end = file.size()
  if extents.is_one_value(start, end, (at, size) => read_piece(file, at, size)) {
    end
  } else {
    none
  }
}

fn read_piece(file: io.File, at: Int, size: Int) -> List<u8> {
  file.read_exact(at, size) else fail file.error(:changed)
}

pub fn read_catalog(store: Locked) -> Catalog {
  claim if succeeds {
    any io.Folder.read(_, name, _) returned file {
      name == catalog_name and Catalog.decode(file) == result
    }
  }

  // A catalog that's damaged or unreadable isn't taken for a missing one, which `create` replaces.
  claim if fails Problem.not_a_store { read_saved failed io.Error { reason: :missing, .. } }

  found = read_saved(store, catalog_name, catalogs.checksum_size) catch e {
    if e.reason is :missing { fail Problem.not_a_store }
    fail e
  }

  file = found else fail Problem.damaged_catalog
  Catalog.decode(file) else fail Problem.damaged_catalog
}

pub fn save_catalog(store: Locked, catalog: Catalog) {
  // It's replaced in one step, so there's never a moment without a whole catalog.
  claim never uses files except [io.Folder.save]
  claim io.Folder.save.calls.size <= 1
  claim if succeeds {
    any io.Folder.save(_, name, contents, _, durable) returned _ {
      name == catalog_name and durable and contents == catalog.encode()
    }
  }

  store.files.save(catalog_name, catalog.encode())
}

// A command that was killed as it saved the catalog may have left its name unsynced.
pub fn sync_catalog_name(store: Locked) {
  claim never uses files except [io.Folder.sync]

  store.files.sync()
}

// The summaries' file was read, and had this record.
pub spec fn was_recorded(store: Path, record: Record) -> Bool {
  any read_start(from, name, _) returned file {
    from.path == store and name == summaries_name and summaries.has_record(file, record)
  }
}

// Returns the file's first `max_bytes` bytes, or all of a shorter file.
fn read_start(store: Locked, name: Str, max_bytes: Int) -> List<u8> {
  claim if succeeds {
    any io.File.read_exact(file, at, _) returned contents {
      at == 0 and contents == result and any io.Folder.open(_, asked) returned opened {
        asked == name and opened.name == file.name
      }
    }
  }

  file = store.files.open(name)
  read_piece(file, 0, min(file.size(), max_bytes))
}

// Whatever is wrong with this file, scanning the blocks gives the right answer.
pub fn read_summaries(store: Locked, catalog: Catalog) -> Summaries {
  claim every key, bounds in result {
    catalog.versions.get(key) is some(version)
      and was_recorded(store.path, Record { version, bounds })
  }

  // Damage can make the file any length, even more than memory holds.
  file = read_start(store, summaries_name, summaries.max_file_size(catalog)) catch e {
    if e.reason is not :missing { Log.line("readings: warning: {e}") }
    return Summaries()
  }

  summaries.decode(file, catalog)
}

pub fn save_summaries(store: Locked, catalog: Catalog, saved: Summaries) {
  claim never uses files except [io.Folder.save]
  claim if succeeds { io.Folder.save returned _ }
  claim before io.Folder.save(_, name, contents, _, _) {
    name == summaries_name and contents == summaries.encode(saved, catalog)
  }

  store.files.save(summaries_name, summaries.encode(saved, catalog))
}

// Reads a block that the caller can't do without, and so fails if it has a flaw.
pub fn read_block(store: Locked, entry: Entry) -> Block {
  claim if succeeds {
    any io.Folder.read(_, name, _) returned file {
      name == block_name(entry.version.number) and block_files.decode_block(entry, file) == result
    }
  }

  match inspect_block(store, entry) {
    :sound(block) => block
    :flawed(flaw) => fail Unusable { entry, flaw }
  }
}

// Reads all of a block, and checks it against the catalog's checksum.
pub fn inspect_block(store: Locked, entry: Entry) -> Inspection {
  claim if result is :sound(block) {
    any io.Folder.read(_, name, _) returned file {
      name == block_name(entry.version.number) and block_files.decode_block(entry, file) == block
    }
  }

  // Damage is judged by the file's bytes, and never by an error.
  claim if result is :flawed(:damaged) {
    extents.is_one_value returned false or any io.Folder.read(_, name, _) returned file {
      name == block_name(entry.version.number) and block_files.decode_block(entry, file) is none
    }
  }

  claim if result is :flawed(:missing(_)) { read_saved failed io.Error { reason: :missing, .. } }
  claim (result is :flawed(:missing(_) | :unreadable(_))) == (read_saved failed _)

  found = read_saved(store, block_name(entry.version.number)) catch e { return :flawed(flaw_of(e)) }
  file = found else return :flawed(:damaged)
  block = block_files.decode_block(entry, file) else return :flawed(:damaged)
  :sound(block)
}

// Opens a block's file without reading it. Returns none if that works.
pub fn flaw_on_opening(store: Locked, entry: Entry) -> Flaw? {
  claim before io.Folder.open(_, name) { name == block_name(entry.version.number) }
  claim if result is not none { io.Folder.open failed _ }

  _ = store.files.open(block_name(entry.version.number)) catch e { return flaw_of(e) }
  none
}

fn flaw_of(error: io.Error) -> Flaw {
  if error.reason is :missing { :missing(error) } else { :unreadable(error) }
}

// Reads a file that the catalog doesn't name. Returns none if it isn't a whole block.
pub fn read_leftover(store: Locked, number: Int) -> BlockFile? {
  block_files.decode_unvouched(try read_saved(store, block_name(number)))
}

// Reads a block's file from anywhere, with no catalog to check it against. Such a file is never
// changed, so this needs no lock.
pub fn read_unvouched(path: Path) -> BlockFile {
  claim if succeeds {
    any io.read(from, _) returned file {
      from == path and block_files.decode_unvouched(file) == result
    }
  }

  claim before io.read(_, max_bytes) { is_safe_to_read(max_bytes) }

  found = read_with_care(0, max_bytes => io.read(path, max_bytes), () => io.open(path))
  file = found else fail NotABlock { path: path.display() }
  block_files.decode_unvouched(file) else fail NotABlock { path: path.display() }
}

// The file isn't safe from a power cut until `sync_blocks`.
pub fn write_block(store: Locked, number: Int, contents: [u8]) {
  // The block's file is new, and gets these bytes and no others.
  claim never uses files except [io.Folder.create_new, io.File.add, io.File.close]
  claim io.File.add.calls.size <= 1
  claim if succeeds {
    any io.File.add(file, added) returned _ {
      added == contents and any io.Folder.create_new(_, name) returned made {
        name == block_name(number) and made.name == file.name
      }
    }
  }

  file = store.files.create_new(block_name(number), replacing: none)
  file.add(contents)
  file.close()
}

// Puts these blocks' contents and names safely on disk, and the folder's own name, which a copy or
// a move has left unsynced.
pub fn sync_blocks(store: Locked, numbers: [Int]) {
  claim never uses files except [io.Folder.sync_all, io.Folder.sync, io.sync_parent]
  claim if succeeds {
    any io.Folder.sync_all(_, names) returned _ {
      every number in numbers { names.has(block_name(number)) }
    }
  }

  claim if succeeds {
    io.Folder.sync(_, "") returned _ and io.sync_parent(store.path) returned _
  }

  store.files.sync_all(numbers.map(number => block_name(number)))
  store.files.sync()
  io.sync_parent(store.path)
}

// Returns the number of every block file, whether or not the catalog names it.
pub fn list_file_numbers(store: Locked) -> List<Int> {
  store.files.list_names().filter_map(name => block_files.block_number(name))
}

// A power cut may bring the file back, which does no harm.
pub fn remove_block(store: Locked, number: Int) {
  claim never uses files except [io.Folder.remove]
  claim before io.Folder.remove(_, name, _) { name == block_name(number) }

  store.files.remove(block_name(number), durable: false)
}

// For a message.
pub fn set_aside_place(store: Locked) -> Text { store.files.name_of(set_aside_name) }

// Call this before `set_aside`, or a power cut could take the folder and all that's in it.
// It syncs the store's folder, and so the catalog's name, even if set-aside was there already.
pub fn make_set_aside(store: Locked) {
  claim if succeeds {
    io.Folder.make_folders(_, set_aside_name, _, true) returned _
  }

  store.files.make_folders(set_aside_name)
}

// Moves a block's file out of the store. A power cut may bring it back until `sync_set_aside`.
// An older catalog gives numbers out again, so a second N.block is named N-2.block, and so on.
pub fn set_aside(store: Locked, number: Int) {
  // The file is only renamed, and never over another.
  claim never uses files except [io.Folder.rename_new]
  claim before io.Folder.rename_new(_, from) { from == block_name(number) }
  claim if succeeds { io.Folder.rename_new returned _ }

  var name = block_name(number), tries = 1
  loop {
    store.files.rename_new(block_name(number), "{set_aside_name}/{name}", durable: false) catch e {
      if e.reason is not :exists { fail e }
      tries += 1
      name = "{number.zero_pad(8)}-{tries}.block"
      continue
    }

    return
  }
}

// Puts the moves safely on disk, the new names first.
pub fn sync_set_aside(store: Locked) {
  claim never uses files except [io.Folder.sync]
  claim if succeeds {
    io.Folder.sync(_, set_aside_name) returned _ and io.Folder.sync(_, "") returned _
  }

  store.files.sync(set_aside_name)
  store.files.sync()
}
