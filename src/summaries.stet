// The bounds of each block, and the file that keeps them.
//
// The file is a run of records of one size, each with its own checksum, so damage to one doesn't
// spread. A record names the exact version of the block that it describes, so one that a crash
// has left out of date is never taken for the current one.
part proofs/summaries

import crc
import ./blocks { Block, Value }
import ./bounds { Bounds, covers }
import ./catalogs { BlockKey, Catalog, Version }

// A block that's left out has no usable summary, and has to be scanned.
pub type Summaries = Map<BlockKey, Bounds>

pub data Record { version: Version, bounds: Bounds }

// A record is five 64-bit words: a version's number and checksum, the low and high bounds, and a
// checksum of those four.
const record_size = 40
const checked_size = 32

// These bytes are this record, undamaged.
spec fn is_record(chunk: [u8], record: Record) -> Bool {
  opaque

  chunk.size == record_size
    and chunk.le_i64(0) == record.version.number
    and chunk.le64(8) == record.version.checksum
    and chunk.le_i64(16) == record.bounds.low.units
    and chunk.le_i64(24) == record.bounds.high.units
    and chunk.le64(checked_size) == crc.crc64(0, chunk[..checked_size])
}

spec fn chunk_at(file: [u8], at: Int) -> [u8] {
  require 0 <= at < file.size / record_size

  file[at * record_size..at * record_size + record_size]
}

pub spec fn has_record(file: [u8], record: Record) -> Bool {
  opaque

  any at in 0..file.size / record_size { is_record(chunk_at(file, at), record) }
}

pub spec fn is_no_narrower(after: Summaries, before: Summaries) -> Bool {
  every key, was in before {
    after.get(key) is some(now) and now.low <= was.low and was.high <= now.high
  }
}

// Returns the summaries for a write that gives the `changed` blocks these new contents.
pub fn after_write(
  summaries: Summaries,
  before: Catalog,
  changed: Map<BlockKey, Block>,
) -> Summaries {
  // A changed block's bounds take in all of its readings, and the others keep theirs.
  claim every key, block in changed {
    if result.get(key) is some(now) { covers(now, block.readings) }
  }

  claim every key: BlockKey { changed.has(key) or result.get(key) == summaries.get(key) }

  // No bounds narrow. A block with no summary counts as having the widest of all.
  claim is_no_narrower(result, summaries)
  claim every key, _ in before.versions { result.has(key) == summaries.has(key) }

  var after = copy summaries
  for key, block in changed {
    if summaries.get(key) is some(was) {
      after[key] = was.widened(block.readings)
    } else if not before.versions.has(key) and bounds.exact(block.readings) is some(first) {
      after[key] = first
    }
  }

  after
}

// A block has at most one record. Those that have left count, so an older catalog's file fits.
pub fn max_file_size(catalog: Catalog) -> Int {
  (catalog.versions.size + catalog.given_up.size + catalog.emptied_count) * record_size
}

// Ties each summary to the version that its block has in the catalog.
pub fn encode(summaries: Summaries, catalog: Catalog) -> List<u8> {
  claim result.size <= max_file_size(catalog)
  claim every record: Record {
    has_record(result, record) == any key, version in catalog.versions {
      version == record.version and summaries.get(key) == record.bounds
    }
  }

  var file = List<u8>()
  for key, version in catalog.versions {
    if summaries.get(key) is some(bounds) {
      proof one_more_record(file, encode_record(Record { version, bounds }))
      file.extend(encode_record(Record { version, bounds }))
    }
  }

  file
}

// Returns the summaries that are undamaged and describe the catalog's versions of their blocks.
pub fn decode(file: [u8], catalog: Catalog) -> Summaries {
  claim every key, bounds in result {
    catalog.versions.get(key) is some(version) and has_record(file, Record { version, bounds })
  }

  // Damage to one record costs no other block its summary.
  claim every record: Record {
    every key, version in catalog.versions {
      if version == record.version and has_record(file, record) { result.has(key) }
    }
  }

  var by_version = Map<Version, Bounds>()
  spec chunks = file.chunks(record_size).remaining()
  spec var done = 0
  for chunk in file.chunks(record_size) {
    invariant 0 <= done <= chunks.size and _rest.remaining() == chunks[done..]

    // The map has only records from the chunks so far, and has every version that those name.
    invariant every version, bounds in by_version {
      any at in 0..done { is_record(chunks[at], Record { version, bounds }) }
    }

    invariant every record: Record {
      every at in 0..done {
        if is_record(chunks[at], record) { by_version.has(record.version) }
      }
    }

    spec done += 1
    if decode_record(chunk) is some(record) { by_version[record.version] = record.bounds }
  }

  prove every record: Record {
    has_record(file, record) == any chunk in chunks { is_record(chunk, record) }
  } by {
    records_are_chunks(file, record)
  }

  prove every version, bounds in by_version { has_record(file, Record { version, bounds }) }
  prove every record: Record {
    if has_record(file, record) { by_version.has(record.version) }
  }

  var summaries = Summaries()
  for key, version in catalog.versions {
    if by_version.get(version) is some(bounds) { summaries[key] = bounds }
  }

  summaries
}

fn encode_record(record: Record) -> List<u8> {
  claim result.size == record_size
  claim every other: Record { is_record(result, other) == (other == record) }

  var out = List<u8>()
  out.put_le_i64(record.version.number)
  out.put_le64(record.version.checksum)
  out.put_le_i64(record.bounds.low.units)
  out.put_le_i64(record.bounds.high.units)
  out.put_le64(crc.crc64(0, out))
  out
}

fn decode_record(chunk: [u8]) -> Record? {
  claim if chunk.size <= record_size {
    every record: Record { is_record(chunk, record) == (result == record) }
  }

  saved = try chunk.le64(checked_size)
  if saved != crc.crc64(0, chunk[..checked_size]) { return none }

  version = Version { number: try Size.of(try chunk.le_i64(0)), checksum: try chunk.le64(8) }
  low = Value.units(try chunk.le_i64(16))
  high = Value.units(try chunk.le_i64(24))
  if low > high { return none }
  Record { version, bounds: Bounds { low, high } }
}

pub proof fn a_record_reads_back(record: Record) {
  claim decode_record(encode_record(record)) == record
}

// After any crash, a block gets only bounds that were saved for the very version that it has now.
pub proof fn only_saved_bounds_read_back(saved: Summaries, then: Catalog, now: Catalog) {
  claim every key, bounds in decode(encode(saved, then), now) {
    any saved_key, version in then.versions {
      now.versions.get(key) == version and saved.get(saved_key) == bounds
    }
  }
}

pub proof fn no_summary_is_lost(saved: Summaries, catalog: Catalog, key: BlockKey) {
  claim if saved.has(key) and catalog.versions.has(key) {
    decode(encode(saved, catalog), catalog).has(key)
  }

  if saved.get(key) is some(bounds) and catalog.versions.get(key) is some(version) {
    prove has_record(encode(saved, catalog), Record { version, bounds })
  }
}
