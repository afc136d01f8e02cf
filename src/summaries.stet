// The bounds of each block, and the file that keeps them.
//
// The file is a run of records of one size, each with its own checksum, so damage to one doesn't
// spread. A record names the exact version of the block that it describes, so one that a crash
// has left out of date is never taken for the current one.
import crc
import ./blocks { Block, Value }
import ./bounds { Bounds, covers }
import ./catalogs { BlockKey, Catalog, Version }

// A block that's left out has no usable summary, and has to be scanned.
pub type Summaries = Map<BlockKey, Bounds>

data Record { version: Version, bounds: Bounds }

// A record is five 64-bit words: a version's number and checksum, the low and high bounds, and a
// checksum of those four.
const record_size = 40
const checked_size = 32

pub spec fn is_no_narrower(after: Summaries, before: Summaries) -> Bool {
  every key, was in before {
    after.get(key) is some(now) and now.low <= was.low and was.high <= now.high
  }
}

// Returns the summaries for a write that gives the `changed` blocks these new contents.
pub fn after_write(
  summaries: Summaries,
  before: Catalog,
  changed: Map<BlockKey, Block>,
) -> Summaries {
  // A changed block's bounds take in all of its readings, and the others keep theirs.
  claim every key, block in changed {
    if result.get(key) is some(now) { covers(now, block.readings) }
  }

  claim every key: BlockKey { changed.has(key) or result.get(key) == summaries.get(key) }

  // No bounds narrow. A block with no summary counts as having the widest of all.
  claim is_no_narrower(result, summaries)
  claim every key, _ in before.versions { result.has(key) == summaries.has(key) }

  var after = copy summaries
  for key, block in changed {
    if summaries.get(key) is some(was) {
      after[key] = was.widened(block.readings)
    } else if not before.versions.has(key) and bounds.exact(block.readings) is some(first) {
      after[key] = first
    }
  }

  after
}

// Ties each summary to the version that its block has in the catalog.
pub fn encode(summaries: Summaries, catalog: Catalog) -> List<u8> {
  var file = List<u8>()
  for key, version in catalog.versions {
    if summaries.get(key) is some(bounds) { file.extend(encode_record(Record { version, bounds })) }
  }

  file
}

// Returns the summaries that are undamaged and describe the catalog's versions of their blocks.
pub fn decode(file: [u8], catalog: Catalog) -> Summaries {
  var by_version = Map<Version, Bounds>()
  for chunk in file.chunks(record_size) {
    if decode_record(chunk) is some(record) { by_version[record.version] = record.bounds }
  }

  var summaries = Summaries()
  for key, version in catalog.versions {
    if by_version.get(version) is some(bounds) { summaries[key] = bounds }
  }

  summaries
}

fn encode_record(record: Record) -> List<u8> {
  var out = List<u8>()
  out.put_le_i64(record.version.number)
  out.put_le64(record.version.checksum)
  out.put_le_i64(record.bounds.low.units)
  out.put_le_i64(record.bounds.high.units)
  out.put_le64(crc.crc64(0, out))
  out
}

fn decode_record(chunk: [u8]) -> Record? {
  saved = try chunk.le64(checked_size)
  if saved != crc.crc64(0, chunk[..checked_size]) { return none }

  version = Version { number: try Size.of(try chunk.le_i64(0)), checksum: try chunk.le64(8) }
  low = Value.units(try chunk.le_i64(16))
  high = Value.units(try chunk.le_i64(24))
  if low > high { return none }
  Record { version, bounds: Bounds { low, high } }
}

pub proof fn a_record_reads_back(record: Record) {
  claim decode_record(encode_record(record)) == record
}
