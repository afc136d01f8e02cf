// The catalog, which says which file holds each block now, and the bytes of its own file.
import bytes { Bytes }
import crc
import time

// A block holds one sensor's readings for one calendar month, in UTC. A month has one season's
// weather, so its bounds are narrow enough to be worth keeping.
pub data BlockKey { sensor: Text, month: time.YearMonth }

// One state of a block. Its file is never changed: an update writes a file with a new number.
pub data Version { number: Size, checksum: u64 }

pub data Entry { key: BlockKey, version: Version }

// The order of `versions` means nothing. `entries` gives them sorted.
pub type Catalog {
  pub readonly versions: Map<BlockKey, Version> = Map(),
  pub readonly next_number: Size = 1,
  pub readonly given_up: Set<Size> = Set(),  // numbers that went out of use with no replacement
  pub readonly emptied_count: Size = 0,      // how many blocks have left with their last reading
}
  // So a new file never replaces one that's in use.
  claim every _, version in @versions { version.number < @next_number }

pub Catalog is Bytes { is_saved = true }

pub fn BlockKey.of(sensor: Str, moment: Moment) -> BlockKey {
  claim result.sensor == sensor
  claim result.month.year == time.date(moment).year
  claim result.month.month == time.date(moment).month

  date = time.date(moment)
  BlockKey { sensor, month: time.YearMonth { year: date.year, month: date.month } }
}

pub fn Catalog.empty() -> Catalog { Catalog {} }

// Returns every block's entry, by sensor and then by month.
pub fn Catalog.entries(self) -> List<Entry> {
  claim every key, version in @versions { result.has(Entry { key, version }) }
  claim every entry in result { @versions.get(entry.key) == entry.version }
  claim result.size == @versions.size
  claim every i in 1..result.size {
    (result[i - 1].key.sensor[..], result[i - 1].key.month)
      < (result[i].key.sensor[..], result[i].key.month)
  }

  var entries = @versions.map((key, version) => Entry { key, version })
  entries.sort_by(entry => (entry.key.sensor[..], entry.key.month))
  entries
}

// Returns true if the number is that of a block's current version, or of one that it replaced.
pub fn Catalog.accounts_for(self, number: Int) -> Bool {
  number < @next_number and not @given_up.has(number)
}

// Makes these bytes the block's current version, under a number that no version has had.
pub fn Catalog.put(edit self, key: BlockKey, file: [u8]) -> Version {
  claim result.number == old @next_number and @next_number == result.number + 1
  claim @versions.get(key) == result and result.checksum == crc.crc64(0, file)
  claim every other: BlockKey {
    other == key or @versions.get(other) == (old @versions).get(other)
  }

  version = Version { number: @next_number, checksum: crc.crc64(0, file) }
  @next_number += 1
  @versions[key] = version
  version
}

// Takes out a block that has no readings left. Its version counts as replaced.
pub fn Catalog.drop_emptied(edit self, key: BlockKey) {
  claim not @versions.has(key) and @next_number == old @next_number
  claim every other: BlockKey {
    other == key or @versions.get(other) == (old @versions).get(other)
  }

  @versions.swap_remove(key)
  @emptied_count += 1
}

// Takes a block out, as if it had never been written. Its number is never given out again.
pub fn Catalog.give_up(edit self, entry: Entry) {
  claim not @versions.has(entry.key) and @next_number == old @next_number
  claim @given_up.has(entry.version.number) and @given_up.has_all(old @given_up)
  claim every other: BlockKey {
    other == entry.key or @versions.get(other) == (old @versions).get(other)
  }

  @versions.swap_remove(entry.key)
  @given_up.add(entry.version.number)
}

// The catalog's file starts with a checksum of the rest.
pub const checksum_size = 8

pub fn Catalog.encode(self) -> List<u8> {
  body = bytes.encode(self)
  var file = List<u8>()
  file.put_le64(crc.crc64(0, body))
  file.extend(body)
  file
}

// Returns none if the file is damaged.
pub fn Catalog.decode(file: [u8]) -> Catalog? {
  checksum = try file.le64(0)
  if crc.crc64(0, file[checksum_size..]) != checksum { return none }
  bytes.try_decode<Catalog>(file[checksum_size..])
}

pub proof fn a_catalog_reads_back(catalog: Catalog) {
  claim Catalog.decode(catalog.encode()) == catalog
}
