// The name and the bytes of a block's file. Nothing here touches a file.
import bytes { Bytes }
import crc
import ./blocks { Block }
import ./catalogs { BlockKey, Entry }

// The key is saved with the readings, so that a block's file makes sense without the catalog.
pub data BlockFile { key: BlockKey, block: Block }

BlockFile is Bytes { is_saved = true }

pub fn block_name(number: Int) -> Text { "{number.zero_pad(8)}.block" }

// Returns none for any name that `block_name` doesn't give, so other people's files are left alone.
pub fn block_number(name: Str) -> Int? {
  digits = try name.strip_suffix(".block")
  number = try digits.to_int()
  if number > 0 and block_name(number) == name { number } else { none }
}

pub fn encode_block(key: BlockKey, block: Block) -> List<u8> {
  bytes.encode(BlockFile { key, block })
}

// Returns none unless the file is the very one that the entry names.
pub fn decode_block(entry: Entry, file: [u8]) -> Block? {
  if crc.crc64(0, file) != entry.version.checksum { return none }
  saved = try bytes.try_decode<BlockFile>(file)
  if saved.key != entry.key { return none }
  saved.block
}

// Returns none unless the file is a whole block. With no checksum, a changed value goes unnoticed.
pub fn decode_unvouched(file: [u8]) -> BlockFile? {
  saved = try bytes.try_decode<BlockFile>(file)
  if not blocks.is_sensor_name(saved.key.sensor) { return none }
  for reading in saved.block.readings {
    if BlockKey.of(saved.key.sensor, reading.time) != saved.key { return none }
  }

  saved
}

pub proof fn a_block_reads_back(entry: Entry, block: Block) {
  claim if entry.version.checksum == crc.crc64(0, encode_block(entry.key, block)) {
    decode_block(entry, encode_block(entry.key, block)) == block
  }
}

pub proof fn a_block_can_be_salvaged(key: BlockKey, block: Block) {
  require every reading in block.readings { key == BlockKey.of(key.sensor, reading.time) }
  claim if blocks.is_sensor_name(key.sensor) {
    decode_unvouched(encode_block(key, block)) == BlockFile { key, block }
  }
}

// So no two versions share a file.
pub proof fn a_name_reads_back(number: Size) {
  claim if number > 0 { block_number(block_name(number)) == number }
}
