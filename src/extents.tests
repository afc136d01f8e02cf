import ./block_files
import ./blocks { Block, Reading, Value }
import ./catalogs { BlockKey, Catalog }

fn is_whole(file: [u8], start: Size = 0) -> Bool {
  is_one_value(start, file.size, (at, size) => copy file[at..at + size])
}

fn expect_exact_end(file: [u8], start: Size = 0) {
  expect is_whole(file, start)
  expect not is_whole(file[..file.size - 1], start) and not is_whole(concat([file, [0]]), start)
}

test "any block's file ends just where its value does" (key: BlockKey, values: Map<Moment, Value>) {
  block = Block.empty().with_added(values.map((time, value) => Reading { time, value }))
  expect_exact_end(block_files.encode_block(key, block))
}

test "any catalog's file ends just where its value does" (catalog: Catalog) {
  expect_exact_end(catalog.encode(), catalogs.checksum_size)
}

test "a block is measured across pieces, wherever they cut a reading" {
  first = each(0..18)
  readings = List.filled_by(10_000, at => Reading {
    time: Moment.epoch() + 1s * at,
    value: if at < first { 0 } else { Value.units(Int.max_value() - at) },
  })

  key = BlockKey.of("long".repeat(piece_size), Moment.epoch())
  expect_exact_end(block_files.encode_block(key, Block.empty().with_added(readings)))
}

test "whatever comes before a long hole, little of the hole is read" (junk: List<u8>) {
  // The second is the head of a list of 2^40 values.
  start = concat([junk, each<[u8]>([], [125, 0, 0, 0, 0, 0, 1])])
  var reads = 0
  expect not is_one_value(0, 1 << 50, (at, size) => {
    reads += 1
    List.filled_by(size, i => start.get(at + i) else 0)
  })

  expect reads <= 2
}
