import ./blocks { Reading }

fn key(sensor: Str) -> BlockKey { BlockKey.of(sensor, Moment.epoch()) }

fn block(value: Value) -> Block {
  Block.empty().with_added([Reading { time: Moment.epoch(), value }])
}

fn catalog_of(sensors: [Str]) -> Catalog {
  var catalog = Catalog.empty()
  for sensor in sensors { _ = catalog.put(key(sensor), sensor) }
  catalog
}

const mild = Bounds { low: -5, high: 20 }

fn all_mild(sensors: [Str]) -> Summaries { Map.of(sensors, sensor => (key(sensor), mild)) }

test "a write widens a summary, starts one for a new block, and leaves a missing one missing" {
  changed = Map.of_pairs([(key("a"), block(30)), (key("b"), block(1)), (key("c"), block(2))])
  expect after_write(all_mild(["a"]), catalog_of(["a", "b"]), changed) == Map.of_pairs([
    (key("a"), Bounds { low: -5, high: 30 }),
    (key("c"), Bounds { low: 2, high: 2 }),
  ])
}

test "summaries read back" (first: Bounds, second: Bounds) {
  catalog = catalog_of(["a", "b", "c"])
  summaries = Map.of_pairs([(key("a"), first), (key("c"), second)])
  expect decode(encode(summaries, catalog), catalog) == summaries
}

test "a flipped bit loses just its own summary, and a cut loses those after it" {
  catalog = catalog_of(["a", "b", "c"])
  file = encode(all_mild(["a", "b", "c"]), catalog)
  bit = u8(1) << each(0..8)
  for at in record_size..2 * record_size {
    var damaged = copy file
    damaged[at] ^= bit
    expect decode(damaged, catalog) == all_mild(["a", "c"])
    expect decode(file[..at], catalog) == all_mild(["a"])
  }
}

test "zeros aren't a summary" { expect decode_record([0; 40]) is none }

test "bounds that are the wrong way round aren't a summary, even with a good checksum" {
  good = encode_record(Record { version: Version { number: 1, checksum: 0 }, bounds: mild })
  var swapped = concat([good[..16], good[24..32], good[16..24]])
  swapped.put_le64(crc.crc64(0, swapped))
  expect decode_record(swapped) is none
}

test "the summary of another version of a block isn't used" {
  var catalog = catalog_of(["a", "b"])
  file = encode(all_mild(["a", "b"]), catalog)
  _ = catalog.put(key("a"), "a")
  expect decode(file, catalog) == all_mild(["b"])

  // Here the numbers are the same as in the file, but the contents aren't.
  expect decode(file, catalog_of(["b", "a"])).is_empty()
}

test "a file from before a block was emptied still gives the others their summaries" {
  var catalog = catalog_of(["a", "b", "c"])
  file = encode(all_mild(["a", "b", "c"]), catalog)
  catalog.drop_emptied(key("a"))
  expect decode(file.first_items(max_file_size(catalog)), catalog) == all_mild(["b", "c"])
}
