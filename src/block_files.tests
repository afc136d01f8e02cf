import ./blocks { Reading }
import ./catalogs { Catalog }

const roof = BlockKey.of("roof", Moment.epoch())

fn sample() -> Block {
  Block.empty().with_added([Reading { time: Moment.epoch(), value: 21.5 }])
}

test "a flipped bit or a cut anywhere in a block is noticed" {
  file = encode_block(roof, sample())
  var catalog = Catalog.empty()
  entry = Entry { key: roof, version: catalog.put(roof, file) }
  expect decode_block(entry, file) is not none
  bit = u8(1) << each(0..8)
  for at in 0..file.size {
    var damaged = copy file
    damaged[at] ^= bit
    expect decode_block(entry, damaged) is none and decode_block(entry, file[..at]) is none
  }
}

test "a file whose name or month can't be its readings' isn't salvaged" {
  block = sample()
  expect decode_unvouched(encode_block(roof, block))?.block == block
  february = Moment.epoch() + 24h * 31
  for wrong in [BlockKey.of("roof", february), BlockKey.of("ro\nf", Moment.epoch())] {
    expect decode_unvouched(encode_block(wrong, block)) is none
  }
}
