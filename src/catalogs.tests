import codec

fn key(sensor: Str, moment: Str) -> BlockKey {
  BlockKey.of(sensor, time.parse(moment) else panic("that's a time"))
}

// Returns a catalog of one block.
fn sample() -> Catalog {
  var catalog = Catalog.empty()
  _ = catalog.put(key("roof", "1970-01-01T00:00:00Z"), "a")
  catalog
}

test "a block's month goes by UTC" {
  expect "{key("roof", "2024-06-30T23:59:59.999999Z").month}" == "2024-06"
  expect "{key("roof", "2024-06-30T23:00:00-01:00").month}" == "2024-07"
  expect "{key("roof", "1969-12-31T23:59:59.5Z").month}" == "1969-12"
}

test "entries come by sensor and month, each with its latest version" {
  var catalog = Catalog.empty()
  _ = catalog.put(key("roof", "2024-01-01T00:00:00Z"), "a")
  _ = catalog.put(key("roof", "2023-12-01T00:00:00Z"), "b")
  _ = catalog.put(key("pier", "2025-01-01T00:00:00Z"), "c")
  _ = catalog.put(key("roof", "2024-01-02T00:00:00Z"), "d")
  expect catalog.entries().map(entry => entry.version.number) == [3, 2, 4]
}

test "a flipped bit or a cut anywhere in a catalog is noticed" {
  file = sample().encode()
  expect Catalog.decode(file) is not none
  bit = u8(1) << each(0..8)
  for at in 0..file.size {
    var damaged = copy file
    damaged[at] ^= bit
    expect Catalog.decode(damaged) is none and Catalog.decode(file[..at]) is none
  }
}

test "a catalog that was saved before blocks could be given up still opens" {
  hex = "0b8e4ae810d632d2821a985fe96482cdb57fd044726f6f6647323032342d303182766b87ab011f9c17"
    + "91ba0d8a6d5482cdb57fd044726f6f6647323032342d303782766b87ab021f1c782240a44b552803"
  catalog = Catalog.decode(codec.from_hex(hex) else panic("that's hex")) else panic("it's refused")
  expect catalog.entries().map(entry => "{entry.key.month}") == ["2024-01", "2024-07"]
  expect catalog.next_number == 3 and catalog.given_up.is_empty()
  expect catalog.emptied_count == 0
}

test "an emptied block's number counts as replaced, and isn't given out again" {
  var catalog = sample()
  roof = catalog.entries()[0].key
  catalog.drop_emptied(roof)
  expect catalog.entries().is_empty() and catalog.accounts_for(1)
  expect catalog.put(roof, "a").number == 2
}

test "however a block leaves, the others stay, and only a given-up number isn't accounted for" {
  var catalog = Catalog.empty()
  for sensor in ["a", "b", "c"] { _ = catalog.put(key(sensor, "1970-01-01T00:00:00Z"), sensor) }
  var entries = catalog.entries()
  leaving = entries.remove(each(0..3))
  is_emptied = each(true, false)
  if is_emptied { catalog.drop_emptied(leaving.key) } else { catalog.give_up(leaving) }
  expect catalog.entries() == entries
  expect catalog.accounts_for(leaving.version.number) == is_emptied
}
