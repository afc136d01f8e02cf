// Finds the unbroken runs of a query's matches. The grouping itself is in ../spells.stet.
part of store

// The spells among a search's matches, and what that search did with each block.
pub data FoundSpells { spells: List<Spell>, visits: List<Visit> }

// Returns the spells among the query's matches, by sensor and then by start.
pub fn find_spells(path: Path, query: Query, rule: Rule) -> FoundSpells {
  claim is_locked_once(path, :reader)
  claim never uses files except [files.read, folder.lock]
  claim before folder.read_block(_, entry) { is_in_scope(entry.key, query) }

  // Whatever the blocks hold, these are just the spells that reading all of them would give.
  claim every contents: List<Block> {
    if succeeds {
      any folder.read_catalog(_) returned catalog {
        if contents.size == catalog.entries().size
            and (every i, entry in catalog.entries() {
              could_hold_in_store(path, entry, contents[i], query) and has_readings(contents[i])
            }) {
          are_spells_of(
            result.spells,
            matches_in(all_seen(catalog.entries(), contents, query)),
            rule,
          )
        }
      }
    }
  }

  claim fails
    == (folder.lock failed _ or folder.read_catalog failed _ or folder.read_block failed _)

  store = folder.lock(path, :reader)
  catalog = folder.read_catalog(store)
  spells_in_blocks(store, catalog.entries(), summaries_for(store, catalog, query), query, rule)
}

// This is the one thing that spells assume and a search doesn't. It's how a block that isn't opened
// is known to break a run.
spec fn has_readings(block: Block) -> Bool { block.readings.size > 0 }

spec fn seen_in(key: BlockKey, readings: [Reading], query: Query) -> [Seen] {
  readings.map(reading => Seen {
    sensor: key.sensor,
    reading,
    is_match: is_match(query, key, reading),
  })
}

// Every reading in the store, in order, if its blocks hold these contents.
spec fn all_seen(entries: [Entry], contents: [Block], query: Query) -> [Seen] {
  seen_before(entries.size, entries, contents, query)
}

spec fn seen_before(end: Int, entries: [Entry], contents: [Block], query: Query) -> [Seen] {
  if not 0 < end <= min(entries.size, contents.size) { return [] }
  seen_before(end - 1, entries, contents, query)
    + seen_in(entries[end - 1].key, contents[end - 1].readings, query)
}

spec fn could_all_hold(
  entries: [Entry],
  contents: [Block],
  known: Summaries,
  query: Query,
) -> Bool {
  contents.size == entries.size and every i, entry in entries {
    could_hold(entry, known.get(entry.key), contents[i], query) and has_readings(contents[i])
  }
}

fn spells_in_blocks(
  store: Locked,
  entries: [Entry],
  known: Summaries,
  query: Query,
  rule: Rule,
) -> FoundSpells {
  claim before folder.read_block(_, entry) { is_opened(entry.key, known.get(entry.key), query) }
  claim if succeeds { were_all_opened(entries, known, query) }
  claim every contents: List<Block> {
    if succeeds and could_all_hold(entries, contents, known, query) {
      are_spells_of(result.spells, matches_in(all_seen(entries, contents, query)), rule)
    }
  }

  var finder = Finder(rule), visits = List<Visit>()
  for at, entry in entries {
    invariant finder.rule == rule
    invariant every contents: List<Block> {
      if could_all_hold(entries, contents, known, query) {
        finder.has_seen(seen_before(at, entries, contents, query))
      }
    }

    spec was = finder
    visits.push(feed_block(edit finder, store, entry, known.get(entry.key), query))
    prove every contents: List<Block> {
      if could_all_hold(entries, contents, known, query) {
        finder.has_seen(seen_before(at + 1, entries, contents, query))
      }
    } by {
      spec more = seen_in(entry.key, contents[at].readings, query)
      prove could_hold(entry, known.get(entry.key), contents[at], query)
      prove has_readings(contents[at])
      prove finder.has_seen_since(was, more)
      spec seen = seen_before(at, entries, contents, query)
      prove was.has_seen(seen)
      prove identical(seen_before(at + 1, entries, contents, query), seen + more)
      spells.seen_adds_up(was, finder, History { seen }, more)
    }
  }

  FoundSpells { spells: finder.finish(), visits }
}

fn feed_block(
  edit finder: Finder,
  store: Locked,
  entry: Entry,
  summary: Bounds?,
  query: Query,
) -> Visit {
  claim finder.rule == old finder.rule
  claim before folder.read_block(_, asked) {
    asked == entry and is_opened(entry.key, summary, query)
  }

  claim every block: Block {
    if succeeds and could_hold(entry, summary, block, query) and has_readings(block) {
      finder.has_seen_since(old finder, seen_in(entry.key, block.readings, query))
    }
  }

  visit = plan_visit(entry.key, summary, query)
  if visit is :skipped {
    prove every block: Block {
      if could_hold(entry, summary, block, query) and has_readings(block) {
        spells.are_misses(seen_in(entry.key, block.readings, query))
      }
    }

    finder.add_misses()  // No block is empty, and this one has no match.
  } else {
    feed_readings(edit finder, entry.key, folder.read_block(store, entry).readings, query)
  }

  visit
}

fn feed_readings(edit finder: Finder, key: BlockKey, readings: [Reading], query: Query) {
  proved require not (query.sensor is some(sensor) and sensor != key.sensor)
  claim finder.has_seen_since(old finder, seen_in(key, readings, query))

  for reading in readings {
    if query.has(reading) { finder.add_match(key.sensor, reading) } else { finder.add_misses() }
  }
}
