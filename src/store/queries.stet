// What a search and `spells` share: which readings match, which blocks are opened, and what's
// assumed of a block.
part of store

pub data Query {
  range: Range,
  period: Period = Period {},
  sensor: Text? = none,
  reads_every_block: Bool = false,  // of those that the sensor and the period allow
}

pub type Visit =
  | skipped  // it couldn't match
  | opened   // its summary said that it might
  | scanned  // there was no summary to go by

spec fn is_match(query: Query, key: BlockKey, reading: Reading) -> Bool {
  not (query.sensor is some(sensor) and sensor != key.sensor)
    and is_wanted(query.range, reading.value)
    and is_in_period(query.period, reading.time)
}

fn Query.has(self, reading: Reading) -> Bool {
  @range.has(reading.value) and @period.has(reading.time)
}

fn summaries_for(store: Locked, catalog: Catalog, query: Query) -> Summaries {
  if query.reads_every_block { Summaries() } else { folder.read_summaries(store, catalog) }
}

// The block is the right sensor's, and some moment of its month meets all of the limits.
spec fn is_in_scope(key: BlockKey, query: Query) -> Bool {
  not (query.sensor is some(sensor) and sensor != key.sensor) and any moment: Moment {
    is_in_month(key.month, moment) and is_in_period(query.period, moment)
  }
}

// Which blocks are opened, by a search and for spells alike.
spec fn is_opened(key: BlockKey, summary: Bounds?, query: Query) -> Bool {
  opaque

  is_in_scope(key, query) and not (summary is some(bounds) and not bounds.may_match(query.range))
}

spec fn were_all_opened(entries: [Entry], known: Summaries, query: Query) -> Bool {
  every entry in entries {
    if is_opened(entry.key, known.get(entry.key), query) { folder.read_block(_, entry) called }
  }
}

fn plan_visit(key: BlockKey, summary: Bounds?, query: Query) -> Visit {
  claim (result is not :skipped) == is_opened(key, summary, query)

  if query.sensor is some(sensor) and sensor != key.sensor { return :skipped }
  if not query.period.touches(key.month) { return :skipped }
  bounds = summary else return :scanned
  if bounds.may_match(query.range) { :opened } else { :skipped }
}

// All that's assumed when a block is taken to be what the entry's file holds: each read of the file
// gave it, its summary is missing or true, and its readings are in its month, if times are limited.
spec fn could_hold(entry: Entry, summary: Bounds?, block: Block, query: Query) -> Bool {
  (every folder.read_block(_, asked) returned got { asked != entry or got == block })
    and is_true_of(summary, block)
    and fits_month(entry.key, block, query)
}

spec fn fits_month(key: BlockKey, block: Block, query: Query) -> Bool {
  (query.period.from is none and query.period.until is none and query.period.months is none)
    or every reading in block.readings { is_in_month(key.month, reading.time) }
}

// The same, for a whole operation, whose caller doesn't see which summary it chose. So every record
// of this version in the store's file has to be true, unless the query ignores them.
spec fn could_hold_in_store(path: Path, entry: Entry, block: Block, query: Query) -> Bool {
  could_hold(entry, none, block, query)
    and (query.reads_every_block or every bounds: Bounds {
      if folder.was_recorded(path, Record { version: entry.version, bounds }) {
        covers(bounds, block.readings)
      }
    })
}
