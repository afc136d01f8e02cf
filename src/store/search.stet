// Finds a query's matches.
part of store

// The readings of one block that a search asked for.
pub data Matches { key: BlockKey, visit: Visit, readings: List<Reading> }

// Returns what each block has for the query, by sensor and then by time.
pub fn search(path: Path, query: Query) -> List<Matches> {
  claim is_locked_once(path, :reader)
  claim never uses files except [files.read, folder.lock]
  claim before folder.read_block(_, entry) { is_in_scope(entry.key, query) }

  // It goes through all of the catalog's blocks. Whatever one holds, the search gives just what
  // reading it would.
  claim if succeeds {
    any folder.read_catalog(_) returned catalog {
      result.map(matches => matches.key) == catalog.entries().map(entry => entry.key)
        and every block: Block {
          every i, entry in catalog.entries() {
            if could_hold_in_store(path, entry, block, query) {
              result[i].readings == wanted_from(entry.key, block, query)
            }
          }
        }
    }
  }

  // A damaged block is never passed over, and nothing that's wrong with the summaries is a failure.
  claim fails
    == (folder.lock failed _ or folder.read_catalog failed _ or folder.read_block failed _)

  store = folder.lock(path, :reader)
  catalog = folder.read_catalog(store)
  search_blocks(store, catalog.entries(), summaries_for(store, catalog, query), query)
}

// What a search that read this block would take from it.
spec fn wanted_from(key: BlockKey, block: Block, query: Query) -> [Reading] {
  block.readings.filter(reading => is_match(query, key, reading))
}

fn search_blocks(store: Locked, entries: [Entry], known: Summaries, query: Query) -> List<Matches> {
  // Whatever a block holds, if its summary is missing or true, then the search gives just what
  // reading that block would.
  claim if succeeds {
    result.map(matches => matches.key) == entries.map(entry => entry.key)
  }

  claim every block: Block {
    if succeeds {
      every i, entry in entries {
        if could_hold(entry, known.get(entry.key), block, query) {
          result[i].readings == wanted_from(entry.key, block, query)
        }
      }
    }
  }

  claim before folder.read_block(_, entry) { is_opened(entry.key, known.get(entry.key), query) }
  claim if succeeds { were_all_opened(entries, known, query) }

  var found = List<Matches>()
  for entry in entries {
    found.push(search_block(store, entry, known.get(entry.key), query))
  }

  found
}

fn search_block(store: Locked, entry: Entry, summary: Bounds?, query: Query) -> Matches {
  claim if succeeds { result.key == entry.key }
  claim before folder.read_block(_, asked) { asked == entry }
  claim every block: Block {
    if succeeds and could_hold(entry, summary, block, query) {
      result.readings == wanted_from(entry.key, block, query)
    }
  }

  visit = plan_visit(entry.key, summary, query)
  if visit is :skipped { return Matches { key: entry.key, visit, readings: [] } }
  block = folder.read_block(store, entry)
  Matches { key: entry.key, visit, readings: query.select(block.readings) }
}

fn Query.select(self, readings: [Reading]) -> List<Reading> {
  // A search by value alone doesn't pay to look at each time.
  if @period.is_all_time() { return @range.select(readings) }
  readings.filter(reading => @has(reading))
}
