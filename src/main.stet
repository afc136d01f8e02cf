// The `readings` command: reads its arguments and input, calls the store and reports the outcome.
import cli
import io
import system
import time
import ./arguments { Gap, Length, Months, SiteOffset, When }
import ./block_files
import ./blocks { Reading, Value }
import ./bounds { Range }
import ./catalogs { BlockKey }
import ./folder
import ./periods { Period }
import ./rows
import ./spells { Rule, Spell }
import ./store { Action, Batch }

// Keeps sensor readings in the folder STORE, and searches them by value and time.
data Options { store: cli.File, command: Command }

type Command =
  | create  // make an empty store
  | add(file: cli.File?)  // add sensor,time,value lines, from a file or standard input
  | correct(file: cli.File?)  // replace the values of readings, from the same kind of lines
  | remove(file: cli.File?)  // take out readings, named by the same kind of lines
  | search(Search)  // print the readings whose values are in a range
  | spells(Search, Grouping)  // print the unbroken runs of the readings that a search would
  | rebuild  // recheck every block, and give it an exact summary
  | blocks  // print each block's file and summary
  | salvage(file: cli.File)  // print the readings in a block's file, such as one in set-aside
  | give_up(sensor: Text, month: time.YearMonth)  // take a damaged block out of the store

data Search {
  min: Value?,                         // the lowest value to match
  max: Value?,                         // the highest value to match
  sensor: Text?,                       // match only this sensor's readings
  from: When?,                         // the date or time to start at
  until: When?,                        // the date or time to stop before
  months: Months?,                     // keep to these months of every year, such as 12,1,2
  offset: SiteOffset = SiteOffset {},  // the site's offset from UTC, for its days and months
  scan: Bool,                          // ignore the summaries, and read every block
  stats: Bool,                         // say how many blocks were read, on standard error
}
  where (min else max else 0) <= (max else min else 0), "--min is above --max",
    is_in_order(from, until, offset), "--from isn't before --until"

fn is_in_order(from: When?, until: When?, offset: SiteOffset) -> Bool {
  (some(start), some(end)) = (from, until) else return true
  start.moment(offset.minutes) < end.moment(offset.minutes)
}

Options is cli.Cli { store as "STORE", command as "COMMAND" }

Search is cli.Cli {
  min as "--min VALUE",
  max as "--max VALUE",
  sensor as "--sensor NAME",
  from as "--from WHEN",
  until as "--until WHEN",
  months as "--months LIST",
  offset as "--offset OFFSET"
}

fn Search.query(self) -> store.Query {
  claim result.range.min == @min and result.range.max == @max
  claim result.sensor == @sensor and result.reads_every_block == @scan
  claim result.period.from == @from?.moment(@offset.minutes)
  claim result.period.until == @until?.moment(@offset.minutes)
  claim result.period.months == @months?.numbers and result.period.offset == @offset.minutes

  offset = @offset.minutes
  (from, until) = (@from?.moment(offset), @until?.moment(offset))
  store.Query {
    range: Range { min: @min, max: @max },
    period: Period { from, until, months: @months?.numbers, offset },
    sensor: @sensor,
    reads_every_block: @scan,
  }
}

data Grouping {
  gap: Gap?,  // the longest time from one match to the next, such as 90m or 2d (1h by default)
  days: Bool,  // find runs of days that each have a match
  at_least: Length = Length {},  // print only the spells of at least N matches, or days
} where gap is none or not days, "--gap can't be used with --days"

Grouping is cli.Cli { gap as "--gap GAP", at_least as "--at-least N" }

fn Grouping.rule(self, offset: SiteOffset) -> Rule {
  if @days { :days(offset.minutes) } else { :within(@gap?.length else 1h) }
}

data BadLine { number: Int, mistake: rows.Mistake }
data UnreadableInput { error: io.Error }
data PartlyRebuilt { unchecked: List<folder.Unusable> }

const exit_refused: u8 = 1
const exit_usage: u8 = 2
const exit_store_failed: u8 = 3

// Only functions whose claims keep the store's rules may change its files, in any command.
claim never uses files except [
  files.read,
  io.make_folders,
  folder.lock,
  folder.save_catalog,
  folder.sync_catalog_name,
  folder.save_summaries,
  folder.write_block,
  folder.sync_blocks,
  folder.remove_block,
  folder.make_set_aside,
  folder.set_aside,
  folder.sync_set_aside,
]

// A path may lead to another folder at any moment. So the store's is only used to make the folder,
// lock it and sync its name. All that's read or changed goes through the folder that was locked.
claim never uses files except [
  read_batch,
  salvage,
  io.make_folders,
  io.sync_parent,
  folder.lock,
  io.Folder.create_new,
  io.Folder.list_names,
  io.Folder.make_folders,
  io.Folder.open,
  io.Folder.read,
  io.Folder.remove,
  io.Folder.rename_new,
  io.Folder.save,
  io.Folder.sync,
  io.Folder.sync_all,
  io.File.add,
  io.File.close,
  io.File.read_exact,
  io.File.size,
]

claim never uses io.make_folders except [store.create]

claim never uses folder.save_catalog except [
  store.create,
  store.write,
  store.rebuild,
  store.give_up,
]

claim never uses folder.save_summaries except [store.write, store.rebuild]
claim never uses folder.remove_block except [store.write, store.rebuild]
claim never uses folder.set_aside except [store.write, store.rebuild, store.give_up]
claim never uses folder.write_block except [store.write]

fn main() -> u8 {
  options = cli.read<Options>("readings") catch e { return cli.report(e) }
  name = options.store.text()
  run(options.store.path(), options.command) catch failure {
    (code, message) = match failure {
      BadLine(bad) => (exit_refused, "nothing was saved: line {bad.number}: {bad.mistake.message}")
      store.Refused(refused) => (exit_refused, "nothing was saved: {describe_refusal(refused)}")
      store.NotGivenUp(why) => {
        (exit_code, reason) = describe_kept(why)
        (exit_code, "nothing was given up: {reason}")
      }
      UnreadableInput(input) => (exit_usage, "{input.error}")
      folder.Problem(problem) => describe_problem(name, problem)
      folder.Unusable(block) => (exit_store_failed, describe_unusable(name, block))
      PartlyRebuilt(partly) => {
        for block in partly.unchecked {
          io.print_error("readings: {describe_unusable(name, block)}")
        }

        (
          exit_store_failed,
          "{partly.unchecked.size.with_noun("block", "blocks")} couldn't be checked",
        )
      }
      folder.NotABlock(file) => (exit_store_failed, "{file.path} isn't a whole block")
      io.Error(error) => (exit_store_failed, "{error}")
    }

    return io.report(code, "readings: {system.unquoted_line(message)}")
  }

  0
}

fn run(path: Path, command: Command) {
  // What's written is the input, for the command and the store that were named.
  claim before store.write(to, _, batch) {
    to == path and any read_batch(_) returned input { identical(input, batch) }
  }

  claim before store.write(_, action, _) {
    match action {
      :add => command is :add(_)
      :correct => command is :correct(_)
      :remove => command is :remove(_)
    }
  }

  claim before search(from, options) { from == path and command == :search(options) }
  claim before list_spells(from, options, grouping) {
    from == path and command == :spells(options, grouping)
  }

  claim before store.give_up(from, key) {
    from == path and command is :give_up(sensor, month) and key == BlockKey { sensor, month }
  }

  // A command that only reads starts nothing that changes the store.
  claim if command is :search(_) | :spells(_, _) | :blocks | :salvage(_) {
    store.create never called
      and store.write never called
      and store.rebuild never called
      and store.give_up never called
  }

  match command {
    :create => store.create(path)
    :add(file) => write(path, :add, read_batch(file))
    :correct(file) => write(path, :correct, read_batch(file))
    :remove(file) => write(path, :remove, read_batch(file))
    :search(options) => search(path, options)
    :spells(options, grouping) => list_spells(path, options, grouping)
    :rebuild => rebuild(path)
    :blocks => list_blocks(path)
    :salvage(file) => salvage(file.path())
    :give_up(sensor, month) => give_up(path, BlockKey { sensor, month })
  }
}

// The readings that these calls parsed, for one block and in their order.
spec fn parsed_for(key: BlockKey, calls: [CallOf<rows.parse>]) -> [Reading] {
  calls.flat_map(call => match call.result {
    some(some(row)) if key == BlockKey.of(row.sensor, row.reading.time) => [row.reading]
    else => []
  })
}

// All of the input is read before the store is locked, so a search can be piped into a write.
fn read_batch(file: cli.File?) -> Batch {
  // Every row that's read goes into the batch, and nothing else does.
  claim if succeeds {
    every key: BlockKey {
      result.readings_for(key) == parsed_for(key, rows.parse.calls)
    }
  }

  // Nothing is saved from an input that has a bad line, or whose read fails partway.
  claim if succeeds { rows.parse never failed and io.Reader.each_line returned _ }

  var batch = Batch.empty(), number = 0
  io.reader_or_stdin(file?.path()).each_line(line => {
    number += 1
    parsed = rows.parse(line) catch mistake { fail BadLine { number, mistake } }
    if parsed is some(row) { batch.push(row.sensor, row.reading) }
  }) catch io.Error(error) {
    fail UnreadableInput { error }
  }

  batch
}

fn write(path: Path, action: Action, batch: Batch) {
  claim before Console.print(_) { store.write(path, action, batch) returned _ }

  removed_count = store.write(path, action, batch)
  (verb, count) = if action is :remove {
    ("removed", removed_count)
  } else {
    ("saved", batch.size())
  }

  Console.print("{verb} {count.with_noun("reading", "readings")}")
}

// Nothing is printed until the search is over, so a failure can't leave a part that looks whole.
fn search(path: Path, options: Search) {
  claim before store.search(from, query) { from == path and query == options.query() }

  claim if succeeds {
    any store.search(_, _) returned found { io.printed() == listing(found) }
  }

  claim if store.search failed _ { io.printed() == "" }

  found = store.search(path, options.query())
  print_matches(found)
  report_visits(found.map(matches => matches.visit), options)
}

fn report_visits(visits: [store.Visit], options: Search) {
  scanned = visits.count(visit => visit is :scanned)
  if scanned > 0 and not options.scan {
    blocks = scanned.with_noun("block", "blocks")
    io.print_error("readings: warning: scanned {blocks} with no usable summary; run `rebuild`")
  }

  if options.stats {
    opened = visits.count(visit => visit is not :skipped)
    io.print_error("read {opened.with_commas()} of {visits.size.with_noun("block", "blocks")}")
  }
}

spec fn listing(found: [store.Matches]) -> [u8] {
  rows.line(rows.header).bytes
    + found.flat_map(matches => rows.lines(matches.key.sensor, matches.readings).bytes)
}

fn print_matches(found: [store.Matches]) {
  claim if succeeds { io.printed() == listing(found) }

  io.with_stdout(add => {
    add(rows.line(rows.header))
    for matches in found { add(rows.lines(matches.key.sensor, matches.readings)) }
  })
}

fn list_spells(path: Path, options: Search, grouping: Grouping) {
  claim never uses files except [files.read, store.find_spells]
  claim before store.find_spells(from, query, asked) {
    from == path and query == options.query() and asked == grouping.rule(options.offset)
  }

  claim if succeeds {
    any store.find_spells(_, _, asked) returned got {
      io.printed() == spell_listing(got.spells, asked, grouping.at_least.count)
    }
  }

  claim if store.find_spells failed _ { io.printed() == "" }

  rule = grouping.rule(options.offset)
  found = store.find_spells(path, options.query(), rule)
  print_spells(found.spells, rule, grouping.at_least.count)
  report_visits(found.visits, options)
}

spec fn spell_listing(found: [Spell], rule: Rule, at_least: Int) -> [u8] {
  rows.line(rows.spell_header).bytes + found.flat_map(spell => {
    if spell.length(rule) < at_least { [] } else { rows.spell_line(spell, rule).bytes }
  })
}

fn print_spells(found: [Spell], rule: Rule, at_least: Int) {
  claim if succeeds { io.printed() == spell_listing(found, rule, at_least) }

  io.with_stdout(add => {
    add(rows.line(rows.spell_header))
    for spell in found {
      if spell.length(rule) >= at_least { add(rows.spell_line(spell, rule)) }
    }
  })
}

fn rebuild(path: Path) {
  rebuilt = store.rebuild(path)
  Console.print("rebuilt {rebuilt.count.with_noun("summary", "summaries")}")
  if not rebuilt.unchecked.is_empty() { fail PartlyRebuilt { unchecked: rebuilt.unchecked } }
}

fn list_blocks(path: Path) {
  listings = store.list(path)
  io.with_stdout(add => {
    add(rows.line(rows.block_header))
    for listing in listings { add(rows.block_line(listing.entry, listing.summary)) }
  })
}

fn salvage(file: Path) {
  claim never uses files except [files.read]
  claim if folder.read_unvouched failed _ { io.printed() == "" }
  claim if succeeds {
    any folder.read_unvouched(from) returned saved {
      from == file
        and io.printed()
          == rows.line(rows.header).bytes + rows.lines(saved.key.sensor, saved.block.readings).bytes
    }
  }

  saved = folder.read_unvouched(file)
  io.with_stdout(add => {
    add(rows.line(rows.header))
    add(rows.lines(saved.key.sensor, saved.block.readings))
  })

  io.print_error("readings: warning: no checksum vouches for these readings, so look them over")
}

fn give_up(path: Path, key: BlockKey) {
  claim before Console.print(_) { store.give_up(path, key) returned _ }

  store.give_up(path, key)
  Console.print("gave up {key.sensor} {key.month}")
}

fn describe_kept(why: store.NotGivenUp) -> (u8, Text) {
  match why {
    :absent(key) => (exit_refused, "the store has no block for {key.sensor} {key.month}")
    :sound(key) => (exit_refused, "the block for {key.sensor} {key.month} is sound")
    :unreadable(error) => (
      exit_store_failed,
      "{error}; to give it up anyway, move the file out of the store and run `give-up` again",
    )
  }
}

fn describe_refusal(refused: store.Refused) -> Text {
  match refused.reason {
    :two_values(kept, offered) => {
      values = "{rows.value_text(kept.value)} and {rows.value_text(offered.value)}"
      "{refused.sensor} would have both {values} at {rows.time_text(kept.time)}"
    }
    :nothing_to_correct(time) => "{refused.sensor} has no reading at {rows.time_text(time)}"
    :other_value(kept, named) => {
      values = "{rows.value_text(kept.value)} and not {rows.value_text(named.value)}"
      "{refused.sensor} has {values} at {rows.time_text(kept.time)}"
    }
  }
}

fn describe_problem(name: Str, problem: folder.Problem) -> (u8, Text) {
  match problem {
    :not_a_folder => (exit_usage, "{name} isn't a folder, so it can't be a store")
    :not_a_store => (exit_usage, "{name} isn't a store, as it has no catalog; `create` makes one")
    :not_empty => (exit_usage, "{name} isn't a store, and isn't empty")
    :damaged_catalog => (exit_store_failed, "{name}/catalog is damaged")
  }
}

fn describe_unusable(name: Str, block: folder.Unusable) -> Text {
  match block.flaw {
    :missing(_) | :damaged => {
      file = "{name}/{block_files.block_name(block.entry.version.number)}"
      "{file} ({block.entry.key.sensor}, {block.entry.key.month}) is missing or damaged"
    }
    :unreadable(error) => "{error}"
  }
}
