// The helpers of the tests in store/, and then the tests that span several operations.
import file_details
import system { FakeDisk, FsError }
import tasks
import time
import ./blocks { Value }

with Fs, Disk, FileInfo, FileControl = FakeDisk.new()

const db: Path = "db"

// Each reading is a day of 1970 and a value, so days 0, 31 and 59 are in three different blocks.
fn batch(readings: [(Int, Value)]) -> Batch {
  var batch = Batch.empty()
  for (day, value) in readings {
    batch.push("roof", Reading { time: Moment.epoch() + 24h * day, value })
  }

  batch
}

// Its blocks 1 to 3 are February, January and March.
fn fill_store() {
  create(db)
  write(db, :add, batch([(31, 20), (0, 1), (59, 30), (1, 9)]))
}

fn values(range: Range = Range {}) -> List<Value> {
  search(db, Query { range }).flat_map(found => found.readings.map(reading => reading.value))
}

fn visits(range: Range) -> List<Visit> { search(db, Query { range }).map(found => found.visit) }

fn all_bounds() -> List<(Value, Value)?> {
  list(db).map(listing => listing.summary.map(bounds => (bounds.low, bounds.high)))
}

fn file_numbers() -> List<Int> { folder.list_file_numbers(folder.lock(db, :reader)) }

type Files = Map<Text, List<u8>>

fn files_in(place: Path) -> Files {
  names = io.list_names(place) catch io.Error { reason: :missing, .. } { [] }
  Map.of(
    names.filter(name => name.ends_with(".block")),
    name => (copy name, io.read("{place}/{name}")),
  )
}

// The ways that a block's file can be there, and not open.
type Obstacle = no_permission | failed_lookup | link_to_itself | broken_link | folder | pipe

fn obstruct(number: Int, obstacle: Obstacle) {
  name = block_files.block_name(number)
  file: Path = "db/{name}"
  if obstacle is not :no_permission | :failed_lookup { io.remove(file) }
  match obstacle {
    :no_permission => file_details.chmod(file, 0)
    :failed_lookup => Fs.denied.push("db/{name}")
    :link_to_itself => file_details.make_symlink_below(io.Folder.open_to_edit(db), name, name)
    :broken_link => file_details.make_symlink("elsewhere", file)
    :folder => io.make_folders(file)
    :pipe => file_details.make_pipe(file, 0o644)
  }
}

// Drawn histories.
//
// These compare the store with a plain table of readings, through any history of writes, rebuilds,
// crashes and damage. There are few places and values, so that steps collide. Each history has an
// era and a scale, which say what times and values those stand for.

type Sensor = roof | pier
type Slot = Int where 0 <= it <= 3   // one of an era's times
type Level = Int where 0 <= it <= 6  // one of a scale's values
type Changes = Int where 0 <= it <= 30
type Place = (Sensor, Slot)
type Model = Map<Place, Level>
type Rows = List<(Place, Level)> where it.size <= 3
type Work = add(Rows) | correct(Rows) | remove(Rows) | remove_found(Question) | rebuild
type Fault = no_fault | disk_error(after: Changes) | power_cut(after: Changes, seed: u8)
type Damage = flip(u8) | cut(u8) | lose | go_back(u8)
type Step = work(Work, Fault) | damage(Damage)
type Steps = List<Step> where it.size <= 25

type Era = early_1970 | turn_of_1970 | leap_day | all_of_time
type Scale = whole | millionths | all_values
data World { era: Era, scale: Scale }

// A search, which may be for a sensor that has no readings.
type Name = roof | pier | roo
data Question { min: Level? = none, max: Level? = none, sensor: Name? = none, scan: Bool = false }
type Questions = List<Question> where 1 <= it.size <= 3

// Each era's times are in order, and at least two share a block.
table era_times(era: Era) -> [Str; 4] {
  :early_1970   => ["1970-01-01T00:00:00", "1970-01-21T00:00:00", "1970-02-10T00:00:00", "1970-03-02T00:00:00"]
  :turn_of_1970 => ["1969-12-01T00:00:00", "1969-12-31T23:59:59.999999", "1970-01-01T00:00:00", "1970-01-01T00:00:00.000001"]
  :leap_day     => ["1896-02-29T23:59:59", "1896-02-29T23:59:59.999999", "1896-03-01T00:00:00", "2024-02-29T12:00:00"]
  :all_of_time  => ["0000-01-01T00:00:00", "0000-01-31T23:59:59.999999", "9999-12-01T00:00:00", "9999-12-31T23:59:59.999999"]
}

const lowest = Value.units(Int.min_value())
const highest = Value.units(Int.max_value())

table scale_values(scale: Scale) -> [Value; 7] {
  :whole      => [-3, -2, -1, 0, 1, 2, 3]
  :millionths => [-0.5, -0.000001, 0, 0.000001, 38.499999, 38.5, 38.500001]
  :all_values => [lowest, -9223372036854.775807, -273.15, 0, 4294.967296, 9223372036854.775806, highest]
}

fn World.value(self, level: Level) -> Value { scale_values(@scale)[level] }

fn World.month(self, slot: Slot) -> Text { era_times(@era)[slot][..7] }

fn World.reading(self, slot: Slot, level: Level) -> Reading {
  moment = time.parse("{era_times(@era)[slot]}Z") else panic("that's a time")
  Reading { time: moment, value: @value(level) }
}

fn Question.finds(self, sensor: Sensor, level: Level) -> Bool {
  (@sensor?.name else sensor.name) == sensor.name and (@min else 0) <= level <= (@max else 6)
}

// Returns none if the work should be refused.
fn model_after(model: Model, work: Work) -> Model? {
  var after = copy model
  match work {
    :add(rows) => for (place, level) in rows {
      if after.get(place) is some(had) and had != level { return none }
      after[place] = level
    }
    :correct(rows) => for (place, level) in rows {
      if not after.has(place) { return none }
      after[place] = level
    }
    :remove(rows) => for (place, level) in rows {
      if model.get(place) is some(had) and had != level { return none }
      after.swap_remove(place)
    }
    :remove_found(question) =>
      after.retain(((sensor, _), level) => not question.finds(sensor, level))
    :rebuild => {}
  }

  after
}

fn model_search(world: World, model: Model, question: Question) -> List<(Text, Reading)> {
  var found = List<(Text, Reading)>()
  for sensor in [Sensor.pier, Sensor.roof] {
    for slot in 0..=3 {
      level = model.get((sensor, slot)) else continue
      if question.finds(sensor, level) { found.push((sensor.name, world.reading(slot, level))) }
    }
  }

  found
}

fn real_search(world: World, question: Question) -> List<(Text, Reading)> {
  range = Range {
    min: question.min.map(level => world.value(level)),
    max: question.max.map(level => world.value(level)),
  }

  sensor = question.sensor.map(asked => copy asked.name)
  search(db, Query { range, sensor, reads_every_block: question.scan })
    .flat_map(found => found.readings.map(reading => (copy found.key.sensor, reading)))
}

// Each block's bounds, by its sensor and month.
type BlockBounds = Map<(Text, Text), Bounds?>

fn model_bounds(world: World, model: Model) -> BlockBounds {
  var exact = BlockBounds()
  for (sensor, slot), level in model {
    value = world.value(level)
    edit block = exact.get_or_insert((sensor.name, world.month(slot)), none)
    so_far = block else Bounds { low: value, high: value }
    block = Bounds { low: min(so_far.low, value), high: max(so_far.high, value) }
  }

  exact
}

fn real_bounds() -> BlockBounds {
  Map.of(list(db), row => ((copy row.entry.key.sensor, "{row.entry.key.month}"), row.summary))
}

// Returns true if `outer` has all of `inner`'s blocks, each with bounds that are no narrower. A
// missing summary counts as the widest of all.
fn takes_in(outer: BlockBounds, inner: BlockBounds) -> Bool {
  inner.all((block, within) => match outer.get(block) {
    none => false
    some(none) => true
    some(some(wide)) =>
      within is some(narrow) and wide.low <= narrow.low and narrow.high <= wide.high
  })
}

fn count_missing(all: BlockBounds) -> Int { all.count((_, summary) => summary is none) }

fn batch_of(world: World, rows: Rows) -> Batch {
  var batch = Batch.empty()
  for ((sensor, slot), level) in rows { batch.push(sensor.name, world.reading(slot, level)) }
  batch
}

// Few drawn rows name a reading that's there, but all of a search's do.
fn batch_found(world: World, question: Question) -> Batch {
  var batch = Batch.empty()
  for (sensor, reading) in real_search(world, question) { batch.push(sensor, reading) }
  batch
}

// Returns true if the work was acknowledged.
fn attempt(world: World, work: Work, fault: Fault) -> Bool {
  if fault is :disk_error(after) { Fs.failing_changes = [after] }
  if fault is :power_cut(after, _) { Disk.power_loss_after = after }
  var acknowledged = true
  {
    match work {
      :add(rows) => write(db, :add, batch_of(world, rows))
      :correct(rows) => write(db, :correct, batch_of(world, rows))
      :remove(rows) => write(db, :remove, batch_of(world, rows))
      :remove_found(question) => write(db, :remove, batch_found(world, question))
      :rebuild => _ = rebuild(db)
    }
  } catch _ {
    acknowledged = false
  }

  Fs.failing_changes = []
  if fault is :power_cut(_, seed) { Disk.restart(seed) }
  acknowledged
}

fn damage_summaries(damage: Damage, earlier: [List<u8>]) {
  var file = copy earlier[earlier.size - 1]
  match damage {
    :flip(at) => if at < file.size { file[at] ^= 1 }
    :cut(at) => file.truncate(at)
    :lose => return io.remove("db/summaries")
    :go_back(step) => file = earlier[Int(step) % earlier.size]
  }

  io.save("db/summaries", file)
}

// What a history starts with in each place. From an empty store, few corrections would be accepted.
type Start = [Level?; 8]

fn fill_to_start(world: World, start: Start) -> Model {
  create(db)
  var model = Model(), batch = Batch.empty()
  for at, place in start {
    level = place else continue
    (sensor, slot) = (Sensor.all[at / 4], at % 4)
    model[(sensor, slot)] = level
    batch.push(sensor.name, world.reading(slot, level))
  }

  if not model.is_empty() { write(db, :add, batch) }
  model
}

test "after any history, a search gives what a plain table would" (
  world: World,
  start: Start,
  steps: Steps,
  questions: Questions,
) {
  var model = fill_to_start(world, start)

  // `model` is what searches show. `possible` also has the states back to the last acknowledged
  // one, which a power cut may still bring back.
  var possible: List<Model> = [model], summary_files = List<List<u8>>()
  for step in steps {
    summary_files.push(io.read("db/summaries") catch io.Error { reason: :missing, .. } { [] })
    match step {
      :damage(damage) => damage_summaries(damage, summary_files)
      :work(work, fault) => {
        wanted = model_after(model, work)
        var bounds_before = real_bounds()
        acknowledged = attempt(world, work, fault)
        if fault is :no_fault { expect acknowledged == (wanted is not none) }
        if acknowledged { possible.clear() }
        if wanted is some(state) { possible.push(state) }

        everything = real_search(world, Question {})
        shown = possible.first_where(state => model_search(world, state, Question {}) == everything)
          else panic("a write was lost, or made in part")
        if fault is not :power_cut(_, _) { expect shown == model or shown == wanted }
        model = shown

        // Only a rebuild narrows bounds, and only a fault loses them.
        if work is :rebuild {
          if acknowledged { expect real_bounds() == model_bounds(world, model) }
        } else if fault is not :power_cut(_, _) {
          if work is :remove(_) | :remove_found(_) {
            bounds_before.retain((block, _) => model_bounds(world, model).has(block))
          }

          expect takes_in(real_bounds(), bounds_before)
          if fault is :no_fault {
            expect count_missing(real_bounds()) == count_missing(bounds_before)
          }
        }
      }
    }

    exact = model_bounds(world, model)
    expect real_bounds().size == exact.size and takes_in(real_bounds(), exact)
    for question in questions + List.filled_by(7, level => Question { min: level, max: level }) {
      expect real_search(world, question) == model_search(world, model, question)
    }
  }
}

// Fresh copies, which are only in memory until something syncs them.

// Returns each block that the batch has a line for, or none for one that the store doesn't have.
fn blocks_for(lines: Batch) -> List<Block?> {
  store = folder.lock(db, :reader)
  catalog = folder.read_catalog(store)
  lines.by_block.map((key, _) => {
    catalog.versions.get(key).map(version => folder.read_block(store, Entry { key, version }))
  })
}

// Leaves the store as `cp -r` would, with neither its files nor its folder on disk.
fn replace_with_copy() {
  io.rename(db, "backup")
  io.make_folders(db, durable: false)
  for name in io.list_names("backup").filter(name => name != "gate") {
    io.save("db/{name}", io.read("backup/{name}"), durable: false)
  }
}

test "whatever a write finds only in memory, the blocks that it has lines for outlast a power cut" (
  world: World,
  start: Start,
  action: Action,
  repeated: Question,
  rows: Rows,
  seed: u8,
) {
  _ = fill_to_start(world, start)
  replace_with_copy()

  // A removal's lines change nothing where there's no reading, and the others' where there is.
  var lines = if action is :remove { Batch.empty() } else { batch_found(world, repeated) }
  for ((sensor, slot), level) in rows { lines.push(sensor.name, world.reading(slot, level)) }
  _ = write(db, action, lines) catch Refused(_) { return }

  saved = blocks_for(lines)
  Disk.restart(seed)
  expect blocks_for(lines) == saved
}

test "a rebuild makes all of a fresh copy outlast a power cut" {
  fill_store()
  replace_with_copy()
  _ = rebuild(db)
  Disk.restart(each(0..4))
  expect values() == [1, 9, 20, 30]
}

// A summaries' file that damage has lengthened.

fn count_bytes_read() -> Int {
  Fs.read.calls.sum(call => if call.result is :ok(file) { file.size } else { 0 })
    + Disk.read_at.calls.sum(call => if call.result is :ok(count) { count } else { 0 })
}

// Returns how many bytes it takes to search, write, rebuild and list, with this after the records.
fn cost_with_tail(tail: [u8]) -> Int {
  io.remove_tree(db)
  fill_store()
  var cost = 0
  for step in 0..4 {
    io.save("db/summaries", concat([io.read("db/summaries"), tail]))
    cost -= count_bytes_read()
    match step {
      0 => expect visits(Range { min: 30 }) == [:skipped, :skipped, :opened]
      1 => write(db, :correct, batch([(31, 50)]))
      2 => _ = rebuild(db)
      else => expect all_bounds() == [(1, 9), (50, 50), (30, 30)]
    }

    cost += count_bytes_read()
  }

  cost
}

test "however long damage makes the summaries' file, no command reads more" (tail: List<u8>) {
  usual = cost_with_tail([])
  expect usual > 0 and cost_with_tail(tail) == usual
}

// Taking turns.

// Holds the store as a run of slow searches would, one straight after another, for ten seconds.
fn keep_searching(start: Duration, length: Duration) {
  _ = tasks.sleep(start)
  for _ in 0..10s.ms() / length.ms() {
    _lock = folder.lock(db, :reader)
    _ = tasks.sleep(length)
  }
}

test "a write gets its turn while two searchers keep overlapping" {
  fill_store()
  if each(true, false) { io.remove("db/gate") }
  began = Clock.monotonic()
  _ = tasks.all(
    () => keep_searching(0s, 1s),
    () => keep_searching(500ms, 1s),
    () => {
      _ = tasks.sleep(700ms)
      write(db, :add, batch([(2, 5)]))
      expect Clock.monotonic() - began < 2s
    },
  )
}

type Tenths = Int where 2 <= it <= 10                       // of a second
type Searchers = List<(Tenths, Tenths)> where it.size <= 4  // each one's start and length
type Writer = add | rebuild | create
type Writers = List<(Tenths, Writer)> where 1 <= it.size <= 3

test "however searches overlap, a writer waits for one round of them at most" (
  searchers: Searchers,
  writers: Writers,
) {
  fill_store()

  // A round is the longest search, and the time that it takes to notice a free lock. The writers
  // ahead may each have waited for one too.
  round = 100ms * (searchers.map(((_, length)) => Int(length)).max() else 0) + 200ms
  _ = tasks.all(
    () => tasks.map(searchers, ((start, length)) => keep_searching(100ms * start, 100ms * length)),
    () => tasks.map(writers, ((start, writer)) => {
      _ = tasks.sleep(100ms * start)
      began = Clock.monotonic()
      match writer {
        :add => write(db, :add, batch([(2, 5)]))
        :rebuild => _ = rebuild(db)
        :create => create(db)
      }

      expect Clock.monotonic() - began <= round * writers.size
    }),
  )
}

test "searches run side by side" {
  fill_store()
  began = Clock.monotonic()
  _ = tasks.all(() => keep_searching(0s, 10s), () => keep_searching(0s, 10s))
  expect Clock.monotonic() - began < 11s
}

test "a store works without its gate, and the next write makes one if it can" {
  fill_store()
  io.remove("db/gate")
  is_blocked = each(true, false)
  if is_blocked { io.save("db/gate", "?") }
  expect values() == [1, 9, 20, 30] and io.exists("db/gate") == is_blocked
  write(db, :add, batch([(2, 5)]))
  expect values() == [1, 9, 5, 20, 30] and Fs.is_folder("db/gate") != is_blocked
}

test "a writer makes no gate while someone else has the store" {
  fill_store()
  io.remove("db/gate")
  _ = tasks.all(
    () => {
      _lock = io.lock("db/")
      _ = tasks.sleep(1s)
      expect not io.exists("db/gate")
    },
    () => {
      _ = tasks.sleep(100ms)
      write(db, :add, batch([(2, 5)]))
    },
  )
}
