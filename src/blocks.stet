// Readings, and the blocks that hold them. Nothing here touches a file.
import bytes { Bytes }

pub type Value = Decimal(6)

pub data Reading { time: Moment, value: Value }

// Some readings of one sensor, oldest first, with at most one for each time.
pub type Block { pub readonly readings: List<Reading> = [] }
  claim every i in 1..@readings.size { @readings[i - 1].time < @readings[i].time }

pub Block is Bytes

pub type Refusal =
  | two_values(kept: Reading, offered: Reading)
  | nothing_to_correct(Moment)
  | other_value(kept: Reading, named: Reading)

pub fn is_sensor_name(name: Str) -> Bool {
  not name.is_empty() and name.chars.all(c => not c.is_unsafe_to_print())
}

pub fn Block.empty() -> Block { Block {} }

// Returns this block with the readings added, which may come in any order. One that's already
// there is no mistake, so that an interrupted command can simply be run again.
pub fn Block.with_added(self, added: [Reading]) -> Block {
  // Nothing is lost, changed or made up.
  claim if succeeds {
    every reading in @readings { result.readings.has(reading) }
  }

  claim if succeeds {
    every reading in added { result.readings.has(reading) }
  }

  claim if succeeds {
    every reading in result.readings { @readings.has(reading) or added.has(reading) }
  }

  // It's only refused if a time would have two values.
  claim if fails {
    any a in @readings + added {
      any b in @readings + added { a.time == b.time and a != b }
    }
  }

  var all = copy @readings
  all.extend(added)
  all.sort_by(reading => reading.time)

  var readings = List<Reading>()
  for at, reading in all {
    invariant if at == 0 { readings.is_empty() } else { readings.last() == all[at - 1] }
    invariant every i in 0..at { readings.has(all[i]) }

    if readings.last() is some(kept) and kept.time == reading.time {
      if kept != reading { fail Refusal.two_values(kept, reading) }
    } else {
      readings.push(reading)
    }
  }

  Block { readings }
}

// Replaces the value of the reading that has the correction's time.
pub fn Block.correct(edit self, correction: Reading) {
  claim succeeds == (old @readings).any(reading => reading.time == correction.time)
  claim @readings.size == old @readings.size
  claim every i, was in old @readings {
    @readings[i] == if was.time == correction.time { correction } else { was }
  }

  at = @readings.partition_point(reading => reading.time < correction.time)
  if at == @readings.size or @readings[at].time != correction.time {
    fail Refusal.nothing_to_correct(correction.time)
  }

  @readings[at] = correction
}

pub spec fn has_other_value(block: Block, named: [Reading]) -> Bool {
  any reading in named {
    any kept in block.readings { kept.time == reading.time and kept.value != reading.value }
  }
}

// Just the named readings are gone, and no other is lost, changed or made up.
pub spec fn is_left(now: Block, was: Block, named: [Reading]) -> Bool {
  (every reading in was.readings { named.has(reading) or now.readings.has(reading) })
    and every reading in now.readings { was.readings.has(reading) and not named.has(reading) }
}

// Returns this block without the named readings, which may come in any order. A time that has no
// reading is no mistake, so that an interrupted command can simply be run again.
pub fn Block.without(self, named: [Reading]) -> Block {
  claim fails == has_other_value(self, named)
  claim if succeeds { is_left(result, self, named) }

  var is_named = List.filled(@readings.size, false)
  for done, reading in named {
    invariant every i, kept in @readings { is_named[i] == named[..done].has(kept) }
    invariant not has_other_value(self, named[..done])

    at = @readings.partition_point(kept => kept.time < reading.time)
    if @readings.get(at) is some(kept) and kept.time == reading.time {
      if kept != reading { fail Refusal.other_value(kept, reading) }
      is_named[at] = true
    }
  }

  var readings = List<Reading>()
  for at, reading in @readings {
    // Each reading so far that wasn't named has been kept.
    invariant every i in 0..at { is_named[i] or readings.has(@readings[i]) }

    if not is_named[at] { readings.push(reading) }
  }

  Block { readings }
}
