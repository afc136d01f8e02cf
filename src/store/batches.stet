// The input of a write, and what each action makes of a block. Nothing here touches a file.
part of store

// Readings to write together, grouped by the block that each belongs in.
pub type Batch { by_block: Map<BlockKey, List<Reading>> = Map() }
  claim every key, readings in @by_block {
    every reading in readings { key == BlockKey.of(key.sensor, reading.time) }
  }

// The batch's readings for one block, in the order that they were pushed.
pub spec fn Batch.readings_for(self, key: BlockKey) -> [Reading] { @by_block.get(key) else [] }

pub fn Batch.empty() -> Batch {
  claim every key: BlockKey { result.readings_for(key).is_empty() }

  Batch {}
}

pub fn Batch.push(edit self, sensor: Str, reading: Reading) {
  spec its_key = BlockKey.of(sensor, reading.time)
  claim @readings_for(its_key) == (old self).readings_for(its_key) + [reading]
  claim every key: BlockKey {
    key == its_key or @readings_for(key) == (old self).readings_for(key)
  }

  @by_block.get_or_insert(BlockKey.of(sensor, reading.time), []).push(reading)
}

pub fn Batch.size(self) -> Int {
  var size = 0
  for _, readings in @by_block { size += readings.size }
  size
}

pub type Action = add | correct | remove

fn apply(was: Block, action: Action, readings: [Reading]) -> Block {
  claim if succeeds {
    is_applied(action, readings, was, result)
  } else {
    is_refusable(action, readings, was)
  }

  match action {
    :add => was.with_added(readings)
    :correct => {
      var block = copy was
      for at, correction in readings {
        invariant is_applied(:correct, readings[..at], was, block)

        block.correct(correction)
      }

      block
    }
    :remove => was.without(readings)
  }
}

// `now` is what the action should make of the block `was`.
spec fn is_applied(action: Action, readings: [Reading], was: Block, now: Block) -> Bool {
  opaque

  match action {
    :add => (every reading in was.readings { now.readings.has(reading) })
      and (every reading in readings { now.readings.has(reading) })
      and (every reading in now.readings { was.readings.has(reading) or readings.has(reading) })
    :correct => (every correction in readings { has_time(was, correction.time) })
      and now.readings.size == was.readings.size
      and (every i, reading in was.readings { now.readings[i] == corrected(reading, readings) })
    :remove => not blocks.has_other_value(was, readings) and blocks.is_left(now, was, readings)
  }
}

spec fn has_time(block: Block, time: Moment) -> Bool {
  any reading in block.readings { reading.time == time }
}

// The last correction for a reading's time wins, and with none the reading stays as it is.
spec fn corrected(reading: Reading, corrections: [Reading]) -> Reading {
  claim result.time == reading.time

  latest = corrections.last() else return reading
  if latest.time == reading.time { return latest }
  corrected(reading, corrections[..corrections.size - 1])
}

spec fn is_refusable(action: Action, readings: [Reading], was: Block) -> Bool {
  match action {
    :add => any a in was.readings + readings {
      any b in was.readings + readings { a.time == b.time and a != b }
    }
    :correct => any correction in readings { not has_time(was, correction.time) }
    :remove => blocks.has_other_value(was, readings)
  }
}
