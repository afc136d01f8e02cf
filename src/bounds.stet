// What a summary says about a block, and when that lets a search skip it.
import ./blocks { Reading, Value }

// The values that a search asks for. Both ends are included, and a missing end sets no limit.
pub data Range { min: Value? = none, max: Value? = none }

// No value in the block is below `low` or above `high`. They may be wider than they need to be.
pub data Bounds { low: Value, high: Value } where low <= high

pub spec fn is_wanted(range: Range, value: Value) -> Bool {
  not (range.min is some(least) and value < least)
    and not (range.max is some(most) and value > most)
}

pub spec fn covers(bounds: Bounds, readings: [Reading]) -> Bool {
  every reading in readings { bounds.low <= reading.value <= bounds.high }
}

pub fn Range.has(self, value: Value) -> Bool {
  claim result == is_wanted(self, value)

  (@min else value) <= value <= (@max else value)
}

pub fn Range.select(self, readings: [Reading]) -> List<Reading> {
  claim result == readings.filter(reading => is_wanted(self, reading.value))

  readings.filter(reading => @has(reading.value))
}

// Returns true if a block with these bounds could hold a value in the range.
pub fn Bounds.may_match(self, range: Range) -> Bool {
  // A block is never skipped if it could match, and never opened if it couldn't.
  claim result == any value: Value { @low <= value <= @high and is_wanted(range, value) }

  lowest_candidate = max(@low, range.min else @low)
  lowest_candidate <= @high and range.has(lowest_candidate)
}

// Returns the narrowest bounds that take in these bounds and the readings.
pub fn Bounds.widened(self, readings: [Reading]) -> Bounds {
  claim covers(result, readings)
  claim result.low <= @low and @high <= result.high
  claim result.low == @low or readings.any(reading => reading.value == result.low)
  claim result.high == @high or readings.any(reading => reading.value == result.high)

  var low = @low, high = @high
  for reading in readings {
    low = min(low, reading.value)
    high = max(high, reading.value)
  }

  Bounds { low, high }
}

// Returns the lowest and highest value of the readings, or none if there are no readings.
pub fn exact(readings: [Reading]) -> Bounds? {
  claim (result is none) == readings.is_empty()
  claim if result is some(bounds) {
    covers(bounds, readings)
      and readings.any(reading => reading.value == bounds.low)
      and readings.any(reading => reading.value == bounds.high)
  }

  first = try readings.first()
  Bounds { low: first.value, high: first.value }.widened(readings)
}
