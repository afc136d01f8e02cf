// Groups a search's matches into spells. Nothing here touches a file.
part proofs/spells

import time { Offset }
import ./blocks { Reading, Value }
import ./periods { day_of }

// What makes a match part of the same spell as the one before it.
pub type Rule =
  | within(gap: Duration)  // it's the very next reading, and at most this much later
  | days(Offset)           // it's on the same day or the next, whatever comes between

// A run of `count` matches, from the one at `start` to the one at `end`.
pub data Spell { sensor: Text, start: Moment, end: Moment, count: Int, low: Value, high: Value }

pub fn Spell.length(self, rule: Rule) -> Int {
  match rule {
    :within(_) => @count
    :days(offset) => day_of(@end, offset) - day_of(@start, offset) + 1
  }
}

// It's told of the readings by sensor and then time. A miss is a reading that isn't a match.
pub type Finder { pub readonly rule: Rule, spells: List<Spell> = [], follows_miss: Bool = false }

pub fn Finder.new(rule: Rule) -> Finder {
  claim result.rule == rule and result.has_seen([])

  Finder { rule }
}

pub fn Finder.add_match(edit self, sensor: Str, reading: Reading) {
  claim every past: History {
    if (old self).has_seen(past.seen) {
      @has_seen(past.seen + [Seen { sensor, reading, is_match: true }])
    }
  }

  Reading { time: now, value } = reading
  if edit @spells.last() is some(spell)
      and spell.sensor == sensor
      and @rule.joins(spell.end, now, @follows_miss) {
    spell.end = now
    spell.count += 1
    spell.low = min(spell.low, value)
    spell.high = max(spell.high, value)
  } else {
    @spells.push(Spell { sensor, start: now, end: now, count: 1, low: value, high: value })
  }

  @follows_miss = false
}

// Notes that one or more misses come next.
pub fn Finder.add_misses(edit self) {
  claim every past: History {
    every misses: List<Seen> {
      if (old self).has_seen(past.seen) and are_misses(misses) { @has_seen(past.seen + misses) }
    }
  }

  @follows_miss = true
}

pub fn Finder.finish(take self) -> List<Spell> {
  claim every past: History {
    if @has_seen(past.seen) { are_spells_of(result, matches_in(past.seen), @rule) }
  }

  @spells
}

fn Rule.joins(self, earlier: Moment, later: Moment, has_miss_between: Bool) -> Bool {
  match self {
    :within(gap) => not has_miss_between and later - earlier <= gap
    :days(offset) => day_of(later, offset) - day_of(earlier, offset) <= 1
  }
}
