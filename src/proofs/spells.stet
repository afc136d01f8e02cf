// What it means for spells to be right.
part of spells

// A stored reading, and whether the search would print it.
pub spec data Seen { sensor: Text, reading: Reading, is_match: Bool }

// What a finder has been told of. Unlike a plain List, it can have any length.
pub spec data History { seen: List<Seen> }

pub spec data Match { sensor: Text, reading: Reading, follows_miss: Bool }

pub spec fn are_misses(seen: [Seen]) -> Bool {
  seen.size > 0 and every one in seen { not one.is_match }
}

spec fn ends_with_miss(seen: [Seen]) -> Bool { seen.last() is some(last) and not last.is_match }

pub spec fn matches_in(seen: [Seen]) -> [Match] {
  last = seen.last() else return []
  earlier = seen[..seen.size - 1]
  if not last.is_match { return matches_in(earlier) }
  matches_in(earlier)
    + [Match { sensor: last.sensor, reading: last.reading, follows_miss: ends_with_miss(earlier) }]
}

// Something breaks a run between a match and the next one.
spec fn is_break(earlier: Match, later: Match, rule: Rule) -> Bool {
  earlier.sensor != later.sensor or match rule {
    :within(gap) => later.follows_miss or later.reading.time - earlier.reading.time > gap
    :days(offset) => day_of(later.reading.time, offset) > day_of(earlier.reading.time, offset) + 1
  }
}

// The run has no break in it, and the spell has its sensor, its ends and its extremes.
spec fn describes(spell: Spell, run: [Match], rule: Rule) -> Bool {
  run.size > 0
    and (every i in 1..run.size { not is_break(run[i - 1], run[i], rule) })
    and spell.start == run[0].reading.time
    and spell.end == run[run.size - 1].reading.time
    and (every one in run {
      one.sensor == spell.sensor and spell.low <= one.reading.value <= spell.high
    })
    and (any one in run { one.reading.value == spell.low })
    and (any one in run { one.reading.value == spell.high })
}

// The spells take the matches in turn, so each match is in exactly one, and they meet only at
// breaks.
pub spec fn are_spells_of(spells: [Spell], matches: [Match], rule: Rule) -> Bool {
  last = spells.last() else return matches.is_empty()
  at = matches.size - last.count
  0 <= at < matches.size
    and describes(last, matches[at..], rule)
    and (at == 0 or is_break(matches[at - 1], matches[at], rule))
    and are_spells_of(spells[..spells.size - 1], matches[..at], rule)
}

pub spec fn Finder.has_seen(self, seen: [Seen]) -> Bool {
  opaque

  are_spells_of(@spells, matches_in(seen), @rule) and @follows_miss == ends_with_miss(seen)
}

// Whatever `was` had seen, this has seen that and then `more`.
pub spec fn Finder.has_seen_since(self, was: Finder, more: [Seen]) -> Bool {
  opaque

  @rule == was.rule and every past: History {
    if was.has_seen(past.seen) { @has_seen(past.seen + more) }
  }
}

pub proof fn seen_adds_up(was: Finder, now: Finder, past: History, more: [Seen]) {
  claim if was.has_seen(past.seen) and now.has_seen_since(was, more) {
    now.has_seen(past.seen + more)
  }
}
