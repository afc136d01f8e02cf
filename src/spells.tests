fn hour(count: Int) -> Moment { Moment.epoch() + 1h * count }

// Returns how many matches each spell has. A time is a match, and none is a miss.
fn counts(rule: Rule, readings: [Moment?]) -> List<Int> {
  var finder = Finder(rule)
  for reading in readings {
    match reading {
      some(time) => finder.add_match("roof", Reading { time, value: 35 })
      none => finder.add_misses()
    }
  }

  finder.spells.map(spell => spell.count)
}

test "a spell is broken by a miss, or by more than the gap" {
  expect counts(:within(1h), [none, hour(0), hour(1), hour(2) + 1us, none]) == [2, 1]
  expect counts(:within(9h), [hour(0), none, hour(2), hour(3)]) == [1, 2]
  expect counts(:within(1h), [none]) == []
}

test "a spell has the ends and the extremes of one sensor's matches" {
  var finder = Finder(:within(1h))
  for at, value in [36, 39, 35, 37] {
    finder.add_match("pier", Reading { time: hour(at), value: Value(value) })
  }

  finder.add_match("roof", Reading { time: hour(4), value: 40 })
  expect finder.spells == [
    Spell { sensor: "pier", start: hour(0), end: hour(3), count: 4, low: 35, high: 39 },
    Spell { sensor: "roof", start: hour(4), end: hour(4), count: 1, low: 40, high: 40 },
  ]
}

test "a run of days is only broken by a day of the site's that has no match" {
  start = hour(each(0, -24, -48))
  expect counts(:days(0), [start, none, start + 48h - 1us]) == [2]
  expect counts(:days(0), [start - 1us, start + 24h]) == [1, 1]
  expect counts(:days(1), [start - 1us, start + 24h]) == [2]
}
