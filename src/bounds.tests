fn readings(values: [Value]) -> List<Reading> {
  values.map(value => Reading { time: Moment.epoch(), value })
}

test "a range includes both of its ends" {
  range = Range { min: 10, max: 20 }
  expect range.has(10) and range.has(20)
  expect not range.has(9.999999) and not range.has(20.000001)
  expect Range {}.has(-273.15)
}

test "a block that only touches the range is opened" {
  bounds = Bounds { low: 10, high: 20 }
  expect bounds.may_match(Range { min: 20 }) and bounds.may_match(Range { max: 10 })
  expect bounds.may_match(Range { min: 14, max: 15 })
  expect not bounds.may_match(Range { min: 20.000001 })
  expect not bounds.may_match(Range { max: 9.999999 })
}

test "widening keeps the old bounds, and exact bounds forget them" {
  expect Bounds { low: 0, high: 99 }.widened(readings([5, -3])) == Bounds { low: -3, high: 99 }
  expect exact(readings([5, -3, 2])) == Bounds { low: -3, high: 5 }
  expect exact([]) is none
}
