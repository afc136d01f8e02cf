fn at(hour: Int, value: Value) -> Reading { Reading { time: Moment.epoch() + 1h * hour, value } }

test "added readings are put in order among the old ones" {
  block = Block.empty().with_added([at(3, 30), at(1, 10)]).with_added([at(2, -5.5), at(-1, 0)])
  expect block.readings == [at(-1, 0), at(1, 10), at(2, -5.5), at(3, 30)]
}

test "a reading that's added twice is kept once" {
  block = Block.empty().with_added([at(1, 10), at(1, 10)]).with_added([at(1, 10)])
  expect block.readings == [at(1, 10)]
}

test "adding can't give a time a second value" {
  block = Block.empty().with_added([at(1, 10)])
  expect block.with_added([at(1, 11)]) fails :two_values(_, _)
  expect block.with_added([at(2, 1), at(2, 2)]) fails :two_values(_, _)
}

test "a correction changes one reading, which has to be there" {
  var block = Block.empty().with_added([at(1, 10), at(3, 30), at(5, 50)])
  block.correct(at(3, 31))
  expect block.correct(at(each(0, 2, 6), 1)) fails :nothing_to_correct(_)
  expect block.readings == [at(1, 10), at(3, 31), at(5, 50)]
}

test "a removal takes out the named readings, and passes over repeats and absent times" {
  block = Block.empty().with_added([at(1, 10), at(3, 10), at(5, 50)])
  expect block.without([at(5, 50), at(1, 10), at(5, 50)]).readings == [at(3, 10)]
  expect block.without([at(0, 10), at(2, 10), at(2, 11), at(6, 50)]) == block
  expect block.without(block.readings) == Block.empty()
}

test "a removal can't name another value, even beside the right one" {
  block = Block.empty().with_added([at(1, 10)])
  expect block.without([at(1, 10.000001)]) fails :other_value(_, _)
  expect block.without([at(1, 10), at(1, 11)]) fails :other_value(_, _)
  expect block.without([at(1, 11), at(1, 10)]) fails :other_value(_, _)
}
