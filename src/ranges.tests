import ./samples { span }

const around_20 = Limits { min: 19.7, max: 20.3 }

test "a range fits up to the very edge of its limits" {
  expect span(19.7, 20.3).fits(around_20)
  expect not span(19.6999, 20.3).fits(around_20)
  expect not span(19.7, 20.3001).fits(around_20)
}

test "a range that touches a limit isn't a clear failure" {
  expect not span(20.3, 20.5).is_outside(around_20)
  expect not span(19.5, 19.7).is_outside(around_20)
  expect not span(19, 21).is_outside(around_20)
  expect span(20.3001, 20.5).is_outside(around_20)
  expect span(19.5, 19.6999).is_outside(around_20)
}

test "a side with no limit allows anything" {
  expect span(0.5, 900).fits(Limits { min: 0.43 })
  expect span(-900, 5).fits(Limits { max: 5 })
}

test "a magnitude is never negative" {
  expect span(1, 2).magnitude() == span(1, 2)
  expect span(-2, -1).magnitude() == span(1, 2)
  expect span(-3, 1).magnitude() == span(0, 3)
  expect span(-1, 3).magnitude() == span(0, 3)
}

expect Range.covering([span(2, 3), span(5, 6), span(1, 2)]) == span(1, 6)
expect Range.exactly(20).widened(0.08) == span(19.92, 20.08)
expect span(20, 21).plus(span(-0.1, 0.3)) == span(19.9, 21.3)
expect span(20, 21).minus(span(-0.1, 0.3)) == span(19.7, 21.1)
expect span(19.8, 20.25).room_within(around_20) == 0.05
expect span(19.8, 20.25).room_within(Limits { min: 19 }) == 0.8
