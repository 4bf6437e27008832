import ./samples { span }

// Each pair is a certified power and the error in one reading of it.
fn curve(readings: [(Amount, Amount)]) -> Curve {
  var made = Curve()
  for (certified, error) in readings { made.add(certified, Range.exactly(error)) }
  made
}

fn uneven() -> Curve {
  curve([(30, 0.05), (20, 0.04), (10, -0.3), (20, 0.02), (20, 0.03)])
}

test "a power at a point uses all of that point's readings, and no others" {
  expect uneven().error_at(20, 1) == FoundError { range: span(0.02, 0.04), worst: 0.04 }
}

test "between two points, the lows and the highs each lie on a line" {
  expect uneven().error_at(25, 1) == FoundError { range: span(0.035, 0.045), worst: 0.05 }
  expect uneven().error_at(19, 1) == FoundError { range: span(-0.012, 0.006), worst: 0.3 }
}

test "the lines are rounded outward, on either side of zero" {
  expect curve([(10, 0), (13, 0.1)]).error_at(11, 0)?.range == span(0.0333, 0.0334)
  expect curve([(10, 0), (13, -0.1)]).error_at(11, 0)?.range == span(-0.0334, -0.0333)
}

test "the error is level within reach of the outermost points, and unknown beyond" {
  expect uneven().error_at(9, 1) == FoundError { range: span(-0.3, -0.3), worst: 0.3 }
  expect uneven().error_at(31, 1) == FoundError { range: span(0.05, 0.05), worst: 0.05 }
  expect uneven().error_at(each(8.999, 31.001), 1) is none
  expect uneven().error_at(30, 0) is not none
  expect curve([]).error_at(20, 1000) is none
}

test "with no reach, the error is level at any distance" {
  expect uneven().error_at(-1000, none) == uneven().error_at(10, 0)
  expect uneven().error_at(1000, none) == uneven().error_at(30, 0)
  expect curve([]).error_at(20, none) is none
}

test "the largest powers and errors don't overflow" {
  expect curve([(-1000, 2000), (1000, -2000)]).error_at(999.999, 0)?.range
    == span(-1999.998, -1999.998)
}
