// How the bench's error in power varied with power, at one check.
import ./ranges { Amount, Range }

// Each certified power that was read is a point, with the least and greatest error found there.
pub type Curve { points: Map<Amount, Range> }

pub fn Curve.new() -> Curve { Curve { points: Map() } }

pub fn Curve.add(edit self, certified: Amount, error: Range) {
  edit so_far = @points.get_or_insert(certified, error)
  so_far = Range.covering([so_far, error])
}

// What a check says about one power.
pub data LocalError {
  range: Range,
  worst: Amount,  // the size of the largest error at the points that `range` comes from
}

// The error is taken to be straight between two points, and level for `reach` beyond the outermost.
// Returns none further out, where this check doesn't cover the power.
pub fn Curve.error_at(self, power: Amount, reach: Amount) -> LocalError? {
  (left, right) = try @points_for(power, reach)
  first = @points[left]
  last = @points[right]
  LocalError {
    range: if left == right { first } else { between(first, last, power - left, right - power) },
    worst: max(first.magnitude().high, last.magnitude().high),
  }
}

// The points on either side of a power. One that's used alone is returned twice.
fn Curve.points_for(self, power: Amount, reach: Amount) -> (Amount, Amount)? {
  var below: Amount? = none, above: Amount? = none
  for point, _ in @points {
    if point <= power { below = max(point, below else point) }
    if point >= power { above = min(point, above else point) }
  }

  if below is some(left) and above is some(right) { return (left, right) }
  outermost = try (below else above)
  if (power - outermost).abs() <= reach { (outermost, outermost) } else { none }
}

// Each end is on the straight line between those ends, at these distances from them. It's rounded
// outward, so that rounding never helps a lens to fit.
fn between(first: Range, last: Range, from_first: Amount, from_last: Amount) -> Range {
  require from_first >= 0, from_last >= 0, from_first + from_last > 0

  width = from_first.units + from_last.units
  low = first.low.units * from_last.units + last.low.units * from_first.units
  high = first.high.units * from_last.units + last.high.units * from_first.units
  Range { low: Amount.units(low.floor_div(width)), high: Amount.units(high.ceil_div(width)) }
}
