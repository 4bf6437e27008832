// How the bench's error in power varied with power, at one check.
import ./measures { amount }
import ./physics {
  Ends, bench_error, certified_power, has_drifted_near, is_error_of_point, on_lines, point_above,
  point_below, point_errors, reach_of,
}
import ./plans { Plan }
import ./ranges { Amount, Range }
import ./readings { ReferenceReading }

// Each certified power that was read is a point, with the least and greatest error found there.
pub type Curve { points: Map<Amount, Range> }

// Whether these are the points of the check after that batch, and no others.
pub spec fn Curve.is_from(self, plan: Plan, checks: [ReferenceReading], after: Int) -> Bool {
  (every check in checks {
    if check.after_batch == after {
      @points.get(amount(certified_power(plan, check))) is some(errors)
        and errors.low.units <= bench_error(plan, check, :power) <= errors.high.units
    }
  })
    and every point, errors in @points {
      is_error_of_point(plan, checks, after, point.units, errors.low.units)
        and is_error_of_point(plan, checks, after, point.units, errors.high.units)
    }
}

pub spec fn ends(range: Range) -> Ends { Ends { low: range.low.units, high: range.high.units } }

pub fn Curve.new() -> Curve { Curve { points: Map() } }

pub fn Curve.add(edit self, certified: Amount, error: Range) {
  edit so_far = @points.get_or_insert(certified, error)
  so_far = Range.covering([so_far, error])
}

// The bench's error, as some reference readings show it.
pub data FoundError {
  range: Range,
  worst: Amount,  // the size of the largest error on any of those readings
}

pub fn FoundError.and_also(self, other: FoundError) -> FoundError {
  FoundError { range: Range.covering([@range, other.range]), worst: max(@worst, other.worst) }
}

// The error is taken to be straight between two points, and level for `reach` beyond the outermost.
// Returns none further out, where this check doesn't cover the power. With no `reach`, it's level
// at any distance.
pub fn Curve.error_at(self, power: Amount, reach: Amount?) -> FoundError? {
  claim if result is some(error) {
    -error.worst <= error.range.low and error.range.high <= error.worst
  }

  (left, right) = try @points_for(power, reach)
  first = @points[left]
  last = @points[right]
  FoundError {
    range: if left == right { first } else { between(first, last, power - left, right - power) },
    worst: max(first.magnitude().high, last.magnitude().high),
  }
}

// A curve gives just the error that its check's readings do, and knows if any that it used is past
// the drift limit.
pub proof fn error_is_exact(
  curve: Curve,
  plan: Plan,
  checks: [ReferenceReading],
  after: Int,
  power: Amount,
  reach: Amount?,
) {
  require curve.is_from(plan, checks, after), reach?.units == reach_of(plan)

  claim match curve.error_at(power, reach) {
    none => physics.error_at(plan, checks, after, power.units) is none
    some(error) => physics.error_at(plan, checks, after, power.units) == ends(error.range)
      and has_drifted_near(plan, checks, after, power.units)
        == (error.worst > amount(plan.max_drift.power))
  }

  (below, above) = curve.neighbors(power)
  prove point_below(plan, checks, after, power.units) == below?.units
  prove point_above(plan, checks, after, power.units) == above?.units
  prove every point, errors in curve.points {
    point_errors(plan, checks, after, point.units) == ends(errors)
  }
}

// The points on either side of a power. One that's used alone is returned twice.
fn Curve.points_for(self, power: Amount, reach: Amount?) -> (Amount, Amount)? {
  (below, above) = @neighbors(power)
  if below is some(left) and above is some(right) { return (left, right) }
  outermost = try (below else above)
  if reach is some(most) and (power - outermost).abs() > most { return none }
  (outermost, outermost)
}

// The highest point at or below a power, and the lowest at or above it.
fn Curve.neighbors(self, power: Amount) -> (Amount?, Amount?) {
  claim if result.0 is some(left) { left <= power and @points.has(left) }
  claim if result.1 is some(right) { right >= power and @points.has(right) }
  claim every point, _ in @points {
    (point > power or (result.0 is some(left) and point <= left))
      and (point < power or (result.1 is some(right) and point >= right))
  }

  var below: Amount? = none, above: Amount? = none
  for point, _ in @points {
    if point <= power { below = max(point, below else point) }
    if point >= power { above = min(point, above else point) }
  }

  (below, above)
}

// Each end is on the straight line between those ends, at these distances from them. It's rounded
// outward, so that rounding never helps a lens to fit.
fn between(first: Range, last: Range, from_first: Amount, from_last: Amount) -> Range {
  require from_first >= 0, from_last >= 0, from_first + from_last > 0
  claim ends(result)
    == on_lines(ends(first), ends(last), from_first.units, from_first.units + from_last.units)

  width = from_first.units + from_last.units
  low = first.low.units * from_last.units + last.low.units * from_first.units
  high = first.high.units * from_last.units + last.high.units * from_first.units
  proof weighted_mean_is_on_line(first.low.units, last.low.units, from_first.units, from_last.units)
  proof weighted_mean_is_on_line(
    first.high.units, last.high.units, from_first.units, from_last.units,
  )
  Range { low: Amount.units(low.floor_div(width)), high: Amount.units(high.ceil_div(width)) }
}

proof fn weighted_mean_is_on_line(first: Int, last: Int, from_first: Int, from_last: Int) {
  require from_first + from_last > 0

  spec width = from_first + from_last
  spec total = first * from_last + last * from_first
  claim total.floor_div(width) == first + ((last - first) * from_first).floor_div(width)
  claim total.ceil_div(width) == first + ((last - first) * from_first).ceil_div(width)
}
