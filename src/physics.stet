// What the input says about the bench and the lenses, in the terms that the claims use. None of
// this runs. It calls none of the library's functions, so that it shares no mistake with them.
// Every value is a whole number of ten-thousandths, like an Amount's units.
import ./measures { Measure, Number }
import ./plans { Label, Plan, Reference }
import ./readings { LensReading, ReferenceReading }

const one = 10_000

pub spec fn fine(number: Number) -> Int { number.units * 10 }

// How much too high the bench read on a reference lens, which is spherical.
pub spec fn bench_error(plan: Plan, check: ReferenceReading, measure: Measure) -> Int {
  certified = plan.references.first_where(lens => lens.name == check.reference) else return 0
  first = fine(check.power_1) - fine(certified.power)
  second = fine(check.power_2) - fine(certified.power)
  match measure {
    :power => (first + second) / 2
    :cylinder => second - first
    :sharpness => fine(check.sharpness) - fine(certified.sharpness)
    :marker | :flaws => 0
  }
}

// What the bench showed, before any correction. It's none if that measure wasn't taken.
pub spec fn shown(reading: LensReading, measure: Measure) -> Int? {
  match measure {
    :power => (fine(try reading.power_1) + fine(try reading.power_2)) / 2
    :cylinder => fine(try reading.power_2) - fine(try reading.power_1)
    :marker => fine(try reading.marker)
    :sharpness => fine(try reading.sharpness)
    :flaws => (try reading.flaws) * one
  }
}

spec fn uncertainty(plan: Plan, measure: Measure) -> Int {
  match measure {
    :power => fine(plan.uncertainty.power)
    :cylinder => fine(plan.uncertainty.cylinder)
    :marker => fine(plan.uncertainty.marker)
    :sharpness => fine(plan.uncertainty.sharpness)
    :flaws => 0
  }
}

// It's none for a measure that has no reference.
pub spec fn drift_limit(plan: Plan, measure: Measure) -> Int? {
  match measure {
    :power => fine(plan.max_drift.power)
    :cylinder => fine(plan.max_drift.cylinder)
    :sharpness => fine(plan.max_drift.sharpness)
    :marker | :flaws => none
  }
}

pub spec fn is_beside(check: ReferenceReading, batch: Int) -> Bool {
  check.after_batch == batch - 1 or check.after_batch == batch
}

pub spec fn is_checked(checks: [ReferenceReading], batch: Int) -> Bool {
  (any check in checks { check.after_batch == batch - 1 })
    and (any check in checks { check.after_batch == batch })
}

pub spec fn has_drifted(
  plan: Plan,
  checks: [ReferenceReading],
  batch: Int,
  measure: Measure,
) -> Bool {
  drift_limit(plan, measure) is some(limit) and any check in checks {
    is_beside(check, batch) and not (-limit <= bench_error(plan, check, measure) <= limit)
  }
}

pub spec fn certified_power(plan: Plan, check: ReferenceReading) -> Number {
  plan.references.first_where(lens => lens.name == check.reference)?.power else 0
}

// Whether each of its powers is within the drift limit plus 1 D of the certified power.
pub spec fn is_near_certificate(plan: Plan, check: ReferenceReading) -> Bool {
  most = fine(plan.max_drift.power) + one
  certified = fine(certified_power(plan, check))
  -most <= fine(check.power_1) - certified <= most
    and -most <= fine(check.power_2) - certified <= most
}

// The point that this reading belongs to, if it's from the check after that batch.
pub spec fn point_of(plan: Plan, check: ReferenceReading, after: Int) -> Int? {
  if check.after_batch == after { fine(certified_power(plan, check)) } else { none }
}

// One check's highest point at or below a power.
pub spec fn point_below(plan: Plan, checks: [ReferenceReading], after: Int, power: Int) -> Int? {
  opaque

  claim if result is some(found) {
    found <= power and any check in checks { point_of(plan, check, after) == found }
  }

  claim every check in checks {
    if point_of(plan, check, after) is some(point) and point <= power {
      result is some(found) and point <= found
    }
  }

  last = checks.last() else return none
  earlier = point_below(plan, checks[..checks.size - 1], after, power)
  point = point_of(plan, last, after) else return earlier
  if point <= power { max(point, earlier else point) } else { earlier }
}

// One check's lowest point at or above a power.
pub spec fn point_above(plan: Plan, checks: [ReferenceReading], after: Int, power: Int) -> Int? {
  opaque

  claim if result is some(found) {
    found >= power and any check in checks { point_of(plan, check, after) == found }
  }

  claim every check in checks {
    if point_of(plan, check, after) is some(point) and point >= power {
      result is some(found) and point >= found
    }
  }

  last = checks.last() else return none
  earlier = point_above(plan, checks[..checks.size - 1], after, power)
  point = point_of(plan, last, after) else return earlier
  if point >= power { min(point, earlier else point) } else { earlier }
}

pub spec data Ends { low: Int, high: Int }

// The least and the greatest power error at one of a check's points.
pub spec fn point_errors(plan: Plan, checks: [ReferenceReading], after: Int, point: Int) -> Ends? {
  opaque

  claim if result is some(ends) {
    is_error_of_point(plan, checks, after, point, ends.low)
      and is_error_of_point(plan, checks, after, point, ends.high)
  }

  claim every check in checks {
    if point_of(plan, check, after) == point {
      result is some(ends) and ends.low <= bench_error(plan, check, :power) <= ends.high
    }
  }

  last = checks.last() else return none
  earlier = point_errors(plan, checks[..checks.size - 1], after, point)
  if point_of(plan, last, after) != point { return earlier }
  error = bench_error(plan, last, :power)
  Ends { low: min(error, earlier?.low else error), high: max(error, earlier?.high else error) }
}

pub spec fn is_error_of_point(
  plan: Plan,
  checks: [ReferenceReading],
  after: Int,
  point: Int,
  error: Int,
) -> Bool {
  any check in checks {
    point_of(plan, check, after) == point and bench_error(plan, check, :power) == error
  }
}

// How far beyond its outermost points a check covers. Without `by_power`, there's no limit.
pub spec fn reach_of(plan: Plan) -> Int? { fine(try plan.by_power?.reach) }

spec fn reaches(plan: Plan, distance: Int) -> Bool {
  reach_of(plan) is not some(reach) or distance <= reach
}

// A check's low and high at a power. It's none if the check doesn't cover that power.
pub spec fn error_at(plan: Plan, checks: [ReferenceReading], after: Int, power: Int) -> Ends? {
  match (point_below(plan, checks, after, power), point_above(plan, checks, after, power)) {
    (some(left), some(right)) if left < right => {
      first = try point_errors(plan, checks, after, left)
      last = try point_errors(plan, checks, after, right)
      on_lines(first, last, power - left, right - left)
    }
    (some(point), _) if reaches(plan, power - point) => point_errors(plan, checks, after, point)
    (_, some(point)) if reaches(plan, point - power) => point_errors(plan, checks, after, point)
    else => none
  }
}

// The ends at `along` out of `width` of the way from `first` to `last`, rounded outward.
pub spec fn on_lines(first: Ends, last: Ends, along: Int, width: Int) -> Ends {
  opaque

  claim if 0 <= along <= width {
    min(first.low, last.low) <= result.low and result.high <= max(first.high, last.high)
  }

  if width <= 0 { return first }
  Ends {
    low: first.low + ((last.low - first.low) * along).floor_div(width),
    high: first.high + ((last.high - first.high) * along).ceil_div(width),
  }
}

// Whether a reference reading is at a point that's used for this power.
pub spec fn is_used_for(
  plan: Plan,
  checks: [ReferenceReading],
  after: Int,
  power: Int,
  check: ReferenceReading,
) -> Bool {
  point_of(plan, check, after) is some(point)
    and (point_below(plan, checks, after, power) == point
      or point_above(plan, checks, after, power) == point)
}

pub spec fn has_drifted_near(
  plan: Plan,
  checks: [ReferenceReading],
  after: Int,
  power: Int,
) -> Bool {
  limit = fine(plan.max_drift.power)
  any check in checks {
    is_used_for(plan, checks, after, power, check)
      and not (-limit <= bench_error(plan, check, :power) <= limit)
  }
}

// The bench's error in a row's power, and what its slope adds to the error in the row's cylinder.
pub spec data RowErrors { power: Ends, slope: Ends, has_drifted: Bool }

// What one check says about a row. It's none if the check doesn't cover both of its powers.
pub spec fn row_errors_at(
  plan: Plan,
  checks: [ReferenceReading],
  after: Int,
  reading: LensReading,
) -> RowErrors? {
  opaque
  power_1 = fine(try reading.power_1)
  power_2 = fine(try reading.power_2)
  first = try error_at(plan, checks, after, power_1)
  second = try error_at(plan, checks, after, power_2)
  RowErrors {
    power: Ends {
      low: (first.low + second.low).floor_div(2),
      high: (first.high + second.high).ceil_div(2),
    },
    slope: Ends {
      low: min(second.low - first.low, second.high - first.high),
      high: max(second.low - first.low, second.high - first.high),
    },
    has_drifted: has_drifted_near(plan, checks, after, power_1)
      or has_drifted_near(plan, checks, after, power_2),
  }
}

// It's none unless both checks cover both of the row's powers.
pub spec fn row_errors(plan: Plan, checks: [ReferenceReading], reading: LensReading) -> RowErrors? {
  opaque
  opening = try row_errors_at(plan, checks, reading.batch - 1, reading)
  closing = try row_errors_at(plan, checks, reading.batch, reading)
  RowErrors {
    power: spanning(opening.power, closing.power),
    slope: spanning(opening.slope, closing.slope),
    has_drifted: opening.has_drifted or closing.has_drifted,
  }
}

spec fn spanning(a: Ends, b: Ends) -> Ends {
  Ends { low: min(a.low, b.low), high: max(a.high, b.high) }
}

pub spec fn is_by_power(plan: Plan, measure: Measure) -> Bool {
  measure is :power and plan.by_power is not none
}

// Whether a reading is evidence of that measure for its lens, as well as against it.
pub spec fn counts(
  plan: Plan,
  checks: [ReferenceReading],
  reading: LensReading,
  measure: Measure,
) -> Bool {
  shown(reading, measure) is not none
    and (drift_limit(plan, measure) is none or is_checked(checks, reading.batch))
    and if is_by_power(plan, measure) {
      row_errors(plan, checks, reading) is some(errors) and not errors.has_drifted
    } else {
      not has_drifted(plan, checks, reading.batch, measure)
    }
}

// Whether a lens whose true value is `truth` could have given this reading. That allows for the
// uncertainty, and for any error from the lowest to the highest that was found beside the batch.
// With `by_power`, a power's error is the one found near it. In any plan, the slope there adds to
// the cylinder's.
pub spec fn could_be(
  plan: Plan,
  checks: [ReferenceReading],
  reading: LensReading,
  measure: Measure,
  truth: Int,
) -> Bool {
  value = shown(reading, measure) else return true
  margin = uncertainty(plan, measure)
  batch = reading.batch
  match measure {
    :power if is_by_power(plan, measure) and row_errors(plan, checks, reading) is some(errors) =>
      errors.power.low - margin <= value - truth <= errors.power.high + margin
    :power => could_err_by(plan, checks, batch, measure, value - truth)
    // Either direction may be the stronger.
    :cylinder => truth >= 0
      and (could_cylinder_err_by(plan, checks, reading, value - truth)
        or could_cylinder_err_by(plan, checks, reading, value + truth))
    // The marks may be off to either side, and look the same after each half turn.
    :marker => 0 <= truth <= 90 * one and any half_turns in -2..=2 {
      -margin <= value - half_turns * 180 * one - truth <= margin
        or -margin <= value - half_turns * 180 * one + truth <= margin
    }
    // An end of the scale also stands for whatever is beyond it.
    :sharpness => 0 <= truth <= one
      and (truth == one or could_err_up_to(plan, checks, batch, measure, value - truth))
      and (truth == 0 or could_err_down_to(plan, checks, batch, measure, value - truth))
    :flaws => truth == value
  }
}

// A cylinder is corrected for slope only if the row's power counts.
pub spec fn could_cylinder_err_by(
  plan: Plan,
  checks: [ReferenceReading],
  reading: LensReading,
  error: Int,
) -> Bool {
  if counts(plan, checks, reading, :power) and row_errors(plan, checks, reading) is some(errors) {
    could_err_up_to(plan, checks, reading.batch, :cylinder, error - errors.slope.high)
      and could_err_down_to(plan, checks, reading.batch, :cylinder, error - errors.slope.low)
  } else {
    could_err_by(plan, checks, reading.batch, :cylinder, error)
  }
}

spec fn could_err_by(
  plan: Plan,
  checks: [ReferenceReading],
  batch: Int,
  measure: Measure,
  error: Int,
) -> Bool {
  could_err_up_to(plan, checks, batch, measure, error)
    and could_err_down_to(plan, checks, batch, measure, error)
}

spec fn could_err_up_to(
  plan: Plan,
  checks: [ReferenceReading],
  batch: Int,
  measure: Measure,
  error: Int,
) -> Bool {
  any check in checks {
    is_beside(check, batch)
      and error <= bench_error(plan, check, measure) + uncertainty(plan, measure)
  }
}

spec fn could_err_down_to(
  plan: Plan,
  checks: [ReferenceReading],
  batch: Int,
  measure: Measure,
  error: Int,
) -> Bool {
  any check in checks {
    is_beside(check, batch)
      and error >= bench_error(plan, check, measure) - uncertainty(plan, measure)
  }
}

// Like `could_be`, but for a bench that can't be trusted. It may have been off either way by its
// drift limit more than any error that was found beside the batch.
pub spec fn could_roughly_be(
  plan: Plan,
  checks: [ReferenceReading],
  reading: LensReading,
  measure: Measure,
  truth: Int,
) -> Bool {
  value = shown(reading, measure) else return true
  batch = reading.batch
  match measure {
    :power => could_stray_by(plan, checks, batch, measure, value - truth)
    :cylinder => truth >= 0
      and (could_stray_by(plan, checks, batch, measure, value - truth)
        or could_stray_by(plan, checks, batch, measure, value + truth))
    :sharpness => 0 <= truth <= one and could_stray_by(plan, checks, batch, measure, value - truth)
    // These have no reference, so they always count.
    :marker | :flaws => true
  }
}

spec fn could_stray_by(
  plan: Plan,
  checks: [ReferenceReading],
  batch: Int,
  measure: Measure,
  error: Int,
) -> Bool {
  excess = max(error, -error) - uncertainty(plan, measure) - (drift_limit(plan, measure) else 0)
  excess <= 0 or any check in checks {
    is_beside(check, batch) and not (-excess < bench_error(plan, check, measure) < excess)
  }
}

// Whether one check has a reading within the drift limit at or below this power, and one at or
// above it, give or take `reach`.
pub spec fn is_between_good_readings(
  plan: Plan,
  checks: [ReferenceReading],
  after: Int,
  power: Number,
  reach: Number,
) -> Bool {
  limit = fine(plan.max_drift.power)
  (any check in checks {
    check.after_batch == after
      and -limit <= bench_error(plan, check, :power) <= limit
      and fine(certified_power(plan, check)) <= fine(power) + fine(reach)
  })
    and (any check in checks {
      check.after_batch == after
        and -limit <= bench_error(plan, check, :power) <= limit
        and fine(certified_power(plan, check)) >= fine(power) - fine(reach)
    })
}

// Whether `later` has all of these reference readings, and any others are from places between
// batches that had none. A further reading at an old check is left out, since it can show drift.
pub spec fn only_adds_checks(checks: [ReferenceReading], later: [ReferenceReading]) -> Bool {
  (every check in checks { later.has(check) }) and every check in later {
    checks.has(check) or every old_check in checks { old_check.after_batch != check.after_batch }
  }
}

// Whether a lens whose true value is `truth` is what the label promises in that measure.
pub spec fn keeps_promise(label: Label, measure: Measure, truth: Int) -> Bool {
  match measure {
    :power => is_within(truth, label.power, label.power_tolerance)
    :cylinder => is_within(truth, label.cylinder, label.cylinder_tolerance)
    :marker => label.marker_tolerance is not some(tolerance) or truth <= fine(tolerance)
    :sharpness => truth >= fine(label.min_sharpness)
    :flaws => truth <= label.max_flaws * one
  }
}

spec fn is_within(truth: Int, nominal: Number, tolerance: Number) -> Bool {
  -fine(tolerance) <= truth - fine(nominal) <= fine(tolerance)
}

// Whether the label's power, give or take half its cylinder plus its tolerance, goes no more than
// `reach` below the lowest of these lenses or above the highest.
pub spec fn is_in_reach(label: Label, references: [Reference], reach: Number) -> Bool {
  spread = fine(label.cylinder) / 2 + fine(label.power_tolerance)
  (any lens in references {
    fine(lens.power) - (fine(label.power) - spread) <= fine(reach)
  }) and (any lens in references { fine(label.power) + spread - fine(lens.power) <= fine(reach) })
}

// Whether a row's mean power is near enough to a label's for any bench at all to be blamed.
pub spec fn is_excusable(plan: Plan, label: Label, power: Int) -> Bool {
  drift = fine(plan.max_drift.power)
  slack = fine(label.power_tolerance) + uncertainty(plan, :power) + drift * 2 + one
  -slack <= power - fine(label.power) <= slack
}

// Whether a bench within its drift limits could have read `power` in one direction, on a lens that
// is what the label promises. Its two meridians are half a cylinder either side of its power.
// The drift in power is allowed twice: again as the slope in a cylinder, or in a wide range.
pub spec fn could_show(plan: Plan, label: Label, power: Number) -> Bool {
  power_slack = fine(label.power_tolerance) + uncertainty(plan, :power) + fine(plan.max_drift.power)
  cylinder_slack =
    fine(label.cylinder_tolerance) + uncertainty(plan, :cylinder) + fine(plan.max_drift.cylinder)
  slack = (power_slack + fine(plan.max_drift.power)) * 2 + cylinder_slack
  off = (fine(power) - fine(label.power)) * 2
  -slack <= off - fine(label.cylinder) <= slack or -slack <= off + fine(label.cylinder) <= slack
}
