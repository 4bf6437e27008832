// What the input says about the bench and the lenses, in the terms that the claims use. None of
// this runs. It calls none of the library's functions, so that it shares no mistake with them.
// Every value is a whole number of ten-thousandths, like an Amount's units.
import ./measures { Measure, Number }
import ./plans { Label, Plan, Reference }
import ./readings { LensReading, ReferenceReading }

const one = 10_000

pub spec fn fine(number: Number) -> Int { number.units * 10 }

// How much too high the bench read on a reference lens, which is spherical.
pub spec fn bench_error(plan: Plan, check: ReferenceReading, measure: Measure) -> Int {
  certified = plan.references.first_where(lens => lens.name == check.reference) else return 0
  first = fine(check.power_1) - fine(certified.power)
  second = fine(check.power_2) - fine(certified.power)
  match measure {
    :power => (first + second) / 2
    :cylinder => second - first
    :sharpness => fine(check.sharpness) - fine(certified.sharpness)
    :marker | :flaws => 0
  }
}

// What the bench showed, before any correction. It's none if that measure wasn't taken.
pub spec fn shown(reading: LensReading, measure: Measure) -> Int? {
  match measure {
    :power => (fine(try reading.power_1) + fine(try reading.power_2)) / 2
    :cylinder => fine(try reading.power_2) - fine(try reading.power_1)
    :marker => fine(try reading.marker)
    :sharpness => fine(try reading.sharpness)
    :flaws => (try reading.flaws) * one
  }
}

spec fn uncertainty(plan: Plan, measure: Measure) -> Int {
  match measure {
    :power => fine(plan.uncertainty.power)
    :cylinder => fine(plan.uncertainty.cylinder)
    :marker => fine(plan.uncertainty.marker)
    :sharpness => fine(plan.uncertainty.sharpness)
    :flaws => 0
  }
}

// It's none for a measure that has no reference.
pub spec fn drift_limit(plan: Plan, measure: Measure) -> Int? {
  match measure {
    :power => fine(plan.max_drift.power)
    :cylinder => fine(plan.max_drift.cylinder)
    :sharpness => fine(plan.max_drift.sharpness)
    :marker | :flaws => none
  }
}

spec fn is_beside(check: ReferenceReading, batch: Int) -> Bool {
  check.after_batch == batch - 1 or check.after_batch == batch
}

pub spec fn is_checked(checks: [ReferenceReading], batch: Int) -> Bool {
  (any check in checks { check.after_batch == batch - 1 })
    and (any check in checks { check.after_batch == batch })
}

pub spec fn has_drifted(
  plan: Plan,
  checks: [ReferenceReading],
  batch: Int,
  measure: Measure,
) -> Bool {
  drift_limit(plan, measure) is some(limit) and any check in checks {
    is_beside(check, batch) and not (-limit <= bench_error(plan, check, measure) <= limit)
  }
}

// Whether a reading is evidence of that measure, for or against its lens.
pub spec fn counts(
  plan: Plan,
  checks: [ReferenceReading],
  reading: LensReading,
  measure: Measure,
) -> Bool {
  shown(reading, measure) is not none
    and (drift_limit(plan, measure) is none or is_checked(checks, reading.batch))
    and not has_drifted(plan, checks, reading.batch, measure)
}

// Whether a lens whose true value is `truth` could have given this reading. That allows for the
// uncertainty, and for any error from the lowest to the highest that was found beside the batch.
pub spec fn could_be(
  plan: Plan,
  checks: [ReferenceReading],
  reading: LensReading,
  measure: Measure,
  truth: Int,
) -> Bool {
  value = shown(reading, measure) else return true
  margin = uncertainty(plan, measure)
  batch = reading.batch
  match measure {
    :power => could_err_by(plan, checks, batch, measure, value - truth)
    // Either direction may be the stronger.
    :cylinder => truth >= 0
      and (could_err_by(plan, checks, batch, measure, value - truth)
        or could_err_by(plan, checks, batch, measure, value + truth))
    // The marks may be off to either side, and look the same after each half turn.
    :marker => 0 <= truth <= 90 * one and any half_turns in -2..=2 {
      -margin <= value - half_turns * 180 * one - truth <= margin
        or -margin <= value - half_turns * 180 * one + truth <= margin
    }
    // An end of the scale also stands for whatever is beyond it.
    :sharpness => 0 <= truth <= one
      and (truth == one or could_err_up_to(plan, checks, batch, measure, value - truth))
      and (truth == 0 or could_err_down_to(plan, checks, batch, measure, value - truth))
    :flaws => truth == value
  }
}

spec fn could_err_by(
  plan: Plan,
  checks: [ReferenceReading],
  batch: Int,
  measure: Measure,
  error: Int,
) -> Bool {
  could_err_up_to(plan, checks, batch, measure, error)
    and could_err_down_to(plan, checks, batch, measure, error)
}

spec fn could_err_up_to(
  plan: Plan,
  checks: [ReferenceReading],
  batch: Int,
  measure: Measure,
  error: Int,
) -> Bool {
  any check in checks {
    is_beside(check, batch)
      and error <= bench_error(plan, check, measure) + uncertainty(plan, measure)
  }
}

spec fn could_err_down_to(
  plan: Plan,
  checks: [ReferenceReading],
  batch: Int,
  measure: Measure,
  error: Int,
) -> Bool {
  any check in checks {
    is_beside(check, batch)
      and error >= bench_error(plan, check, measure) - uncertainty(plan, measure)
  }
}

// Like `could_be`, but for a bench that can't be trusted. It may have been off either way by its
// drift limit more than any error that was found beside the batch.
pub spec fn could_roughly_be(
  plan: Plan,
  checks: [ReferenceReading],
  reading: LensReading,
  measure: Measure,
  truth: Int,
) -> Bool {
  value = shown(reading, measure) else return true
  batch = reading.batch
  match measure {
    :power => could_stray_by(plan, checks, batch, measure, value - truth)
    :cylinder => truth >= 0
      and (could_stray_by(plan, checks, batch, measure, value - truth)
        or could_stray_by(plan, checks, batch, measure, value + truth))
    :sharpness => 0 <= truth <= one and could_stray_by(plan, checks, batch, measure, value - truth)
    // These have no reference, so they always count.
    :marker | :flaws => true
  }
}

spec fn could_stray_by(
  plan: Plan,
  checks: [ReferenceReading],
  batch: Int,
  measure: Measure,
  error: Int,
) -> Bool {
  excess = max(error, -error) - uncertainty(plan, measure) - (drift_limit(plan, measure) else 0)
  excess <= 0 or any check in checks {
    is_beside(check, batch) and not (-excess < bench_error(plan, check, measure) < excess)
  }
}

// Whether `later` has all of these reference readings, and any others are from places between
// batches that had none. A further reading at an old check is left out, since it can show drift.
pub spec fn only_adds_checks(checks: [ReferenceReading], later: [ReferenceReading]) -> Bool {
  (every check in checks { later.has(check) }) and every check in later {
    checks.has(check) or every old_check in checks { old_check.after_batch != check.after_batch }
  }
}

// Whether a lens whose true value is `truth` is what the label promises in that measure.
pub spec fn keeps_promise(label: Label, measure: Measure, truth: Int) -> Bool {
  match measure {
    :power => is_within(truth, label.power, label.power_tolerance)
    :cylinder => is_within(truth, label.cylinder, label.cylinder_tolerance)
    :marker => label.marker_tolerance is not some(tolerance) or truth <= fine(tolerance)
    :sharpness => truth >= fine(label.min_sharpness)
    :flaws => truth <= label.max_flaws * one
  }
}

spec fn is_within(truth: Int, nominal: Number, tolerance: Number) -> Bool {
  -fine(tolerance) <= truth - fine(nominal) <= fine(tolerance)
}

// Whether the label's power, give or take half its cylinder plus its tolerance, goes no more than
// `reach` below the lowest of these lenses or above the highest.
pub spec fn is_in_reach(label: Label, references: [Reference], reach: Number) -> Bool {
  spread = fine(label.cylinder) / 2 + fine(label.power_tolerance)
  (any lens in references {
    fine(lens.power) - (fine(label.power) - spread) <= fine(reach)
  }) and (any lens in references { fine(label.power) + spread - fine(lens.power) <= fine(reach) })
}

// Whether a bench within its drift limits could have read `power` in one direction, on a lens that
// is what the label promises. Its two meridians are half a cylinder either side of its power.
pub spec fn could_show(plan: Plan, label: Label, power: Number) -> Bool {
  power_slack = fine(label.power_tolerance) + uncertainty(plan, :power) + fine(plan.max_drift.power)
  cylinder_slack =
    fine(label.cylinder_tolerance) + uncertainty(plan, :cylinder) + fine(plan.max_drift.cylinder)
  slack = power_slack * 2 + cylinder_slack
  off = (fine(power) - fine(label.power)) * 2
  -slack <= off - fine(label.cylinder) <= slack or -slack <= off + fine(label.cylinder) <= slack
}
