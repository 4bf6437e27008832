// What `Bench.estimate` promises, in the terms of physics.stet. None of this runs.
part of bench

import ./checks { is_error_at }
import ./curves { ends, error_is_exact }
import ./physics {
  RowErrors, could_be, could_cylinder_err_by, could_roughly_be, counts, drift_limit, has_drifted,
  is_by_power, is_checked, only_adds_checks, reach_of, row_errors, row_errors_at, shown,
}
import ./point_laws { drift_near_is_drift, row_errors_are_among_pooled, row_errors_are_kept }

// A reading counts just when it was taken and, if its measure has a reference, the bench was
// checked on both sides of the batch and no reference reading there was past that measure's own
// limit. With `by_power`, a power has to be covered too, and only the points that it uses matter.
pub proof fn counts_on_a_good_bench(
  bench: Bench,
  plan: Plan,
  checks: [ReferenceReading],
  reading: LensReading,
  measure: Measure,
) {
  require bench.is_from(plan, checks)

  claim if bench.estimate(reading, measure) returns estimate {
    (estimate is :known(_)) == counts(plan, checks, reading, measure)
  }

  claim if bench.estimate(reading, measure) returns estimate {
    (estimate is :not_measured) == (shown(reading, measure) is none)
  }

  claim if bench.estimate(reading, measure) returns estimate {
    (estimate is :wide(_, :bench_unchecked))
      == (shown(reading, measure) is not none
        and drift_limit(plan, measure) is not none
        and not is_checked(checks, reading.batch))
  }

  claim if bench.estimate(reading, measure) returns estimate {
    (estimate is :wide(_, :beyond_references))
      == (shown(reading, measure) is not none
        and is_by_power(plan, measure)
        and is_checked(checks, reading.batch)
        and row_errors(plan, checks, reading) is none)
  }

  nearby_errors_are_exact(bench, plan, checks, reading)
}

// In every measure, a reading's range has all the true values that could have given it, and no
// others.
pub proof fn range_is_exact(
  bench: Bench,
  plan: Plan,
  checks: [ReferenceReading],
  reading: LensReading,
  measure: Measure,
  truth: Amount,
) {
  require bench.is_from(plan, checks)

  claim if bench.estimate(reading, measure) returns estimate and estimate is :known(range) {
    range.has(truth) == could_be(plan, checks, reading, measure, truth.units)
  } by {
    cases measure
  }

  nearby_errors_are_exact(bench, plan, checks, reading)
  if measure is :cylinder {
    signed_cylinder_is_exact(bench, plan, checks, reading, truth.units)
    signed_cylinder_is_exact(bench, plan, checks, reading, -truth.units)
  }
}

// A wide range has all the true values that a bench that can't be trusted could have read so, and
// no others.
pub proof fn wide_range_is_exact(
  bench: Bench,
  plan: Plan,
  checks: [ReferenceReading],
  reading: LensReading,
  measure: Measure,
  truth: Amount,
) {
  require bench.is_from(plan, checks)

  claim if bench.estimate(reading, measure) returns estimate and estimate is :wide(wide, _) {
    wide.has(truth) == could_roughly_be(plan, checks, reading, measure, truth.units)
  }
}

// A wide range is final, and can lose a lens a label, just when its batch has both checks. Other
// claims are worded with these three methods, which the code uses too, so this pins them down.
pub proof fn wide_range_is_final_once_checked(
  bench: Bench,
  plan: Plan,
  checks: [ReferenceReading],
  reading: LensReading,
  measure: Measure,
) {
  require bench.is_from(plan, checks)

  claim if bench.estimate(reading, measure) returns estimate {
    match estimate {
      :wide(range, _) if is_checked(checks, reading.batch) => estimate.is_final()
        and estimate.checked_wide() == range
        and estimate.unchecked_wide() is none
      :wide(range, _) => not estimate.is_final()
        and estimate.checked_wide() is none
        and estimate.unchecked_wide() == range
      else => estimate.is_final() == (estimate is :known(_))
        and estimate.checked_wide() is none
        and estimate.unchecked_wide() is none
    }
  }
}

// A wide range really is the wider one: it would have every value in a reading's ordinary range,
// unless that's a cylinder's that was corrected for slope. No other proof uses this. It's one of
// README.md's promises, and holds `could_roughly_be` to `could_be`, so that a slip which narrowed
// wide ranges in both the code and physics.stet couldn't scrap good lenses unseen.
pub proof fn range_is_within_wide_range(
  bench: Bench,
  plan: Plan,
  checks: [ReferenceReading],
  reading: LensReading,
  measure: Measure,
  truth: Amount,
) {
  require bench.is_from(plan, checks)

  claim if bench.estimate(reading, measure) returns estimate
      and estimate is :known(range)
      and range.has(truth) {
    could_roughly_be(plan, checks, reading, measure, truth.units)
      or (measure is :cylinder and counts(plan, checks, reading, :power))
  }

  range_is_exact(bench, plan, checks, reading, measure, truth)
  row_errors_are_among_pooled(plan, checks, reading)
}

// If no reference reading beside a batch is past the drift limit, nor is any that a row uses.
pub proof fn nearby_errors_are_within_drift(
  bench: Bench,
  plan: Plan,
  checks: [ReferenceReading],
  reading: LensReading,
) {
  require bench.is_from(plan, checks), not has_drifted(plan, checks, reading.batch, :power)

  claim if bench.nearby_errors(reading) returns nearby and nearby is some(errors) {
    errors.power.worst <= amount(plan.max_drift.power)
  }

  nearby_errors_are_exact(bench, plan, checks, reading)
  drift_near_is_drift(plan, checks, reading)
}

// New checks of the bench change nothing about a reading whose batch already had both.
pub proof fn estimate_is_kept(
  plan: Plan,
  bench: Bench,
  checks: [ReferenceReading],
  later: Bench,
  later_checks: [ReferenceReading],
  reading: LensReading,
  measure: Measure,
) {
  require bench.is_from(plan, checks), later.is_from(plan, later_checks)
  require only_adds_checks(checks, later_checks)

  claim if bench.estimate(reading, measure) returns was
      and later.estimate(reading, measure) returns now {
    if was.is_final() { now == was }
  }

  errors_are_kept(
    plan,
    bench.check_after_batch,
    checks,
    later.check_after_batch,
    later_checks,
    reading.batch - 1,
  )
  errors_are_kept(
    plan, bench.check_after_batch, checks, later.check_after_batch, later_checks, reading.batch,
  )
  nearby_errors_are_exact(bench, plan, checks, reading)
  nearby_errors_are_exact(later, plan, later_checks, reading)
  if is_checked(checks, reading.batch) {
    row_errors_are_kept(plan, checks, plan, later_checks, reading)
  }
}

// The rest of this file holds the steps of those proofs.

proof fn signed_cylinder_is_exact(
  bench: Bench,
  plan: Plan,
  checks: [ReferenceReading],
  reading: LensReading,
  truth: Int,
) {
  require bench.is_from(plan, checks)

  spec margin = amount(plan.uncertainty.cylinder).units
  claim if bench.correction(reading, :cylinder, amount(plan.max_drift.cylinder)) returns correction
      and correction is :by(error)
      and shown(reading, :cylinder) is some(value) {
    could_cylinder_err_by(plan, checks, reading, value - truth)
      == (error.low.units - margin <= value - truth <= error.high.units + margin)
  }

  nearby_errors_are_exact(bench, plan, checks, reading)
}

spec fn are_same(found: NearbyErrors?, expected: RowErrors?, plan: Plan) -> Bool {
  match found {
    none => expected is none
    some(nearby) => expected is some(errors)
      and errors.power == ends(nearby.power.range)
      and errors.slope == ends(nearby.slope)
      and errors.has_drifted == (nearby.power.worst > amount(plan.max_drift.power))
  }
}

proof fn nearby_errors_are_exact(
  bench: Bench,
  plan: Plan,
  checks: [ReferenceReading],
  reading: LensReading,
) {
  require bench.is_from(plan, checks)

  claim if bench.nearby_errors(reading) returns nearby {
    are_same(nearby, row_errors(plan, checks, reading), plan)
  }

  unfold row_errors(plan, checks, reading)
  if bench.check_after_batch.get(reading.batch - 1) is some(check) {
    one_check_is_exact(check, plan, checks, reading.batch - 1, reading, bench.reach())
  }

  if bench.check_after_batch.get(reading.batch) is some(check) {
    one_check_is_exact(check, plan, checks, reading.batch, reading, bench.reach())
  }
}

proof fn one_check_is_exact(
  check: Check,
  plan: Plan,
  checks: [ReferenceReading],
  after: Int,
  reading: LensReading,
  reach: Amount?,
) {
  require check.curve.is_from(plan, checks, after), reach?.units == reach_of(plan)

  claim if check.errors_near(reading, reach) returns nearby {
    are_same(nearby, row_errors_at(plan, checks, after, reading), plan)
  }

  if reading.power_1 is some(first) and reading.power_2 is some(second) {
    error_is_exact(check.curve, plan, checks, after, amount(first), reach)
    error_is_exact(check.curve, plan, checks, after, amount(second), reach)
  }
}

proof fn errors_are_kept(
  plan: Plan,
  found: Map<Int, Check>,
  checks: [ReferenceReading],
  later: Map<Int, Check>,
  later_checks: [ReferenceReading],
  batch: Int,
) {
  require are_checks_of(found, plan, checks), are_checks_of(later, plan, later_checks)
  require only_adds_checks(checks, later_checks)

  claim if found.has(batch) { later.get(batch)?.errors == found.get(batch)?.errors }

  if found.get(batch)?.errors is some(was) {
    prove is_error_at(plan, checks, batch, :power, was.range(:power).low.units)
    prove later.has(batch)
    prove every measure: Measure { later[batch].errors.range(measure) == was.range(measure) }
  }
}
