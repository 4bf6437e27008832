// What follows from the definitions of a check's points in physics.stet. None of this runs.
import ./measures { Number }
import ./physics {
  bench_error, error_at, fine, has_drifted, has_drifted_near, is_beside, is_between_good_readings,
  is_error_of_point, point_above, point_below, point_errors, point_of, row_errors,
}
import ./plans { Plan }
import ./readings { LensReading, ReferenceReading }

// Whether `other_checks` has the point and the power error of each reading at one of these checks.
pub spec fn has_points_of(
  plan: Plan,
  checks: [ReferenceReading],
  other: Plan,
  other_checks: [ReferenceReading],
  after: Int,
) -> Bool {
  every check in checks {
    if point_of(plan, check, after) is some(point) {
      is_error_of_point(other, other_checks, after, point, bench_error(plan, check, :power))
    }
  }
}

pub spec fn has_same_points(
  plan: Plan,
  checks: [ReferenceReading],
  other: Plan,
  other_checks: [ReferenceReading],
  after: Int,
) -> Bool {
  plan.max_drift == other.max_drift
    and has_points_of(plan, checks, other, other_checks, after)
    and has_points_of(other, other_checks, plan, checks, after)
}

// A row's errors depend on nothing but the points beside its batch.
pub proof fn row_errors_are_kept(
  plan: Plan,
  checks: [ReferenceReading],
  other: Plan,
  other_checks: [ReferenceReading],
  row: LensReading,
) {
  require plan.by_power == other.by_power
  require has_same_points(plan, checks, other, other_checks, row.batch - 1)
  require has_same_points(plan, checks, other, other_checks, row.batch)

  claim row_errors(plan, checks, row) == row_errors(other, other_checks, row)

  if row.power_1 is some(first) and row.power_2 is some(second) {
    error_is_kept(plan, checks, other, other_checks, row.batch - 1, fine(first))
    error_is_kept(plan, checks, other, other_checks, row.batch - 1, fine(second))
    error_is_kept(plan, checks, other, other_checks, row.batch, fine(first))
    error_is_kept(plan, checks, other, other_checks, row.batch, fine(second))
  }
}

proof fn error_is_kept(
  plan: Plan,
  checks: [ReferenceReading],
  other: Plan,
  other_checks: [ReferenceReading],
  after: Int,
  power: Int,
) {
  require has_same_points(plan, checks, other, other_checks, after)

  claim if plan.by_power == other.by_power
      or (other.by_power is none and error_at(plan, checks, after, power) is not none) {
    error_at(plan, checks, after, power) == error_at(other, other_checks, after, power)
  }

  claim has_drifted_near(plan, checks, after, power)
    == has_drifted_near(other, other_checks, after, power)

  prove point_below(plan, checks, after, power) == point_below(other, other_checks, after, power)
  prove point_above(plan, checks, after, power) == point_above(other, other_checks, after, power)

  if point_below(plan, checks, after, power) is some(point) {
    prove point_errors(plan, checks, after, point)
      == point_errors(other, other_checks, after, point)
  }

  if point_above(plan, checks, after, power) is some(point) {
    prove point_errors(plan, checks, after, point)
      == point_errors(other, other_checks, after, point)
  }
}

// A row that's within reach has the same errors when there's no limit to the reach.
pub proof fn reach_changes_no_row_errors(plan: Plan, checks: [ReferenceReading], row: LensReading) {
  spec pooled = Plan { ..plan, by_power: none }
  claim if row_errors(plan, checks, row) is some(errors) {
    row_errors(pooled, checks, row) == errors
  }

  if row.power_1 is some(first) and row.power_2 is some(second) {
    error_is_kept(plan, checks, pooled, checks, row.batch - 1, fine(first))
    error_is_kept(plan, checks, pooled, checks, row.batch - 1, fine(second))
    error_is_kept(plan, checks, pooled, checks, row.batch, fine(first))
    error_is_kept(plan, checks, pooled, checks, row.batch, fine(second))
  }
}

// A row's error goes no further either way than that of some reference reading beside its batch.
pub proof fn row_errors_are_among_pooled(plan: Plan, checks: [ReferenceReading], row: LensReading) {
  claim if row_errors(plan, checks, row) is some(errors) {
    (any check in checks {
      is_beside(check, row.batch) and bench_error(plan, check, :power) <= errors.power.low
    })
      and (any check in checks {
        is_beside(check, row.batch) and bench_error(plan, check, :power) >= errors.power.high
      })
  }

  if row.power_1 is some(first) and row.power_2 is some(second) {
    error_is_among_pooled(plan, checks, row.batch - 1, fine(first))
    error_is_among_pooled(plan, checks, row.batch - 1, fine(second))
    error_is_among_pooled(plan, checks, row.batch, fine(first))
    error_is_among_pooled(plan, checks, row.batch, fine(second))
  }
}

proof fn error_is_among_pooled(plan: Plan, checks: [ReferenceReading], after: Int, power: Int) {
  claim if error_at(plan, checks, after, power) is some(error) {
    (any check in checks {
      check.after_batch == after and bench_error(plan, check, :power) <= error.low
    })
      and (any check in checks {
        check.after_batch == after and bench_error(plan, check, :power) >= error.high
      })
  }
}

pub proof fn swapping_reverses_slope(plan: Plan, checks: [ReferenceReading], row: LensReading) {
  spec swapped = LensReading { ..row, power_1: row.power_2, power_2: row.power_1 }
  claim match row_errors(plan, checks, row) {
    none => row_errors(plan, checks, swapped) is none
    some(errors) => row_errors(plan, checks, swapped) is some(reversed)
      and reversed.has_drifted == errors.has_drifted
      and reversed.slope.low == -errors.slope.high
      and reversed.slope.high == -errors.slope.low
  }
}

pub proof fn drift_near_is_drift(plan: Plan, checks: [ReferenceReading], row: LensReading) {
  claim if row_errors(plan, checks, row) is some(errors) and errors.has_drifted {
    has_drifted(plan, checks, row.batch, :power)
  }
}

pub proof fn row_has_good_points(
  plan: Plan,
  checks: [ReferenceReading],
  row: LensReading,
  power: Number,
  after: Int,
) {
  require row.power_1 == power or row.power_2 == power, after == row.batch - 1 or after == row.batch

  claim if plan.by_power is some(setting)
      and row_errors(plan, checks, row) is some(errors)
      and not errors.has_drifted {
    is_between_good_readings(plan, checks, after, power, setting.reach)
  }

  prove if row_errors(plan, checks, row) is some(errors) and not errors.has_drifted {
    error_at(plan, checks, after, fine(power)) is not none
      and not has_drifted_near(plan, checks, after, fine(power))
  }
}
