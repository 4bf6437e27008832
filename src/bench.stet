// Turns a reading into the range of true values that it allows, given the bench's drift and
// uncertainty. What that range is proved to be is in bench_laws.stet.
part bench_laws

import ./checks { Check, NearbyErrors, are_checks_of, gather_checks }
import ./curves { FoundError }
import ./estimates { BenchGap, Estimate }
import ./measures { Degrees, Measure, amount, mean_power }
import ./physics { is_near_certificate }
import ./plans { ByPower, MaxDrift, Plan, Uncertainty }
import ./ranges { Amount, Range }
import ./readings { Batch, LensReading, ReferenceReading }

pub type Bench {
  uncertainty: Uncertainty,
  max_drift: MaxDrift,
  by_power: ByPower?,
  check_after_batch: Map<Int, Check>,
}

pub spec fn Bench.is_from(self, plan: Plan, checks: [ReferenceReading]) -> Bool {
  @uncertainty == plan.uncertainty
    and @max_drift == plan.max_drift
    and @by_power == plan.by_power
    and are_checks_of(@check_after_batch, plan, checks)
}

pub fn Bench.new(plan: Plan, readings: [ReferenceReading]) -> Bench {
  claim succeeds == every reading in readings {
    (any lens in plan.references { lens.name == reading.reference })
      and is_near_certificate(plan, reading)
  }

  claim if succeeds { result.is_from(plan, readings) }

  // The bench counts as checked just where a reference lens was read.
  claim if succeeds {
    every batch: Int {
      result.check_after_batch.has(batch)
        == any reading in readings { reading.after_batch == batch }
    }
  }

  Bench {
    uncertainty: plan.uncertainty,
    max_drift: plan.max_drift,
    by_power: plan.by_power,
    check_after_batch: gather_checks(plan, readings),
  }
}

pub fn Bench.estimate(self, reading: LensReading, measure: Measure) -> Estimate {
  value = as_read(reading, measure) else return :not_measured
  max_drift =
    @max_drift_in(measure) else return :known(@true_values(value, Range.exactly(0), measure))
  match @correction(reading, measure, max_drift) {
    :by(error) => :known(@true_values(value, error, measure))
    :impossible(gap) => {
      // A bench that can't be trusted may have been off either way, by `max_drift` more than any
      // error that was seen.
      error = Range.exactly(0).widened(max_drift + @largest_error(reading.batch, measure))
      :wide(@true_values(value, error, measure), gap)
    }
  }
}

// What the bench showed, before any correction. A cylinder still has its sign, as its errors do.
fn as_read(reading: LensReading, measure: Measure) -> Amount? {
  match measure {
    :power => mean_power(try reading.power_1, try reading.power_2)
    :cylinder => amount(try reading.power_2) - amount(try reading.power_1)
    :marker => misalignment(try reading.marker)
    :sharpness => amount(try reading.sharpness)
    :flaws => Amount(try reading.flaws)
  }
}

// An axis has no direction, so marks at 178 degrees are 2 degrees off.
fn misalignment(angle: Degrees) -> Amount {
  claim 0 <= result <= 90

  turned = amount(angle).abs() % 180
  min(turned, 180 - turned)
}

// Returns none for a measure that has no reference, and so always counts as it was read.
fn Bench.max_drift_in(self, measure: Measure) -> Amount? {
  match measure {
    :power => amount(@max_drift.power)
    :cylinder => amount(@max_drift.cylinder)
    :sharpness => amount(@max_drift.sharpness)
    :marker | :flaws => none
  }
}

// The values that a bench with this error could have read as `value`, of those that the measure can
// have.
fn Bench.true_values(self, value: Amount, error: Range, measure: Measure) -> Range {
  range = Range.exactly(value).minus(error).widened(@uncertainty.of(measure))
  match measure {
    :power | :flaws => range
    :cylinder => range.magnitude()
    :marker => range.clamped(0, 90)
    :sharpness => range.clamped(0, 1)
  }
}

// The errors that a reading is corrected for, or why it doesn't count.
type Correction = by(Range) | impossible(BenchGap)

fn Bench.correction(self, reading: LensReading, measure: Measure, max_drift: Amount) -> Correction {
  var error = @pooled_error(reading.batch, measure) else return :impossible(:bench_unchecked)
  if measure is :power and @by_power is not none {
    error = @nearby_errors(reading)?.power else return :impossible(:beyond_references)
  }

  if error.worst > max_drift { return :impossible(:bench_drifted) }
  if measure is :cylinder and @known_slope(reading) is some(slope) {
    :by(error.range.plus(slope))
  } else {
    :by(error.range)
  }
}

// What the bench's slope adds to a row's cylinder. It's known only if the row's power counts.
fn Bench.known_slope(self, reading: LensReading) -> Range? {
  nearby = try @nearby_errors(reading)
  power = if @by_power is none { try @pooled_error(reading.batch, :power) } else { nearby.power }
  if power.worst > amount(@max_drift.power) { none } else { nearby.slope }
}

// The error on all the reference lenses beside a batch. Nobody saw how the bench moved between its
// checks, so this runs from the lowest error to the highest. Returns none if a check is missing.
fn Bench.pooled_error(self, batch: Batch, measure: Measure) -> FoundError? {
  opening = try @check_after_batch.get(batch - 1)
  closing = try @check_after_batch.get(batch)
  opening.error_in(measure).and_also(closing.error_in(measure))
}

// Returns none unless both checks cover both of the row's powers.
fn Bench.nearby_errors(self, reading: LensReading) -> NearbyErrors? {
  claim if result is some(errors) {
    -errors.power.worst <= errors.power.range.low
      and errors.power.range.high <= errors.power.worst
      and -errors.power.worst * 2 <= errors.slope.low
      and errors.slope.high <= errors.power.worst * 2
  }

  opening = try @check_after_batch.get(reading.batch - 1)
  closing = try @check_after_batch.get(reading.batch)
  (try opening.errors_near(reading, @reach())).and_also(try closing.errors_near(reading, @reach()))
}

// Without `by_power`, there's no limit.
fn Bench.reach(self) -> Amount? { amount(try @by_power?.reach) }

// The size of the largest error at whichever of a batch's checks were made.
fn Bench.largest_error(self, batch: Batch, measure: Measure) -> Amount {
  opening = @check_after_batch.get(batch - 1).map(check => check.error_in(measure).worst)
  closing = @check_after_batch.get(batch).map(check => check.error_in(measure).worst)
  max(opening else 0, closing else 0)
}
