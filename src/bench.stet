// Turns a reading into the range of true values that it allows, given the bench's drift and
// uncertainty. What that range is proved to be is in bench_laws.stet.
part bench_laws

import ./checks { Check, NearbyErrors, are_checks_of, gather_checks }
import ./estimates { Estimate }
import ./measures { Degrees, Measure, amount, mean_power }
import ./physics { is_near_certificate }
import ./plans { ByPower, MaxDrift, Plan, Uncertainty }
import ./ranges { Amount, Range }
import ./readings { LensReading, ReferenceReading }

pub type Bench {
  uncertainty: Uncertainty,
  max_drift: MaxDrift,
  by_power: ByPower?,
  check_after_batch: Map<Int, Check>,
}

pub spec fn Bench.is_from(self, plan: Plan, checks: [ReferenceReading]) -> Bool {
  @uncertainty == plan.uncertainty
    and @max_drift == plan.max_drift
    and @by_power == plan.by_power
    and are_checks_of(@check_after_batch, plan, checks)
}

pub fn Bench.new(plan: Plan, readings: [ReferenceReading]) -> Bench {
  claim succeeds == every reading in readings {
    (any lens in plan.references { lens.name == reading.reference })
      and is_near_certificate(plan, reading)
  }

  claim if succeeds { result.is_from(plan, readings) }

  // The bench counts as checked just where a reference lens was read.
  claim if succeeds {
    every batch: Int {
      result.check_after_batch.has(batch)
        == any reading in readings { reading.after_batch == batch }
    }
  }

  Bench {
    uncertainty: plan.uncertainty,
    max_drift: plan.max_drift,
    by_power: plan.by_power,
    check_after_batch: gather_checks(plan, readings),
  }
}

pub fn Bench.estimate(self, reading: LensReading, measure: Measure) -> Estimate {
  needs_nearby = measure is :cylinder or (measure is :power and @by_power is not none)
  nearby = if needs_nearby { @nearby_errors(reading) } else { none }
  corrected = @corrected(reading, measure, nearby) else return :not_measured
  margin = @uncertainty.of(measure)
  match corrected {
    :known(range) => :known(within_scale(range.widened(margin), measure))
    :wide(range, gap) => :wide(within_scale(range.widened(margin), measure), gap)
    :not_measured => :not_measured
  }
}

// Keeps a range to the values that the measure can have.
fn within_scale(range: Range, measure: Measure) -> Range {
  match measure {
    :power | :flaws => range
    :cylinder => range.magnitude()
    :marker => range.clamped(0, 90)
    :sharpness => range.clamped(0, 1)
  }
}

// Allows for drift alone. Returns none if the reading doesn't have that measure.
fn Bench.corrected(
  self,
  reading: LensReading,
  measure: Measure,
  nearby: NearbyErrors?,
) -> Estimate? {
  before = @check_after_batch.get(reading.batch - 1)?.errors
  after = @check_after_batch.get(reading.batch)?.errors
  match measure {
    :power => @corrected_power(reading, before?.power, after?.power, nearby)
    :cylinder => {
      cylinder = amount(try reading.power_2) - amount(try reading.power_1)
      pooled = correct(cylinder, before?.cylinder, after?.cylinder, amount(@max_drift.cylinder))

      // The slope is known only if the power counts too.
      if pooled is :known(range)
          and nearby is some(errors)
          and @corrected_power(reading, before?.power, after?.power, nearby) is some(:known(_)) {
        :known(range.minus(errors.slope))
      } else {
        pooled
      }
    }
    :sharpness => {
      sharpness = amount(try reading.sharpness)
      correct(sharpness, before?.sharpness, after?.sharpness, amount(@max_drift.sharpness))
    }
    :marker => :known(Range.exactly(misalignment(try reading.marker)))
    :flaws => :known(Range.exactly(Amount(try reading.flaws)))
  }
}

fn Bench.corrected_power(
  self,
  reading: LensReading,
  before: Range?,
  after: Range?,
  nearby: NearbyErrors?,
) -> Estimate? {
  power = mean_power(try reading.power_1, try reading.power_2)
  max_drift = amount(@max_drift.power)
  if @by_power is none {
    correct(power, before, after, max_drift)
  } else {
    correct_by_power(power, before, after, nearby, max_drift)
  }
}

// Without `by_power`, there's no limit.
fn Bench.reach(self) -> Amount? { amount(try @by_power?.reach) }

// Returns none unless both checks cover both of the row's powers.
fn Bench.nearby_errors(self, reading: LensReading) -> NearbyErrors? {
  claim if result is some(errors) {
    -errors.worst <= errors.power.low
      and errors.power.high <= errors.worst
      and -errors.worst * 2 <= errors.slope.low
      and errors.slope.high <= errors.worst * 2
  }

  reach = @reach()
  before = try (try @check_after_batch.get(reading.batch - 1)).errors_near(reading, reach)
  after = try (try @check_after_batch.get(reading.batch)).errors_near(reading, reach)
  before.and_also(after)
}

// Corrects a value that the bench read during a batch. `before` and `after` cover the errors that
// it made on reference lenses on either side of that batch. Nobody saw how it moved in between, so
// every error from the lowest to the highest is allowed for.
fn correct(value: Amount, before: Range?, after: Range?, max_drift: Amount) -> Estimate {
  // A reading counts just when both checks were made, and neither was beyond the drift limit.
  claim (result is :wide(_, :bench_unchecked)) == (before is none or after is none)
  claim if before is some(first) and after is some(last) {
    (result is :known(_))
      == (max(first.high, last.high) <= max_drift and min(first.low, last.low) >= -max_drift)
  }

  // The range holds just those true values that such an error could explain.
  claim if result is :known(range) and before is some(first) and after is some(last) {
    every truth: Amount {
      range.has(truth) == (min(first.low, last.low) <= value - truth <= max(first.high, last.high))
    }
  }

  wide = wide_range(value, before, after, max_drift)
  opening = before else return :wide(wide, :bench_unchecked)
  closing = after else return :wide(wide, :bench_unchecked)
  if max(largest_size(before), largest_size(after)) > max_drift {
    return :wide(wide, :bench_drifted)
  }

  :known(Range.exactly(value).minus(Range.covering([opening, closing])))
}

// Like `correct`, but only a wide range comes from all the reference lenses.
fn correct_by_power(
  power: Amount,
  before: Range?,
  after: Range?,
  nearby: NearbyErrors?,
  max_drift: Amount,
) -> Estimate {
  wide = wide_range(power, before, after, max_drift)
  if before is none or after is none { return :wide(wide, :bench_unchecked) }
  errors = nearby else return :wide(wide, :beyond_references)
  if errors.worst > max_drift { return :wide(wide, :bench_drifted) }
  :known(Range.exactly(power).minus(errors.power))
}

// A bench that can't be trusted may have been off either way, by `max_drift` more than any error
// that was seen.
fn wide_range(value: Amount, before: Range?, after: Range?, max_drift: Amount) -> Range {
  Range.exactly(value).widened(max_drift + max(largest_size(before), largest_size(after)))
}

fn largest_size(errors: Range?) -> Amount {
  if errors is some(range) { range.magnitude().high } else { 0 }
}

// An axis has no direction, so marks at 178 degrees are 2 degrees off.
fn misalignment(angle: Degrees) -> Amount {
  claim 0 <= result <= 90

  turned = amount(angle).abs() % 180
  min(turned, 180 - turned)
}
