// Turns a reading into the range of true values that it allows, given the bench's drift and
// uncertainty. What that range is proved to be is in bench_laws.stet.
part bench_laws

import ./curves { Curve, ends, error_is_exact }
import ./estimates { Estimate }
import ./measures { Degrees, Diopters, Measure, amount }
import ./physics {
  RowErrors, bench_error, could_be, could_roughly_be, could_cylinder_err_by, counts, drift_limit,
  has_drifted, is_by_power, is_checked, is_near_certificate, only_adds_checks, reach_of, row_errors,
  row_errors_at, shown,
}
import ./plans { ByPower, MaxDrift, Plan, Reference, Uncertainty }
import ./point_laws { drift_near_is_drift, row_errors_are_among_pooled, row_errors_are_kept }
import ./ranges { Amount, Range }
import ./readings { LensReading, ReferenceReading }

// The errors (reading minus certificate) on all the reference lenses between two batches. The
// cylinder's has a sign, so that drift in both directions alike adds nothing to it.
data Errors { power: Range, cylinder: Range, sharpness: Range }

fn Errors.of(reading: ReferenceReading, certified: Reference) -> Errors {
  Errors {
    power: Range.exactly(mean_power(reading.power_1, reading.power_2) - amount(certified.power)),
    cylinder: Range.exactly(amount(reading.power_2) - amount(reading.power_1)),
    sharpness: Range.exactly(amount(reading.sharpness) - amount(certified.sharpness)),
  }
}

fn Errors.and_also(self, other: Errors) -> Errors {
  Errors {
    power: Range.covering([@power, other.power]),
    cylinder: Range.covering([@cylinder, other.cylinder]),
    sharpness: Range.covering([@sharpness, other.sharpness]),
  }
}

// What the reference lenses nearest to a row's two powers say about the bench.
data NearbyErrors {
  power: Range,   // the error in the mean of the two
  slope: Range,   // how much more of an error there is at `power_2` than at `power_1`
  worst: Amount,  // the size of the largest error at the points that were used
}

// Returns none if this check doesn't cover both powers.
fn NearbyErrors.of(curve: Curve, reading: LensReading, reach: Amount?) -> NearbyErrors? {
  first = try curve.error_at(amount(try reading.power_1), reach)
  second = try curve.error_at(amount(try reading.power_2), reach)
  lows = second.range.low - first.range.low
  highs = second.range.high - first.range.high
  NearbyErrors {
    power: Range {
      low: (first.range.low + second.range.low).div(2, :floor),
      high: (first.range.high + second.range.high).div(2, :ceiling),
    },
    slope: Range { low: min(lows, highs), high: max(lows, highs) },
    worst: max(first.worst, second.worst),
  }
}

fn NearbyErrors.and_also(self, other: NearbyErrors) -> NearbyErrors {
  NearbyErrors {
    power: Range.covering([@power, other.power]),
    slope: Range.covering([@slope, other.slope]),
    worst: max(@worst, other.worst),
  }
}

pub data UnknownReference { name: Text }

pub UnknownReference is Shown {
  fn text(self) -> Text { "the plan has no reference lens named \"{@name}\"" }
}

// Such a reading is likelier a slip than drift, and as drift it would widen the wide ranges beside
// it enough to excuse any failure.
pub data FarOffReference { name: Text, after_batch: Int }

pub FarOffReference is Shown {
  fn text(self) -> Text {
    "reference lens \"{@name}\" with after_batch {@after_batch} was read more than "
      + "max_drift.power plus 1 D from its certified power"
  }
}

pub type Bench {
  uncertainty: Uncertainty,
  max_drift: MaxDrift,
  by_power: ByPower?,
  errors_after_batch: Map<Int, Errors>,
  curve_after_batch: Map<Int, Curve>,
}

// Whether the errors at each check run from the lowest to the highest of its reference readings.
spec fn are_errors_of(found: Map<Int, Errors>, plan: Plan, checks: [ReferenceReading]) -> Bool {
  (every check in checks {
    found.get(check.after_batch) is some(errors) and every measure: Measure {
      errors.range(measure).low.units
        <= bench_error(plan, check, measure)
        <= errors.range(measure).high.units
    }
  })
    and every batch, errors in found {
      every measure: Measure {
        is_error_at(plan, checks, batch, measure, errors.range(measure).low.units)
          and is_error_at(plan, checks, batch, measure, errors.range(measure).high.units)
      }
    }
}

spec fn is_error_at(
  plan: Plan,
  checks: [ReferenceReading],
  batch: Int,
  measure: Measure,
  error: Int,
) -> Bool {
  any check in checks {
    check.after_batch == batch and bench_error(plan, check, measure) == error
  }
}

spec fn Errors.range(self, measure: Measure) -> Range {
  match measure {
    :power => @power
    :cylinder => @cylinder
    :sharpness => @sharpness
    :marker | :flaws => Range { low: 0, high: 0 }
  }
}

pub spec fn Bench.is_from(self, plan: Plan, checks: [ReferenceReading]) -> Bool {
  @uncertainty == plan.uncertainty
    and @max_drift == plan.max_drift
    and @by_power == plan.by_power
    and are_errors_of(@errors_after_batch, plan, checks)
    and are_curves_of(@curve_after_batch, plan, checks)
}

spec fn are_curves_of(found: Map<Int, Curve>, plan: Plan, checks: [ReferenceReading]) -> Bool {
  (every check in checks { found.has(check.after_batch) })
    and every batch, curve in found { curve.is_from(plan, checks, batch) }
}

pub fn Bench.new(plan: Plan, readings: [ReferenceReading]) -> Bench {
  claim succeeds == every reading in readings {
    (any lens in plan.references { lens.name == reading.reference })
      and is_near_certificate(plan, reading)
  }

  claim if succeeds { result.is_from(plan, readings) }

  // The bench counts as checked just where a reference lens was read.
  claim if succeeds {
    every batch: Int {
      result.errors_after_batch.has(batch)
        == any reading in readings { reading.after_batch == batch }
    }
  }

  var errors_after_batch = Map<Int, Errors>(), curve_after_batch = Map<Int, Curve>()
  for at, reading in readings {
    invariant are_errors_of(errors_after_batch, plan, readings[..at])
    invariant are_curves_of(curve_after_batch, plan, readings[..at])

    certified = plan.references.first_where(lens => lens.name == reading.reference)
      else fail UnknownReference { name: reading.reference }
    off = max((reading.power_1 - certified.power).abs(), (reading.power_2 - certified.power).abs())
    if off > plan.max_drift.power + 1 {
      fail FarOffReference { name: reading.reference, after_batch: reading.after_batch }
    }

    errors = Errors.of(reading, certified)
    edit so_far = errors_after_batch.get_or_insert(reading.after_batch, errors)
    so_far = so_far.and_also(errors)
    edit curve = curve_after_batch.get_or_insert(reading.after_batch, Curve())
    curve.add(amount(certified.power), errors.power)
  }

  Bench {
    uncertainty: plan.uncertainty,
    max_drift: plan.max_drift,
    by_power: plan.by_power,
    errors_after_batch,
    curve_after_batch,
  }
}

pub fn Bench.estimate(self, reading: LensReading, measure: Measure) -> Estimate {
  needs_nearby = measure is :cylinder or (measure is :power and @by_power is not none)
  nearby = if needs_nearby { @nearby_errors(reading) } else { none }
  corrected = @corrected(reading, measure, nearby) else return :not_measured
  margin = @uncertainty.of(measure)
  match corrected {
    :known(range) => :known(within_scale(range.widened(margin), measure))
    :wide(range, gap) => :wide(within_scale(range.widened(margin), measure), gap)
    :not_measured => :not_measured
  }
}

// Keeps a range to the values that the measure can have.
fn within_scale(range: Range, measure: Measure) -> Range {
  match measure {
    :power | :flaws => range
    :cylinder => range.magnitude()
    :marker => range.clamped(0, 90)
    :sharpness => range.clamped(0, 1)
  }
}

// Allows for drift alone. Returns none if the reading doesn't have that measure.
fn Bench.corrected(
  self,
  reading: LensReading,
  measure: Measure,
  nearby: NearbyErrors?,
) -> Estimate? {
  before = @errors_after_batch.get(reading.batch - 1)
  after = @errors_after_batch.get(reading.batch)
  match measure {
    :power => @corrected_power(reading, before?.power, after?.power, nearby)
    :cylinder => {
      cylinder = amount(try reading.power_2) - amount(try reading.power_1)
      pooled = correct(cylinder, before?.cylinder, after?.cylinder, amount(@max_drift.cylinder))

      // The slope is known only if the power counts too.
      if pooled is :known(range)
          and nearby is some(errors)
          and @corrected_power(reading, before?.power, after?.power, nearby) is some(:known(_)) {
        :known(range.minus(errors.slope))
      } else {
        pooled
      }
    }
    :sharpness => {
      sharpness = amount(try reading.sharpness)
      correct(sharpness, before?.sharpness, after?.sharpness, amount(@max_drift.sharpness))
    }
    :marker => :known(Range.exactly(misalignment(try reading.marker)))
    :flaws => :known(Range.exactly(Amount(try reading.flaws)))
  }
}

fn Bench.corrected_power(
  self,
  reading: LensReading,
  before: Range?,
  after: Range?,
  nearby: NearbyErrors?,
) -> Estimate? {
  power = mean_power(try reading.power_1, try reading.power_2)
  max_drift = amount(@max_drift.power)
  if @by_power is none {
    correct(power, before, after, max_drift)
  } else {
    correct_by_power(power, before, after, nearby, max_drift)
  }
}

// Without `by_power`, there's no limit.
fn Bench.reach(self) -> Amount? { amount(try @by_power?.reach) }

// Returns none unless both checks cover both of the row's powers.
fn Bench.nearby_errors(self, reading: LensReading) -> NearbyErrors? {
  claim if result is some(errors) {
    -errors.worst <= errors.power.low
      and errors.power.high <= errors.worst
      and -errors.worst * 2 <= errors.slope.low
      and errors.slope.high <= errors.worst * 2
  }

  reach = @reach()
  before = try NearbyErrors.of(try @curve_after_batch.get(reading.batch - 1), reading, reach)
  after = try NearbyErrors.of(try @curve_after_batch.get(reading.batch), reading, reach)
  before.and_also(after)
}

// Corrects a value that the bench read during a batch. `before` and `after` cover the errors that
// it made on reference lenses on either side of that batch. Nobody saw how it moved in between, so
// every error from the lowest to the highest is allowed for.
fn correct(value: Amount, before: Range?, after: Range?, max_drift: Amount) -> Estimate {
  // A reading counts just when both checks were made, and neither was beyond the drift limit.
  claim (result is :wide(_, :bench_unchecked)) == (before is none or after is none)
  claim if before is some(first) and after is some(last) {
    (result is :known(_))
      == (max(first.high, last.high) <= max_drift and min(first.low, last.low) >= -max_drift)
  }

  // The range holds just those true values that such an error could explain.
  claim if result is :known(range) and before is some(first) and after is some(last) {
    every truth: Amount {
      range.has(truth) == (min(first.low, last.low) <= value - truth <= max(first.high, last.high))
    }
  }

  wide = wide_range(value, before, after, max_drift)
  opening = before else return :wide(wide, :bench_unchecked)
  closing = after else return :wide(wide, :bench_unchecked)
  if max(largest_size(before), largest_size(after)) > max_drift {
    return :wide(wide, :bench_drifted)
  }

  :known(Range.exactly(value).minus(Range.covering([opening, closing])))
}

// Like `correct`, but only a wide range comes from all the reference lenses.
fn correct_by_power(
  power: Amount,
  before: Range?,
  after: Range?,
  nearby: NearbyErrors?,
  max_drift: Amount,
) -> Estimate {
  wide = wide_range(power, before, after, max_drift)
  if before is none or after is none { return :wide(wide, :bench_unchecked) }
  errors = nearby else return :wide(wide, :beyond_references)
  if errors.worst > max_drift { return :wide(wide, :bench_drifted) }
  :known(Range.exactly(power).minus(errors.power))
}

// A bench that can't be trusted may have been off either way, by `max_drift` more than any error
// that was seen.
fn wide_range(value: Amount, before: Range?, after: Range?, max_drift: Amount) -> Range {
  Range.exactly(value).widened(max_drift + max(largest_size(before), largest_size(after)))
}

fn largest_size(errors: Range?) -> Amount {
  if errors is some(range) { range.magnitude().high } else { 0 }
}

fn mean_power(first: Diopters, second: Diopters) -> Amount {
  claim result * 2 == amount(first) + amount(second)

  (amount(first) + amount(second)).div(2, :half_even)
}

// An axis has no direction, so marks at 178 degrees are 2 degrees off.
fn misalignment(angle: Degrees) -> Amount {
  claim 0 <= result <= 90

  turned = amount(angle).abs() % 180
  min(turned, 180 - turned)
}
