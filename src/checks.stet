// What the reference lenses say about the bench's errors. A check is all the reference readings
// that were made between two batches.
import ./curves { Curve, FoundError }
import ./measures { Measure, amount, mean_power }
import ./physics { bench_error, is_near_certificate }
import ./plans { Plan, Reference }
import ./ranges { Amount, Range }
import ./readings { LensReading, ReferenceReading }

pub data Check {
  errors: Errors,  // of all its readings, pooled
  curve: Curve,    // of the same readings, by their certified power
}

pub data UnknownReference { name: Text }

pub UnknownReference is Shown {
  fn text(self) -> Text { "the plan has no reference lens named \"{@name}\"" }
}

// Such a reading is likelier a slip than drift, and as drift it would widen the wide ranges beside
// it enough to excuse any failure.
pub data FarOffReference { name: Text, after_batch: Int }

pub FarOffReference is Shown {
  fn text(self) -> Text {
    "reference lens \"{@name}\" with after_batch {@after_batch} was read more than "
      + "max_drift.power plus 1 D from its certified power"
  }
}

// Returns each check by the batch that it came after.
pub fn gather_checks(plan: Plan, readings: [ReferenceReading]) -> Map<Int, Check> {
  claim succeeds == every reading in readings {
    (any lens in plan.references { lens.name == reading.reference })
      and is_near_certificate(plan, reading)
  }

  claim if succeeds { are_checks_of(result, plan, readings) }

  var found = Map<Int, Check>()
  for at, reading in readings {
    invariant are_checks_of(found, plan, readings[..at])

    certified = plan.references.first_where(lens => lens.name == reading.reference)
      else fail UnknownReference { name: reading.reference }
    off = max((reading.power_1 - certified.power).abs(), (reading.power_2 - certified.power).abs())
    if off > plan.max_drift.power + 1 {
      fail FarOffReference { name: reading.reference, after_batch: reading.after_batch }
    }

    errors = Errors.of(reading, certified)
    edit check = found.get_or_insert(reading.after_batch, Check { errors, curve: Curve() })
    check.errors = check.errors.and_also(errors)
    check.curve.add(amount(certified.power), errors.power)
  }

  found
}

// The errors (reading minus certificate) on some reference readings. The cylinder's has a sign, so
// that drift in both directions alike adds nothing to it.
pub data Errors { power: Range, cylinder: Range, sharpness: Range }

fn Errors.of(reading: ReferenceReading, certified: Reference) -> Errors {
  Errors {
    power: Range.exactly(mean_power(reading.power_1, reading.power_2) - amount(certified.power)),
    cylinder: Range.exactly(amount(reading.power_2) - amount(reading.power_1)),
    sharpness: Range.exactly(amount(reading.sharpness) - amount(certified.sharpness)),
  }
}

fn Errors.and_also(self, other: Errors) -> Errors {
  Errors {
    power: Range.covering([@power, other.power]),
    cylinder: Range.covering([@cylinder, other.cylinder]),
    sharpness: Range.covering([@sharpness, other.sharpness]),
  }
}

// The error on all of this check's readings. It's 0 in a measure that has no reference.
pub fn Check.error_in(self, measure: Measure) -> FoundError {
  range = match measure {
    :power => @errors.power
    :cylinder => @errors.cylinder
    :sharpness => @errors.sharpness
    :marker | :flaws => Range.exactly(0)
  }

  FoundError { range, worst: range.magnitude().high }
}

// What the reference lenses nearest to a row's two powers say about the bench.
pub data NearbyErrors {
  power: FoundError,  // the error in the mean of the two
  slope: Range,       // how much more of an error there is at `power_2` than at `power_1`
}

// Returns none if this check doesn't cover both powers.
pub fn Check.errors_near(self, reading: LensReading, reach: Amount?) -> NearbyErrors? {
  first = try @curve.error_at(amount(try reading.power_1), reach)
  second = try @curve.error_at(amount(try reading.power_2), reach)
  mean = Range {
    low: (first.range.low + second.range.low).div(2, :floor),
    high: (first.range.high + second.range.high).div(2, :ceiling),
  }

  lows = second.range.low - first.range.low
  highs = second.range.high - first.range.high
  NearbyErrors {
    power: FoundError { range: mean, worst: max(first.worst, second.worst) },
    slope: Range { low: min(lows, highs), high: max(lows, highs) },
  }
}

pub fn NearbyErrors.and_also(self, other: NearbyErrors) -> NearbyErrors {
  NearbyErrors { power: @power.and_also(other.power), slope: Range.covering([@slope, other.slope]) }
}

// The rest of this file defines the claims' terms, and calls none of the code above.

// Whether there's a check just where a reference lens was read. Its errors run from the lowest to
// the highest of its readings', and its curve has their points.
pub spec fn are_checks_of(found: Map<Int, Check>, plan: Plan, checks: [ReferenceReading]) -> Bool {
  (every check in checks {
    found.get(check.after_batch)?.errors is some(errors) and every measure: Measure {
      errors.range(measure).low.units
        <= bench_error(plan, check, measure)
        <= errors.range(measure).high.units
    }
  })
    and (every batch, check in found {
      every measure: Measure {
        is_error_at(plan, checks, batch, measure, check.errors.range(measure).low.units)
          and is_error_at(plan, checks, batch, measure, check.errors.range(measure).high.units)
      }
    })
    and every batch, check in found { check.curve.is_from(plan, checks, batch) }
}

pub spec fn is_error_at(
  plan: Plan,
  checks: [ReferenceReading],
  batch: Int,
  measure: Measure,
  error: Int,
) -> Bool {
  any check in checks {
    check.after_batch == batch and bench_error(plan, check, measure) == error
  }
}

pub spec fn Errors.range(self, measure: Measure) -> Range {
  match measure {
    :power => @power
    :cylinder => @cylinder
    :sharpness => @sharpness
    :marker | :flaws => Range { low: 0, high: 0 }
  }
}
