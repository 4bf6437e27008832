// Compares one lens with the catalog, and decides what becomes of it.
import ./bench { Bench }
import ./measures { Measure, amount }
import ./physics { fine }
import ./plans { Label, Plan, Repeats, Uncertainty }
import ./ranges { Amount, Limits, Range }
import ./readings { LensReading }
import ./repeats { Evidence, Standing, failure_is_final }

// All that's known about one lens.
pub data Lens {
  power: Evidence,
  cylinder: Evidence,
  marker: Evidence,
  sharpness: Evidence,
  flaws: Evidence,
}

// Whether each measure has the range or the wide range of each of these readings, and no others.
pub spec fn Lens.is_from(self, bench: Bench, repeats: Repeats, readings: [LensReading]) -> Bool {
  every measure: Measure {
    @evidence(measure).repeats == repeats
      and (every reading in readings { bench.estimate(reading, measure) returns _ })
      and @evidence(measure).ranges
        == readings
          .map(reading => bench.estimate(reading, measure))
          .filter_map(estimate => estimate.range())
      and @evidence(measure).checked_wide
        == readings
          .map(reading => bench.estimate(reading, measure))
          .filter_map(estimate => estimate.checked_wide())
      and @evidence(measure).unchecked_wide
        == readings
          .map(reading => bench.estimate(reading, measure))
          .filter_map(estimate => estimate.unchecked_wide())
  }
}

pub fn Lens.new(bench: Bench, repeats: Repeats, readings: [LensReading]) -> Lens {
  claim result.is_from(bench, repeats, readings)

  Lens {
    power: gather(bench, repeats, readings, :power),
    cylinder: gather(bench, repeats, readings, :cylinder),
    marker: gather(bench, repeats, readings, :marker),
    sharpness: gather(bench, repeats, readings, :sharpness),
    flaws: gather(bench, repeats, readings, :flaws),
  }
}

fn gather(bench: Bench, repeats: Repeats, readings: [LensReading], measure: Measure) -> Evidence {
  Evidence(repeats, readings.map(reading => bench.estimate(reading, measure)))
}

pub fn Lens.evidence(self, measure: Measure) -> read Evidence {
  match measure {
    :power => @power
    :cylinder => @cylinder
    :marker => @marker
    :sharpness => @sharpness
    :flaws => @flaws
  }
}

// A measure that the label asks nothing of always fits.
pub fn Lens.standing(self, label: Label, measure: Measure) -> Standing {
  limits = label.limits(measure) else return :fits
  @evidence(measure).standing(limits)
}

// A lens's hope of one label, from the best to the worst. Only a check can lift `held_back`.
type Prospect = fits | undecided | held_back | ruled_out

fn Lens.prospect(self, label: Label) -> Prospect {
  claim (result is :fits) == every measure: Measure { @standing(label, measure) is :fits }
  claim (result is :fits) == @may_have(label)
  claim (result is :held_back) == (@is_held_from(label) and not @has_failed(label))
  claim (result is :ruled_out) == @has_failed(label)

  // Power rules out most of a catalog, and it's faster to test it before the loop.
  if @standing(label, :power).is_failure() { return :ruled_out }

  var prospect: Prospect = :fits
  for measure in Measure.all {
    standing = @standing(label, measure)
    if standing.is_failure() { return :ruled_out }
    if standing is :awaiting_check { prospect = :held_back }
    if standing is not :fits and prospect is :fits { prospect = :undecided }
  }

  prospect
}

// Four times the larger of the errors in the two directions, if the lens had this label. It's taken
// from the middle of each range, and leaves out a measure that was never read.
pub fn Lens.distance(self, label: Label) -> Amount {
  claim if @meets(label) { result.units == @worse_error(label) }

  twice_error(@power, amount(label.power)) * 2 + twice_error(@cylinder, amount(label.cylinder))
}

fn twice_error(evidence: Evidence, nominal: Amount) -> Amount {
  range = evidence.best_guess else return 0
  (range.low + range.high - nominal * 2).abs()
}

pub type Outcome = label(Label) | remeasure | reject
pub data Decision { outcome: Outcome, finding: Finding }

// The measure that decided an outcome, set against the nearest label that led to that outcome.
pub data Finding {
  measure: Measure,
  standing: Standing,
  range: Range?,  // the reading that's wholly outside if that's the reason, or else all combined
  limits: Limits,
  readings: Size,  // how many readings of this measure counted
}

// Whether the whole of each range is within what the label promises. This is written from the
// label's own fields, so that it shares no mistake with `Label.limits`.
pub spec fn Lens.meets(self, label: Label) -> Bool {
  @power.combined is some(power)
    and power.low >= amount(label.power) - amount(label.power_tolerance)
    and power.high <= amount(label.power) + amount(label.power_tolerance)
    and @cylinder.combined is some(cylinder)
    and max(cylinder.low, 0) >= amount(label.cylinder) - amount(label.cylinder_tolerance)
    and cylinder.high <= amount(label.cylinder) + amount(label.cylinder_tolerance)
    and (if label.marker_tolerance is some(tolerance) {
      @marker.combined is some(marker) and marker.high <= amount(tolerance)
    })
    and @sharpness.combined is some(sharpness)
    and sharpness.low >= amount(label.min_sharpness)
    and @flaws.combined is some(flaws)
    and flaws.high <= Amount(label.max_flaws)
}

// Four times the error in the worse of the lens's two meridians, from the middle of its ranges.
// This is written from the meridians themselves, so that it shares no mistake with `Lens.distance`.
pub spec fn Lens.worse_error(self, label: Label) -> Int {
  power = @power.combined else return 0
  cylinder = @cylinder.combined else return 0
  middle = (power.low.units + power.high.units) * 2
  spread = cylinder.low.units + cylinder.high.units
  flat = middle - spread - (fine(label.power) * 4 - fine(label.cylinder) * 2)
  steep = middle + spread - (fine(label.power) * 4 + fine(label.cylinder) * 2)
  max(max(flat, -flat), max(steep, -steep))
}

pub spec fn Lens.has_failed(self, label: Label) -> Bool {
  any measure: Measure { @standing(label, measure).is_failure() }
}

pub spec fn Lens.is_held_from(self, label: Label) -> Bool {
  any measure: Measure { @standing(label, measure) is :awaiting_check }
}

// Whether the readings that count meet the label, and no wide range is wholly outside it.
pub spec fn Lens.may_have(self, label: Label) -> Bool {
  @meets(label) and every measure: Measure {
    if label.limits(measure) is some(limits) { not @evidence(measure).is_far_from(limits) }
  }
}

pub fn decide(plan: Plan, lens: Lens) -> Decision {
  require not plan.catalog.is_empty()

  // A label is given just when the lens may have one, and it's the nearest of those.
  claim (result.outcome is :label(_)) == any label in plan.catalog { lens.may_have(label) }
  claim if result.outcome is :label(given) { plan.catalog.has(given) and lens.may_have(given) }
  claim if result.outcome is :label(given) {
    every label in plan.catalog {
      if lens.may_have(label) { lens.worse_error(given) <= lens.worse_error(label) }
    }
  }

  // A tie goes to the earlier label.
  claim if result.outcome is :label(given) {
    every at, label in plan.catalog {
      if lens.may_have(label) and lens.worse_error(label) == lens.worse_error(given) {
        plan.catalog[..at + 1].has(given)
      }
    }
  }

  // No lens gets a label that one of its readings clearly failed.
  claim if result.outcome is :label(given) {
    every measure: Measure {
      if given.limits(measure) is some(limits) {
        every range in lens.evidence(measure).ranges { not range.is_outside(limits) }
      }
    }
  }

  // A lens is scrapped just when it has failed every label.
  claim (result.outcome is :reject) == every label in plan.catalog { lens.has_failed(label) }

  // It's said to await a check just when no label is open to it without one.
  claim (result.finding.standing is :awaiting_check)
    == (result.outcome is :remeasure
      and every label in plan.catalog { lens.has_failed(label) or lens.is_held_from(label) })

  // The measure that's named bears the outcome out.
  claim result.finding.standing
    == lens.evidence(result.finding.measure).standing(result.finding.limits)
  claim (result.finding.standing is :fits) == (result.outcome is :label(_))
  claim result.finding.standing.is_failure() == (result.outcome is :reject)

  best = plan.catalog.min_by(label => (Int(lens.prospect(label)), lens.distance(label)))
    else panic("the catalog isn't empty")
  match lens.prospect(best) {
    :fits => Decision {
      outcome: :label(best),
      finding: lens.finding(best, lens.closest_call(best, plan.uncertainty)),
    }
    :undecided | :held_back => Decision {
      outcome: :remeasure,
      finding: lens.finding(best, lens.main_obstacle(best)),
    }
    :ruled_out => Decision {
      outcome: :reject,
      finding: lens.finding(best, lens.main_obstacle(best)),
    }
  }
}

// A rejected lens stays rejected, whatever readings are added to its record.
pub proof fn rejection_is_final(plan: Plan, earlier: Lens, later: Lens) {
  require not plan.catalog.is_empty()
  require every measure: Measure { later.evidence(measure).extends(earlier.evidence(measure)) }

  claim if decide(plan, earlier) returns before and decide(plan, later) returns after {
    if before.outcome is :reject { after.outcome is :reject }
  }

  prove every label in plan.catalog {
    every measure: Measure {
      if earlier.standing(label, measure).is_failure() {
        later.standing(label, measure).is_failure()
      }
    }
  } by {
    if label.limits(measure) is some(limits) {
      failure_is_final(earlier.evidence(measure), later.evidence(measure), limits)
    }
  }

  prove every label in plan.catalog {
    if earlier.has_failed(label) { later.has_failed(label) }
  }
}

fn Lens.main_obstacle(self, label: Label) -> Measure {
  claim every measure: Measure {
    severity(@standing(label, measure)) <= severity(@standing(label, result))
  }

  Measure.all.max_by(measure => severity(@standing(label, measure)))
    else panic("there are measures")
}

table severity(standing: Standing) -> Int {
  :fits              => 0
  :borderline        => 1
  :unknown(_)        => 2
  :awaiting_check    => 3
  :far_outside       => 4
  :still_borderline  => 5
  :readings_disagree => 6
  :outside_limits    => 7
}

// The measure with the least room to its limits. Room is counted in uncertainties, since the
// measures have different units, and so a measure that's exact is never a close call.
fn Lens.closest_call(self, label: Label, uncertainty: Uncertainty) -> Measure {
  // The ratios are compared by cross-multiplying, and the least starts as 1/0, or infinity.
  var closest: Measure = :power, least_room = 1, least_uncertainty = 0
  for measure in Measure.all {
    unit = uncertainty.of(measure).units
    if unit == 0 { continue }
    limits = label.limits(measure) else continue
    range = @evidence(measure).combined else panic("a measure that fits is known")
    room = range.room_within(limits) else continue
    if room.units * least_uncertainty < least_room * unit {
      closest = measure
      least_room = room.units
      least_uncertainty = unit
    }
  }

  closest
}

fn Lens.finding(self, label: Label, measure: Measure) -> Finding {
  evidence = @evidence(measure)
  limits = label.limits(measure) else panic("a measure with no limits decides nothing")
  Finding {
    measure,
    standing: evidence.standing(limits),
    range: evidence.deciding_range(limits),
    limits,
    readings: evidence.ranges.size,
  }
}
