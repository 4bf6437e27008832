// Combines a lens's repeated readings of one measure, so that a retest can settle a doubt but can't
// erase a failure.
import ./bench { Estimate, Gap }
import ./plans { Repeats, Rule }
import ./ranges { Amount, Limits, Range }

// How a lens stands against one of a label's limits.
pub type Standing =
  | fits
  | outside_limits     // One reading's whole range is beyond a limit.
  | readings_disagree  // The readings contradict each other, and not all of them fit.
  | still_borderline   // The range crosses a limit, and the plan lets no retest change that.
  | borderline         // The range crosses a limit, and a retest may settle it.
  | unknown(Gap)       // There's no reading that counts.

// Whether the lens has lost that label for good.
pub fn Standing.is_failure(self) -> Bool {
  match self {
    :outside_limits | :readings_disagree | :still_borderline => true
    :fits | :borderline | :unknown(_) => false
  }
}

// All that's known about one measure of one lens.
pub type Evidence {
  pub readonly repeats: Repeats,
  pub readonly ranges: List<Range>,  // one for each reading that counts
  pub readonly combined: Estimate,
  pub readonly is_consistent: Bool,
}

pub fn Evidence.new(repeats: Repeats, estimates: [Estimate]) -> Evidence {
  ranges = estimates.filter_map(estimate => estimate.range())
  is_consistent = overlap(ranges)

  // Averaging readings that contradict each other would hide that one of them is wrong. Averaging
  // without end would let a lens be retested until it passed.
  rule: Rule = if is_consistent and ranges.size <= repeats.max_readings {
    repeats.rule
  } else {
    :worst
  }

  combined: Estimate = if ranges.is_empty() {
    :unknown(main_gap(estimates))
  } else {
    :known(combine(rule, ranges))
  }

  Evidence { repeats, ranges, combined, is_consistent }
}

pub fn Evidence.standing(self, limits: Limits) -> Standing {
  match @combined {
    :unknown(gap) => :unknown(gap)
    :known(range) if range.fits(limits) => :fits
    :known(_) if @ranges.any(range => range.is_outside(limits)) => :outside_limits
    :known(_) if not @is_consistent => :readings_disagree
    :known(_) if @repeats.rule is :worst or @ranges.size >= @repeats.max_readings =>
      :still_borderline
    :known(_) => :borderline
  }
}

// Whether some value is in all of the ranges.
fn overlap(ranges: [Range]) -> Bool {
  highest = ranges.max_by(range => range.low) else return true
  ranges.all(range => range.high >= highest.low)
}

// A fault of the bench is named first, since measuring again is no use until that's mended.
fn main_gap(estimates: [Estimate]) -> Gap {
  if estimates.has(:unknown(:bench_drifted)) { return :bench_drifted }
  if estimates.has(:unknown(:bench_unchecked)) { return :bench_unchecked }
  :not_measured
}

fn combine(rule: Rule, ranges: [Range]) -> Range {
  require not ranges.is_empty()

  match rule {
    :mean => mean(ranges)
    :median => median(ranges)
    :worst => Range.covering(ranges)
  }
}

// Rounds outward, so that rounding never helps a lens to fit.
fn mean(ranges: [Range]) -> Range {
  require not ranges.is_empty()

  Range {
    low: Amount.units(ranges.sum(range => range.low.units).floor_div(ranges.size)),
    high: Amount.units(ranges.sum(range => range.high.units).ceil_div(ranges.size)),
  }
}

// Takes the median of each end. With an even count, that's the mean of the middle two.
fn median(ranges: [Range]) -> Range {
  require not ranges.is_empty()

  lows = ranges.map(range => range.low).sorted()
  highs = ranges.map(range => range.high).sorted()
  middle = [(ranges.size - 1) / 2, ranges.size / 2]
  mean(middle.map(at => Range { low: lows[at], high: highs[at] }))
}
