// Combines a lens's repeated readings of one measure, so that a retest can settle a doubt but can't
// erase a failure.
import ./estimates { Estimate, Gap, main_gap }
import ./plans { Repeats, Rule }
import ./ranges { Amount, Limits, Range }

// How a lens stands against one of a label's limits.
pub type Standing =
  | fits
  | outside_limits     // One reading's whole range is beyond a limit.
  | readings_disagree  // The readings contradict each other, and not all of them fit.
  | still_borderline   // The range crosses a limit, and the plan lets no retest change that.
  | far_outside        // In a batch with both checks, one reading's wide range is beyond a limit.
  | awaiting_check     // The same on an unchecked bench, where the check may yet explain it.
  | borderline         // The range crosses a limit, and a retest may settle it.
  | unknown(Gap)       // There's no reading that counts.

// Whether the lens has lost that label for good.
pub fn Standing.is_failure(self) -> Bool {
  match self {
    :outside_limits | :readings_disagree | :still_borderline | :far_outside => true
    :fits | :awaiting_check | :borderline | :unknown(_) => false
  }
}

// All that's known about one measure of one lens.
pub type Evidence {
  pub readonly repeats: Repeats,
  pub readonly ranges: List<Range>,          // one for each reading that counts
  pub readonly checked_wide: List<Range>,    // the wide ranges from a batch with both checks
  pub readonly unchecked_wide: List<Range>,  // and those from a batch that's missing one
  pub readonly combined: Range?,             // of the readings that count
  pub readonly is_consistent: Bool,
  pub readonly best_guess: Range?,  // `combined`, or else the span of the wide ranges
  pub readonly gap: Gap,            // the reason to give if no reading counts
}
  claim (@combined is none) == @ranges.is_empty()
  claim @is_consistent == agree(@ranges)
  claim if @combined is not none { @best_guess == @combined }
  claim if @combined is some(range) { is_fair_summary(range, @ranges) }
  claim if @combined is some(range) and each_must_fit(@repeats, @ranges) { covers(range, @ranges) }
  claim if @combined is some(range) and not each_must_fit(@repeats, @ranges) {
    follows(@repeats.rule, range, @ranges)
  }

spec fn agree(ranges: [Range]) -> Bool {
  every a in ranges {
    every b in ranges { a.low <= b.high }
  }
}

spec fn each_must_fit(repeats: Repeats, ranges: [Range]) -> Bool {
  repeats.rule is :worst or ranges.size > repeats.max_readings or not agree(ranges)
}

spec fn covers(summary: Range, ranges: [Range]) -> Bool {
  every range in ranges { summary.low <= range.low and range.high <= summary.high }
}

// Each end of the summary lies among those ends of the readings.
spec fn is_fair_summary(summary: Range, ranges: [Range]) -> Bool {
  (any range in ranges { range.low <= summary.low })
    and (any range in ranges { range.low >= summary.low })
    and (any range in ranges { range.high <= summary.high })
    and (any range in ranges { range.high >= summary.high })
}

spec fn follows(rule: Rule, summary: Range, ranges: [Range]) -> Bool {
  match rule {
    :mean => is_mean(summary, ranges)
    :median => is_median(summary, ranges)
    :worst => covers(summary, ranges)
  }
}

// Each end is the mean of those ends, rounded outward by less than one ten-thousandth.
spec fn is_mean(summary: Range, ranges: [Range]) -> Bool {
  count = ranges.size
  0 <= ranges.sum(range => range.low.units) - summary.low.units * count < count
    and 0 <= summary.high.units * count - ranges.sum(range => range.high.units) < count
}

// Each end is the median of those ends, rounded in the same way.
spec fn is_median(summary: Range, ranges: [Range]) -> Bool {
  0 <= twice_median(ranges.map(range => range.low)) - summary.low.units * 2 < 2
    and 0 <= summary.high.units * 2 - twice_median(ranges.map(range => range.high)) < 2
}

spec fn twice_median(values: [Amount]) -> Int {
  if values.is_empty() { return 0 }
  rising = values.sorted()
  half = values.size / 2
  if values.size % 2 == 1 {
    rising[half].units * 2
  } else {
    rising[half - 1].units + rising[half].units
  }
}

spec fn has_gap(estimates: [Estimate], gap: Gap) -> Bool {
  any estimate in estimates { estimate is :wide(_, its_gap) and its_gap == gap }
}

pub fn Evidence.new(repeats: Repeats, estimates: [Estimate]) -> Evidence {
  // No reading is dropped, and none is made up.
  claim result.repeats == repeats
  claim result.ranges == estimates.filter_map(estimate => estimate.range())
  claim result.checked_wide == estimates.filter_map(estimate => estimate.checked_wide())
  claim result.unchecked_wide == estimates.filter_map(estimate => estimate.unchecked_wide())

  // The reason is drift if any reading has it, then a missing check, then a power out of reach.
  claim (result.gap is :bench_drifted) == has_gap(estimates, :bench_drifted)
  claim (result.gap is :bench_unchecked)
    == (has_gap(estimates, :bench_unchecked) and result.gap is not :bench_drifted)
  claim (result.gap is :not_measured) == every estimate in estimates { estimate is not :wide(_, _) }

  ranges = estimates.filter_map(estimate => estimate.range())
  checked_wide = estimates.filter_map(estimate => estimate.checked_wide())
  unchecked_wide = estimates.filter_map(estimate => estimate.unchecked_wide())
  is_consistent = overlap(ranges)

  // Averaging readings that contradict each other would hide that one of them is wrong. Averaging
  // without end would let a lens be retested until it passed.
  rule: Rule = if is_consistent and ranges.size <= repeats.max_readings {
    repeats.rule
  } else {
    :worst
  }

  combined: Range? = if ranges.is_empty() { none } else { combine(rule, ranges) }
  best_guess = combined else span_of(checked_wide + unchecked_wide)
  gap = main_gap(estimates)
  Evidence {
    repeats,
    ranges,
    checked_wide,
    unchecked_wide,
    combined,
    is_consistent,
    best_guess,
    gap,
  }
}

fn span_of(ranges: [Range]) -> Range? {
  if ranges.is_empty() { none } else { Range.covering(ranges) }
}

// Whether a reading that doesn't count is wholly outside the limits, even by its wide range.
pub spec fn Evidence.is_far_from(self, limits: Limits) -> Bool {
  (any wide in @checked_wide { wide.is_outside(limits) })
    or (any wide in @unchecked_wide { wide.is_outside(limits) })
}

pub fn Evidence.standing(self, limits: Limits) -> Standing {
  claim (result is :fits)
    == (@combined is some(range) and range.fits(limits) and not @is_far_from(limits))

  // A clear failure always stands, whatever the rule and the other readings are.
  claim (result is :outside_limits) == any range in @ranges { range.is_outside(limits) }

  // Short of that, a label is lost only by a wide range from a batch with both checks, or if the
  // combined range doesn't fit and no retest may count.
  claim result.is_failure()
    == ((any range in @ranges { range.is_outside(limits) })
      or (any wide in @checked_wide { wide.is_outside(limits) })
      or (@combined is some(range)
        and not range.fits(limits)
        and (each_must_fit(@repeats, @ranges) or @ranges.size == @repeats.max_readings)))

  // No retest lifts a hold.
  claim (result is :awaiting_check)
    == (not result.is_failure() and any wide in @unchecked_wide { wide.is_outside(limits) })

  // Whichever way the readings are combined, it fits if all of them do.
  claim if not @ranges.is_empty() and every range in @ranges { range.fits(limits) } {
    result is :fits or @is_far_from(limits)
  }

  counted = @counted_standing(limits)
  if counted.is_failure() { return counted }
  if @checked_wide.any(wide => wide.is_outside(limits)) { return :far_outside }
  if @unchecked_wide.any(wide => wide.is_outside(limits)) { return :awaiting_check }
  counted
}

// The standing by the readings that count, and no others.
fn Evidence.counted_standing(self, limits: Limits) -> Standing {
  match @combined {
    none => :unknown(@gap)
    some(range) if range.fits(limits) => :fits
    some(_) if @ranges.any(range => range.is_outside(limits)) => :outside_limits
    some(_) if not @is_consistent => :readings_disagree
    some(_) if @repeats.rule is :worst or @ranges.size >= @repeats.max_readings => :still_borderline
    some(_) => :borderline
  }
}

// The range that bears out the standing against these limits.
pub fn Evidence.deciding_range(self, limits: Limits) -> Range? {
  match @standing(limits) {
    :outside_limits => lowest_outside(@ranges, limits)
    :far_outside => lowest_outside(@checked_wide, limits)
    :awaiting_check => lowest_outside(@unchecked_wide, limits)
    :fits | :readings_disagree | :still_borderline | :borderline | :unknown(_) => @combined
  }
}

fn lowest_outside(ranges: [Range], limits: Limits) -> Range? {
  ranges.filter(range => range.is_outside(limits)).min_by(range => (range.low, range.high))
}

// Whether this has the same readings as `earlier` in any order, or has those and more. That leaves
// out `unchecked_wide`, which a check may have explained since.
pub spec fn Evidence.extends(self, earlier: Evidence) -> Bool {
  @repeats == earlier.repeats
    and (every wide in earlier.checked_wide { @checked_wide.has(wide) })
    and (is_permutation(@ranges, earlier.ranges)
      or (@ranges.size > earlier.ranges.size
        and every range in earlier.ranges { @ranges.has(range) }))
}

// However many more readings are taken, and whatever they show, a failure stays a failure.
pub proof fn failure_is_final(earlier: Evidence, later: Evidence, limits: Limits) {
  require later.extends(earlier)

  claim if earlier.standing(limits).is_failure() { later.standing(limits).is_failure() }

  if is_permutation(later.ranges, earlier.ranges) { order_is_ignored(earlier, later) }
}

proof fn order_is_ignored(a: Evidence, b: Evidence) {
  require a.repeats == b.repeats, is_permutation(b.ranges, a.ranges)

  claim a.is_consistent == b.is_consistent
  claim a.combined == b.combined

  permutation_has_same_items(b.ranges, a.ranges)
  permutation_sum(b.ranges, a.ranges, range => range.low.units)
  permutation_sum(b.ranges, a.ranges, range => range.high.units)
  same_median(b.ranges, a.ranges, range => range.low)
  same_median(b.ranges, a.ranges, range => range.high)
  prove each_must_fit(a.repeats, a.ranges) == each_must_fit(b.repeats, b.ranges)
  if a.combined is some(first) and b.combined is some(second) {
    if not each_must_fit(a.repeats, a.ranges) and a.repeats.rule is :mean {
      prove is_mean(first, a.ranges) and is_mean(second, a.ranges)
    }
  }
}

proof fn same_median(a: [Range], b: [Range], end: fn(Range) -> Amount) {
  require is_permutation(a, b)

  claim twice_median(a.map(end)) == twice_median(b.map(end))

  same_order(a.map(end), b.map(end))
}

proof fn same_order(a: [Amount], b: [Amount]) {
  require is_permutation(a, b)

  claim a.sorted() == b.sorted()
}

// Whether some value is in all of the ranges.
fn overlap(ranges: [Range]) -> Bool {
  claim result == agree(ranges)

  highest = ranges.max_by(range => range.low) else return true
  ranges.all(range => range.high >= highest.low)
}

fn combine(rule: Rule, ranges: [Range]) -> Range {
  require not ranges.is_empty()
  claim is_fair_summary(result, ranges)
  claim follows(rule, result, ranges)

  match rule {
    :mean => mean(ranges)
    :median => median(ranges)
    :worst => Range.covering(ranges)
  }
}

// Rounds outward, so that rounding never helps a lens to fit.
fn mean(ranges: [Range]) -> Range {
  require not ranges.is_empty()
  claim is_fair_summary(result, ranges)
  claim is_mean(result, ranges)

  proof mean_is_among(ranges, range => range.low.units)
  proof mean_is_among(ranges, range => range.high.units)

  // A plan may allow any number of readings, so their total may not fit in an Int.
  lows = ranges.sum(range => i128(range.low.units))
  highs = ranges.sum(range => i128(range.high.units))
  Range {
    low: Amount.units(Int(lows.floor_div(ranges.size))),
    high: Amount.units(Int((highs + ranges.size - 1).floor_div(ranges.size))),
  }
}

proof fn mean_is_among(ranges: [Range], end: fn(Range) -> Int) {
  require ranges.size > 0
  claim any range in ranges { end(range) * ranges.size <= ranges.sum(end) }
  claim any range in ranges { end(range) * ranges.size >= ranges.sum(end) }
}

// Takes the median of each end. With an even count, that's the mean of the middle two.
fn median(ranges: [Range]) -> Range {
  require not ranges.is_empty()
  claim is_fair_summary(result, ranges)
  claim is_median(result, ranges)

  lows = ranges.map(range => range.low).sorted()
  highs = ranges.map(range => range.high).sorted()
  lower = (ranges.size - 1) / 2
  upper = ranges.size / 2
  mean([
    Range { low: lows[lower], high: highs[lower] },
    Range { low: lows[upper], high: highs[upper] },
  ])
}
