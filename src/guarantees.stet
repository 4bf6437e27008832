// What a caller of `label_lenses` can rely on, in terms of the plan and the rows that it passes.
// None of this runs.
import ./batches { Batches }
import ./bench {
  Bench, counts_on_a_good_bench, estimate_is_kept, nearby_errors_are_within_drift, range_is_exact,
  wide_range_is_exact,
}
import ./decisions { Lens, decide, rejection_is_final }
import ./estimates { Estimate }
import ./labeling { is_chosen, label_lenses, rows_of }
import ./measures { Diopters, Measure, amount }
import ./physics {
  could_be, could_roughly_be, could_show, counts, fine, has_drifted, is_between_good_readings,
  is_checked, is_excusable, keeps_promise, only_adds_checks, shown,
}
import ./plans { Label, Plan }
import ./point_laws {
  drift_near_is_drift, reach_changes_no_row_errors, row_errors_are_among_pooled,
  row_errors_are_kept, row_has_good_points, swapping_reverses_slope,
}
import ./ranges { Amount, Range }
import ./readings { LensReading, ReferenceReading }
import ./serials { Serial }

// No patient gets a lens that isn't what its label says, as long as each reading that counts was
// as near to the truth as the plan says.
pub proof fn label_is_true(
  plan: Plan,
  checks: [ReferenceReading],
  rows: [LensReading],
  batches: Batches?,
  serial: Serial,
  measure: Measure,
  truth: Amount,
) {
  require every row in rows {
    if row.serial == serial and counts(plan, checks, row, measure) {
      could_be(plan, checks, row, measure, truth.units)
    }
  }

  claim if label_lenses(plan, checks, rows, batches) returns decided {
    if decided.get(serial)?.outcome is some(:label(label)) {
      keeps_promise(label, measure, truth.units)
    }
  }

  if label_lenses(plan, checks, rows, batches) returns decided
      and decided.get(serial)?.outcome is some(:label(label)) {
    label_is_from_history(plan, checks, rows, batches, serial)
    bench = Bench(plan, checks)
    history = rows_of(serial, rows)
    lens = Lens(bench, plan.repeats, history)
    estimates_hold_truth(plan, bench, checks, history, measure, truth)
    known_all(
      history,
      row => bench.estimate(row, measure),
      range => holds_truth(range, measure, truth),
    )
    prove every range in lens.evidence(measure).ranges { holds_truth(range, measure, truth) }
    prove keeps_promise(label, measure, truth.units) by { cases measure }
  }
}

// No lens gets a label that any one power on its record contradicts, if a good bench read it. That
// holds whatever else is in that row, and whatever the retests show.
pub proof fn no_power_is_overlooked(
  plan: Plan,
  checks: [ReferenceReading],
  rows: [LensReading],
  batches: Batches?,
  row: LensReading,
  power: Diopters,
) {
  require rows.has(row), row.power_1 == power or row.power_2 == power
  require is_checked(checks, row.batch)
  require not has_drifted(plan, checks, row.batch, :power)
  require not has_drifted(plan, checks, row.batch, :cylinder)

  claim if label_lenses(plan, checks, rows, batches) returns decided {
    if decided.get(row.serial)?.outcome is some(:label(label)) { could_show(plan, label, power) }
  }

  if label_lenses(plan, checks, rows, batches) returns decided
      and decided.get(row.serial)?.outcome is some(:label(label)) {
    no_row_is_outside_label(plan, checks, rows, batches, row, :power)
    no_row_is_outside_label(plan, checks, rows, batches, row, :cylinder)
    bench = Bench(plan, checks)
    drift_near_is_drift(plan, checks, row)
    counts_on_a_good_bench(bench, plan, checks, row, :power)
    counts_on_a_good_bench(bench, plan, checks, row, :cylinder)
    row_could_show(plan, bench, checks, row, label, power)
  }
}

// A row that counts is held to its range, and any other to its wide range.
spec fn could_have_given(
  plan: Plan,
  checks: [ReferenceReading],
  row: LensReading,
  measure: Measure,
  truth: Int,
) -> Bool {
  if counts(plan, checks, row, measure) {
    could_be(plan, checks, row, measure, truth)
  } else {
    could_roughly_be(plan, checks, row, measure, truth)
  }
}

// No lens gets a label if one of its rows couldn't have come from a lens that is what the label
// promises. That holds whether or not the row counts, and whatever the retests show.
pub proof fn no_reading_is_forgotten(
  plan: Plan,
  checks: [ReferenceReading],
  rows: [LensReading],
  batches: Batches?,
  row: LensReading,
  measure: Measure,
  label: Label,
) {
  require rows.has(row)
  require every truth: Amount {
    if could_have_given(plan, checks, row, measure, truth.units) {
      not keeps_promise(label, measure, truth.units)
    }
  }

  claim if label_lenses(plan, checks, rows, batches) returns decided {
    if decided.get(row.serial)?.outcome is some(:label(given)) { given != label }
  }

  if label_lenses(plan, checks, rows, batches) returns decided
      and decided.get(row.serial)?.outcome is some(:label(_)) {
    no_row_is_outside_label(plan, checks, rows, batches, row, measure)
    row_is_outside(plan, Bench(plan, checks), checks, row, measure, label)
  }
}

// Whatever is in the reference readings, they can't get a lens a label that's far from a power on
// its record. That holds whether or not the row counts, and whatever the retests show.
pub proof fn no_reference_excuses_a_far_power(
  plan: Plan,
  checks: [ReferenceReading],
  rows: [LensReading],
  batches: Batches?,
  row: LensReading,
  label: Label,
) {
  require rows.has(row), shown(row, :power) is some(power) and not is_excusable(plan, label, power)

  claim if label_lenses(plan, checks, rows, batches) returns decided {
    if decided.get(row.serial)?.outcome is some(:label(given)) { given != label }
  }

  if label_lenses(plan, checks, rows, batches) returns _ {
    row_errors_are_among_pooled(plan, checks, row)
    no_reading_is_forgotten(plan, checks, rows, batches, row, :power, label)
  }
}

// With `by_power`, nobody vouches for a power that no good reference reading was near. Each check
// has one within the drift limit at or below the power and one at or above, give or take `reach`.
pub proof fn power_is_vouched_for(
  plan: Plan,
  checks: [ReferenceReading],
  row: LensReading,
  power: Diopters,
  after: Int,
) {
  require row.power_1 == power or row.power_2 == power, after == row.batch - 1 or after == row.batch

  claim if plan.by_power is some(setting) and Bench(plan, checks) returns bench {
    if bench.estimate(row, :power) returns estimate and estimate is :known(_) {
      is_between_good_readings(plan, checks, after, power, setting.reach)
    }
  }

  if Bench(plan, checks) returns bench { counts_on_a_good_bench(bench, plan, checks, row, :power) }
  row_has_good_points(plan, checks, row, power, after)
}

// Where a power counts with and without `by_power`, its range with it is no wider at either end.
pub proof fn by_power_is_never_wider(plan: Plan, checks: [ReferenceReading], row: LensReading) {
  spec pooled = Plan { ..plan, by_power: none }
  claim if Bench(plan, checks) returns bench and Bench(pooled, checks) returns pooled_bench {
    if bench.estimate(row, :power) returns estimate
        and pooled_bench.estimate(row, :power) returns pooled_estimate {
      if estimate is :known(range) and pooled_estimate is :known(pooled_range) {
        pooled_range.low <= range.low and range.high <= pooled_range.high
      }
    }
  }

  if Bench(plan, checks) returns bench and Bench(pooled, checks) returns pooled_bench {
    if bench.estimate(row, :power) returns estimate and estimate is :known(range) {
      row_errors_are_among_pooled(plan, checks, row)

      // Both ends of the narrower range could be true, and so the pooled range has them.
      range_is_exact(bench, plan, checks, row, :power, range.low)
      range_is_exact(bench, plan, checks, row, :power, range.high)
      range_is_exact(pooled_bench, pooled, checks, row, :power, range.low)
      range_is_exact(pooled_bench, pooled, checks, row, :power, range.high)
    }
  }
}

// Where a row's power and cylinder count with and without `by_power`, its cylinder has the same
// range in both. So leaving the setting out never leaves the bench's slope in a cylinder.
pub proof fn by_power_changes_no_cylinder(
  plan: Plan,
  checks: [ReferenceReading],
  row: LensReading,
) {
  spec pooled = Plan { ..plan, by_power: none }

  require counts(plan, checks, row, :power), counts(plan, checks, row, :cylinder)
  require counts(pooled, checks, row, :power), counts(pooled, checks, row, :cylinder)

  claim if Bench(plan, checks) returns bench and Bench(pooled, checks) returns pooled_bench {
    if bench.estimate(row, :cylinder) returns estimate
        and pooled_bench.estimate(row, :cylinder) returns pooled_estimate {
      estimate is :known(_) and pooled_estimate == estimate
    }
  }

  reach_changes_no_row_errors(plan, checks, row)
  if Bench(plan, checks) returns bench and Bench(pooled, checks) returns pooled_bench {
    counts_on_a_good_bench(bench, plan, checks, row, :cylinder)
    counts_on_a_good_bench(pooled_bench, pooled, checks, row, :cylinder)
    if bench.estimate(row, :cylinder) returns estimate
        and pooled_bench.estimate(row, :cylinder) returns pooled_estimate
        and estimate is :known(range)
        and pooled_estimate is :known(pooled_range) {
      prove every truth: Amount { range.has(truth) == pooled_range.has(truth) } by {
        range_is_exact(bench, plan, checks, row, :cylinder, truth)
        range_is_exact(pooled_bench, pooled, checks, row, :cylinder, truth)
      }

      prove pooled_range.has(range.low) and pooled_range.has(range.high)
      prove range.has(pooled_range.low) and range.has(pooled_range.high)
    }
  }
}

// README.md's advice for a bench that doesn't keep its directions apart. `row` and `checks` are
// what a bench with fixed directions would have given, and the others are what was written down.
pub proof fn margin_covers_swapped_directions(
  plan: Plan,
  checks: [ReferenceReading],
  row: LensReading,
  wider: Plan,
  written_checks: [ReferenceReading],
  written: LensReading,
  truth: Int,
) {
  require written == row
    or written == LensReading { ..row, power_1: row.power_2, power_2: row.power_1 }
  require wider.max_drift == plan.max_drift
  require wider.uncertainty.cylinder >= plan.uncertainty.cylinder + plan.max_drift.cylinder * 2
  require counts(plan, checks, row, :cylinder), counts(wider, written_checks, written, :cylinder)
  require wider.by_power == plan.by_power

  // The slope is found from the reference readings, so they have to be these ones.
  require wider.references == plan.references, written_checks.size == checks.size
  require every at, check in checks {
    written_checks[at] == check
      or written_checks[at]
        == ReferenceReading { ..check, power_1: check.power_2, power_2: check.power_1 }
  }

  claim if could_be(plan, checks, row, :cylinder, truth) {
    could_be(wider, written_checks, written, :cylinder, truth)
  }

  swapping_reverses_slope(plan, checks, row)
  row_errors_are_kept(plan, checks, wider, written_checks, written)
}

// A rejected lens stays rejected in a later run, whatever lens rows were added, wherever they were
// put, and whatever new checks of the bench came with them. The two runs may choose different
// batches, so long as the later one covers the lens.
pub proof fn rejection_survives_retests(
  plan: Plan,
  checks: [ReferenceReading],
  rows: [LensReading],
  batches: Batches?,
  later_checks: [ReferenceReading],
  later_rows: [LensReading],
  later_batches: Batches?,
  added: [LensReading],
  serial: Serial,
) {
  require only_adds_checks(checks, later_checks)
  require is_permutation(later_rows, rows + added)
  require any row in later_rows { row.serial == serial and is_chosen(row, later_batches) }

  claim if label_lenses(plan, checks, rows, batches) returns earlier {
    if label_lenses(plan, later_checks, later_rows, later_batches) returns later {
      if earlier.get(serial)?.outcome is some(:reject) {
        later.get(serial)?.outcome is some(:reject)
      }
    }
  }

  if label_lenses(plan, checks, rows, batches) returns earlier and earlier.has(serial) {
    if label_lenses(plan, later_checks, later_rows, later_batches) returns later {
      history = rows_of(serial, rows)
      retests = rows_of(serial, added)
      later_history = rows_of(serial, later_rows)
      permutation_has_same_items(later_rows, rows + added)
      prove later.has(serial)
      permutation_filter(later_rows, rows + added, row => row.serial == serial)
      filter_join(rows, added, row => row.serial == serial)
      prove is_permutation(later_history, history + retests)
      prove Bench(plan, checks) returns _
      prove Bench(plan, later_checks) returns _
      bench = Bench(plan, checks)
      later_bench = Bench(plan, later_checks)
      prove bench.is_from(plan, checks) and later_bench.is_from(plan, later_checks)
      prove Lens(bench, plan.repeats, history) returns _
      prove Lens(later_bench, plan.repeats, later_history) returns _
      lens = Lens(bench, plan.repeats, history)
      later_lens = Lens(later_bench, plan.repeats, later_history)
      prove lens.is_from(bench, plan.repeats, history)
      prove later_lens.is_from(later_bench, plan.repeats, later_history)
      prove earlier[serial] == decide(plan, lens)
      prove later[serial] == decide(plan, later_lens)
      prove every measure: Measure {
        later_lens.evidence(measure).extends(lens.evidence(measure))
      } by {
        permutation_has_same_items(later_history, history + retests)
        prove every row in history { later_history.has(row) }
        estimates_are_kept(plan, bench, checks, later_bench, later_checks, history, measure)
        record_grows(
          history,
          retests,
          later_history,
          row => bench.estimate(row, measure),
          row => later_bench.estimate(row, measure),
        )
      }

      rejection_is_final(plan, lens, later_lens)
    }
  }
}

// Choosing batches changes no lens's decision, so it can't hide a failure in another batch.
pub proof fn batches_change_no_decision(
  plan: Plan,
  checks: [ReferenceReading],
  rows: [LensReading],
  batches: Batches,
) {
  claim if label_lenses(plan, checks, rows, batches) returns chosen {
    if label_lenses(plan, checks, rows, none) returns whole {
      every serial, decision in chosen { whole.get(serial) == decision }
    }
  }
}

// The rest of this file holds the steps of those proofs.

// A lens that has a label may have it, by the evidence of all of its rows.
proof fn label_is_from_history(
  plan: Plan,
  checks: [ReferenceReading],
  rows: [LensReading],
  batches: Batches?,
  serial: Serial,
) {
  claim if label_lenses(plan, checks, rows, batches) returns decided
      and decided.get(serial)?.outcome is some(:label(label)) {
    Bench(plan, checks) returns bench
      and Lens(bench, plan.repeats, rows_of(serial, rows)) returns _
      and Lens(bench, plan.repeats, rows_of(serial, rows)).may_have(label)
  }
}

// Whether it has a range or a wide range that's wholly outside the label's limits.
spec fn is_outside(estimate: Estimate, label: Label, measure: Measure) -> Bool {
  estimate is :known(range) | :wide(range, _)
    and label.limits(measure) is some(limits)
    and range.is_outside(limits)
}

proof fn no_row_is_outside_label(
  plan: Plan,
  checks: [ReferenceReading],
  rows: [LensReading],
  batches: Batches?,
  row: LensReading,
  measure: Measure,
) {
  require rows.has(row)

  claim if label_lenses(plan, checks, rows, batches) returns decided
      and decided.get(row.serial)?.outcome is some(:label(label)) {
    Bench(plan, checks) returns bench
      and bench.estimate(row, measure) returns _
      and not is_outside(bench.estimate(row, measure), label, measure)
  }

  if label_lenses(plan, checks, rows, batches) returns decided
      and decided.get(row.serial)?.outcome is some(:label(_)) {
    label_is_from_history(plan, checks, rows, batches, row.serial)
    bench = Bench(plan, checks)
    history = rows_of(row.serial, rows)
    prove Lens(bench, plan.repeats, history).is_from(bench, plan.repeats, history)
    prove history.has(row)
    known_has(history, other => bench.estimate(other, measure), row)
    wide_has(history, other => bench.estimate(other, measure), row)
  }
}

spec fn holds_truth(range: Range, measure: Measure, truth: Amount) -> Bool {
  range.has(truth) and (measure is not :cylinder or truth >= 0)
}

proof fn estimates_hold_truth(
  plan: Plan,
  bench: Bench,
  checks: [ReferenceReading],
  history: [LensReading],
  measure: Measure,
  truth: Amount,
) {
  require bench.is_from(plan, checks)
  require every row in history { bench.estimate(row, measure) returns _ }
  require every row in history {
    if counts(plan, checks, row, measure) { could_be(plan, checks, row, measure, truth.units) }
  }

  claim every row in history {
    if bench.estimate(row, measure) is :known(range) { holds_truth(range, measure, truth) }
  } by {
    counts_on_a_good_bench(bench, plan, checks, row, measure)
    range_is_exact(bench, plan, checks, row, measure, truth)
  }
}

proof fn row_could_show(
  plan: Plan,
  bench: Bench,
  checks: [ReferenceReading],
  row: LensReading,
  label: Label,
  power: Diopters,
) {
  require bench.is_from(plan, checks), row.power_1 == power or row.power_2 == power
  require not has_drifted(plan, checks, row.batch, :power)
  require bench.estimate(row, :power) returns _, bench.estimate(row, :cylinder) returns _
  require bench.estimate(row, :power) is :known(_) | :wide(_, :beyond_references)
  require bench.estimate(row, :cylinder) is :known(_)
  require not is_outside(bench.estimate(row, :power), label, :power)
  require not is_outside(bench.estimate(row, :cylinder), label, :cylinder)

  claim could_show(plan, label, power)

  nearby_errors_are_within_drift(bench, plan, checks, row)

  // Each measure's range reaches the label's limits, and goes only so far from what was read.
  drift = amount(plan.max_drift.power).units
  if shown(row, :power) is some(mean) and shown(row, :cylinder) is some(difference) {
    is_beyond = bench.estimate(row, :power) is :wide(_, :beyond_references)
    power_slack = fine(label.power_tolerance)
      + fine(plan.uncertainty.power)
      + drift
      + (if is_beyond { drift } else { 0 })
    cylinder_slack = fine(label.cylinder_tolerance)
      + fine(plan.uncertainty.cylinder)
      + fine(plan.max_drift.cylinder)
      + (if is_beyond { 0 } else { drift * 2 })
    prove -power_slack <= mean - fine(label.power) <= power_slack
    prove -cylinder_slack <= max(difference, -difference) - fine(label.cylinder) <= cylinder_slack
  }
}

proof fn row_is_outside(
  plan: Plan,
  bench: Bench,
  checks: [ReferenceReading],
  row: LensReading,
  measure: Measure,
  label: Label,
) {
  require bench.is_from(plan, checks), bench.estimate(row, measure) returns _
  require every truth: Amount {
    if could_have_given(plan, checks, row, measure, truth.units) {
      not keeps_promise(label, measure, truth.units)
    }
  }

  claim is_outside(bench.estimate(row, measure), label, measure)

  // If any value in the row's range would keep the promise, the one nearest to the ideal would.
  ideal: Amount = match measure {
    :power => amount(label.power)
    :cylinder => amount(label.cylinder)
    :sharpness => 1
    :marker | :flaws => 0
  }

  prove keeps_promise(label, measure, ideal.units)
  if bench.estimate(row, measure) is :known(range) | :wide(range, _) {
    nearest = min(max(ideal, range.low), range.high)
    counts_on_a_good_bench(bench, plan, checks, row, measure)
    range_is_exact(bench, plan, checks, row, measure, nearest)
    wide_range_is_exact(bench, plan, checks, row, measure, nearest)
  }
}

proof fn estimates_are_kept(
  plan: Plan,
  bench: Bench,
  checks: [ReferenceReading],
  later: Bench,
  later_checks: [ReferenceReading],
  history: [LensReading],
  measure: Measure,
) {
  require bench.is_from(plan, checks), later.is_from(plan, later_checks)
  require only_adds_checks(checks, later_checks)
  require every row in history {
    bench.estimate(row, measure) returns _ and later.estimate(row, measure) returns _
  }

  claim every row in history {
    if bench.estimate(row, measure).is_final() {
      later.estimate(row, measure) == bench.estimate(row, measure)
    }
  } by {
    estimate_is_kept(plan, bench, checks, later, later_checks, row, measure)
  }
}

spec fn known(estimates: [Estimate]) -> [Range] {
  estimates.filter_map(estimate => estimate.range())
}

proof fn known_all(
  history: [LensReading],
  estimate: fn(LensReading) -> Estimate,
  is_good: fn(Range) -> Bool,
) {
  require every row in history {
    if estimate(row) is :known(range) { is_good(range) }
  }

  claim every range in known(history.map(estimate)) { is_good(range) }
}

proof fn known_has(
  history: [LensReading],
  estimate: fn(LensReading) -> Estimate,
  row: LensReading,
) {
  require history.has(row)

  claim if estimate(row) is :known(range) { known(history.map(estimate)).has(range) }
}

spec fn checked_wide(estimates: [Estimate]) -> [Range] {
  estimates.filter_map(estimate => estimate.checked_wide())
}

spec fn unchecked_wide(estimates: [Estimate]) -> [Range] {
  estimates.filter_map(estimate => estimate.unchecked_wide())
}

proof fn wide_has(history: [LensReading], estimate: fn(LensReading) -> Estimate, row: LensReading) {
  require history.has(row)

  claim if estimate(row).checked_wide() is some(wide) {
    checked_wide(history.map(estimate)).has(wide)
  }

  claim if estimate(row).unchecked_wide() is some(wide) {
    unchecked_wide(history.map(estimate)).has(wide)
  }
}

// `was` and `now` give what a row says in the earlier run and in the later one.
proof fn record_grows(
  history: [LensReading],
  retests: [LensReading],
  later_history: [LensReading],
  was: fn(LensReading) -> Estimate,
  now: fn(LensReading) -> Estimate,
) {
  require is_permutation(later_history, history + retests)
  require every row in history {
    if was(row).is_final() { now(row) == was(row) }
  }

  claim every wide in checked_wide(history.map(was)) {
    checked_wide(later_history.map(now)).has(wide)
  }

  claim is_permutation(known(later_history.map(now)), known(history.map(was)))
    or (known(later_history.map(now)).size > known(history.map(was)).size
      and every range in known(history.map(was)) { known(later_history.map(now)).has(range) })

  checked_wide_kept(history.map(was), history.map(now), retests.map(now), later_history.map(now))
  known_reordered(later_history.map(now), history.map(now) + retests.map(now))
  known_kept(history.map(was), history.map(now))
}

proof fn checked_wide_kept(was: [Estimate], now: [Estimate], added: [Estimate], later: [Estimate]) {
  require was.size == now.size, is_permutation(later, now + added)
  require every at in 0..was.size {
    if was[at].is_final() { now[at] == was[at] }
  }

  claim every wide in checked_wide(was) { checked_wide(later).has(wide) } by {
    checked_wide_has(was, wide)
  }
}

proof fn checked_wide_has(estimates: [Estimate], wide: Range) {
  claim checked_wide(estimates).has(wide)
    == any estimate in estimates { estimate.checked_wide() == wide }
}

proof fn known_reordered(a: [Estimate], b: [Estimate]) {
  require is_permutation(a, b)

  claim is_permutation(known(a), known(b))

  prove every range: Range { known(a).count_of(range) == known(b).count_of(range) } by {
    known_count(a, range)
  }
}

proof fn known_count(estimates: [Estimate], range: Range) {
  claim known(estimates).count_of(range) == estimates.count_of(:known(range))
}

proof fn known_kept(was: [Estimate], now: [Estimate]) {
  require was.size == now.size
  require every at in 0..was.size {
    if was[at] is :known(_) { now[at] == was[at] }
  }

  claim known(now) == known(was) or known(now).size > known(was).size
  claim every range in known(was) { known(now).has(range) }
}
