// Compares the library with a slow model on random lots. The model is written from the words of
// README.md and NOTES.md, in whole ten-thousandths, and calls none of the library's functions.
import random
import ./batches { Batches }
import ./labeling { label_lenses }
import ./measures { Measure, Number }
import ./plans { ByPower, Label, MaxDrift, Plan, Reference, Repeats, Rule, Uncertainty }
import ./readings { LensReading, ReferenceReading }
import ./samples { spherical, toric }
import ./serials { Serial }
import ./decisions
import ./report

data Lot { plan: Plan, references: List<ReferenceReading>, readings: List<LensReading> }

// The steps are coarse, so that values often land exactly on a limit or a tie.
fn near(edit rng: random.Rng, center: Number, step: Number, steps: Int) -> Number {
  center + step * (rng.below(2 * steps + 1) - steps)
}

fn one_of(edit rng: random.Rng, choices: [Number]) -> Number { choices[rng.below(choices.size)] }

// Each number is drawn by itself, so using one measure's figure for another changes some outcome.
fn random_plan(edit rng: random.Rng) -> Plan {
  var catalog: List<Label> = [
    spherical("20", 20),
    Label { ..spherical("20.25", 20.25), min_sharpness: 0.46, max_flaws: 0 },
    Label { ..toric(), cylinder: 0.5 },
  ]
  for edit label in catalog {
    label.power_tolerance = one_of(edit rng, [0.2, 0.3, 0.4])
    label.cylinder_tolerance = one_of(edit rng, [0.25, 0.3, 0.5])
  }

  rng.shuffle(edit catalog)
  Plan {
    uncertainty: Uncertainty {
      power: one_of(edit rng, [0, 0.05, 0.1, 0.125]),
      cylinder: one_of(edit rng, [0, 0.05, 0.1, 0.15]),
      marker: one_of(edit rng, [0, 1, 2]),
      sharpness: one_of(edit rng, [0, 0.02, 0.03]),
    },
    max_drift: MaxDrift {
      power: one_of(edit rng, [0.025, 0.1, 0.2]),
      cylinder: one_of(edit rng, [0.015, 0.06, 0.15]),
      sharpness: one_of(edit rng, [0.01, 0.03, 0.05]),
    },
    repeats: Repeats { rule: Rule.all[rng.below(3)], max_readings: 1 + rng.below(4) },
    references: [
      Reference { name: "R10", power: near(edit rng, 10, 0.001, 5), sharpness: 0.7 },
      Reference { name: "R20", power: 20, sharpness: near(edit rng, 0.6, 0.001, 5) },
    ],
    catalog,
  }
}

// The checks around batches 1 to 4, of which a few are missing. The others have up to
// `most_readings` each, and one reading in `wild_one_in` strays ten times as far as the rest.
fn random_references(
  edit rng: random.Rng,
  lenses: [Reference],
  most_readings: Int,
  wild_one_in: Int,
) -> List<ReferenceReading> {
  var references = List<ReferenceReading>()
  for after_batch in 0..=4 {
    for _ in 0..(if rng.below(10) == 0 { 0 } else { 1 + rng.below(most_readings) }) {
      certified = lenses[rng.below(lenses.size)]
      steps = if rng.below(wild_one_in) == 0 { 10 } else { 1 }
      power_1 = near(edit rng, certified.power, 0.025, steps)
      references.push(ReferenceReading {
        reference: certified.name,
        after_batch,
        power_1,
        power_2: near(edit rng, power_1, 0.015, steps),
        sharpness: near(edit rng, certified.sharpness, 0.01, steps),
      })
    }
  }

  references
}

// The readings of one lens. A few are at the very ends of the marker's and sharpness's scales.
fn random_history(edit rng: random.Rng, serial: Serial) -> List<LensReading> {
  var first = near(edit rng, 20, 0.05, 6)
  var second = first + if rng.below(2) == 0 { near(edit rng, 0.5, 0.05, 2) } else { 0 }
  if rng.below(2) == 0 { swap(edit first, edit second) }
  marker = if rng.below(10) == 0 { one_of(edit rng, [-90, 90, 270]) } else { 0 }
  sharpness = if rng.below(10) == 0 { one_of(edit rng, [0.02, 0.98]) } else { 0.52 }

  var history = List<LensReading>()
  for _ in 0..=rng.below(4) {
    half_turns = if marker == 0 { rng.below(3) - 1 } else { 0 }
    steps = if sharpness == 0.52 and rng.below(4) == 0 { 12 } else { 2 }
    has_powers = rng.below(12) > 0
    history.push(LensReading {
      serial,
      batch: 1 + rng.below(4),
      power_1: if has_powers { near(edit rng, first, 0.025, 4) } else { none },
      power_2: if has_powers { near(edit rng, second, 0.025, 4) } else { none },
      marker: if rng.below(5) == 0 {
        none
      } else {
        near(edit rng, marker + Number(180 * half_turns), 0.5, 10)
      },
      sharpness: if rng.below(20) == 0 { none } else { near(edit rng, sharpness, 0.01, steps) },
      flaws: if rng.below(20) == 0 { none } else if rng.below(10) == 0 { rng.below(3) } else { 0 },
    })
  }

  history
}

fn random_lot(seed: u64) -> Lot {
  var rng = random.new(seed)
  plan = random_plan(edit rng)
  references = random_references(edit rng, plan.references, most_readings: 2, wild_one_in: 8)
  var readings = List<LensReading>()
  for number in 0..12 { readings.append(random_history(edit rng, "S{number}")) }
  rng.shuffle(edit readings)
  Lot { plan, references, readings }
}

// The reference lenses are among the lenses' powers, and each check reads some of them. They're
// drawn on the same steps, so that a power is often at a point or just at the end of its reach.
fn random_lot_by_power(seed: u64) -> Lot {
  lot = random_lot(seed)
  var rng = random.new(~seed)
  powers: List<Number> = [19.35, near(edit rng, 19.8, 0.025, 4), 20, 20, 20.3, 20.65, 30]
  lenses = List.filled_by(powers.size, at => Reference {
    name: "R{at}",
    power: powers[at],
    sharpness: 0.6,
  })

  references = random_references(edit rng, lenses, most_readings: 9, wild_one_in: 20)
  by_power = ByPower { reach: one_of(edit rng, [0, 0.1, 0.25, 1]) }
  Lot { ..lot, plan: Plan { ..lot.plan, references: lenses, by_power }, references }
}

fn each_random_lot(seed: u64) -> Lot {
  if each(false, true) { random_lot_by_power(seed) } else { random_lot(seed) }
}

fn without_by_power(lot: Lot) -> Lot { Lot { ..lot, plan: Plan { ..lot.plan, by_power: none } } }

fn fine(number: Number) -> Int { number.units * 10 }

fn raw_value(reading: LensReading, measure: Measure) -> Int? {
  match measure {
    :power => (fine(try reading.power_1) + fine(try reading.power_2)) / 2
    :cylinder => fine(try reading.power_2) - fine(try reading.power_1)
    :marker => {
      angle = fine(try reading.marker)
      [-2, -1, 0, 1, 2].map(turns => (angle + turns * 1_800_000).abs()).min()
    }
    :sharpness => fine(try reading.sharpness)
    :flaws => (try reading.flaws) * 10_000
  }
}

fn bench_error(plan: Plan, reading: ReferenceReading, measure: Measure) -> Int {
  certified = plan.references.filter(lens => lens.name == reading.reference)[0]
  match measure {
    :power => (fine(reading.power_1) + fine(reading.power_2)) / 2 - fine(certified.power)
    :cylinder => fine(reading.power_2) - fine(reading.power_1)
    else => fine(reading.sharpness) - fine(certified.sharpness)
  }
}

// A measure's uncertainty and its drift limit.
fn allowances(plan: Plan, measure: Measure) -> (Int, Int?) {
  match measure {
    :power => (fine(plan.uncertainty.power), fine(plan.max_drift.power))
    :cylinder => (fine(plan.uncertainty.cylinder), fine(plan.max_drift.cylinder))
    :marker => (fine(plan.uncertainty.marker), none)
    :sharpness => (fine(plan.uncertainty.sharpness), fine(plan.max_drift.sharpness))
    :flaws => (0, none)
  }
}

// The errors on whichever reference readings are beside the batch.
fn model_errors(lot: Lot, batch: Int, measure: Measure) -> List<Int> {
  lot.references
    .filter(check => check.after_batch == batch - 1 or check.after_batch == batch)
    .map(check => bench_error(lot.plan, check, measure))
}

// A certified power, and the power errors of its readings at one check.
data Point { power: Int, errors: List<Int> }

fn model_points(lot: Lot, after_batch: Int) -> List<Point> {
  lot.references
    .filter(check => check.after_batch == after_batch)
    .group_by(check => lot.plan.references.filter(lens => lens.name == check.reference)[0].power)
    .map((power, checks) => {
      Point {
        power: fine(power),
        errors: checks.map(check => bench_error(lot.plan, check, :power)),
      }
    })
    .sorted_by(point => point.power)
}

// The points that a power uses. There are none if the check doesn't cover it.
fn model_used(points: [Point], power: Int, reach: Int) -> List<Point> {
  if points.first_where(point => point.power == power) is some(point) { return [point] }
  for at in 1..points.size {
    if points[at - 1].power < power < points[at].power { return [points[at - 1], points[at]] }
  }

  if points.first() is some(first) and 0 < first.power - power <= reach { return [first] }
  if points.last() is some(last) and 0 < power - last.power <= reach { return [last] }
  []
}

data Spot { low: Int, high: Int, errors: List<Int> }

fn model_spot(lot: Lot, after_batch: Int, power: Number) -> Spot? {
  reach = if lot.plan.by_power is some(setting) { fine(setting.reach) } else { far }
  used = model_used(model_points(lot, after_batch), fine(power), reach)
  errors = used.flat_map(point => point.errors)
  [a, b] = used else return Spot { low: try errors.min(), high: try errors.max(), errors }
  (along, width) = (fine(power) - a.power, b.power - a.power)
  (low, high) = (try a.errors.min(), try a.errors.max())
  Spot {
    low: low + (((try b.errors.min()) - low) * along).floor_div(width),
    high: high + (((try b.errors.max()) - high) * along).ceil_div(width),
    errors,
  }
}

// The error at `power_1` and at `power_2`, for each check that covers them both.
fn model_spots(lot: Lot, reading: LensReading) -> List<(Spot, Spot)> {
  [reading.batch - 1, reading.batch].filter_map(after_batch => {
    first = try model_spot(lot, after_batch, try reading.power_1)
    (first, try model_spot(lot, after_batch, try reading.power_2))
  })
}

type BenchState = good | drifted | unchecked | beyond

fn model_bench(lot: Lot, reading: LensReading, measure: Measure) -> BenchState {
  max_drift = allowances(lot.plan, measure).1 else return :good
  checked = lot.references.map(check => check.after_batch)
  if not checked.has(reading.batch - 1) or not checked.has(reading.batch) { return :unchecked }
  var errors = model_errors(lot, reading.batch, measure)
  if measure is :power and lot.plan.by_power is not none {
    spots = model_spots(lot, reading)
    if spots.size < 2 { return :beyond }
    errors = spots.flat_map(((first, second)) => first.errors + second.errors)
  }

  if errors.any(error => error.abs() > max_drift) { :drifted } else { :good }
}

// The errors that a reading which counts is corrected for. Only the least and the greatest matter.
fn model_corrections(lot: Lot, reading: LensReading, measure: Measure) -> List<Int> {
  pooled = model_errors(lot, reading.batch, measure)
  if model_bench(lot, reading, :power) is not :good { return pooled }
  spots = model_spots(lot, reading)
  match measure {
    :power if lot.plan.by_power is not none =>
      spots.flat_map(((a, b)) => [(a.low + b.low).floor_div(2), (a.high + b.high).ceil_div(2)])
    :cylinder => {
      differences = spots.flat_map(((a, b)) => [b.low - a.low, b.high - a.high])
      pooled.flat_map(error => differences.map(difference => error + difference))
    }
    else => pooled
  }
}

// This is the wide range unless the bench was good.
fn model_range(lot: Lot, reading: LensReading, measure: Measure) -> (Int, Int)? {
  value = try raw_value(reading, measure)
  (uncertainty, max_drift) = allowances(lot.plan, measure)
  var errors: List<Int> = [0]
  if max_drift is some(most) {
    if model_bench(lot, reading, measure) is :good {
      errors = model_corrections(lot, reading, measure)
    } else {
      seen = model_errors(lot, reading.batch, measure)
      widest = most + (seen.map(error => error.abs()).max() else 0)
      errors = [-widest, widest]
    }
  }

  var ends = errors.flat_map(error => [value - error - uncertainty, value - error + uncertainty])
  if measure is :cylinder | :marker {
    if ends.any(end => end < 0) and ends.any(end => end > 0) { ends.push(0) }
    ends = ends.map(end => end.abs())
  }

  if measure is :marker { ends = ends.map(end => min(end, 900_000)) }
  if measure is :sharpness { ends = ends.map(end => max(0, min(end, 10_000))) }
  (try ends.min(), try ends.max())
}

fn model_combined(repeats: Repeats, ranges: [(Int, Int)]) -> (Int, Int)? {
  if ranges.is_empty() { return none }
  lows = ranges.map(range => range.0).sorted()
  highs = ranges.map(range => range.1).sorted()
  n = ranges.size
  if repeats.rule is :worst or n > repeats.max_readings or lows[n - 1] > highs[0] {
    return (lows[0], highs[n - 1])
  }

  if repeats.rule is :mean { return (lows.sum().floor_div(n), highs.sum().ceil_div(n)) }
  if n % 2 == 1 { return (lows[n / 2], highs[n / 2]) }
  ((lows[n / 2 - 1] + lows[n / 2]).floor_div(2), (highs[n / 2 - 1] + highs[n / 2]).ceil_div(2))
}

const far = 1_000_000_000  // This stands for no limit.

fn model_limits(label: Label, measure: Measure) -> (Int, Int)? {
  match measure {
    :power => (fine(label.power - label.power_tolerance), fine(label.power + label.power_tolerance))
    :cylinder => (
      if label.cylinder > label.cylinder_tolerance {
        fine(label.cylinder - label.cylinder_tolerance)
      } else {
        -far
      },
      fine(label.cylinder + label.cylinder_tolerance),
    )
    :marker => (-far, fine(try label.marker_tolerance))
    :sharpness => (fine(label.min_sharpness), far)
    :flaws => (-far, label.max_flaws * 10_000)
  }
}

fn model_ranges(
  lot: Lot,
  serial: Str,
  measure: Measure,
  benches: [BenchState] = [:good],
) -> List<(Int, Int)> {
  lot.readings
    .filter(reading => reading.serial == serial and benches.has(model_bench(lot, reading, measure)))
    .filter_map(reading => model_range(lot, reading, measure))
}

// The lowest range from such a bench that's wholly outside the label's limits.
fn model_outside(
  lot: Lot,
  serial: Str,
  label: Label,
  measure: Measure,
  benches: [BenchState],
) -> (Int, Int)? {
  (least, most) = try model_limits(label, measure)
  model_ranges(lot, serial, measure, benches)
    .filter(range => range.1 < least or range.0 > most)
    .min()
}

// From the best to the worst.
type Grade =
  | fits
  | borderline
  | unknown
  | awaiting_check
  | far_outside
  | still_borderline
  | readings_disagree
  | outside_limits

fn model_grade(lot: Lot, serial: Str, label: Label, measure: Measure) -> Grade {
  (least, most) = model_limits(label, measure) else return :fits
  repeats = lot.plan.repeats
  ranges = model_ranges(lot, serial, measure)
  combined = model_combined(repeats, ranges)
  crosses = combined is some((low, high)) and (low < least or high > most)
  if model_outside(lot, serial, label, measure, [:good]) is not none { return :outside_limits }
  if crosses and ranges.any(a => ranges.any(b => a.1 < b.0)) { return :readings_disagree }
  if crosses and (repeats.rule is :worst or ranges.size >= repeats.max_readings) {
    return :still_borderline
  }

  if model_outside(lot, serial, label, measure, [:drifted, :beyond]) is not none {
    return :far_outside
  }

  if model_outside(lot, serial, label, measure, [:unchecked]) is not none { return :awaiting_check }
  if combined is none { :unknown } else if crosses { :borderline } else { :fits }
}

// The error in the worse of the two directions.
fn model_distance(lot: Lot, serial: Str, label: Label) -> Int {
  errors = [(Measure.power, label.power), (Measure.cylinder, label.cylinder)].map(
    ((measure, nominal)) => {
      wide = model_ranges(lot, serial, measure, [:drifted, :unchecked, :beyond])
      ends = wide.flat_map(range => [range.0, range.1])
      (low, high) = model_combined(lot.plan.repeats, model_ranges(lot, serial, measure))
        else (ends.min() else return 0, ends.max() else return 0)
      (low + high) * 2 - fine(nominal) * 4
    }
  )
  max((errors[0] - errors[1] / 2).abs(), (errors[0] + errors[1] / 2).abs())
}

// Why no reading of this measure counts.
fn model_gap(lot: Lot, serial: Str, measure: Measure) -> Str {
  measured = lot.readings.filter(reading => {
    reading.serial == serial and raw_value(reading, measure) is not none
  })

  benches = measured.map(reading => model_bench(lot, reading, measure))
  if benches.has(:drifted) { return "bench_drifted" }
  if benches.has(:unchecked) { return "bench_unchecked" }
  if benches.has(:beyond) { "beyond_references" } else { "not_measured" }
}

// The measure with the least room to a limit, counted in uncertainties.
fn model_closest(lot: Lot, serial: Str, label: Label) -> Measure {
  rooms = Measure.all.filter_map(measure => {
    (least, most) = try model_limits(label, measure)
    (low, high) = try model_combined(lot.plan.repeats, model_ranges(lot, serial, measure))
    (uncertainty, _) = allowances(lot.plan, measure)
    if uncertainty == 0 { return none }
    (F64(min(low - least, most - high)) / F64(uncertainty), measure)
  })

  rooms.sorted_by(pair => pair.0).first()?.1 else :power
}

fn model_cell(value: Int?) -> Text {
  if value is some(number) and number.abs() != far { "{F64(number) / 10_000.0}" } else { "" }
}

// The report's cells from `measure` on.
fn model_finding(lot: Lot, serial: Str, label: Label, measure: Measure) -> Text {
  grade = model_grade(lot, serial, label, measure)
  reason = if grade is :unknown { model_gap(lot, serial, measure) } else { grade.name }
  (least, most) = model_limits(label, measure) else panic("only a limit can decide")
  ranges = model_ranges(lot, serial, measure)
  shown = match grade {
    :outside_limits => model_outside(lot, serial, label, measure, [:good])
    :far_outside => model_outside(lot, serial, label, measure, [:drifted, :beyond])
    :awaiting_check => model_outside(lot, serial, label, measure, [:unchecked])
    else => model_combined(lot.plan.repeats, ranges)
  }

  cells = [shown?.0, shown?.1, some(least), some(most)].map(model_cell).join(",")
  "{measure},{reason},{cells},{ranges.size}"
}

fn model_row(lot: Lot, serial: Str) -> Text {
  catalog = lot.plan.catalog.sorted_by(label => model_distance(lot, serial, label))
  for (outcome, worst_allowed) in [
    ("label", Grade.fits),
    ("remeasure", Grade.unknown),
    ("remeasure", Grade.awaiting_check),
    ("reject", Grade.outside_limits),
  ] {
    for label in catalog {
      grades = Measure.all.map(measure => (measure, model_grade(lot, serial, label, measure)))
      (worst, grade) = grades.sorted_by(pair => -Int(pair.1))[0]
      if Int(grade) > Int(worst_allowed) { continue }
      name = if grade is :fits { label.name } else { "" }
      measure = if grade is :fits { model_closest(lot, serial, label) } else { worst }
      return "{serial},{outcome},{name},{model_finding(lot, serial, label, measure)}"
    }
  }

  panic("any grade is allowed in a rejection")
}

fn decided(lot: Lot) -> Map<Serial, decisions.Decision> {
  label_lenses(lot.plan, lot.references, lot.readings, none)
}

// Returns the report's rows, once each has been compared with the model's.
fn checked_rows(lot: Lot) -> List<Text> {
  var serials = List<Text>()
  for reading in lot.readings { serials.push_unique(reading.serial) }
  rows: List<Text> = report.to_csv(decided(lot)).lines()[1..].map(row => "{row}")
  expect rows.size == 12
  for at, serial in serials { expect rows[at] == model_row(lot, serial) }
  rows
}

test "every cell of the report is the model's" (seed: u64) {
  _ = checked_rows(each_random_lot(seed))
}

test "so it is without by_power, with reference lenses among the lenses' powers" (seed: u64) {
  _ = checked_rows(without_by_power(random_lot_by_power(seed)))
}

test "fixed lots agree too, and reach every label, deciding measure and reason" {
  set_time_limit(120s)
  rows = List.filled_by(400, seed => checked_rows(random_lot(u64(seed)))).flat_map(lot => lot)
  for measure in [Measure.power, :cylinder, :sharpness] {
    for label in ["20", "20.25", "20 T2"] {
      expect rows.any(row => row.contains(",label,{label},{measure},fits,"))
    }

    expect rows.any(row => row.contains(",reject,,{measure},far_outside,"))
    expect rows.any(row => row.contains(",remeasure,,{measure},awaiting_check,"))

    for gap in ["bench_drifted", "bench_unchecked", "not_measured"] {
      // If the cylinder is unchecked or wasn't measured then so is the power, which is named first.
      if measure is :cylinder and gap != "bench_drifted" { continue }
      expect rows.any(row => row.contains(",remeasure,,{measure},{gap},"))
    }
  }

  for measure in [Measure.power, :cylinder, :marker, :sharpness] {
    expect rows.any(row => row.contains(",remeasure,,{measure},borderline,"))
    for grade in [Grade.still_borderline, :readings_disagree, :outside_limits] {
      expect rows.any(row => row.contains(",reject,,{measure},{grade},"))
    }
  }

  for cells in [
    "label,20 T2,marker,fits",
    "marker,not_measured",
    "flaws,not_measured",
    "reject,,flaws,outside_limits",
  ] {
    expect rows.any(row => row.contains(cells))
  }
}

test "fixed lots agree with by_power too, and reach every reason for a power" {
  set_time_limit(120s)
  lots = List.filled_by(200, seed => checked_rows(random_lot_by_power(u64(seed))))
  for reason in [
    "fits", "borderline", "bench_drifted", "bench_unchecked", "beyond_references", "awaiting_check",
    "far_outside", "still_borderline", "readings_disagree", "outside_limits",
  ] {
    expect lots.any(rows => rows.any(row => row.contains(",power,{reason},")))
  }

  expect lots.any(rows => rows.any(row => row.contains(",label,20 T2,cylinder,fits,")))
}

// The lots have batches 1 to 4, so the fifth is empty.
test "a report on chosen batches has the model's row for each lens measured in them" (seed: u64) {
  lot = each_random_lot(seed)
  var serials = List<Text>()
  for reading in lot.readings { serials.push_unique(reading.serial) }
  rows = Map.of(serials, serial => (serial, model_row(lot, serial)))
  for first in 1..=5 {
    var measured = Set<Text>()
    for last in first..=5 {
      for reading in lot.readings {
        if reading.batch == last { measured.add(reading.serial) }
      }

      chosen = label_lenses(lot.plan, lot.references, lot.readings, Batches { first, last })
      expect report.to_csv(chosen).lines()[1..].join("\n")
        == serials.filter(serial => measured.has(serial)).map(serial => rows[serial]).join("\n")
    }
  }
}

test "the order of the rows changes no decision" (seed: u64) {
  lot = each_random_lot(seed)
  backward = Lot { ..lot, references: lot.references.reversed(), readings: lot.readings.reversed() }
  expect decided(backward) == decided(lot)
}

test "a rejected lens stays rejected as its readings come in" (seed: u64) {
  lot = each_random_lot(seed)
  var rejected = Set<Text>()
  for count in 1..=lot.readings.size {
    for serial, decision in label_lenses(lot.plan, lot.references, lot.readings[..count], none) {
      if decision.outcome is :reject {
        rejected.add(serial)
      } else {
        expect not rejected.has(serial)
      }
    }
  }
}

test "a rejected lens stays rejected as each batch and its checks come in" (seed: u64) {
  lot = each_random_lot(seed)
  var rejected = Set<Serial>()
  for batch in 1..=4 {
    // The closing check comes later than the lenses do.
    for checked in [batch - 1, batch] {
      references = lot.references.filter(check => check.after_batch <= checked)
      readings = lot.readings.filter(reading => reading.batch <= batch)
      run = label_lenses(lot.plan, references, readings, none)
      expect rejected.all(serial => run[serial].outcome is :reject)
      for serial, decision in run {
        if decision.outcome is :reject { rejected.add(serial) }
      }
    }
  }
}
