// Compares the library with a slow model on random lots. The model is written from the words of
// README.md and NOTES.md, in whole ten-thousandths, and calls none of the library's functions.
import random
import ./labeling { label_lenses }
import ./measures { Measure, Number }
import ./plans { Label, MaxDrift, Plan, Reference, Repeats, Rule, Uncertainty }
import ./readings { LensReading, ReferenceReading, Serial }
import ./samples { spherical, toric }
import ./decisions
import ./report

data Lot { plan: Plan, references: List<ReferenceReading>, readings: List<LensReading> }

// The steps are coarse, so that values often land exactly on a limit or a tie.
fn near(edit rng: random.Rng, center: Number, step: Number, steps: Int) -> Number {
  center + step * (rng.below(2 * steps + 1) - steps)
}

fn one_of(edit rng: random.Rng, choices: [Number]) -> Number { choices[rng.below(choices.size)] }

// Each number is drawn by itself, so using one measure's figure for another changes some outcome.
fn random_plan(edit rng: random.Rng) -> Plan {
  var catalog: List<Label> = [
    spherical("20", 20),
    Label { ..spherical("20.25", 20.25), min_sharpness: 0.46, max_flaws: 0 },
    Label { ..toric(), cylinder: 0.5 },
  ]
  for edit label in catalog {
    label.power_tolerance = one_of(edit rng, [0.2, 0.3, 0.4])
    label.cylinder_tolerance = one_of(edit rng, [0.25, 0.3, 0.5])
  }

  rng.shuffle(edit catalog)
  Plan {
    uncertainty: Uncertainty {
      power: one_of(edit rng, [0, 0.05, 0.1, 0.125]),
      cylinder: one_of(edit rng, [0, 0.05, 0.1, 0.15]),
      marker: one_of(edit rng, [0, 1, 2]),
      sharpness: one_of(edit rng, [0, 0.02, 0.03]),
    },
    max_drift: MaxDrift {
      power: one_of(edit rng, [0.025, 0.1, 0.2]),
      cylinder: one_of(edit rng, [0.015, 0.06, 0.15]),
      sharpness: one_of(edit rng, [0.01, 0.03, 0.05]),
    },
    repeats: Repeats { rule: Rule.all[rng.below(3)], max_readings: 1 + rng.below(4) },
    references: [
      Reference { name: "R10", power: near(edit rng, 10, 0.001, 5), sharpness: 0.7 },
      Reference { name: "R20", power: 20, sharpness: near(edit rng, 0.6, 0.001, 5) },
    ],
    catalog,
  }
}

fn random_references(edit rng: random.Rng, plan: Plan) -> List<ReferenceReading> {
  var references = List<ReferenceReading>()
  for after_batch in 0..=4 {
    for _ in 0..(if rng.below(10) == 0 { 0 } else { 1 + rng.below(2) }) {
      certified = plan.references[rng.below(2)]
      steps = if rng.below(8) == 0 { 10 } else { 1 }
      power_1 = near(edit rng, certified.power, 0.025, steps)
      references.push(ReferenceReading {
        reference: certified.name,
        after_batch,
        power_1,
        power_2: near(edit rng, power_1, 0.015, steps),
        sharpness: near(edit rng, certified.sharpness, 0.01, steps),
      })
    }
  }

  references
}

// The readings of one lens. A few are at the very ends of the marker's and sharpness's scales.
fn random_history(edit rng: random.Rng, serial: Serial) -> List<LensReading> {
  var first = near(edit rng, 20, 0.05, 6)
  var second = first + if rng.below(2) == 0 { near(edit rng, 0.5, 0.05, 2) } else { 0 }
  if rng.below(2) == 0 { swap(edit first, edit second) }
  marker = if rng.below(10) == 0 { one_of(edit rng, [-90, 90, 270]) } else { 0 }
  sharpness = if rng.below(10) == 0 { one_of(edit rng, [0.02, 0.98]) } else { 0.52 }

  var history = List<LensReading>()
  for _ in 0..=rng.below(4) {
    half_turns = if marker == 0 { rng.below(3) - 1 } else { 0 }
    steps = if sharpness == 0.52 and rng.below(4) == 0 { 12 } else { 2 }
    has_powers = rng.below(12) > 0
    history.push(LensReading {
      serial,
      batch: 1 + rng.below(4),
      power_1: if has_powers { near(edit rng, first, 0.025, 4) } else { none },
      power_2: if has_powers { near(edit rng, second, 0.025, 4) } else { none },
      marker: if rng.below(5) == 0 {
        none
      } else {
        near(edit rng, marker + Number(180 * half_turns), 0.5, 10)
      },
      sharpness: if rng.below(20) == 0 { none } else { near(edit rng, sharpness, 0.01, steps) },
      flaws: if rng.below(20) == 0 { none } else if rng.below(10) == 0 { rng.below(3) } else { 0 },
    })
  }

  history
}

fn random_lot(seed: u64) -> Lot {
  var rng = random.new(seed)
  plan = random_plan(edit rng)
  references = random_references(edit rng, plan)
  var readings = List<LensReading>()
  for number in 0..12 { readings.append(random_history(edit rng, "S{number}")) }
  rng.shuffle(edit readings)
  Lot { plan, references, readings }
}

fn fine(number: Number) -> Int { number.units * 10 }

fn raw_value(reading: LensReading, measure: Measure) -> Int? {
  match measure {
    :power => (fine(try reading.power_1) + fine(try reading.power_2)) / 2
    :cylinder => fine(try reading.power_2) - fine(try reading.power_1)
    :marker => {
      angle = fine(try reading.marker)
      [-2, -1, 0, 1, 2].map(turns => (angle + turns * 1_800_000).abs()).min()
    }
    :sharpness => fine(try reading.sharpness)
    :flaws => (try reading.flaws) * 10_000
  }
}

fn bench_error(plan: Plan, reading: ReferenceReading, measure: Measure) -> Int {
  certified = plan.references.filter(lens => lens.name == reading.reference)[0]
  match measure {
    :power => (fine(reading.power_1) + fine(reading.power_2)) / 2 - fine(certified.power)
    :cylinder => fine(reading.power_2) - fine(reading.power_1)
    else => fine(reading.sharpness) - fine(certified.sharpness)
  }
}

// A measure's uncertainty and its drift limit.
fn allowances(plan: Plan, measure: Measure) -> (Int, Int?) {
  match measure {
    :power => (fine(plan.uncertainty.power), fine(plan.max_drift.power))
    :cylinder => (fine(plan.uncertainty.cylinder), fine(plan.max_drift.cylinder))
    :marker => (fine(plan.uncertainty.marker), none)
    :sharpness => (fine(plan.uncertainty.sharpness), fine(plan.max_drift.sharpness))
    :flaws => (0, none)
  }
}

// The errors on whichever reference readings are beside the batch.
fn model_errors(lot: Lot, batch: Int, measure: Measure) -> List<Int> {
  lot.references
    .filter(check => check.after_batch == batch - 1 or check.after_batch == batch)
    .map(check => bench_error(lot.plan, check, measure))
}

type BenchState = good | drifted | unchecked

fn model_bench(lot: Lot, batch: Int, measure: Measure) -> BenchState {
  max_drift = allowances(lot.plan, measure).1 else return :good
  checked = lot.references.map(check => check.after_batch)
  if not checked.has(batch - 1) or not checked.has(batch) { return :unchecked }
  if model_errors(lot, batch, measure).any(error => error.abs() > max_drift) { return :drifted }
  :good
}

// This is the wide range unless the bench was good.
fn model_range(lot: Lot, reading: LensReading, measure: Measure) -> (Int, Int)? {
  value = try raw_value(reading, measure)
  (uncertainty, max_drift) = allowances(lot.plan, measure)
  var errors: List<Int> = [0]
  if max_drift is some(most) {
    errors = model_errors(lot, reading.batch, measure)
    if model_bench(lot, reading.batch, measure) is not :good {
      widest = most + (errors.map(error => error.abs()).max() else 0)
      errors = [-widest, widest]
    }
  }

  var ends = errors.flat_map(error => [value - error - uncertainty, value - error + uncertainty])
  if measure is :cylinder | :marker {
    if ends.any(end => end < 0) and ends.any(end => end > 0) { ends.push(0) }
    ends = ends.map(end => end.abs())
  }

  if measure is :marker { ends = ends.map(end => min(end, 900_000)) }
  if measure is :sharpness { ends = ends.map(end => max(0, min(end, 10_000))) }
  (try ends.min(), try ends.max())
}

fn model_combined(repeats: Repeats, ranges: [(Int, Int)]) -> (Int, Int)? {
  if ranges.is_empty() { return none }
  lows = ranges.map(range => range.0).sorted()
  highs = ranges.map(range => range.1).sorted()
  n = ranges.size
  if repeats.rule is :worst or n > repeats.max_readings or lows[n - 1] > highs[0] {
    return (lows[0], highs[n - 1])
  }

  if repeats.rule is :mean { return (lows.sum().floor_div(n), highs.sum().ceil_div(n)) }
  if n % 2 == 1 { return (lows[n / 2], highs[n / 2]) }
  ((lows[n / 2 - 1] + lows[n / 2]).floor_div(2), (highs[n / 2 - 1] + highs[n / 2]).ceil_div(2))
}

const far = 1_000_000_000  // This stands for no limit.

fn model_limits(label: Label, measure: Measure) -> (Int, Int)? {
  match measure {
    :power => (fine(label.power - label.power_tolerance), fine(label.power + label.power_tolerance))
    :cylinder => (
      if label.cylinder > label.cylinder_tolerance {
        fine(label.cylinder - label.cylinder_tolerance)
      } else {
        -far
      },
      fine(label.cylinder + label.cylinder_tolerance),
    )
    :marker => (-far, fine(try label.marker_tolerance))
    :sharpness => (fine(label.min_sharpness), far)
    :flaws => (-far, label.max_flaws * 10_000)
  }
}

fn model_ranges(
  lot: Lot,
  serial: Str,
  measure: Measure,
  bench: BenchState = :good,
) -> List<(Int, Int)> {
  lot.readings
    .filter(
      reading => reading.serial == serial and model_bench(lot, reading.batch, measure) == bench
    )
    .filter_map(reading => model_range(lot, reading, measure))
}

// The lowest range from such a bench that's wholly outside the label's limits.
fn model_outside(
  lot: Lot,
  serial: Str,
  label: Label,
  measure: Measure,
  bench: BenchState,
) -> (Int, Int)? {
  (least, most) = try model_limits(label, measure)
  model_ranges(lot, serial, measure, bench).filter(range => range.1 < least or range.0 > most).min()
}

// From the best to the worst.
type Grade =
  | fits
  | borderline
  | unknown
  | awaiting_check
  | far_outside
  | still_borderline
  | readings_disagree
  | outside_limits

fn model_grade(lot: Lot, serial: Str, label: Label, measure: Measure) -> Grade {
  (least, most) = model_limits(label, measure) else return :fits
  repeats = lot.plan.repeats
  ranges = model_ranges(lot, serial, measure)
  combined = model_combined(repeats, ranges)
  crosses = combined is some((low, high)) and (low < least or high > most)
  if model_outside(lot, serial, label, measure, :good) is not none { return :outside_limits }
  if crosses and ranges.any(a => ranges.any(b => a.1 < b.0)) { return :readings_disagree }
  if crosses and (repeats.rule is :worst or ranges.size >= repeats.max_readings) {
    return :still_borderline
  }

  if model_outside(lot, serial, label, measure, :drifted) is not none { return :far_outside }
  if model_outside(lot, serial, label, measure, :unchecked) is not none { return :awaiting_check }
  if combined is none { :unknown } else if crosses { :borderline } else { :fits }
}

// The error in the worse of the two directions.
fn model_distance(lot: Lot, serial: Str, label: Label) -> Int {
  errors = [(Measure.power, label.power), (Measure.cylinder, label.cylinder)].map(
    ((measure, nominal)) => {
      wide = model_ranges(lot, serial, measure, :drifted)
        + model_ranges(lot, serial, measure, :unchecked)
      ends = wide.flat_map(range => [range.0, range.1])
      (low, high) = model_combined(lot.plan.repeats, model_ranges(lot, serial, measure))
        else (ends.min() else return 0, ends.max() else return 0)
      (low + high) * 2 - fine(nominal) * 4
    }
  )
  max((errors[0] - errors[1] / 2).abs(), (errors[0] + errors[1] / 2).abs())
}

// Why no reading of this measure counts.
fn model_gap(lot: Lot, serial: Str, measure: Measure) -> Str {
  measured = lot.readings.filter(reading => {
    reading.serial == serial and raw_value(reading, measure) is not none
  })

  checked = lot.references.map(check => check.after_batch)
  if measured.is_empty() { return "not_measured" }
  if measured.any(reading => checked.has(reading.batch - 1) and checked.has(reading.batch)) {
    "bench_drifted"
  } else {
    "bench_unchecked"
  }
}

// The measure with the least room to a limit, counted in uncertainties.
fn model_closest(lot: Lot, serial: Str, label: Label) -> Measure {
  rooms = Measure.all.filter_map(measure => {
    (least, most) = try model_limits(label, measure)
    (low, high) = try model_combined(lot.plan.repeats, model_ranges(lot, serial, measure))
    (uncertainty, _) = allowances(lot.plan, measure)
    if uncertainty == 0 { return none }
    (F64(min(low - least, most - high)) / F64(uncertainty), measure)
  })

  rooms.sorted_by(pair => pair.0).first()?.1 else :power
}

fn model_cell(value: Int?) -> Text {
  if value is some(number) and number.abs() != far { "{F64(number) / 10_000.0}" } else { "" }
}

// The report's cells from `measure` on.
fn model_finding(lot: Lot, serial: Str, label: Label, measure: Measure) -> Text {
  grade = model_grade(lot, serial, label, measure)
  reason = if grade is :unknown { model_gap(lot, serial, measure) } else { grade.name }
  (least, most) = model_limits(label, measure) else panic("only a limit can decide")
  ranges = model_ranges(lot, serial, measure)
  shown = match grade {
    :outside_limits => model_outside(lot, serial, label, measure, :good)
    :far_outside => model_outside(lot, serial, label, measure, :drifted)
    :awaiting_check => model_outside(lot, serial, label, measure, :unchecked)
    else => model_combined(lot.plan.repeats, ranges)
  }

  cells = [shown?.0, shown?.1, some(least), some(most)].map(model_cell).join(",")
  "{measure},{reason},{cells},{ranges.size}"
}

fn model_row(lot: Lot, serial: Str) -> Text {
  catalog = lot.plan.catalog.sorted_by(label => model_distance(lot, serial, label))
  for (outcome, worst_allowed) in [
    ("label", Grade.fits),
    ("remeasure", Grade.unknown),
    ("remeasure", Grade.awaiting_check),
    ("reject", Grade.outside_limits),
  ] {
    for label in catalog {
      grades = Measure.all.map(measure => (measure, model_grade(lot, serial, label, measure)))
      (worst, grade) = grades.sorted_by(pair => -Int(pair.1))[0]
      if Int(grade) > Int(worst_allowed) { continue }
      name = if grade is :fits { label.name } else { "" }
      measure = if grade is :fits { model_closest(lot, serial, label) } else { worst }
      return "{serial},{outcome},{name},{model_finding(lot, serial, label, measure)}"
    }
  }

  panic("any grade is allowed in a rejection")
}

fn decided(lot: Lot) -> Map<Serial, decisions.Decision> {
  label_lenses(lot.plan, lot.references, lot.readings)
}

// Returns the report's rows, once each has been compared with the model's.
fn checked_rows(lot: Lot) -> List<Text> {
  var serials = List<Text>()
  for reading in lot.readings { serials.push_unique(reading.serial) }
  rows: List<Text> = report.to_csv(decided(lot)).lines()[1..].map(row => "{row}")
  expect rows.size == 12
  for at, serial in serials { expect rows[at] == model_row(lot, serial) }
  rows
}

test "every cell of the report is the model's" (seed: u64) { _ = checked_rows(random_lot(seed)) }

test "fixed lots agree too, and reach every label, deciding measure and reason" {
  set_time_limit(120s)
  rows = List.filled_by(400, seed => checked_rows(random_lot(u64(seed)))).flat_map(lot => lot)
  for measure in [Measure.power, :cylinder, :sharpness] {
    for label in ["20", "20.25", "20 T2"] {
      expect rows.any(row => row.contains(",label,{label},{measure},fits,"))
    }

    expect rows.any(row => row.contains(",reject,,{measure},far_outside,"))
    expect rows.any(row => row.contains(",remeasure,,{measure},awaiting_check,"))

    for gap in ["bench_drifted", "bench_unchecked", "not_measured"] {
      // If the cylinder is unchecked or wasn't measured then so is the power, which is named first.
      if measure is :cylinder and gap != "bench_drifted" { continue }
      expect rows.any(row => row.contains(",remeasure,,{measure},{gap},"))
    }
  }

  for measure in [Measure.power, :cylinder, :marker, :sharpness] {
    expect rows.any(row => row.contains(",remeasure,,{measure},borderline,"))
    for grade in [Grade.still_borderline, :readings_disagree, :outside_limits] {
      expect rows.any(row => row.contains(",reject,,{measure},{grade},"))
    }
  }

  for cells in [
    "label,20 T2,marker,fits",
    "marker,not_measured",
    "flaws,not_measured",
    "reject,,flaws,outside_limits",
  ] {
    expect rows.any(row => row.contains(cells))
  }
}

test "the order of the rows changes no decision" (seed: u64) {
  lot = random_lot(seed)
  backward = Lot { ..lot, references: lot.references.reversed(), readings: lot.readings.reversed() }
  expect decided(backward) == decided(lot)
}

test "a rejected lens stays rejected as its readings come in" (seed: u64) {
  lot = random_lot(seed)
  var rejected = Set<Text>()
  for count in 1..=lot.readings.size {
    for serial, decision in label_lenses(lot.plan, lot.references, lot.readings[..count]) {
      if decision.outcome is :reject {
        rejected.add(serial)
      } else {
        expect not rejected.has(serial)
      }
    }
  }
}

test "a rejected lens stays rejected as each batch and its checks come in" (seed: u64) {
  lot = random_lot(seed)
  var rejected = Set<Serial>()
  for batch in 1..=4 {
    // The closing check comes later than the lenses do.
    for checked in [batch - 1, batch] {
      references = lot.references.filter(check => check.after_batch <= checked)
      readings = lot.readings.filter(reading => reading.batch <= batch)
      run = label_lenses(lot.plan, references, readings)
      expect rejected.all(serial => run[serial].outcome is :reject)
      for serial, decision in run {
        if decision.outcome is :reject { rejected.add(serial) }
      }
    }
  }
}
