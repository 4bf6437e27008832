import ./checks { FarOffReference }
import ./measures { Diopters, Margin }
import ./samples { lens, outcomes, reference, sample_plan, steady_checks }

test "each serial gets one outcome, from all of its readings and no others" {
  expect outcomes([
    lens(20.25, serial: "C"),
    lens(22, serial: "A"),
    lens(20.25, serial: "B"),
    lens(20.1, batch: 2, serial: "C"),
    lens(20, batch: 2, serial: "A"),
  ]) == "C=20 A=reject B=remeasure"
}

expect outcomes([]) == ""

test "a lens in a chosen batch is decided from its rows in the other batches too" {
  // A failed in batch 1 and B in batch 2, and C needs both of its rows to fit.
  rows = [
    lens(22, serial: "A"),
    lens(20, serial: "B"),
    lens(20.25, serial: "C"),
    lens(20, batch: 2, serial: "A"),
    lens(22, batch: 2, serial: "B"),
    lens(20.1, batch: 2, serial: "C"),
  ]
  batch = each(1, 2)
  expect outcomes(rows, Batches { first: batch, last: batch }) == "A=reject B=reject C=20"
}

test "chosen lenses come in the order of their first rows in any batch" {
  rows = [lens(20, 1, "A"), lens(20, 2, "B"), lens(20, 1, "C"), lens(20, 2, "A")]
  expect outcomes(rows, Batches { first: 2, last: 2 }) == "A=20 B=20"
}

test "a lens isn't chosen by batches that lie between its rows" {
  expect outcomes([lens(20, batch: 1), lens(20, batch: 4)], Batches { first: 2, last: 3 }) == ""
}

test "a row with nothing in it still puts its lens in that batch" {
  empty = LensReading {
    ..lens(20, batch: 2),
    power_1: none,
    power_2: none,
    sharpness: none,
    flaws: none,
  }

  expect outcomes([lens(20), empty], Batches { first: 2, last: 2 }) == "A1=20"
}

test "a new check leaves a rejection alone, but another reading at an old one can undo it" {
  rows = [lens(20.95), lens(20.5, batch: 4)]
  retested = steady_checks[..] + [reference(3), reference(4)]
  expect label_lenses(sample_plan(), retested, rows, none)["A1"].outcome is :reject

  // Batch 1 turns out to have been measured on a bench that had drifted.
  expect label_lenses(sample_plan(), retested + [reference(1, 20.45)], rows, none)["A1"].outcome
    is :label(plans.Label { name: "20.5", .. })

  // Drift within its limit widens the range, so the failure is no longer a clear one.
  expect label_lenses(
    sample_plan(),
    steady_checks[..] + [reference(1, 20.1)],
    rows[..1],
    none,
  )["A1"].outcome is :remeasure
}

// 22 D is 1 D from the label's steep meridian, where its tolerances, the uncertainties and the
// drift limits come to 0.85 D.
test "a slope at one check and an offset at the other can excuse the drift limit twice" {
  plan = Plan {
    ..sample_plan(),
    repeats: plans.Repeats { rule: :median, max_readings: 3 },
    references: [
      plans.Reference { name: "R19", power: 19.2, sharpness: 0.6 },
      plans.Reference { name: "R20", power: 22, sharpness: 0.6 },
    ],
    by_power: each(none, some(plans.ByPower { reach: 1 })),
  }

  var references = List<ReferenceReading>()
  readings: List<(Diopters, Diopters)> = [(19.4, 22.2), (19, 22.2), (19.2, 22), (19.2, 22)]
  for after_batch, (weak, strong) in readings {
    references.push(ReferenceReading { ..reference(after_batch, weak), reference: "R19" })
    references.push(reference(after_batch, strong))
  }

  retest = LensReading { ..lens(19.1, batch: 3), power_2: 21.3, marker: 0 }
  rows = [LensReading { ..lens(19.2), power_2: 22, marker: 0 }, retest, retest]
  expect label_lenses(plan, references, rows, none)["A1"].outcome
    is :label(plans.Label { name: "20 T2", .. })

  further = [LensReading { ..rows[0], power_2: 22.001 }, retest, retest]
  expect label_lenses(plan, references, further, none)["A1"].outcome is :reject
}

test "a bad plan decides nothing" {
  expect label_lenses(
    Plan { ..sample_plan(), catalog: [] },
    steady_checks,
    [lens(20)],
    none,
  ) fails plans.BadPlan.empty_catalog
}

test "the largest numbers that may be supplied are decided exactly" {
  label = plans.Label {
    name: "any",
    power: 1000,
    power_tolerance: 1000,
    cylinder: 1000,
    cylinder_tolerance: 1000,
    marker_tolerance: 1000,
    min_sharpness: 0,
    max_flaws: 1_000_000_000,
  }

  uncertainty = plans.Uncertainty { power: 1000, cylinder: 1000, marker: 900, sharpness: 0.5 }
  plan = Plan { ..sample_plan(), uncertainty, catalog: [label] }
  decided = label_lenses(
    plan,
    steady_checks,
    [LensReading { ..lens(1000), power_1: 0, marker: -360 }],
    none,
  )
  expect decided["A1"].outcome is :remeasure

  perfect = Plan { ..plan, catalog: [plans.Label { ..label, cylinder: 0 }] }
  expect label_lenses(
    perfect,
    steady_checks,
    [LensReading { ..lens(1000), marker: 360 }],
    none,
  )["A1"].outcome is :label(_)
}

// Moves each power that's more than the drift limit plus 1 D off to just that far off.
fn pulled_in(plan: Plan, check: ReferenceReading) -> ReferenceReading {
  certified = plan.references.filter(known => known.name == check.reference)[0].power
  most = plan.max_drift.power + 1
  ReferenceReading {
    ..check,
    power_1: check.power_1.clamp(certified - most, certified + most),
    power_2: check.power_2.clamp(certified - most, certified + most),
  }
}

// Reference readings that are far off have to be refused, and then accepted once they're pulled in.
fn expect_one_outcome(plan: Plan, references: [ReferenceReading], one_lens: [LensReading]) {
  near = references.map(check => pulled_in(plan, check))
  if near != references {
    expect label_lenses(plan, references, one_lens, none) fails FarOffReference(_)
  }

  expect label_lenses(plan, near, one_lens, none).size == min(one_lens.size, 1)
}

test "any readings at all give one outcome" (
  readings: List<LensReading>,
  references: List<ReferenceReading>,
  max_drift: plans.MaxDrift,
  repeats: plans.Repeats,
) {
  plan = Plan { ..sample_plan(), max_drift, repeats }
  known = references.map(check => ReferenceReading { ..check, reference: "R20" })
  one_lens = readings.map(reading => LensReading { ..reading, serial: "A1" })
  expect_one_outcome(plan, known + steady_checks, one_lens)
}

test "any readings at all give one outcome with many reference lenses, pooled or not" (
  readings: List<LensReading>,
  references: List<(ReferenceReading, Diopters)>,
  max_drift: plans.MaxDrift,
  reach: Margin,
) {
  // These two keep the labels in reach, and each reading is of a reference lens of its own.
  var lenses: List<plans.Reference> = [
    plans.Reference { name: "low", power: 0, sharpness: 0.6 },
    plans.Reference { name: "high", power: 40, sharpness: 0.6 },
  ]
  var known = List<ReferenceReading>()
  for at, (check, power) in references {
    lenses.push(plans.Reference { name: "R{at}", power, sharpness: 0.6 })
    known.push(ReferenceReading { ..check, reference: "R{at}", after_batch: at % 2 })
  }

  by_power = each(none, some(plans.ByPower { reach }))
  plan = Plan { ..sample_plan(), max_drift, references: lenses, by_power }
  one_lens = readings.map(reading => LensReading { ..reading, serial: "A1", batch: 1 })
  expect_one_outcome(plan, known, one_lens)
}

test "any usable plan gives one outcome, on a bench that was checked" (
  readings: List<LensReading>,
  opening: ReferenceReading,
  closing: ReferenceReading,
  certified: plans.Reference,
  label: plans.Label,
  max_drift: plans.MaxDrift,
  repeats: plans.Repeats,
) {
  // These are the largest uncertainties that the label leaves room for.
  marker = label.marker_tolerance else 1000
  uncertainty = plans.Uncertainty {
    power: label.power_tolerance,
    cylinder: label.cylinder_tolerance,
    marker,
    sharpness: 1 - label.min_sharpness,
  }

  catalog: List<plans.Label> = [plans.Label { ..label, marker_tolerance: marker }]
  plan = Plan { uncertainty, max_drift, repeats, references: [certified], catalog }
  references = [
    ReferenceReading { ..opening, reference: certified.name, after_batch: 0 },
    ReferenceReading { ..closing, reference: certified.name, after_batch: 1 },
  ]
  one_lens = readings.map(reading => LensReading { ..reading, serial: "A1", batch: 1 })
  expect_one_outcome(plan, references, one_lens)
}
