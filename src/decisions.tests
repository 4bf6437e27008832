import ./measures { Degrees }
import ./samples { lens, reference, sample_plan, span, spherical, toric }

// Batch 1 is steady, batch 2 has drifted, and batch 3 has no closing check.
fn decided(readings: [LensReading], plan: Plan = sample_plan()) -> Decision {
  bench = Bench(plan, [reference(0), reference(1), reference(2, 20.3)])
  decide(plan, Lens(bench, plan.repeats, readings))
}

fn summary(readings: [LensReading], plan: Plan = sample_plan()) -> Text {
  decision = decided(readings, plan)
  outcome = if decision.outcome is :label(label) { label.name } else { "{decision.outcome}" }
  "{outcome}, {decision.finding.measure}, {decision.finding.standing}"
}

fn toric_lens(marker: Degrees?) -> LensReading { LensReading { ..lens(19), power_2: 21, marker } }

test "a lens is labeled up to the edge of the narrowed tolerance" {
  expect summary([lens(each(19.8, 20.2))]) == "20, power, fits"
  expect summary([lens(each(19.799, 20.201, 20.299))]) == "remeasure, power, borderline"
  expect summary([lens(20.3)]) == "20.5, power, fits"
  expect summary([lens(each(19.599, 20.901))]) == "reject, power, outside_limits"
}

test "of the labels that fit, the nearest wins, and then the first" {
  catalog: List<Label> = [spherical("20.2", 20.2), spherical("20", 20)]
  plan = Plan { ..sample_plan(), catalog }
  expect summary([lens(20.099)], plan) == "20, power, fits"
  expect summary([lens(20.1)], plan) == "20.2, power, fits"
}

test "a label that fits beats a nearer one that doesn't" {
  catalog: List<Label> = [
    Label { ..spherical("premium", 20), max_flaws: 0 },
    spherical("plain", 20.1),
  ]
  expect summary([LensReading { ..lens(20), flaws: 1 }], Plan { ..sample_plan(), catalog })
    == "plain, power, fits"
}

test "a toric lens needs its marks aligned" {
  expect summary([toric_lens(4)]) == "20 T2, marker, fits"
  expect summary([toric_lens(4.001)]) == "remeasure, marker, borderline"
  expect summary([toric_lens(each(6.001, 90))]) == "reject, marker, outside_limits"
  expect summary([toric_lens(none)]) == "remeasure, marker, unknown(not_measured)"
}

test "a label that allows any alignment takes marks at a right angle" {
  plan = Plan { ..sample_plan(), catalog: [Label { ..toric(), marker_tolerance: 90 }] }
  expect summary([toric_lens(90)], plan) == "20 T2, marker, fits"
}

test "each other measure can decide" {
  expect summary([LensReading { ..lens(19.5), power_2: 20.5 }])
    == "reject, cylinder, outside_limits"
  expect summary([LensReading { ..lens(20), sharpness: 0.45 }]) == "20, sharpness, fits"
  expect summary([LensReading { ..lens(20), sharpness: 0.449 }])
    == "remeasure, sharpness, borderline"
  expect summary([LensReading { ..lens(20), sharpness: 0.409 }])
    == "reject, sharpness, outside_limits"
  expect summary([LensReading { ..lens(20.25), flaws: 2 }]) == "reject, flaws, outside_limits"
}

test "a bad bench labels no lens, and scraps one only for what its drift can't explain" {
  expect summary([lens(20, batch: 2)]) == "remeasure, power, unknown(bench_drifted)"
  expect summary([lens(20, batch: 3)]) == "remeasure, power, unknown(bench_unchecked)"
  expect summary([lens(35, batch: 2)]) == "reject, power, far_outside"
  expect summary([lens(35, batch: 3)]) == "remeasure, power, awaiting_check"
  expect summary([lens(35, batch: 2), lens(20)]) == "reject, power, far_outside"
  expect summary([lens(20.9, batch: 2), lens(20)]) == "20, power, fits"
}

test "a lens that a wide range keeps from one label may still get another" {
  plan = Plan { ..sample_plan(), catalog: [spherical("20", 20), spherical("20.2", 20.2)] }
  uncounted = each(lens(20.901, batch: 2), lens(20.901, batch: 3))
  expect summary([uncounted, lens(20)], plan) == "20.2, power, fits"
}

test "flaws that were seen on a bad bench still count" {
  scratched = LensReading { ..lens(20, batch: 2), flaws: 2 }
  expect summary([scratched, lens(20)]) == "reject, flaws, outside_limits"
}

test "a rejection shows the reading that failed" {
  blurred = LensReading { ..lens(20), sharpness: 0.3 }
  expect decided([lens(20), blurred, lens(20)]).finding == Finding {
    measure: :sharpness,
    standing: :outside_limits,
    range: span(0.28, 0.32),
    limits: Limits { min: 0.43 },
    readings: 3,
  }
}
