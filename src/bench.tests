import ./checks { FarOffReference, UnknownReference }
import ./measures { Diopters }
import ./plans { Reference }
import ./samples { lens, reference, sample_plan, span }

const steady = [reference(0), reference(1)]

fn estimate(checks: [ReferenceReading], reading: LensReading, measure: Measure) -> Estimate {
  Bench(sample_plan(), checks).estimate(reading, measure)
}

test "on a steady bench, each range is the reading give or take its uncertainty" {
  reading = LensReading { ..lens(19), power_2: 21.001, marker: -3, flaws: 2 }
  expect estimate(steady, reading, :power) == :known(span(19.9005, 20.1005))
  expect estimate(steady, reading, :cylinder) == :known(span(1.901, 2.101))
  expect estimate(steady, reading, :marker) == :known(span(2, 4))
  expect estimate(steady, reading, :sharpness) == :known(span(0.53, 0.57))
  expect estimate(steady, reading, :flaws) == :known(span(2, 2))
}

test "either direction may be the stronger" {
  expect estimate(steady, LensReading { ..lens(21), power_2: 19 }, :cylinder)
    == :known(span(1.9, 2.1))
}

test "a bench that reads high has its readings lowered" {
  checks = [reference(0, 20.15), reference(1, 20.15)]
  expect estimate(checks, lens(25), :power) == :known(span(24.75, 24.95))

  flattering = steady.map(check => ReferenceReading { ..check, sharpness: 0.64 })
  expect estimate(flattering, lens(25), :sharpness) == :known(span(0.49, 0.53))
}

test "drift during a batch widens the power's range, and not the cylinder's" {
  checks = [reference(0, 19.95), reference(1, 20.15)]
  expect estimate(checks, lens(25), :power) == :known(span(24.75, 25.15))
  expect estimate(checks, lens(25), :cylinder) == :known(span(0, 0.1))
}

test "drift in one direction is taken out of the cylinder" {
  checks = steady.map(check => ReferenceReading { ..check, power_2: 20.08 })
  expect estimate(checks, LensReading { ..lens(19), power_2: 21.08 }, :cylinder)
    == :known(span(1.9, 2.1))
  expect estimate(checks, LensReading { ..lens(21), power_2: 19.08 }, :cylinder)
    == :known(span(1.9, 2.1))
}

test "every reference reading beside the batch counts, and no other" {
  weak = ReferenceReading { ..reference(1, 9.9), reference: "R10" }
  checks = [reference(2), weak, reference(1), reference(0, 21.2), reference(3, 21.2)]
  expect estimate(checks, lens(25, batch: 2), :power) == :known(span(24.9, 25.2))
}

test "a batch needs a check on both sides" {
  checks = [reference(each(0, 1))]
  expect estimate(checks, lens(20), :power) == :wide(span(19.7, 20.3), :bench_unchecked)
  expect estimate(checks, lens(20), :cylinder) == :wide(span(0, 0.2), :bench_unchecked)
  expect estimate(checks, lens(20), :sharpness) == :wide(span(0.48, 0.62), :bench_unchecked)
  expect estimate(checks, lens(20), :flaws) == :known(span(0, 0))
}

test "drift beyond its limit isn't corrected, even if a second reference reading is good" {
  expect estimate([reference(0, 19.8), reference(1, 20.2)], lens(20), :power) is :known(_)

  checks = [reference(each(0, 1), each(19.799, 20.201)), reference(0), reference(1)]
  expect estimate(checks, lens(20), :power) == :wide(span(19.499, 20.501), :bench_drifted)
  expect estimate(checks, lens(20), :sharpness) is :known(_)
}

test "a wide range allows for the largest error beside the batch, either way" {
  expect estimate([reference(2, 21.2)], lens(20), :power)
    == :wide(span(19.7, 20.3), :bench_unchecked)
  expect estimate([reference(each(0, 1), each(19, 21))], lens(20), :power)
    == :wide(span(18.7, 21.3), :bench_unchecked)
  expect estimate([reference(0, 20.3), reference(1, 19.5), reference(2, 21.2)], lens(20), :power)
    == :wide(span(19.2, 20.8), :bench_drifted)
}

test "marks are the same half a turn later" {
  reading = LensReading { ..lens(20), marker: each(2, -2, 178, 182, -178, 358) }
  expect estimate(steady, reading, :marker) == :known(span(1, 3))
}

test "a row with no powers gives neither power nor cylinder" {
  reading = LensReading { ..lens(20), power_1: none, power_2: none }
  expect estimate(steady, reading, each(:power, :cylinder, :marker)) == :not_measured
}

test "a reference lens has to be in the plan" {
  expect Bench(sample_plan(), [
    ReferenceReading { ..reference(0), reference: "R99" },
  ]) fails UnknownReference { name: "R99" }
}

test "each power of a reference reading is held to the drift limit plus 1 D, by itself" {
  _ = Bench(sample_plan(), [
    ReferenceReading { ..reference(7, each(18.8, 21.2)), power_2: each(18.8, 21.2) },
  ])

  // The last two have a mean that's within the drift limit.
  pairs: List<(Diopters, Diopters)> = [
    (18.799, 20),
    (21.201, 20),
    (20, 18.799),
    (20, 21.201),
    (18.799, 21.2),
    (30, 10),
  ]
  for (power_1, power_2) in pairs {
    checks = [reference(0), ReferenceReading { ..reference(7), power_1, power_2 }]
    expect Bench(sample_plan(), checks) fails FarOffReference { name: "R20", after_batch: 7 }
  }
}

test "no marker is more than 90 degrees off" {
  expect estimate(steady, LensReading { ..lens(20), marker: each(90, -90, 270) }, :marker)
    == :known(span(89, 90))
  expect estimate(steady, LensReading { ..lens(20), marker: each(89.5, 90.5) }, :marker)
    == :known(span(88.5, 90))
}

test "no sharpness is below 0 or above 1" {
  expect estimate(steady, LensReading { ..lens(20), sharpness: 0 }, :sharpness)
    == :known(span(0, 0.02))
  expect estimate(steady, LensReading { ..lens(20), sharpness: 1 }, :sharpness)
    == :known(span(0.98, 1))

  flattering = steady.map(check => ReferenceReading { ..check, sharpness: 0.64 })
  expect estimate(flattering, LensReading { ..lens(20), sharpness: 0 }, :sharpness)
    == :known(span(0, 0))
}

fn by_power(checks: [ReferenceReading], reading: LensReading, measure: Measure) -> Estimate {
  Bench(Plan { ..sample_plan(), by_power: ByPower { reach: 2 } }, checks).estimate(reading, measure)
}

// A reading of the 10-diopter reference lens.
fn weak(after_batch: Size, power: Diopters = 10) -> ReferenceReading {
  ReferenceReading { ..reference(after_batch, power), reference: "R10" }
}

const toric_15 = LensReading { ..lens(14), power_2: 16 }

test "the slope in a cylinder spans that of the lows and of the highs, at both checks" {
  // Over 2 D, the first check's lows rise by 0.01 and its highs by 0.04. The second's fall by 0.02.
  checks = [weak(0), reference(0, 20.05), reference(0, 20.2), weak(1), reference(1, 19.9)]
  expect by_power(checks, toric_15, :cylinder) == :known(span(1.86, 2.12))
}

test "a cylinder is corrected for slope only if it and the power both count" {
  drifted = [weak(0), reference(0, 20.201), weak(1), reference(1, 20.201)]
  expect by_power(drifted, toric_15, :power) == :wide(span(14.499, 15.501), :bench_drifted)
  expect by_power(drifted, toric_15, :cylinder) == :known(span(1.9, 2.1))

  uncovered = [weak(0), reference(0, 20.2), reference(1, 20.2)]
  expect by_power(uncovered, toric_15, :power) == :wide(span(14.5, 15.5), :beyond_references)
  expect by_power(uncovered, toric_15, :cylinder) == :known(span(1.9, 2.1))

  skewed = [weak(0), reference(0), weak(1), ReferenceReading { ..reference(1), power_2: 20.2 }]
  expect by_power(skewed, toric_15, :power) == :known(span(14.85, 15.1))
  expect by_power(skewed, toric_15, :cylinder) == :wide(span(1.6, 2.4), :bench_drifted)
}

test "without by_power, drift on a far reference lens leaves the slope in a cylinder" {
  checks = [weak(0, 10.1), reference(0), weak(1, 10.1), reference(1)]
  expect estimate(checks, toric_15, :cylinder) == :known(span(1.92, 2.12))

  far = Reference { name: "R30", power: 30, sharpness: 0.6 }
  plan = Plan { ..sample_plan(), references: sample_plan().references + [far] }
  drifted = checks[..] + [ReferenceReading { ..reference(1, 30.201), reference: "R30" }]
  expect Bench(plan, drifted).estimate(toric_15, :cylinder) == :known(span(1.9, 2.1))
}

type Offset = measures.Number where -0.15 <= it <= 0.15
type Skew = measures.Number where -0.05 <= it <= 0.05
type Meridian = measures.Number where 10.2 <= it <= 19.8

// A bench whose error is straight from 10 to 20 D, and is `skew` higher in its second direction.
data StraightBench { at_10: Offset, at_20: Offset, skew: Skew }

fn StraightBench.shows(self, truth: Diopters) -> Diopters {
  rise = (@at_20 - @at_10).units * (truth - 10).units / 10_000
  truth + @at_10 + measures.Number.units(rise)
}

test "a lens's true power and cylinder are in its ranges, however the bench slopes" (
  bench: StraightBench,
  first: Meridian,
  second: Meridian,
) {
  checks = [weak(0), reference(0), weak(1), reference(1)].map(check => {
    power = bench.shows(check.power_1)
    ReferenceReading { ..check, power_1: power, power_2: power + bench.skew }
  })

  // There's no noise. This uncertainty is for rounding, and for finding the error at the powers
  // that were read and not at the true ones.
  plan = Plan {
    ..sample_plan(),
    uncertainty: Uncertainty { ..sample_plan().uncertainty, power: 0.02, cylinder: 0.02 },
    by_power: each(none, some(ByPower { reach: 1 })),
  }

  reading = LensReading { ..lens(bench.shows(first)), power_2: bench.shows(second) + bench.skew }
  for (measure, truth) in [
    (Measure.power, (amount(first) + amount(second)).div(2, :half_even)),
    (Measure.cylinder, amount(second - first).abs()),
  ] {
    expect Bench(plan, checks).estimate(reading, measure) is :known(range) and range.has(truth)
  }
}
