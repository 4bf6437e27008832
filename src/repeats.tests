import ./samples { span }

const limits = Limits { min: 19.7, max: 20.3 }

// Each reading is uncertain by 0.1, and the plan allows three.
fn evidence(rule: Rule, readings: [Amount]) -> Evidence {
  estimates = readings.map(value => Estimate.known(Range.exactly(value).widened(0.1)))
  Evidence(Repeats { rule, max_readings: 3 }, estimates)
}

test "each rule combines the readings in its own way" {
  readings: List<Amount> = [20.25, 20.1, 20.13]
  expect evidence(:mean, readings).combined == span(20.06, 20.26)
  expect evidence(:median, readings).combined == span(20.03, 20.23)
  expect evidence(:worst, readings).combined == span(20, 20.35)
  expect evidence(:median, [20.25, 20.1]).combined == span(20.075, 20.275)
}

test "a mean is rounded outward, on either side of zero" {
  expect evidence(:mean, [20, 20, 20.001]).combined == span(19.9003, 20.1004)
  expect evidence(:mean, [-20, -20, -20.001]).combined == span(-20.1004, -19.9003)
}

test "a mean doesn't overflow when its readings' total would" {
  // Two of these add up to more than a million readings of the largest flaw count do.
  huge: Amount = each(900_000_000_000_000, -900_000_000_000_000)
  expect evidence(each(:mean, :median), [huge, huge]).combined == span(huge - 0.1, huge + 0.1)
}

test "a retest can settle a borderline reading" {
  rule: Rule = each(:mean, :median)
  expect evidence(rule, [20.25]).standing(limits) == :borderline
  expect evidence(rule, [20.25, 20.15]).standing(limits) == :fits
  expect evidence(rule, [20.25, 20.151]).standing(limits) == :borderline
}

test "no retest is asked for when it couldn't count" {
  expect evidence(:worst, [20.25]).standing(limits) == :still_borderline
  expect evidence(:mean, [20.25, 20.25, 20.25]).standing(limits) == :still_borderline
}

test "good retests don't erase a clear failure" {
  expect evidence(each(Rule.all), [20.401, 20, 20]).standing(limits) == :outside_limits
}

test "readings that contradict each other aren't averaged into a fit" {
  expect evidence(each(Rule.all), [19.75, 20.25]).standing(limits) == :readings_disagree
  expect evidence(each(Rule.all), [19.85, 20.15]).standing(limits) == :fits
}

test "beyond the plan's number of readings, every one has to fit" {
  expect evidence(:mean, [20.21, 20.21, 20.21, 20.02]).standing(limits) == :still_borderline
  expect evidence(:mean, [20.2, 20.2, 20.2, 20.02]).standing(limits) == :fits
}

test "readings that don't count use up no retests" {
  repeats = Repeats { rule: :mean, max_readings: 2 }
  void: List<Estimate> = [
    :not_measured,
    :wide(span(19.5, 20.5), :bench_drifted),
    :wide(span(19.5, 20.5), :bench_unchecked),
  ]
  expect Evidence(repeats, void).standing(limits) == :unknown(:bench_drifted)
  expect Evidence(repeats, void + [:known(span(20.2, 20.4))]).standing(limits) == :borderline
  expect Evidence(repeats, []).standing(limits) == :unknown(:not_measured)
}

test "the lowest wide range that gives the reason is the one shown" {
  repeats = Repeats { rule: :mean, max_readings: 3 }
  held: List<Estimate> = [
    :known(span(20, 20.2)),
    :wide(span(30, 31), :bench_unchecked),
    :wide(span(1, 2), :bench_unchecked),
  ]
  expect Evidence(repeats, held).standing(limits) == :awaiting_check
  expect Evidence(repeats, held).deciding_range(limits) == span(1, 2)

  lost = held + [
    :wide(span(35, 36), :bench_drifted),
    :wide(span(25, 26), :bench_drifted),
    :wide(span(19, 19.7), :bench_drifted),
  ]
  expect Evidence(repeats, lost).standing(limits) == :far_outside
  expect Evidence(repeats, lost).deciding_range(limits) == span(25, 26)
}

test "a power beyond the references loses labels as a drifted one does, and is named last" {
  repeats = Repeats { rule: :mean, max_readings: 3 }
  wide = span(19.5, 20.5)
  beyond: List<Estimate> = [:not_measured, :wide(wide, :beyond_references)]
  expect Evidence(repeats, beyond).standing(limits) == :unknown(:beyond_references)
  expect Evidence(repeats, beyond + [:wide(wide, :bench_unchecked)]).standing(limits)
    == :unknown(:bench_unchecked)
  expect Evidence(repeats, beyond + [:wide(wide, :bench_drifted)]).standing(limits)
    == :unknown(:bench_drifted)

  lost = Evidence(repeats, [
    :wide(span(35, 36), :bench_drifted),
    :wide(span(25, 26), :beyond_references),
    :known(span(20, 20.2)),
  ])
  expect lost.standing(limits) == :far_outside
  expect lost.deciding_range(limits) == span(25, 26)
}
