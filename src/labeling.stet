// Gives each lens in a lot its outcome.
import ./batches { Batches }
import ./bench { Bench }
import ./decisions { Decision, Lens, decide }
import ./physics { is_near_certificate }
import ./plans { Plan }
import ./readings { LensReading, ReferenceReading }
import ./serials { Serial, may_be_one_lens, may_be_rounded, refuse_unreliable }

// Callers reach this through lens_labeling.stet, which says how to use it.
pub fn label_lenses(
  plan: Plan,
  references: [ReferenceReading],
  readings: [LensReading],
  batches: Batches?,
) -> Map<Serial, Decision> {
  // It refuses a bad plan, a reference lens that's unknown or was read far off, and serials that
  // are rounded or ambiguous, and nothing else, whichever batches are chosen.
  claim succeeds
    == (plan.is_usable()
      and (every check in references {
        (any lens in plan.references { lens.name == check.reference })
          and is_near_certificate(plan, check)
      })
      and (every reading in readings { not may_be_rounded(reading.serial) })
      and every a in readings {
        every b in readings { not may_be_one_lens(a.serial, b.serial) }
      })

  // Every serial that was read in a chosen batch has a decision, and no other does. A Map has each
  // key just once.
  claim if succeeds {
    every reading in readings {
      if is_chosen(reading, batches) { result.has(reading.serial) }
    }
  }

  claim if succeeds {
    every serial, _ in result {
      any reading in readings { reading.serial == serial and is_chosen(reading, batches) }
    }
  }

  // Each decision is made from all of that serial's readings, in any batch, and no other lens's.
  claim if succeeds {
    every serial, decision in result {
      decision
        == decide(plan, Lens(Bench(plan, references), plan.repeats, rows_of(serial, readings)))
    }
  }

  // Those calls all return, which lets other proofs make them again.
  claim if succeeds {
    not plan.catalog.is_empty() and Bench(plan, references) returns _
  }

  claim if succeeds {
    every serial, _ in result {
      Lens(Bench(plan, references), plan.repeats, rows_of(serial, readings)) returns _
        and decide(
          plan,
          Lens(Bench(plan, references), plan.repeats, rows_of(serial, readings)),
        ) returns _
    }
  }

  plan.validate()
  bench = Bench(plan, references)
  histories = readings.group_by(reading => reading.serial)
  refuse_unreliable(histories.keys())

  var decisions = Map<Serial, Decision>()
  for serial, history in histories {
    invariant every reading in readings {
      if is_chosen(reading, batches) { _rest.has(reading.serial) or decisions.has(reading.serial) }
    }

    invariant every done, _ in decisions {
      any reading in readings { reading.serial == done and is_chosen(reading, batches) }
    }

    prove history == rows_of(serial, readings)
    prove every reading in readings { history.has(reading) == (reading.serial == serial) }

    // The batches choose lenses and not rows, since a row that's left out could be a failure.
    if batches is some(chosen) and not history.any(row => chosen.has(row.batch)) { continue }
    decisions[serial] = decide(plan, Lens(bench, plan.repeats, history))
  }

  decisions
}

pub spec fn is_chosen(reading: LensReading, batches: Batches?) -> Bool {
  if batches is some(chosen) { chosen.first <= reading.batch <= chosen.last } else { true }
}

pub spec fn rows_of(serial: Serial, readings: [LensReading]) -> [LensReading] {
  readings.filter(reading => reading.serial == serial)
}
