import ./samples { lens, reference, sample_plan }

const checks = [reference(0), reference(1), reference(2)]

fn outcomes(readings: [LensReading]) -> Text {
  decided = label_lenses(sample_plan(), checks, readings)
  decided
    .map((serial, decision) => {
      if decision.outcome is :label(label) {
        "{serial}={label.name}"
      } else {
        "{serial}={decision.outcome}"
      }
    })
    .join(" ")
}

test "each serial gets one outcome, from all of its readings and no others" {
  expect outcomes([
    lens(20.25, serial: "C"),
    lens(22, serial: "A"),
    lens(20.25, serial: "B"),
    lens(20.1, batch: 2, serial: "C"),
    lens(20, batch: 2, serial: "A"),
  ]) == "C=20 A=reject B=remeasure"
}

expect outcomes([]) == ""

test "a retest can't escape its record by another spelling" {
  expect outcomes([lens(22, serial: "A1"), lens(20, serial: "a1")]) fails AmbiguousSerials {
    first: "A1",
    second: "a1",
  }

  expect Serial.of(each("", "A1 ", "A 1", "A1\u{200b}", "=A1")) is none
  expect Serial.of("27-0109/a.1") is not none
}

test "a bad plan decides nothing" {
  expect label_lenses(Plan { ..sample_plan(), catalog: [] }, checks, [
    lens(20),
  ]) fails plans.BadPlan.empty_catalog
}
