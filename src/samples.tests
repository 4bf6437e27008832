// Sample values and helpers that the tests share.
import ./batches { Batches }
import ./labeling { label_lenses }
import ./measures { Diopters }
import ./plans { Label, MaxDrift, Plan, Reference, Repeats, Uncertainty }
import ./ranges { Amount, Range }
import ./readings { Batch, LensReading, ReferenceReading }
import ./serials { Serial }

pub fn span(low: Amount, high: Amount) -> Range { Range { low, high } }

pub fn spherical(name: plans.Name, power: Diopters) -> Label {
  Label {
    name,
    power,
    power_tolerance: 0.3,
    cylinder_tolerance: 0.3,
    min_sharpness: 0.43,
    max_flaws: 1,
  }
}

pub fn toric() -> Label {
  Label { ..spherical("20 T2", 20), cylinder: 2, marker_tolerance: 5 }
}

pub fn sample_plan() -> Plan {
  Plan {
    uncertainty: Uncertainty { power: 0.1, cylinder: 0.1, marker: 1, sharpness: 0.02 },
    max_drift: MaxDrift { power: 0.2, cylinder: 0.1, sharpness: 0.05 },
    repeats: Repeats { rule: :mean, max_readings: 3 },
    references: [
      Reference { name: "R10", power: 10, sharpness: 0.6 },
      Reference { name: "R20", power: 20, sharpness: 0.6 },
    ],
    catalog: [spherical("20", 20), spherical("20.5", 20.5), toric()],
  }
}

// A flawless spherical lens.
pub fn lens(power: Diopters, batch: Batch = 1, serial: Serial = "A1") -> LensReading {
  LensReading {
    serial,
    batch,
    power_1: power,
    power_2: power,
    marker: none,
    sharpness: 0.55,
    flaws: 0,
  }
}

// A reading of the 20-diopter reference lens.
pub fn reference(after_batch: Size, power: Diopters = 20) -> ReferenceReading {
  ReferenceReading { reference: "R20", after_batch, power_1: power, power_2: power, sharpness: 0.6 }
}

// The bench is exact on both sides of batches 1 and 2.
pub const steady_checks = [reference(0), reference(1), reference(2)]

// Each lens's label or outcome on that bench, as in "A=20 B=reject".
pub fn outcomes(readings: [LensReading], batches: Batches? = none) -> Text {
  decided = label_lenses(sample_plan(), steady_checks, readings, batches)
  decided
    .map((serial, decision) => {
      if decision.outcome is :label(label) {
        "{serial}={label.name}"
      } else {
        "{serial}={decision.outcome}"
      }
    })
    .join(" ")
}
