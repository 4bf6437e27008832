// Sample values that the tests share.
import ./measures { Diopters }
import ./plans { Label, MaxDrift, Plan, Reference, Repeats, Uncertainty }
import ./ranges { Amount, Range }

pub fn span(low: Amount, high: Amount) -> Range { Range { low, high } }

pub fn spherical(name: plans.Name, power: Diopters) -> Label {
  Label {
    name,
    power,
    power_tolerance: 0.3,
    cylinder_tolerance: 0.3,
    min_sharpness: 0.43,
    max_flaws: 1,
  }
}

pub fn toric() -> Label {
  Label { ..spherical("20 T2", 20), cylinder: 2, marker_tolerance: 5 }
}

pub fn sample_plan() -> Plan {
  Plan {
    uncertainty: Uncertainty { power: 0.1, cylinder: 0.1, marker: 1, sharpness: 0.02 },
    max_drift: MaxDrift { power: 0.2, cylinder: 0.1, sharpness: 0.05 },
    repeats: Repeats { rule: :mean, max_readings: 3 },
    references: [
      Reference { name: "R10", power: 10, sharpness: 0.6 },
      Reference { name: "R20", power: 20, sharpness: 0.6 },
    ],
    catalog: [spherical("20", 20), spherical("20.5", 20.5), toric()],
  }
}
