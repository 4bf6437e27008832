{
  "uncertainty": { "power": 0.08, "cylinder": 0.1, "marker": 1, "sharpness": 0.02 },
  "max_drift": { "power": 0.15, "cylinder": 0.1, "sharpness": 0.04 },
  "repeats": { "rule": "mean", "max_readings": 3 },
  "references": [
    { "name": "REF-15", "power": 15.002, "sharpness": 0.6 },
    { "name": "REF-25", "power": 24.996, "sharpness": 0.58 }
  ],
  "catalog": [
    {
      "name": "+20.0 D", "power": 20.0, "power_tolerance": 0.3,
      "cylinder_tolerance": 0.25,
      "min_sharpness": 0.43, "max_flaws": 1
    },
    {
      "name": "+20.5 D", "power": 20.5, "power_tolerance": 0.3,
      "cylinder_tolerance": 0.25,
      "min_sharpness": 0.43, "max_flaws": 1
    },
    {
      "name": "+21.0 D", "power": 21.0, "power_tolerance": 0.3,
      "cylinder_tolerance": 0.25,
      "min_sharpness": 0.43, "max_flaws": 1
    },
    {
      "name": "+20.0 D cyl 1.50", "power": 20.0, "power_tolerance": 0.3,
      "cylinder": 1.5, "cylinder_tolerance": 0.3, "marker_tolerance": 5,
      "min_sharpness": 0.43, "max_flaws": 1
    }
  ]
}
