import ./samples { sample_plan, spherical, toric }

fn validate_catalog(take catalog: List<Label>) { Plan { ..sample_plan(), catalog }.validate() }

test "a label's limits come from its tolerances" {
  expect toric().limits(:power) == Limits { min: 19.7, max: 20.3 }
  expect toric().limits(:cylinder) == Limits { min: 1.7, max: 2.3 }
  expect toric().limits(:marker) == Limits { max: 5 }
  expect toric().limits(:sharpness) == Limits { min: 0.43 }
  expect toric().limits(:flaws) == Limits { max: 1 }
  expect spherical("20", 20).limits(:cylinder) == Limits { max: 0.3 }
  expect spherical("20", 20).limits(:marker) is none
}

test "a plan that's incomplete or ambiguous is refused" {
  plan = sample_plan()
  plan.validate()
  expect validate_catalog([]) fails :empty_catalog
  expect validate_catalog([spherical("A", 20), spherical("A", 21)]) fails :repeated_label("A")
  expect validate_catalog([Label { ..toric(), marker_tolerance: none }]) fails :no_marker_tolerance(
    "20 T2"
  )
  expect Plan { ..plan, references: [] }.validate() fails :no_references
  expect Plan {
    ..plan,
    references: plan.references + plan.references,
  }.validate() fails :repeated_reference("R10")
}

test "two labels may share a power or a cylinder, but not both, whatever else differs" {
  validate_catalog([
    spherical("20", 20),
    spherical("20.001", 20.001),
    toric(),
    Label { ..toric(), name: "20 T2.001", cylinder: 2.001 },
    Label { ..toric(), name: "21 T2", power: 21 },
  ])

  twin = Label {
    name: "B",
    power: 20,
    power_tolerance: 0.2,
    cylinder: each(0, 2),
    cylinder_tolerance: 0.2,
    marker_tolerance: 3,
    min_sharpness: 0.5,
    max_flaws: 0,
  }

  first = if twin.cylinder == 0 { "20" } else { "20 T2" }
  expect validate_catalog(
    sample_plan().catalog + [twin, Label { ..twin, name: "C" }]
  ) fails :twin_labels(a, "B") and a == first
}

test "a label that no lens could fit is refused" {
  label = toric()
  expect validate_catalog([Label { ..label, power_tolerance: 0.099 }]) fails :too_tight(_, :power)
  expect validate_catalog([Label { ..label, cylinder_tolerance: 0.099 }]) fails :too_tight(
    _, :cylinder,
  )
  expect validate_catalog([Label { ..label, marker_tolerance: 0.999 }]) fails :too_tight(_, :marker)
  expect validate_catalog([Label { ..label, min_sharpness: 0.981 }]) fails :too_tight(_, :sharpness)
  validate_catalog([
    Label {
      ..label,
      power_tolerance: 0.1,
      cylinder_tolerance: 0.1,
      marker_tolerance: 1,
      min_sharpness: 0.98,
    },
  ])
}

// The sample's reference lenses are 10 and 20 D.
fn validate_reach(reach: Margin, take catalog: List<Label>) {
  Plan { ..sample_plan(), catalog, by_power: ByPower { reach } }.validate()
}

test "with by_power, a label and its tolerance have to be within reach of the reference lenses" {
  validate_reach(1, [spherical("low", 9.3), spherical("middle", 15), spherical("high", 20.7)])
  expect validate_reach(1, [spherical("A", each(9.299, 20.701))]) fails :out_of_reach("A")
  expect validate_reach(1, [
    spherical("A", 15),
    spherical("B", 30),
    spherical("C", 0),
  ]) fails :out_of_reach("B")
}

test "half of a toric label's cylinder has to be within reach too" {
  label = Label { ..toric(), power: each(10, 20) }
  validate_reach(1.3, [label])
  expect validate_reach(1.3, [Label { ..label, cylinder: 2.001 }]) fails :out_of_reach("20 T2")
}

test "no rule for repeats keeps just the latest or the best reading" {
  text = json.encode(sample_plan())
  expect json.decode_strict<Plan>(text) == sample_plan()
  expect json.decode_strict<Plan>(text.replace("mean", each("latest", "best"))) fails json.Error {
    path: "repeats.rule",
    ..,
  }
}
