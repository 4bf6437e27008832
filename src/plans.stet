// The plan is all that the factory supplies apart from readings: its catalog, its reference lenses,
// the bench's uncertainty and the rule for repeated measurements.
import json { Json }
import ./measures { Diopters, FlawCount, Margin, Measure, Sharpness, amount }
import ./physics { is_in_reach, keeps_promise }
import ./ranges { Amount, Limits, Range }

pub data Plan {
  uncertainty: Uncertainty,
  max_drift: MaxDrift,
  repeats: Repeats,
  references: List<Reference>,
  catalog: List<Label>,
  by_power: ByPower? = none,  // Without this, a power is corrected by all the references, pooled.
}

pub Plan is Json

// How far from the truth one reading may be, either way, once it's corrected for drift. This is an
// expanded uncertainty, and includes that of the reference lenses' certificates.
pub data Uncertainty { power: Margin, cylinder: Margin, marker: Margin, sharpness: Margin }

// The largest error on a reference lens that may still be corrected for.
pub data MaxDrift { power: Margin, cylinder: Margin, sharpness: Margin }

// Corrects each power by the reference lenses nearest to it. A cylinder's slope comes from those
// in any plan. `reach` is how far beyond the outermost of them, in diopters, the bench's error is
// trusted to stay level.
pub data ByPower { reach: Margin }

pub data Repeats { rule: Rule, max_readings: ReadingCount }
pub type Rule = mean | median | worst
pub type ReadingCount = Int where it >= 1

pub type Name = Text where not it.is_blank(), "can't be blank"

// A spherical lens, with the values on its certificate.
pub data Reference { name: Name, power: Diopters, sharpness: Sharpness }

pub data Label {
  name: Name,
  power: Diopters,
  power_tolerance: Margin,
  cylinder: Margin = 0,
  cylinder_tolerance: Margin,
  marker_tolerance: Margin? = none,  // A spherical lens has no marks to align.
  min_sharpness: Sharpness,
  max_flaws: FlawCount,
}

// Returns none if this label asks nothing of that measure.
pub fn Label.limits(self, measure: Measure) -> Limits? {
  // The limits allow just what the label promises. A cylinder is never negative.
  claim every truth: Amount {
    if measure is not :cylinder or truth >= 0 {
      (result is not some(limits) or limits.allows(truth))
        == keeps_promise(self, measure, truth.units)
    }
  }

  match measure {
    :power => around(amount(@power), amount(@power_tolerance))
    // A cylinder is never negative, so a lower limit that reaches 0 is no limit.
    :cylinder if @cylinder <= @cylinder_tolerance => Limits {
      max: amount(@cylinder + @cylinder_tolerance),
    }
    :cylinder => around(amount(@cylinder), amount(@cylinder_tolerance))
    :marker => Limits { max: amount(try @marker_tolerance) }
    :sharpness => Limits { min: amount(@min_sharpness) }
    :flaws => Limits { max: Amount(@max_flaws) }
  }
}

fn around(nominal: Amount, tolerance: Amount) -> Limits {
  Limits { min: nominal - tolerance, max: nominal + tolerance }
}

pub fn Uncertainty.of(self, measure: Measure) -> Amount {
  match measure {
    :power => amount(@power)
    :cylinder => amount(@cylinder)
    :marker => amount(@marker)
    :sharpness => amount(@sharpness)
    :flaws => 0
  }
}

pub type BadPlan =
  | empty_catalog
  | no_references
  | repeated_label(Text)
  | repeated_reference(Text)
  | no_marker_tolerance(Text)
  | too_tight(Text, Measure)
  | out_of_reach(Text)
  | twin_labels(Text, Text)

pub BadPlan is Shown {
  fn text(self) -> Text {
    match self {
      :empty_catalog => "the catalog is empty"
      :no_references => "there are no reference lenses"
      :repeated_label(name) => "two labels are named \"{name}\""
      :repeated_reference(name) => "two reference lenses are named \"{name}\""
      :no_marker_tolerance(name) => "label \"{name}\" has a cylinder, but no marker_tolerance"
      :too_tight(name, measure) =>
        "label \"{name}\" leaves no room for the uncertainty in {measure.name}"
      :out_of_reach(name) =>
        "label \"{name}\" goes further beyond the reference lenses than by_power's reach"
      :twin_labels(first, second) =>
        "labels \"{first}\" and \"{second}\" have the same power and cylinder"
    }
  }
}

pub spec fn Plan.is_usable(self) -> Bool {
  not @catalog.is_empty()
    and not @references.is_empty()
    and @catalog.all_distinct(label => label.name)
    and @catalog.all_distinct(label => (label.power, label.cylinder))
    and @references.all_distinct(lens => lens.name)
    and every label in @catalog {
      label.power_tolerance >= @uncertainty.power
        and label.cylinder_tolerance >= @uncertainty.cylinder
        and (if label.marker_tolerance is some(tolerance) {
          tolerance >= @uncertainty.marker
        } else {
          label.cylinder == 0
        })
        and label.min_sharpness <= 1 - @uncertainty.sharpness
    }
    and if @by_power is some(setting) {
      every label in @catalog { is_in_reach(label, @references, setting.reach) }
    }
}

// Refuses a plan that's ambiguous, or that would scrap lenses for a mistake of its own.
pub fn Plan.validate(self) fails BadPlan {
  claim succeeds == @is_usable()

  if @catalog.is_empty() { fail :empty_catalog }
  if @references.is_empty() { fail :no_references }
  if first_repeat(@catalog.map(label => label.name)) is some(name) { fail :repeated_label(name) }
  if first_repeat(@references.map(lens => lens.name)) is some(name) {
    fail :repeated_reference(name)
  }

  for label in @catalog {
    if label.cylinder > 0 and label.marker_tolerance is none {
      fail :no_marker_tolerance(label.name)
    }

    if label.too_tight_in(@uncertainty) is some(measure) { fail :too_tight(label.name, measure) }
  }

  if first_repeat(@catalog.map(label => (label.power, label.cylinder))) is some(values) {
    twins = @catalog.filter(label => (label.power, label.cylinder) == values)
    fail :twin_labels(twins[0].name, twins[1].name)
  }

  setting = @by_power else return
  certified = Range.covering(@references.map(lens => Range.exactly(amount(lens.power))))
  covered = certified.widened(amount(setting.reach))
  for label in @catalog {
    powers = label.meridians()
    if powers.low < covered.low or powers.high > covered.high { fail :out_of_reach(label.name) }
  }
}

// From this label's flat meridian to its steep one, give or take its tolerance in power.
fn Label.meridians(self) -> Range {
  half_cylinder = amount(@cylinder).div(2, :half_even)
  Range.exactly(amount(@power)).widened(half_cylinder + amount(@power_tolerance))
}

fn first_repeat<Item: Key + Copy + Owned>(items: [Item]) -> Item? {
  claim (result is none) == items.all_distinct(item => item)

  var seen = Set<Item>()
  for at, item in items {
    invariant every earlier in seen { items[..at].has(earlier) }
    invariant every earlier in items[..at] { seen.has(earlier) }

    if seen.has(item) { return item }
    seen.add(item)
  }

  none
}

// Finds a measure in which even a perfect lens would miss this label.
fn Label.too_tight_in(self, uncertainty: Uncertainty) -> Measure? {
  if @power_tolerance < uncertainty.power { return :power }
  if @cylinder_tolerance < uncertainty.cylinder { return :cylinder }
  if @marker_tolerance is some(tolerance) and tolerance < uncertainty.marker { return :marker }
  if @min_sharpness + uncertainty.sharpness > 1 { return :sharpness }
  none
}
