// Decides which catalog power each cataract lens may be labeled with. This is all that another
// program sees of the library. Start from `label_lenses`.
pub module

import csv
import ./src/batches as choice
import ./src/checks
import ./src/csv_input
import ./src/decisions
import ./src/estimates
import ./src/labeling
import ./src/measures
import ./src/plans
import ./src/ranges
import ./src/readings as rows
import ./src/repeats
import ./src/report
import ./src/serials

// Returns a decision for each serial number, in the order in which they first appear. With
// `batches`, it leaves out the lenses that have no reading in any of those batches. The others are
// still decided from all of their readings, and all of the input is still checked.
//
// Careful: nothing is remembered between calls, so pass every reading that was ever taken of these
// lenses. The order of the readings doesn't affect any decision.
pub fn label_lenses(
  plan: Plan,
  references: [ReferenceReading],
  readings: [LensReading],
  batches: Batches? = none,
) -> Map<Serial, Decision>
    fails BadPlan | UnknownReference | FarOffReference | RoundedSerial | AmbiguousSerials {
  claim same as labeling.label_lenses

  labeling.label_lenses(plan, references, readings, batches)
}

// Reads a LensReading or a ReferenceReading from each row of CSV with a header. One bad row fails
// it all.
pub fn from_csv<Reading: csv.Csv + Owned>(text: Str) -> List<Reading>
    fails csv.ParseError | csv.RecordError | HiddenRow {
  csv_input.from_csv<Reading>(text)
}

// Writes the report that the command prints.
pub fn to_csv(decided: Map<Serial, Decision>) -> Text { report.to_csv(decided) }

// The plan, which can be read from JSON.
pub type Plan = plans.Plan
pub type Uncertainty = plans.Uncertainty
pub type MaxDrift = plans.MaxDrift
pub type ByPower = plans.ByPower
pub type Repeats = plans.Repeats
pub type Rule = plans.Rule
pub type ReadingCount = plans.ReadingCount
pub type Reference = plans.Reference
pub type Label = plans.Label
pub type Name = plans.Name

// The readings.
pub type LensReading = rows.LensReading
pub type ReferenceReading = rows.ReferenceReading
pub type Serial = serials.Serial
pub type Batch = rows.Batch

// The numbers in both.
pub type Number = measures.Number
pub type Diopters = measures.Diopters
pub type Degrees = measures.Degrees
pub type Sharpness = measures.Sharpness
pub type FlawCount = measures.FlawCount
pub type Margin = measures.Margin

// Which lenses to report on.
pub type Batches = choice.Batches
pub type BatchBound = choice.BatchBound

// What becomes of a lens, and why.
pub type Decision = decisions.Decision
pub type Outcome = decisions.Outcome
pub type Finding = decisions.Finding
pub type Measure = measures.Measure
pub type Standing = repeats.Standing
pub type Gap = estimates.Gap
pub type Range = ranges.Range
pub type Limits = ranges.Limits
pub type Amount = ranges.Amount

// Why input is refused.
pub type BadPlan = plans.BadPlan
pub type UnknownReference = checks.UnknownReference
pub type FarOffReference = checks.FarOffReference
pub type RoundedSerial = serials.RoundedSerial
pub type AmbiguousSerials = serials.AmbiguousSerials
pub type HiddenRow = csv_input.HiddenRow
