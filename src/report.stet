// Writes decisions as CSV, with one row for each lens.
import csv
import ./decisions { Decision, Outcome }
import ./ranges { Amount }
import ./repeats { Standing }
import ./serials { Serial }

const header: List<Text> = [
  "serial", "outcome", "label", "measure", "reason", "low", "high", "min", "max", "readings",
]

pub fn to_csv(decisions: Map<Serial, Decision>) -> Text {
  var writer = csv.Writer.for_programs(',', line_ending: :lf)
  writer.write_row(header)
  for serial, decision in decisions { writer.write_row(row(serial, decision)) }
  writer.take_text()
}

fn row(serial: Serial, decision: Decision) -> List<Text> {
  finding = decision.finding
  [
    serial,
    outcome_name(decision.outcome),
    if decision.outcome is :label(label) { label.name } else { "" },
    finding.measure.name,
    reason(finding.standing),
    cell(finding.range?.low),
    cell(finding.range?.high),
    cell(finding.limits.min),
    cell(finding.limits.max),
    "{finding.readings}",
  ]
}

table outcome_name(outcome: Outcome) -> Str {
  :label(_)  => "label"
  :remeasure => "remeasure"
  :reject    => "reject"
}

fn reason(standing: Standing) -> Text {
  if standing is :unknown(gap) { gap.name } else { "{standing}" }
}

fn cell(amount: Amount?) -> Text {
  if amount is some(value) { value.text().without_trailing_zeros() } else { "" }
}
