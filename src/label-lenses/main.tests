// These tests run the real main on a simulated machine. They're grouped by subject, and the
// refusals come last.
import lens_labeling { ByPower, Diopters, Label, Number, Reference }
import server/scenarios { CommandResult, run_command, start_command }

const plan_json: Str = embed "../../example/plan.json"
const references_csv: Str = embed "../../example/references.csv"
const lenses_csv: Str = embed "../../example/lenses.csv"

const arguments = "plan references lenses"
const reference_header = "reference,after_batch,power_1,power_2,sharpness\n"
const lens_header = "serial,batch,power_1,power_2,marker,sharpness,flaws\n"
const report_header = "serial,outcome,label,measure,reason,low,high,min,max,readings\n"

// Runs the command on a machine that has these three files, which are the example's by default.
fn run_main(
  plan: Str = plan_json,
  references: Str = references_csv,
  lenses: Str = lenses_csv,
  command_line: Str = arguments,
) -> CommandResult {
  var result = CommandResult {}
  with_files(plan, references, lenses, () => { result = run_command(command_line) })
  result
}

fn with_files(plan: Str, references: Str, lenses: Str, scene: fn()) {
  files = [("plan", plan.bytes), ("references", references.bytes), ("lenses", lenses.bytes)]
  scenarios.run(main, autostart: false, files: files, scene)
}

fn reference_file(rows: [Text]) -> Text { reference_header + rows.join("\n") }
fn lens_file(rows: [Text]) -> Text { lens_header + rows.join("\n") }
fn on_batches(batches: Str) -> Text { "--batches '{batches}' {arguments}" }

// A fault in the files stops the run whichever batches are chosen, even ones that it isn't in.
fn any_batches() -> Text {
  batches = each(none, some(1), some(2), some(3), some(9), some(99)) else return arguments
  on_batches("{batches}")
}

fn report_of(rows: [Text]) -> CommandResult {
  CommandResult { stdout: report_header + rows.map(row => "{row}\n").join("") }
}

fn refused(message: Str) -> CommandResult {
  CommandResult { exit_code: 2, stderr: "label-lenses: {message}\n" }
}

// The report.

const example_rows: List<Text> = [
  "L001,label,+20.5 D,cylinder,fits,0,0.16,,0.25,1",
  "L002,label,+20.0 D cyl 1.50,marker,fits,1.5,3.5,,5,1",
  "L003,remeasure,,power,borderline,20.16,20.34,19.7,20.3,1",
  "L004,label,+20.0 D,power,fits,20.11,20.29,19.7,20.3,2",
  "L005,reject,,sharpness,outside_limits,0.36,0.4,0.43,,2",
  "L006,reject,,marker,outside_limits,7,9,,5,1",
  "L007,remeasure,,power,bench_drifted,,,20.2,20.8,0",
]

test "the example" with scenarios { expect run_main() == report_of(example_rows) }

test "the reasons that the example lacks" with scenarios {
  lenses = lens_file([
    "A,1,20.28,20.28,,0.55,0",
    "A,1,19.8,19.8,,0.55,0",
    "B,1,20.28,20.28,,0.55,0",
    "B,1,20.28,20.28,,0.55,0",
    "B,1,20.28,20.28,,0.55,0",
    "C,4,20,20,,0.55,0",
    "D,1,20,20,,0.55,",
  ])
  expect run_main(lenses: lenses) == report_of([
    "A,reject,,power,readings_disagree,19.68,20.34,19.7,20.3,2",
    "B,reject,,power,still_borderline,20.16,20.34,19.7,20.3,3",
    "C,remeasure,,power,bench_unchecked,,,19.7,20.3,0",
    "D,remeasure,,flaws,not_measured,,,,1,0",
  ])
}

test "no lenses give an empty report" with scenarios {
  expect run_main(lenses: lens_file([])) == report_of([])
}

test "a power may be negative, and a label's name is quoted as CSV needs" with scenarios {
  plan = plan_json.replace(`"+20.0 D", "power": 20.0`, `"-5.0 D, \"thin\"", "power": -5`)
  expect run_main(plan, references_csv, lens_file(["A,1,-5.2,-5.14,,0.55,0"]))
    == report_of([`A,label,"-5.0 D, ""thin""",power,fits,-5.29,-5.11,-5.3,-4.7,1`])
}

test "a report that nobody received is an error" with scenarios {
  with_files(plan_json, references_csv, lenses_csv, () => {
    process = start_command(arguments)
    process.close_output()
    expect process.wait_for_exit(1m) == 3
  })
}

// The bench's two directions.

// The bench reads 0.09 higher in its second direction, so A's cylinder is 1.85 and B's is 1.67.
const skewed_references =
  reference_file(["REF-15,0,14.957,15.047,0.6", "REF-15,1,14.957,15.047,0.6"])

const crossed_lenses = lens_file(["A,1,20.88,19.12,0,0.55,0", "B,1,19.12,20.88,0,0.55,0"])

test "each power column is one direction of the bench, in both files" with scenarios {
  // It doesn't matter which direction is called the first, as long as the files agree.
  columns = each("power_1,power_2", "power_2,power_1")
  references = skewed_references.replace("power_1,power_2", columns)
  lenses = crossed_lenses.replace("power_1,power_2", columns)
  expect run_main(plan_json, references, lenses) == report_of([
    "A,remeasure,,cylinder,borderline,1.75,1.95,1.2,1.8,1",
    "B,label,+20.0 D cyl 1.50,cylinder,fits,1.57,1.77,1.2,1.8,1",
  ])
}

test "twice the drift limit in the uncertainty allows for swapped directions" with scenarios {
  wider = plan_json
    .replace(`"cylinder": 0.1, "marker"`, `"cylinder": 0.3, "marker"`)
    .replace(`"cylinder_tolerance": 0.25`, `"cylinder_tolerance": 0.3`)
  expect run_main(wider, skewed_references, crossed_lenses) == report_of([
    "A,remeasure,,cylinder,borderline,1.55,2.15,1.2,1.8,1",
    "B,remeasure,,cylinder,borderline,1.37,1.97,1.2,1.8,1",
  ])
}

// Readings that don't count.

// The bench is exact on both sides of batch 2, in which lens A is good.
const good_checks: List<Text> = ["REF-15,1,15.002,15.002,0.6", "REF-15,2,15.002,15.002,0.6"]
const good_row = "A,2,20,20,,0.5,0"

// Batch 3 has no closing check. The bench read 0.22 D high before batch 1, so in that batch it may
// have been 0.37 D off either way.
const unchecked_references = reference_file(good_checks)
const drifted_references = reference_file(["REF-15,0,15.222,15.222,0.6"] + good_checks)

test "a retest can't erase a power that no drift explains" with scenarios {
  expect run_main(plan_json, drifted_references, lens_file(["A,1,35,35,,0.5,0", good_row]))
    == report_of(["A,reject,,power,far_outside,34.55,35.45,19.7,20.3,1"])
}

test "a retest can't erase a cylinder that no drift explains" with scenarios {
  references = reference_file(["REF-15,0,14.902,15.102,0.6"] + good_checks)
  expect run_main(plan_json, references, lens_file(["A,1,19.25,20.75,,0.5,0", good_row]))
    == report_of(["A,reject,,cylinder,far_outside,1.1,1.9,,0.25,1"])
}

test "a retest can't erase a sharpness that no drift explains" with scenarios {
  references =
    reference_file(["REF-15,0,15.002,15.002,0.6", "REF-15,0,15.002,15.002,0.5"] + good_checks)
  expect run_main(plan_json, references, lens_file(["A,1,20,20,,0.1,0", good_row]))
    == report_of(["A,reject,,sharpness,far_outside,0,0.26,0.43,,1"])
}

test "a wide range that touches a limit isn't outside it" with scenarios {
  expect run_main(plan_json, drifted_references, lens_file(["A,1,20.75,20.75,,0.5,0", good_row]))
    == report_of(["A,label,+20.0 D,cylinder,fits,0,0.1,,0.25,2"])
  expect run_main(plan_json, drifted_references, lens_file(["A,1,20.751,20.751,,0.5,0", good_row]))
    == report_of(["A,reject,,power,far_outside,20.301,21.201,19.7,20.3,1"])
}

test "a failed retest holds a lens back until its closing check is recorded" with scenarios {
  lenses = lens_file([good_row, "A,3,20,20,,0.1,0"])
  expect run_main(plan_json, unchecked_references, lenses)
    == report_of(["A,remeasure,,sharpness,awaiting_check,0.04,0.16,0.43,,1"])
  expect run_main(plan_json, reference_file(["REF-15,3,15.002,15.002,0.6"] + good_checks), lenses)
    == report_of(["A,reject,,sharpness,outside_limits,0.08,0.12,0.43,,2"])
  expect run_main(plan_json, reference_file(["REF-15,3,15.002,15.002,0.2"] + good_checks), lenses)
    == report_of(["A,label,+20.0 D,cylinder,fits,0,0.1,,0.25,2"])
}

test "when no reading counts, the nearest label is found from the wide ranges" with scenarios {
  expect run_main(plan_json, drifted_references, lens_file(["A,1,35,35,,0.5,0"]))
    == report_of(["A,reject,,power,far_outside,34.55,35.45,20.7,21.3,0"])
  expect run_main(plan_json, unchecked_references, lens_file(["A,3,21,21,,0.5,0"]))
    == report_of(["A,remeasure,,power,bench_unchecked,,,20.7,21.3,0"])

  // This is near the toric label, so it's blamed for its sharpness and not for its cylinder.
  expect run_main(plan_json, unchecked_references, lens_file(["A,3,19.25,20.75,0,0.1,0"]))
    == report_of(["A,remeasure,,sharpness,awaiting_check,0.04,0.16,0.43,,0"])
}

test "a remeasured lens is reported against a label that it isn't held back from" with scenarios {
  lenses = lens_file(["A,2,20.24,20.24,,0.5,0", "A,3,20.6,20.6,,0.5,0"])
  expect run_main(plan_json, unchecked_references, lenses)
    == report_of(["A,remeasure,,power,borderline,20.16,20.32,20.2,20.8,1"])
}

// The example's bench had drifted in batch 3.
test "markers that were read on a drifted bench count, and use up retests" with scenarios {
  (drifted, retest) = ("A,3,19.28,20.78,4.2,0.55,0", "A,2,19.3,20.8,3,0.55,0")
  expect run_main(lenses: lens_file([drifted, retest]))
    == report_of(["A,label,+20.0 D cyl 1.50,marker,fits,2.6,4.6,,5,2"])
  expect run_main(lenses: lens_file([drifted, drifted, drifted, retest]))
    == report_of(["A,reject,,marker,still_borderline,2,5.2,,5,4"])
}

// The first row's wide range is 20.25 to 21.15, so no true power explains both rows.
test "a wide range is held only to the label, and not to the lens's other ranges" with scenarios {
  expect run_main(lenses: lens_file(["A,3,20.7,20.7,,0.55,0", "A,2,19.87,19.87,,0.55,0"]))
    == report_of(["A,label,+20.0 D,power,fits,19.73,19.91,19.7,20.3,1"])
}

test "a reference lens that reads high can excuse a low reading" with scenarios {
  lenses = lens_file(["A,1,20.03,20.03,,0.35,0", "A,2,20.05,20.05,,0.55,0"])
  expect run_main(lenses: lenses)
    == report_of(["A,reject,,sharpness,outside_limits,0.33,0.37,0.43,,2"])
  expect run_main(plan_json, references_csv + "REF-15,0,15.022,15.022,0.641\n", lenses)
    == report_of(["A,label,+20.0 D,cylinder,fits,0,0.1,,0.25,2"])
}

// The slope in a cylinder.

// The example's plan, but its toric label is T6, with a cylinder of 6.
fn t6_plan(power: Diopters = 20, by_power: ByPower? = none) -> Text {
  var plan = Plan { ..json.decode_strict<Plan>(plan_json), by_power }
  plan.catalog[3] = Label { ..plan.catalog[3], name: "T6", power, cylinder: 6 }
  json.encode(plan)
}

// These are 0.125 D low and 0.125 D high, which is within the drift limit.
const low_at_15: List<Text> = ["REF-15,0,14.877,14.877,0.6", "REF-15,1,14.877,14.877,0.6"]
const high_at_25: List<Text> = ["REF-25,0,25.121,25.121,0.58", "REF-25,1,25.121,25.121,0.58"]
const steep_references = reference_file(low_at_15 + high_at_25)

// On that bench, these are lenses whose true cylinders are 5.68 and 6.28.
const weak_toric = "A,1,17.089,22.911,0,0.55,0"
const strong_toric = "B,1,16.782,23.218,0,0.55,0"

test "a sloped bench mislabels no toric lens, with or without by_power" with scenarios {
  plan = t6_plan(by_power: each(none, some(ByPower { reach: 1 })))
  lenses = lens_file([weak_toric, strong_toric, "C,1,23.125,16.875,0,0.55,0"])
  expect run_main(plan, steep_references, lenses) == report_of([
    "A,remeasure,,cylinder,borderline,5.5764,5.7764,5.7,6.3,1",
    "B,remeasure,,cylinder,borderline,6.175,6.375,5.7,6.3,1",
    "C,label,T6,cylinder,fits,5.9937,6.1937,5.7,6.3,1",
  ])
}

test "without by_power, the error is level at any distance beyond the references" with scenarios {
  expect run_main(t6_plan(25.2), steep_references, lens_file(["A,1,22.075,28.375,0,0.55,0"]))
    == report_of(["A,remeasure,,cylinder,borderline,6.1269,6.327,5.7,6.3,1"])
}

test "one point shows no slope, and nor does a bench whose power has drifted" with scenarios {
  expect run_main(t6_plan(), reference_file(low_at_15), lens_file([weak_toric]))
    == report_of(["A,label,T6,cylinder,fits,5.722,5.922,5.7,6.3,1"])

  drifted = steep_references.replace("25.121", "25.196")
  expect run_main(t6_plan(), drifted, lens_file([strong_toric]))
    == report_of(["B,reject,,cylinder,outside_limits,6.336,6.536,5.7,6.3,1"])
}

// Correcting by power.

// The example's plan, with this `by_power` and reference lenses such as R10 at these powers.
fn plan_by_power(setting: Str = `{"reach": 1}`, powers: [Int] = [10, 20, 30]) -> Text {
  references =
    powers.map(power => Reference { name: "R{power}", power: Number(power), sharpness: 0.6 })
  plan = json.encode(Plan { ..json.decode_strict<Plan>(plan_json), references })
  `{"by_power": ` + setting + ", " + plan.trim_prefix(`{`)
}

fn pooled_plan() -> Text { plan_by_power("null") }

const sloped_references = reference_file([
  "R10,0,9.92,9.92,0.6", "R20,0,20,20,0.6", "R30,0,30.08,30.08,0.6",
  "R10,1,9.92,9.92,0.6", "R20,1,20,20,0.6", "R30,1,30.08,30.08,0.6",
])

test "by_power corrects a lens by the reference lenses on either side of it" with scenarios {
  lenses = lens_file(["A,1,21.2,21.2,,0.5,0"])
  expect run_main(plan_by_power(), sloped_references, lenses)
    == report_of(["A,label,+21.0 D,power,fits,21.1104,21.2704,20.7,21.3,1"])
  expect run_main(pooled_plan(), sloped_references, lenses)
    == report_of(["A,remeasure,,power,borderline,21.04,21.36,20.7,21.3,1"])
}

test "the slope is taken out of a cylinder, whichever direction is stronger" with scenarios {
  lenses = lens_file(["A,1,{each("19.144,20.856", "20.856,19.144")},0,0.5,0"])
  expect run_main(each(plan_by_power(), pooled_plan()), sloped_references, lenses)
    == report_of(["A,label,+20.0 D cyl 1.50,cylinder,fits,1.5983,1.7983,1.2,1.8,1"])
}

test "each check has its own points, and the error spans both checks" with scenarios {
  references = reference_file([
    "R10,0,10,10,0.6", "R20,0,20.02,20.02,0.6", "R30,0,30.05,30.05,0.6", "R20,0,20.04,20.04,0.6",
    "R10,1,10,10,0.6", "R30,1,30.03,30.03,0.6",
  ])
  expect run_main(plan_by_power(), references, lens_file(["A,1,21.201,21.21,,0.5,0"]))
    == report_of(["A,label,+21.0 D,power,fits,21.0842,21.2687,20.7,21.3,1"])
}

test "a bad reference reading stops only the powers that use it" with scenarios {
  references = reference_file([
    "R10,0,10,10,0.6", "R20,0,20,20,0.6", "R30,0,30,30,0.6",
    "R10,1,10,10,0.6", "R20,1,20,20,0.6", "R30,1,30.2,30.2,0.6",
  ])
  lenses = lens_file(["A,1,20,20,,0.5,0", "B,1,20,20.001,,0.5,0", "C,1,19.8,19.8,,0.5,0"])
  expect run_main(plan_by_power(), references, lenses) == report_of([
    "A,label,+20.0 D,cylinder,fits,0,0.1,,0.25,1",
    "B,remeasure,,power,bench_drifted,,,19.7,20.3,0",
    "C,label,+20.0 D,power,fits,19.72,19.88,19.7,20.3,1",
  ])
}

test "both of a row's powers have to be within reach at both checks" with scenarios {
  references =
    reference_file(["R10,0,10,10,0.6", "R20,0,20,20,0.6", "R30,0,30,30,0.6", "R20,1,20.1,20.1,0.6"])
  lenses = lens_file(["A,1,21,21,,0.5,0", "B,1,21,21.001,,0.5,0", "C,1,18.999,20.5,0,0.5,0"])
  expect run_main(plan_by_power(), references, lenses) == report_of([
    "A,label,+21.0 D,power,fits,20.82,21.08,20.7,21.3,1",
    "B,remeasure,,power,beyond_references,,,20.7,21.3,0",
    "C,remeasure,,power,beyond_references,,,19.7,20.3,0",
  ])
}

// Only R10 was read before batch 1.
const patchy_references = reference_file([
  "R10,0,10,10,0.6",
  "R10,1,10,10,0.6", "R20,1,20,20,0.6", "R30,1,30,30,0.6",
  "R10,2,10,10,0.6", "R20,2,20,20,0.6", "R30,2,30,30,0.6",
])

test "a power beyond the references loses a label only by its wide range" with scenarios {
  lenses = lens_file([
    "A,1,35,35,,0.5,0",
    "A,2,20,20,,0.5,0",
    "B,1,20.4,20.4,,0.5,0",
    "B,2,20.2,20.2,,0.5,0",
  ])
  expect run_main(plan_by_power(), patchy_references, lenses) == report_of([
    "A,reject,,power,far_outside,34.77,35.23,19.7,20.3,1",
    "B,label,+20.0 D,power,fits,20.12,20.28,19.7,20.3,1",
  ])
}

// This is one of the two ways in which a power is excused by twice `max_drift.power`.
test "a wide range can excuse more of a power than the pooled references would" with scenarios {
  references = patchy_references.replace("R10,0,10,10", "R10,0,10.15,10.15")
  lenses = lens_file(["A,1,20.6,20.76,,0.5,0", "A,2,20,20,,0.5,0"])
  expect run_main(plan_by_power(), references, lenses)
    == report_of(["A,label,+20.0 D,cylinder,fits,0.03,0.18,,0.25,2"])
  expect run_main(pooled_plan(), references, lenses)
    == report_of(["A,reject,,power,outside_limits,19.92,20.08,20.2,20.8,2"])
}

test "a missing check is named before a power that's beyond the references" with scenarios {
  lenses = lens_file(["A,1,20,20,,0.5,0", "A,3,20,20,,0.5,0"])
  expect run_main(plan_by_power(), patchy_references, lenses)
    == report_of(["A,remeasure,,power,bench_unchecked,,,19.7,20.3,0"])
}

test "a cylinder still counts when its power is beyond the references" with scenarios {
  expect run_main(plan_by_power(), patchy_references, lens_file(["B,1,20,20.5,,0.5,0"]))
    == report_of(["B,reject,,cylinder,outside_limits,0.4,0.6,,0.25,1"])
}

test "reference lenses of nearly the same power are separate points" with scenarios {
  var plan = Plan { ..json.decode_strict<Plan>(plan_json), by_power: ByPower { reach: 2 } }
  plan.references = [
    Reference { name: "X", power: 20, sharpness: 0.6 },
    Reference { name: "Y", power: 20.002, sharpness: 0.6 },
  ]
  references = reference_file([
    "X,0,20.5,20.5,0.6", "Y,0,20.002,20.002,0.6",
    "X,1,20.5,20.5,0.6", "Y,1,20.002,20.002,0.6",
  ])
  lenses = lens_file(["A,1,20.5,20.5,,0.55,0"])
  expect run_main(json.encode(plan), references, lenses)
    == report_of(["A,label,+20.5 D,cylinder,fits,0,0.1,,0.25,1"])

  plan.references[1].power = 20
  expect run_main(json.encode(plan), references.replace("20.002", "20"), lenses)
    == report_of(["A,remeasure,,power,bench_drifted,,,20.2,20.8,0"])
}

// Choosing batches.

test "--batches chooses one batch, before or after the files" with scenarios {
  batches = each("3", "3-3")
  expect run_main(command_line: each(on_batches(batches), "{arguments} --batches {batches}"))
    == report_of(example_rows[6..])
}

test "--batches includes both ends of a range, and may choose no lenses" with scenarios {
  expect run_main(command_line: on_batches("1-2")) == report_of(example_rows[..6])
  expect run_main(command_line: on_batches("1-3")) == report_of(example_rows)
  expect run_main(command_line: on_batches("1-1000000000")) == report_of(example_rows)
  expect run_main(command_line: on_batches("4")) == report_of([])
  expect run_main(command_line: on_batches("4-9")) == report_of([])
}

// By their rows in batch 1 alone, L004 would be remeasured. By batch 2 alone, L005 would be
// labeled.
test "--batches leaves a retested lens's row as it is in the whole report" with scenarios {
  expect run_main(command_line: on_batches("1")) == report_of(example_rows[..6])
  expect run_main(command_line: on_batches("2")) == report_of(example_rows[3..5])
}

test "--batches keeps the order of the lens file" with scenarios {
  lenses = lens_file([
    "C,2,20.55,20.55,,0.55,0",
    "A,1,20.03,20.03,,0.55,0",
    "D,4,21,21,,0.55,0",
    "B,2,20.05,20.05,,0.3,0",
    "E,3,20,20,,0.55,0",
  ])
  expect run_main(lenses: lenses, command_line: on_batches("2")) == report_of([
    "C,label,+20.5 D,cylinder,fits,0,0.1,,0.25,1",
    "B,reject,,sharpness,outside_limits,0.28,0.325,0.43,,1",
  ])
  expect run_main(lenses: lenses, command_line: on_batches("3-4")) == report_of([
    "D,remeasure,,power,bench_unchecked,,,20.7,21.3,0",
    "E,remeasure,,power,bench_drifted,,,19.7,20.3,0",
  ])
}

test "--batches tells the last possible batch from the numbers past it" with scenarios {
  last = i128(Int.max_value())
  lenses = lens_file(["A,{last},20,20,,0.55,0"])
  expect run_main(lenses: lenses, command_line: on_batches("{last + 1}")) == report_of([])
  expect run_main(lenses: lenses, command_line: on_batches(each("{last}", "1-{"9".repeat(50)}")))
    == report_of(["A,remeasure,,power,bench_unchecked,,,19.7,20.3,0"])
}

test "a late check can take a label away, unseen by a report on other batches" with scenarios {
  lenses = lens_file(["A,1,20.03,20.03,,0.55,0", "A,2,20.05,20.05,,0.38,0"])
  up_to_batch_1 = references_csv.lines()[..5].join("\n")
  expect run_main(plan_json, up_to_batch_1, lenses, on_batches("2"))
    == report_of(["A,label,+20.0 D,cylinder,fits,0,0.1,,0.25,1"])
  expect run_main(plan_json, references_csv, lenses, on_batches("2"))
    == report_of(["A,reject,,sharpness,outside_limits,0.36,0.405,0.43,,2"])
  expect run_main(plan_json, references_csv, lenses, on_batches("3")) == report_of([])
}

test "the help shows --batches" with scenarios {
  expect run_main(command_line: "--help").stdout.contains("--batches FIRST[-LAST]")
}

// Refusing a command line.

test "a bad --batches is refused, and named" with scenarios {
  batches = each("0", "0-2", "3-2", "2-", "1-2-3", "1,3", "+2", "1.5", "x", "", "-2")
  expect run_main(command_line: on_batches(batches)) == refused(
    "--batches must be a batch of 1 or more, such as 7, or a range from low to high, such as 5-9 (see --help)"
  )
}

test "a missing or repeated argument is refused, and named" with scenarios {
  // A shell variable that's empty leaves no value, so the plan's name is taken for one.
  expect run_main(command_line: "--batches {arguments}")
    == refused("--batches needs a value, as well as the three files (see --help)")
  expect run_main(command_line: "plan references")
    == refused("too few arguments for PLAN REFERENCES LENSES: expected 3 (see --help)")
  expect run_main(command_line: "--batches 1 {arguments} --batches 3")
    == refused("--batches was given twice (see --help)")
}

// Refusing a lens file, and reading one that only looks odd.

fn with_two_columns(file: Str, names: Str) -> Text {
  lines = file.lines()
  "{lines[0]},{names}\n" + lines[1..].map(row => "{row},D,D\n").join("")
}

test "a spreadsheet's export is read" with scenarios {
  lenses = "\u{feff}batch,serial,operator,power_1,power_2,marker,sharpness,flaws\r\n"
    + "1, A ,Mira,20,20,,0.5,2\r\n"
  expect run_main(lenses: lenses) == report_of(["A,reject,,flaws,outside_limits,2,2,,1,1"])
}

test "extra columns are ignored in both files, even if their names repeat" with scenarios {
  references = with_two_columns(references_csv, "unit,unit")
  expect run_main(plan_json, references, with_two_columns(lenses_csv, "unit,unit"))
    == report_of(example_rows)
  expect run_main(plan_json, references, with_two_columns(lenses_csv, "unit,flaws"))
    == refused("lenses: two columns have the same name, on line 1")
}

test "one bad row stops the run, and is named" with scenarios {
  (row, fault) = each(
    ("L001,2,20.5,2o.5,,0.5,0", "power_2: must be a number with at most 3 decimal places"),
    ("L001,2,20.5,20.5001,,0.5,0", "power_2: must be a number with at most 3 decimal places"),
    ("L001,2,20.5,20.5,,55,0", "sharpness: must be 0 to 1"),
    (
      "L 01,2,20.5,20.5,,0.5,0",
      "serial: must begin with a letter or a digit, and be ASCII with no spaces",
    ),
    ("L001,2,20.5", "a row has a different number of cells than the header"),
  )
  expect run_main(lenses: "{lenses_csv}{row}\n", command_line: any_batches())
    == refused("lenses: {fault}, on line 11")
}

test "a missing column stops the run" with scenarios {
  expect run_main(lenses: lenses_csv.replace("marker", "mark")) == refused(
    "lenses: marker: there's no column with this name (no field matches 'mark'), on line 1"
  )
  expect run_main(lenses: "")
    == refused("lenses: serial: there's no column with this name, on line 1")
}

// No label is near 35 diopters, so the good retest mustn't get this lens one.
test "a retest can't erase a power that was read in one direction alone" with scenarios {
  lenses = lens_file(
    each(
      ["A,1,35,,,0.55,0", "A,2,20.05,20.05,,0.55,0"],
      ["A,1,,35,,0.55,0", "A,2,20.05,20.05,,0.55,0"],
      ["A,1,20,,,0.55,0", "B,2,20.05,20.05,,0.55,0"],
    )
  )
  expect run_main(lenses: lenses, command_line: any_batches())
    == refused("lenses: power_1 and power_2 must both be given, or neither, on line 2")
}

// Reading on in either of these cases could drop the five flaws.
test "a file that could hide a failure stops the run" with scenarios {
  noted = lens_header.replace("\n", ",note\n")
  expect run_main(lenses: noted.replace("note", "flaws") + "A,1,20,20,,0.55,0,5\n")
    == refused("lenses: two columns have the same name, on line 1")
  expect run_main(lenses: noted + "A,1,20,20,,0.55,0,\"dust\nA,1,20,20,,0.55,5,\n")
    == refused("lenses: a quote isn't closed, on line 2")
}

// To CSV, these two ditto marks are the quotes around one cell, which has the row of five flaws.
test "ditto marks in a column of notes can't hide a row" with scenarios {
  lenses = """
    serial,batch,power_1,power_2,marker,sharpness,flaws,note
    A,1,20,20,,0.55,0,dusty
    B,1,20,20,,0.55,0,"
    A,1,20,20,,0.55,5,"
    """
  expect run_main(lenses: lenses)
    == refused("lenses: a quoted cell seems to have another row inside it, on line 3")
}

// To CSV, this is all one header, of 17 columns.
test "ditto marks can't join the rows onto the header" with scenarios {
  lenses = """
    lot,serial,batch,power_1,power_2,marker,sharpness,flaws,"
    ",A,1,20.01,20.02,,0.55,5,dusty
    """
  expect run_main(lenses: lenses)
    == refused("lenses: a quoted cell seems to have another row inside it, on line 1")
}

// Refusing serials.

fn good_lenses(serials: [Str]) -> Text {
  lens_file(serials.map(serial => "{serial},1,20.03,20.03,,0.55,0"))
}

test "two serials that differ only in case stop the run" with scenarios {
  expect run_main(lenses: lenses_csv + "l001,2,20.5,20.5,,0.5,0\n", command_line: any_batches())
    == refused("the serials L001 and l001 differ only in case")
}

test "a retest can't escape its record when a spreadsheet drops its zeros" with scenarios {
  (first, second) = each(("007", "7"), ("0", "000"))
  expect run_main(lenses: lens_file(["{first},1,20,20,,0.1,0", "{second},2,20,20,,0.5,0"]))
    == refused("the serials {first} and {second} differ only in leading zeros")
}

test "a serial that a spreadsheet may have rounded stops the run" with scenarios {
  serials = each("1.23457E+11 1.23457E+11", "1.23457E+11", "1e+11", "1e+11 1E+11").words().list()
  expect run_main(lenses: good_lenses(serials), command_line: any_batches())
    == refused("a spreadsheet may have rounded the serial {serials[0]}")
}

test "serials that only resemble those are separate lenses, printed as written" with scenarios {
  serials = ["007", "70", "A007", "A7", "123456789012", "1E5", "1.10", "A1E+11", "1E+11A"]
  expect run_main(lenses: good_lenses(serials))
    == report_of(serials.map(serial => "{serial},label,+20.0 D,cylinder,fits,0,0.1,,0.25,1"))
}

// Refusing a plan.

test "a plan that can't be read stops the run" with scenarios {
  expect run_main(plan_json.replace("marker_tolerance", "marker_tolerence")) == refused(
    `plan: "catalog[3]": line 27: marker_tolerence isn't allowed here. Did you mean marker_tolerance?`
  )
  expect run_main(plan_json.replace("0.08", "-0.08"))
    == refused(`plan: "uncertainty.power": must be 0 to 1000`)
  expect run_main(command_line: "missing references lenses")
    == refused("missing: no such file or folder")
}

test "each fault of a plan is named" with scenarios {
  example = json.decode_strict<Plan>(plan_json)
  (plan, fault) = each(
    (json.encode(Plan { ..example, catalog: [] }), "the catalog is empty"),
    (json.encode(Plan { ..example, references: [] }), "there are no reference lenses"),
    (plan_json.replace("+20.5 D", "+21.0 D"), `two labels are named "+21.0 D"`),
    (plan_json.replace("REF-25", "REF-15"), `two reference lenses are named "REF-15"`),
    (
      plan_json.replace(`"marker_tolerance": 5,`, ""),
      `label "+20.0 D cyl 1.50" has a cylinder, but no marker_tolerance`,
    ),
    (
      plan_json.replace("0.08", "0.8"),
      `label "+20.0 D" leaves no room for the uncertainty in power`,
    ),
  )
  expect run_main(plan, command_line: any_batches()) == refused(fault)
}

test "a plan is refused if its reach is bad, or too short for a label" with scenarios {
  references = reference_file(["R20,0,20,20,0.6", "R20,1,20,20,0.6"])
  lenses = lens_file(["A,1,20,20,,0.5,0"])
  expect run_main(plan_by_power(`{"reach": 1.3}`, [20]), references, lenses)
    == report_of(["A,label,+20.0 D,cylinder,fits,0,0.1,,0.25,1"])
  expect run_main(plan_by_power(`{"reach": 1.299}`, [20]), references, lenses)
    == refused(`label "+21.0 D" goes further beyond the reference lenses than by_power's reach`)
  expect run_main(plan_by_power(`{"reach": -1}`, [20]), references, lenses)
    == refused(`plan: "by_power.reach": must be 0 to 1000`)
  expect run_main(plan_by_power(`{}`, [20]), references, lenses)
    == refused(`plan: "by_power.reach": is needed`)
}

const lens_of_21 = lens_file(["A,1,21.03,21.03,,0.55,0"])

test "a label that was copied, or lost its cylinder, stops the run" with scenarios {
  command_line = any_batches()
  copied = plan_json.replace(`"power": 20.5`, `"power": 21`)
  expect run_main(copied, references_csv, lens_of_21, command_line)
    == refused(`labels "+20.5 D" and "+21.0 D" have the same power and cylinder`)

  spherical = plan_json.replace(`"cylinder": 1.5, `, "")
  expect run_main(spherical, references_csv, lens_of_21, command_line)
    == refused(`labels "+20.0 D" and "+20.0 D cyl 1.50" have the same power and cylinder`)
}

test "labels' limits may overlap" with scenarios {
  loose = plan_json.replace(`20.5, "power_tolerance": 0.3`, `20.5, "power_tolerance": 1`)
  expect loose != plan_json
  expect run_main(loose, references_csv, lens_of_21)
    == report_of(["A,label,+21.0 D,cylinder,fits,0,0.1,,0.25,1"])
}

// Refusing reference readings.

fn far_off(reference: Str, after_batch: Int) -> Text {
  "reference lens \"{reference}\" with after_batch {after_batch} was read more than "
    + "max_drift.power plus 1 D from its certified power"
}

test "a reference lens that isn't in the plan stops the run" with scenarios {
  expect run_main(references: references_csv + "REF-9,3,9,9,0.6\n", command_line: any_batches())
    == refused(`the plan has no reference lens named "REF-9"`)
}

test "a mistyped reference row can't erase the failure beside it" with scenarios {
  lenses = lens_file(["A,1,25,25,,0.55,0", "A,2,20.05,20.05,,0.55,0"])
  expect run_main(lenses: lenses)
    == report_of(["A,reject,,power,outside_limits,19.91,20.09,20.7,21.3,2"])

  mistyped = references_csv.replace("REF-25,0", "REF-15,0")
  expect run_main(plan_json, mistyped, lenses, any_batches()) == refused(far_off("REF-15", 0))
}

test "each power of a reference reading may be off by the drift limit plus 1 D" with scenarios {
  expect run_main(references: references_csv + "REF-15,9,13.852,16.152,0.6\n")
    == report_of(example_rows)

  further = references_csv + "REF-15,9,{each("15.002,16.153", "13.851,15.002")},0.6\n"
  expect run_main(references: further, command_line: any_batches()) == refused(far_off("REF-15", 9))
}

// Refusing input that has several faults.

test "the fault that's named is the plan's, then a reference's, then a serial's" with scenarios {
  plan = plan_json.replace(`"power": 20.5`, `"power": 21`)
  references = references_csv + "REF-15,9,25,25,0.6\n"
  rows: List<Text> = ["007,1,20,20,,0.55,0", "7,1,20,20,,0.55,0", "1e+11,1,20,20,,0.55,0"]
  expect run_main(plan, references, lens_file(rows))
    == refused(`labels "+20.5 D" and "+21.0 D" have the same power and cylinder`)
  expect run_main(plan_json, references, lens_file(rows)) == refused(far_off("REF-15", 9))
  expect run_main(lenses: lens_file(rows))
    == refused("a spreadsheet may have rounded the serial 1e+11")
  expect run_main(lenses: lens_file(rows[..2]))
    == refused("the serials 007 and 7 differ only in leading zeros")
}
