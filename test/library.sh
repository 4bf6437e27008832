#!/bin/sh
# Adds this project to a new program, as the factory would, and runs README.md's example there.
# Then it asks for one batch, and passes input that has to be refused.
set -eu

project=$(cd "$(dirname "$0")/.." && pwd)
work=$(mktemp -d)
trap 'rm -rf "$work"' EXIT
cd "$work"

stet new . tool empty
stet add "$project" factory/lens_labeling
sed -n '/^```stet$/,/^```$/p' "$project/README.md" | grep -v '^```' > src/main.stet
cp "$project"/example/* src/
cat >> src/main.stet <<'END'

const example_plan: Str = embed "plan.json"
const example_references: Str = embed "references.csv"
const example_lenses: Str = embed "lenses.csv"

// This lot has two lenses in batch 2, among those of other batches.
const mixed_lenses = """
  serial,batch,power_1,power_2,marker,sharpness,flaws
  C,2,20.55,20.55,,0.55,0
  A,1,20.03,20.03,,0.55,0
  D,4,21,21,,0.55,0
  B,2,20.05,20.05,,0.3,0
  E,3,20,20,,0.55,0
  """

// No lens is in batch 9.
fn print_refusal(plan_json: Str, references_csv: Str, lenses_csv: Str) {
  plan = json.decode_strict<Plan>(plan_json)
  references = from_csv<ReferenceReading>(references_csv)
  readings = from_csv<LensReading>(lenses_csv)
  _ = label_lenses(plan, references, readings, lens_labeling.Batches { first: 9, last: 9 }) catch e {
    match e {
      lens_labeling.FarOffReference(far) => Console.print("far off: {far.name} {far.after_batch}")
      lens_labeling.BadPlan(:twin_labels(a, b)) => Console.print("twins: {a}, {b}")
      lens_labeling.RoundedSerial(rounded) => Console.print("rounded: {rounded.serial}")
      else => Console.print("{e}")
    }
  }
}

fn main() {
  print_labels(example_plan, example_references, example_lenses)

  decided = label_lenses(
    json.decode_strict<Plan>(example_plan),
    from_csv<ReferenceReading>(example_references),
    from_csv<LensReading>(mixed_lenses),
    lens_labeling.Batches { first: 2, last: 2 },
  )
  for row in lens_labeling.to_csv(decided).lines()[1..] { Console.print(row) }

  print_refusal(example_plan, example_references.replace("REF-25,0", "REF-15,0"), example_lenses)
  print_refusal(example_plan.replace("20.5,", "21,"), example_references, example_lenses)
  print_refusal(example_plan, example_references, example_lenses.replace("L007", "1e+11"))
}
END

stet run src/main.stet > labels
cmp - labels <<'END'
L001: +20.5 D
L002: +20.0 D cyl 1.50
L004: +20.0 D
C,label,+20.5 D,cylinder,fits,0,0.1,,0.25,1
B,reject,,sharpness,outside_limits,0.28,0.325,0.43,,1
far off: REF-15 0
twins: +20.5 D, +21.0 D
rounded: 1e+11
END
