#!/bin/sh
# Adds this project to a new program, as the factory would, and runs README.md's example there.
set -eu

project=$(cd "$(dirname "$0")/.." && pwd)
work=$(mktemp -d)
trap 'rm -rf "$work"' EXIT
cd "$work"

stet new . tool empty
stet add "$project" factory/lens_labeling
sed -n '/^```stet$/,/^```$/p' "$project/README.md" | grep -v '^```' > src/main.stet
cp "$project"/example/* src/
cat >> src/main.stet <<'END'

const example_plan: Str = embed "plan.json"
const example_references: Str = embed "references.csv"
const example_lenses: Str = embed "lenses.csv"

fn main() { print_labels(example_plan, example_references, example_lenses) }
END

stet run src/main.stet > labels
printf '%s\n' 'L001: +20.5 D' 'L002: +20.0 D cyl 1.50' 'L004: +20.0 D' | cmp - labels
