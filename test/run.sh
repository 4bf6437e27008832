#!/bin/sh
# Runs the built program, $PROGRAM, on a large lot: 200,000 lenses in 2,000 batches, against a
# catalog of 488 labels, on a bench that reads 0.1 D high. Each lens is made for a known outcome.
set -eu

work=$(mktemp -d)
trap 'rm -rf "$work"' EXIT
cd "$work"

awk 'BEGIN {
  print "{\"uncertainty\": {\"power\": 0.08, \"cylinder\": 0.1, \"marker\": 1, \"sharpness\": 0.02},"
  print "\"max_drift\": {\"power\": 0.15, \"cylinder\": 0.1, \"sharpness\": 0.04},"
  print "\"repeats\": {\"rule\": \"median\", \"max_readings\": 3},"
  print "\"references\": [{\"name\": \"R\", \"power\": 20, \"sharpness\": 0.6}], \"catalog\": ["
  for (i = 0; i < 488; i++) {
    power = (i % 61) / 2; cylinder = int(i / 61)
    printf "%s{\"name\": \"%s/%s\", \"power\": %s, \"cylinder\": %s,", (i ? "," : ""), power, cylinder, power, cylinder
    printf "\"power_tolerance\": 0.3, \"cylinder_tolerance\": 0.3, \"marker_tolerance\": 5,"
    print "\"min_sharpness\": 0.43, \"max_flaws\": 1}"
  }
  print "]}"
}' > plan.json

awk 'BEGIN {
  print "reference,after_batch,power_1,power_2,sharpness"
  for (batch = 0; batch <= 2000; batch++) print "R," batch ",20.1,20.1,0.6"
}' > references.csv

# One lens in ten is blurred and then retested as sharp, and another is between two powers.
awk 'BEGIN {
  print "serial,batch,power_1,power_2,marker,sharpness,flaws"
  print "serial,outcome,label" > "expected"
  for (i = 0; i < 200000; i++) {
    power = (i % 61) / 2; cylinder = i % 8
    seen = power + 0.1 + (i % 10 == 1 ? 0.25 : 0)
    row = sprintf("S%d,%d,%.3f,%.3f,2", i, 1 + int(i / 100), seen - cylinder / 2, seen + cylinder / 2)
    if (i % 10 == 0) print row ",0.3,0"
    print row ",0.55,0"
    outcome = i % 10 == 0 ? "reject," : i % 10 == 1 ? "remeasure," : "label," power "/" cylinder
    print "S" i "," outcome > "expected"
  }
}' > lenses.csv

"$PROGRAM" plan.json references.csv lenses.csv > report.csv
cut -d, -f1-3 report.csv | cmp - expected

# Each batch has 100 lenses, and the rows for some batches are those of the whole report.
"$PROGRAM" --batches 1001-1500 plan.json references.csv lenses.csv > chosen.csv
sed -n '1p; 100002,150001p' report.csv | cmp - chosen.csv

# With no checks at all, every lens is remeasured, and the blurred ones are held back.
head -n 1 references.csv > unchecked.csv
"$PROGRAM" plan.json unchecked.csv lenses.csv > report.csv
test "$(grep -c ',remeasure,,sharpness,awaiting_check,' report.csv)" = 20000
test "$(grep -c ',remeasure,,power,bench_unchecked,' report.csv)" = 180000

# On a bench that has drifted in sharpness, the blurred ones are rejected despite their retests.
sed 's/,0.6$/,0.55/' references.csv > drifted.csv
"$PROGRAM" plan.json drifted.csv lenses.csv > report.csv
test "$(grep -c ',reject,,sharpness,far_outside,' report.csv)" = 20000
test "$(grep -c ',remeasure,,sharpness,bench_drifted,' report.csv)" = 180000

# With by_power and a reference lens at each diopter, a bench whose error has a slope of 0.007 gives
# the same outcomes as the level one did.
many=$(awk 'BEGIN {
  for (p = -4; p <= 34; p++) printf "{\"name\": \"R%d\", \"power\": %d, \"sharpness\": 0.6}, ", p, p
}')
sed "s/\"references\": \[/\"by_power\": {\"reach\": 1}, &$many/" plan.json > by_power.json
awk 'BEGIN {
  print "reference,after_batch,power_1,power_2,sharpness"
  for (batch = 0; batch <= 2000; batch++) for (p = -4; p <= 34; p++) {
    printf "R%d,%d,%.3f,%.3f,0.6\n", p, batch, p + 0.007 * (p - 15), p + 0.007 * (p - 15)
  }
}' > sloped_references.csv
awk -F, -v OFS=, 'NR > 1 {
  for (i = 3; i <= 4; i++) $i = sprintf("%.3f", $i - 0.1 + 0.007 * ($i - 15.1))
} 1' lenses.csv > sloped_lenses.csv

"$PROGRAM" by_power.json sloped_references.csv sloped_lenses.csv > report.csv
cut -d, -f1-3 report.csv | cmp - expected

# Without by_power, the slope is still taken out of the cylinders. This plan has room in power for
# the pooled errors, and none in cylinder for the slope. A tenth of the lot has every kind of lens.
sed -e 's/"by_power": {"reach": 1}, //' -e 's/"power": 0.08/"power": 0.04/' \
  -e 's/"cylinder_tolerance": 0.3/"cylinder_tolerance": 0.11/' by_power.json > pooled.json
head -n 22001 sloped_lenses.csv > tenth.csv
"$PROGRAM" pooled.json sloped_references.csv tenth.csv | cut -d, -f1-3 > report.csv
head -n 20001 expected | cmp - report.csv

# If only the lowest reference lens was read, it vouches for no lens.
grep -e '^reference,' -e '^R-4,' sloped_references.csv > lowest.csv
"$PROGRAM" by_power.json lowest.csv sloped_lenses.csv > report.csv
test "$(grep -c ',reject,,sharpness,outside_limits,' report.csv)" = 20000
test "$(grep -c ',remeasure,,power,beyond_references,' report.csv)" = 180000

# One lens is read a million times with the largest flaw count, and the plan averages them all.
sed 's/"median", "max_readings": 3/"mean", "max_readings": 1000000/' plan.json > endless.json
awk 'BEGIN {
  print "serial,batch,power_1,power_2,marker,sharpness,flaws"
  for (i = 0; i < 1000000; i++) print "S,1,,,,,1000000000"
}' > lenses.csv

"$PROGRAM" endless.json references.csv lenses.csv > report.csv
test "$(tail -n +2 report.csv)" = S,reject,,flaws,outside_limits,1000000000,1000000000,,1,1000000
