# Lens Power Labeling

Decides which catalog power each cataract lens may be labeled with. It corrects the test bench's
readings for drift, allows for their uncertainty, combines repeated readings and compares each lens
with the catalog. Every serial number gets a label, a request for remeasurement or a rejection, with
the measure that decided it. NOTES.md has the choices that the owner has made.

## The command

    stet build src/label-lenses/main.stet
    tmp/label-lenses example/plan.json example/references.csv example/lenses.csv

prints

    serial,outcome,label,measure,reason,low,high,min,max,readings
    L001,label,+20.5 D,cylinder,fits,0,0.16,,0.25,1
    L002,label,+20.0 D cyl 1.50,marker,fits,1.5,3.5,,5,1
    L003,remeasure,,power,borderline,20.16,20.34,19.7,20.3,1
    L004,label,+20.0 D,power,fits,20.11,20.29,19.7,20.3,2
    L005,reject,,sharpness,outside_limits,0.36,0.4,0.43,,2
    L006,reject,,marker,outside_limits,7,9,,5,1
    L007,remeasure,,power,bench_drifted,,,20.2,20.8,0

`low` to `high` is the lens's range in the deciding measure, `min` to `max` is what the label allows,
and `readings` is how many readings of that measure counted. For a labeled lens, the deciding
measure is the one that came closest to a limit.

| Reason | Outcome | Meaning |
|-|-|-|
| `outside_limits` | reject | One reading's whole range is beyond a limit. That reading is shown. |
| `readings_disagree` | reject | The readings' ranges don't overlap, and not all of them fit. |
| `still_borderline` | reject | The range crosses a limit, and no retests are left or the rule is `worst`. |
| `far_outside` | reject | On a bench that drifted, or beyond the references, one reading's wide range is beyond a limit. That range is shown. |
| `awaiting_check` | remeasure | The same, in a batch that's missing a check. Record the check, since no retest lifts this. |
| `bench_drifted`, `bench_unchecked`, `beyond_references`, `not_measured` | remeasure | No reading of that measure counts. |
| `borderline` | remeasure | The range crosses a limit, and a retest may settle it. |
| `fits` | label | Every range is within the label's limits. |

A power, cylinder or sharpness that was read on a drifted or unchecked bench doesn't count, but it
has a **wide range**. That's like an ordinary range, but allows for a bench error either way of
`max_drift` plus the largest error on any reference readings beside the batch. A lens never gets a
label if a wide range is wholly outside that label's limits. That rule has these limits:
- A reading whose wide range reaches a label's limits, or just touches them, says nothing against
  that label. That's so even if it misses the lens's other ranges, as when two lenses were mixed up.
- The further off the bench was, the more it excuses, either way. So one reference reading that's too
  high can undo a rejection for a low reading, and the report doesn't show that it did.
- A lens that's held back for a check that was never made has to be set aside.

The command exits with 0 once every lens has an outcome, with 2 for bad input, when it prints no
outcomes, and with 3 if the report couldn't be written. 200,000 lenses against 488 labels take
about a second, with or without `by_power`, or three if no batch was checked.

## Reporting on chosen batches
To report on just the lenses that were measured in some batches, put `--batches 7` or
`--batches 5-9` before or after the files. A range includes both its ends.

    tmp/label-lenses --batches 2 example/plan.json example/references.csv example/lenses.csv

prints

    serial,outcome,label,measure,reason,low,high,min,max,readings
    L004,label,+20.0 D,power,fits,20.11,20.29,19.7,20.3,2
    L005,reject,,sharpness,outside_limits,0.36,0.4,0.43,,2

**Each row is the same as in the whole report, and they're in the same order.** A lens is still
decided from its readings in every batch, earlier or later, so L005 is rejected for its sharpness in
batch 1. A retested lens is in the report for each batch that it was measured in.

A lens's label can be taken away by a later retest, or by the closing check of a batch that it was in.
A report on other batches doesn't show that, so run those batches again.

If those batches have no lenses, the header is printed alone. A fault anywhere in the files still
stops the run. So does a value that isn't a number of 1 or more, in digits alone, or two of them
joined by a hyphen with the first no greater than the second.

## The input
Numbers have at most three decimal places. Powers are in diopters, angles in degrees, and sharpness
is the MTF, from 0 to 1. The numbers in example/ are made up, and aren't from any standard.
In both kinds of readings, extra columns are ignored, even if their names repeat.

**The plan** (example/plan.json) has:
- `uncertainty`: how far either way one corrected reading may be from the truth. Include the
  uncertainty of the reference lenses' certificates.
- `max_drift`: the largest error on a reference lens that may still be corrected for.
- `repeats`: the `rule` (`mean`, `median` or `worst`) and the `max_readings` that it may combine.
  With more readings than that, or readings that disagree, every one has to fit by itself.
- `references`: each reference lens's certified power and sharpness.
- `catalog`: each label's values and tolerances. `power` is the mean of the two directions, and
  `cylinder` is their difference. A toric label also needs a `marker_tolerance`. A plan is
  refused if two labels have the same power and the same cylinder, which is 0 if it's left out. Limits
  may overlap, so **a mistyped tolerance isn't noticed.** Nor is a wrong power that no other label has.
- `by_power`, which is optional: see "Correcting by power".

**The reference readings** (example/references.csv) say which batch they came after. Batch 7 needs
one with `after_batch` 6 and one with 7. For a new day or another bench, skip a batch number, so
that its first batch has an opening check of its own. One reading is enough for a check, so a check
that leaves out a reference lens can miss drift that only that lens would show.

**The run stops if either power of a reference reading is more than `max_drift.power` plus 1 D from
its certified power,** since so large an error would excuse the failures beside it. The message names
the reference lens and its `after_batch`. Correct the row. If the bench truly was that far off, remove
that whole check, which is every row with that `after_batch`. That leaves the batches on both sides
of it unchecked. A smaller slip, or one in sharpness, passes for drift. So does a sharpness that's cut
short at the end of the file.

**The lens readings** (example/lenses.csv) have a row for each time that a lens was measured, in any
order. `marker` is the angle from the flat meridian to the axis marks, and `flaws` is a count. Leave
a cell empty if it wasn't measured. A row with just one of the two powers is refused.

**`power_1` and `power_2` are the bench's two fixed directions,** such as horizontal and vertical,
and have to be the same two in every row of both files. Either may be the stronger, but don't sort
them into flat and steep. Each direction has its own drift, so a swapped pair is corrected the wrong
way, and its cylinder can be off by twice `max_drift.cylinder`. The program can't detect that. If
your bench doesn't keep the directions apart, add that much to `uncertainty.cylinder`.

**Turn each lens so that its flat and steep meridians lie along those directions.** A toric lens at
45 degrees to them reads the same in both, and would get a spherical label.

**Add retests to the same files, and run them again.** Nothing is remembered between runs, so a
failure that's left out of the file isn't seen. Nor is one under another spelling of the serial,
though the run stops if two serials differ only in case, or are digits alone and differ only in
leading zeros, as 007 and 7 do. A row that's pasted twice counts twice. Record each batch's closing
check first, since until then a retest's power, cylinder and sharpness can only hold a lens back.
Don't retest on a bench that has drifted: its markers still count and use up `max_readings`, which
can scrap a lens whose marker is borderline.

**The run stops at a serial such as `1.23457E+11` or `1e+11`,** since a spreadsheet may have rounded
it, and different lenses would then share it. Restore the serials, and keep their column as text.

## The slope in a cylinder
A bench's error often grows with power, which stretches a toric lens's cylinder. If a row's power and
cylinder both count, that slope is taken out of the cylinder. Each certified power that's read at a
check is a **point**, and the error at each of the row's two powers is found from the point that it's
at or the two that it's between. NOTES.md has the arithmetic. The limits are:
- **The error is trusted to be straight between points, and without `by_power`, level at any distance
  beyond the outermost.** So a check of one reference lens shows no slope. Read reference lenses on
  both sides of your toric lenses' meridians at every check.
- A cylinder whose power doesn't count may still count, and then isn't corrected for slope.
- Both directions are taken to have the same slope, for a power as well as for a cylinder.
- The error is found at the powers as they were read, and not at the true ones. That leaves about
  0.004 D in a 6 D cylinder at a slope of 0.025, which `uncertainty.cylinder` should include.

## Correcting by power
Ordinarily a power is corrected by all the reference lenses, pooled, so a slope widens every power's
range. To correct each lens by the reference lenses nearest to its power, add `by_power` to the plan.
Give example/plan.json these, in place of its `references`:

    "by_power": { "reach": 1 },
    "references": [
      { "name": "R10", "power": 10, "sharpness": 0.6 },
      { "name": "R20", "power": 20, "sharpness": 0.6 },
      { "name": "R30", "power": 30, "sharpness": 0.6 }
    ],

If they read 9.92, 20 and 30.08 D before and after batch 1, the lens `A,1,21.2,21.2,,0.5,0` gets the
first of these rows. Without `by_power` it gets the second.

    A,label,+21.0 D,power,fits,21.1104,21.2704,20.7,21.3,1
    A,remeasure,,power,borderline,21.04,21.36,20.7,21.3,1

Each of a row's two powers is corrected by the point that it's at or the two that it's between, and
only those are held to `max_drift.power`. So a 30 D reference that has drifted in power doesn't stop
the 12 D lenses, though one that's off in cylinder or sharpness, or far enough to stop the run, still
does. NOTES.md has the arithmetic. The limits are:
- **The error is trusted to be straight between points, and level for `reach` diopters beyond the
  outermost.** A bend between two reference lenses isn't seen, so space them to suit your bench.
- **A lens that's further out at either check needs a retest between checks that cover it.** Its
  power is `beyond_references`: it doesn't count, and has a wide range as on a drifted bench. So read
  reference lenses on both sides of your lenses' powers at every check.
- Only reference lenses of exactly the same certified power make one point. So a good one at 20.002 D
  can hide a bad one at 20 D from the lenses above it.
- The plan is refused if a label's power, give or take half its cylinder plus its `power_tolerance`,
  is more than `reach` beyond its lowest or highest reference lens.

## The library
It works on plain values, and reaches no files. lens_labeling.stet has all that a caller can use.
Add this folder to your Stet program with `stet add FOLDER factory/lens_labeling`, and then write:

```stet
import json
import factory/lens_labeling { LensReading, Plan, ReferenceReading, from_csv, label_lenses }

pub fn print_labels(plan_json: Str, references_csv: Str, lenses_csv: Str) {
  plan = json.decode_strict<Plan>(plan_json)
  references = from_csv<ReferenceReading>(references_csv)
  for serial, decision in label_lenses(plan, references, from_csv<LensReading>(lenses_csv)) {
    if decision.outcome is :label(label) { Console.print("{serial}: {label.name}") }
  }
}
```

To get only the lenses of batches 5 to 9, import `Batches` too, and pass
`Batches { first: 5, last: 9 }` to `label_lenses` after the readings.

A reading goes through src/bench.stet (drift and uncertainty, with src/curves.stet for the slope),
src/repeats.stet (retests) and src/decisions.stet (the catalog).

## What's proved, and what's tested
These are proved of `label_lenses`, for every call that doesn't crash. If batches are chosen, they
hold of the lenses that were measured in them. The claims' terms are defined in src/physics.stet,
and the promises that span the whole library are in src/guarantees.stet.

**Labels**
- A labeled lens truly is within its label's limits in every measure, provided that each reading
  that counts was as near to the truth as the plan and the reference readings allow.
- A lens gets a label exactly when it fits one: its whole combined range in every measure is within
  the limits, and none of its wide ranges is wholly outside them. If it fits several, it gets the
  one with the least error in the worse direction, and the earlier in a tie.
- Every serial that was read has exactly one decision, made from all of its readings and no others.
- Once the files are read, the run is refused exactly when the plan has one of the faults in
  NOTES.md, a reference lens isn't in the plan or has a power read more than `max_drift.power` plus
  1 D off, a serial has the rounded form in NOTES.md, or two serials differ only in case or, if
  they're digits alone, in leading zeros.

**The bench**
- Power, cylinder and sharpness each count exactly when they were measured, at least one reference
  lens was read on each side of the batch, and no reading there was past that measure's own drift
  limit. The marker and flaws count whenever they were measured.
- In every measure, a reading's range has all the true values that could have given it, and no
  others. That allows for the measure's own uncertainty, and for every error from the lowest to the
  highest on the reference readings beside the batch. If the row's power counts, a cylinder's error
  includes the slope, as NOTES.md finds it. A sharpness beyond 0 or 1 is taken as that end.
- A power, cylinder or sharpness that was measured but doesn't count has a wide range, with all the
  true values that the wider error allows, and no others. It's never combined with other readings.
- The wide range of a reading that counts would take in all of its ordinary range, unless it's a
  cylinder that was corrected for slope.
- Twice `max_drift.cylinder` more uncertainty is enough to keep the true cylinder in the range, if
  the two directions were swapped in any rows.

**With `by_power`,** these replace the rules above for when a power counts, and for its range. All
the other promises still hold.
- A power counts exactly when both checks cover both of its directions, and no reading at a point
  that it uses was past the drift limit. It's beyond the references exactly when both checks were
  made and one doesn't cover it.
- So when a power counts, each check has a reading within the drift limit on each side of each
  direction's power, give or take `reach`.
- A power's range has all the true values that the errors in NOTES.md and the uncertainty allow, and
  no others.
- Where a power counts with and without `by_power`, its range with it is no wider at either end. If
  the row's cylinder counts too, it has the same range in both.

**Retests**
- Each end of a combined range is the mean or the median of those ends, as the plan says, rounded
  outward to 0.0001. Under `worst`, or if the readings disagree or are too many, it spans them all.
- No lens gets a label if any reading's range or wide range is wholly outside that label's limits.
- No lens gets a label if a single `power_1` or `power_2` is further from both of that label's
  meridians than its tolerances, the uncertainties and the drift limits together allow, with
  `max_drift.power` counted twice (question 12 in NOTES.md). This is proved only for a batch with
  both checks, where no reference lens at all was past the limit in power or cylinder.
- Whatever is in the reference readings, no lens gets a label if the mean of any row's two powers is
  further from it than `power_tolerance`, `uncertainty.power`, twice `max_drift.power` and 1 D together.
- A lens is rejected exactly when it has lost every label. It loses one if a reading's range or wide
  range is wholly outside the limits, though in a batch that's missing a check, a wide range only
  holds it back. It also loses one if its combined range doesn't fit, and the readings disagree, the
  rule is `worst` or no retests are left.
- The reason is `awaiting_check` exactly when the lens is remeasured, and has lost or is held back
  from every label.
- A rejected lens stays rejected when you add lens rows anywhere and run it again, with or without
  checks that were missing.

**With chosen batches**
- A lens has a decision exactly when it has a row in one of those batches.
- That decision is the one that it gets when no batches are chosen, and the same input is refused.

**Where the proofs stop**
- They trust the input: that the plan's uncertainties and certificates are right, that `power_1` and
  `power_2` are fixed directions with the lens's meridians along them, and that no row was left out,
  repeated, mistyped or cut short.
- They trust that the bench's error during a batch stayed between those found beside it, and that
  any slope in it is the same in both directions. Without `by_power`, that trust extends to every
  power, however far from the reference lenses that were read.
- For a cylinder, and with `by_power` for a power, they trust that the error is straight between
  points and level beyond them. They trust that no slope changed a cylinder whose power doesn't count.
- A reading on a drifted or unchecked bench, or beyond the references, is held to its wide range
  alone. If that reaches a label's limits, other readings can get the lens that label.
- A rejection is final only under the same plan, and only while no reference reading is removed, or
  added to a check that already had one (question 4 in NOTES.md).
- A label isn't final. A retest or a late check can take it away, and a report on other batches
  won't show that.
- They cover the outcome and the label. Of the reason, apart from `awaiting_check`, they show only
  that it suits the outcome.

**Only tested**
- Which measure and reason are named, and the report's `low`, `high`, `min`, `max` and `readings`.
  Every cell of the report is compared with a separate, slow model's, on random lots and plans,
  with and without `by_power`.
- That on a bench with a straight slope and no noise, a lens's true power and cylinder are in its
  ranges, at an uncertainty of 0.02 D.
- Which labels, reference reading or serials are named when a run is refused.
- That the order of the rows changes no decision, and that valid input doesn't crash it.
- Reading `--batches` and the files, writing the report, the order of its rows, the messages and the
  exit codes.

**Checked at run time**
- As the input is read: the bounds on its numbers, the form of serials and names, and that a row has
  both powers or neither.
- Any overflow, which would stop the run before it printed an outcome.
