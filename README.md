# Lens Power Labeling

This program chooses each cataract lens's label from its readings on a test bench. It corrects for
the bench's errors, allows for uncertainty, combines retests and compares the lens with the catalog.
Every serial number gets a label, a request for remeasurement or a rejection, with the measure that
decided it. NOTES.md has the finer rules and the arithmetic.

## Labeling lenses
The command reads three files. The **plan** holds the catalog and the factory's settings. The
**reference readings** are of lenses with certified values, and show the bench's **drift**, or how
far off it was. The **lens readings** are of the lenses to label. Run the example from this folder:

    stet build src/label-lenses/main.stet
    tmp/label-lenses example/plan.json example/references.csv example/lenses.csv

It prints this report, with one row for each lens:

    serial,outcome,label,measure,reason,low,high,min,max,readings
    L001,label,+20.5 D,cylinder,fits,0,0.16,,0.25,1
    L002,label,+20.0 D cyl 1.50,marker,fits,1.5,3.5,,5,1
    L003,remeasure,,power,borderline,20.16,20.34,19.7,20.3,1
    L004,label,+20.0 D,power,fits,20.11,20.29,19.7,20.3,2
    L005,reject,,sharpness,outside_limits,0.36,0.4,0.43,,2
    L006,reject,,marker,outside_limits,7,9,,5,1
    L007,remeasure,,power,bench_drifted,,,20.2,20.8,0

It exits with 0 once every lens has an outcome, with 2 and no outcomes for bad input, and with 3 if
the report couldn't be written. It takes about a second for 200,000 lenses and 488 labels, or three
if there are no reference readings.

### Reading the report
The bench reads a lens's focusing power in two directions, in diopters (D). A **toric** lens is
weakest along one line, its flat **meridian**, and strongest along its steep one. The measures are:
- `power` is the mean of the two directions' powers.
- `cylinder` is the difference between them.
- `marker` is the angle in degrees from the flat meridian to a toric lens's axis marks.
- `sharpness` is the contrast that the lens passes (its MTF), from 0 to 1.
- `flaws` is the number of flaws on its surface.

Lenses are measured in numbered **batches**, and the reference readings between two batches are a
**check**. A power, cylinder or sharpness **counts** just when its batch has a check on each side, and
neither found more drift in that measure than the plan allows. Markers and flaws always count. If a
reading counts, its **range** is all the true values that could have given it.

The report names the deciding `measure`, which for a labeled lens is the one closest to a limit. The
lens's range in it is from `low` to `high`, the label allows `min` to `max`, and `readings` says how
many readings of it counted. So L003's power of 20.16 to 20.34 D crosses the limit of 20.3.

| Reason | Outcome | Meaning |
|-|-|-|
| `outside_limits` | reject | One reading's whole range is beyond a limit. That reading is shown. |
| `readings_disagree` | reject | The readings' ranges don't overlap, and not all of them fit. |
| `still_borderline` | reject | The range crosses a limit, and the plan lets no retest change that. |
| `far_outside` | reject | One reading doesn't count, but it's too far beyond a limit for the bench to be blamed. |
| `awaiting_check` | remeasure | The same is true in a batch that's missing a check, so the lens is **held back**. Record the check, since no retest lifts this. |
| `bench_drifted`, `bench_unchecked`, `beyond_references`, `not_measured` | remeasure | No reading of that measure counts. The bench drifted too far, a check is missing, no reference lens was near enough in power, or nothing was read. |
| `borderline` | remeasure | The range crosses a limit, and a retest may settle it. |
| `fits` | label | Every range is within the label's limits. |

## What goes in the files
The plan is JSON, and the readings are CSV with a header. Extra columns are ignored, even if their
names repeat. Numbers have at most three decimal places. Those in example/ are made up, and aren't
from any standard.

### The plan
- `uncertainty` is how far either way one corrected reading may be from the truth. Include the
  uncertainty of the reference lenses' certificates.
- `max_drift` is the largest error on a reference lens that may still be corrected for.
- `repeats` has the `rule` that combines a lens's readings (`mean`, `median` or `worst`), and the
  `max_readings` that it may combine. Every reading has to fit by itself if the rule is `worst`, if
  there are more than that, or if they disagree.
- `references` has each reference lens's certified power and sharpness.
- `catalog` has each label's values and tolerances. A toric label also needs a `marker_tolerance`.

A plan is refused if two labels have the same power and the same cylinder, which is 0 if it's left
out. Limits may overlap, so **a mistyped tolerance isn't noticed.** Nor is a wrong power that no
other label has.

### The lens readings
There's a row for each time that a lens was measured, in any order, with its `serial`, `batch`,
`power_1`, `power_2`, `marker`, `sharpness` and `flaws`. Leave a cell empty if it wasn't measured. A
row with just one of the two powers is refused.

**`power_1` and `power_2` are the bench's two fixed directions,** such as horizontal and vertical,
and have to be the same two in every row of both files. Either may be the stronger, but don't sort
them into flat and steep. Each direction has its own drift, so a swapped pair is corrected the wrong
way, and its cylinder can be off by twice `max_drift.cylinder`. The program can't detect that. If
your bench doesn't keep the directions apart, add that much to `uncertainty.cylinder`.

**Turn each lens so that its meridians lie along those directions.** A toric lens at 45 degrees to
them reads the same in both, and would be labeled as having no cylinder.

**Add retests to the same files, and run them again.** Nothing is remembered between runs, so a
failure that's left out of the file isn't seen. Nor is one under another spelling of the serial. A
row that's pasted twice counts twice, and a file that's cut short in its last number isn't noticed.

**The run stops at two serials that differ only in case,** or are digits alone and differ only in
leading zeros, as 007 and 7 do. It also stops at one such as `1.23457E+11` or `1e+11`, since a
spreadsheet may have rounded it, and different lenses would then share it. Restore the serials, and
keep their column as text.

### The reference readings
Each row has a `reference` lens from the plan, its two powers, its `sharpness` and the batch that it
came after. Batch 7 needs a row with `after_batch` 6 and one with 7. For a new day or another bench,
skip a batch number, so that its first batch has an opening check of its own. One reading is enough
for a check, so a check that leaves out a reference lens can miss drift that only that lens would
show.

**The run stops at a far-off reference reading,** in which either power is more than
`max_drift.power` plus 1 D from the certified one, since so large an error would excuse the failures
beside it. The message names the reference lens and its `after_batch`. Correct the row. If the bench
truly was that far off, remove every row with that `after_batch`, which leaves the batches on both
sides of it unchecked. A smaller slip passes for drift. So does any slip in sharpness, as when the
file is cut short.

### When a reading doesn't count
A reading that was taken but doesn't count has a **wide range**. That's like an ordinary range, but
it allows for a bench error either way of `max_drift` plus the largest error at the checks beside
the batch. It can only tell against its lens, which never gets a label if a wide range is wholly
outside that label's limits. The report shows it for `far_outside` and `awaiting_check`.
- A wide range that reaches a label's limits, or just touches them, doesn't keep the lens from that
  label, even if it misses the lens's other ranges, as when two lenses were mixed up.
- The further off the bench was, the more it excuses, either way. So one reference reading that's
  too high can undo a rejection for a low reading, and the report doesn't show that it did.
- Record each batch's closing check first, since until then a retest's power, cylinder and sharpness
  can only hold a lens back. A lens that's held back for a check that was never made has to be set
  aside.
- Don't retest on a bench that has drifted. Its markers use up `max_readings`, which can scrap a
  lens whose marker is borderline.

### When the bench's error has a slope
A bench's error often changes with power, and that **slope** adds to a toric lens's cylinder. It's
taken out again if the row's power and cylinder both count. Each certified power that's read at a
check is a **point**, and the error at each of the row's two powers is found from the point that
it's at or the two that it's between.
- **The error is trusted to be straight between points, and level at any distance beyond the
  outermost.** So a bend between two reference lenses isn't seen, and a check of just one shows no
  slope. Space them to suit your bench, and read them on both sides of your toric lenses' meridians
  at every check.
- A cylinder whose power doesn't count may still count, and then isn't corrected for slope.
- Both directions are taken to have the same slope, for a power as well as for a cylinder.
- The error is found at the powers as they were read, and not at the true ones. That leaves about
  0.004 D in a 6 D cylinder at a slope of 0.025, which `uncertainty.cylinder` should include.

## Options
### Reporting on chosen batches
To report on just the lenses that have a row in some batches, put `--batches 7` or `--batches 5-9`
before or after the files. Both ends are included.

    tmp/label-lenses --batches 2 example/plan.json example/references.csv example/lenses.csv

That prints:

    serial,outcome,label,measure,reason,low,high,min,max,readings
    L004,label,+20.0 D,power,fits,20.11,20.29,19.7,20.3,2
    L005,reject,,sharpness,outside_limits,0.36,0.4,0.43,,2

These are the whole report's rows, in its order. A lens is still decided from its readings in every
batch, so L005 is rejected for its sharpness in batch 1.

**A label isn't final.** A later retest can take it away, and so can the closing check of a batch
that the lens was in. A report on other batches doesn't show that, so run the lens's batches again.

If the chosen batches have no lenses, the header is printed alone. A fault anywhere in the files
still stops the run. So does a value that isn't a number of 1 or more, in digits alone, or two of
them joined by a hyphen with the first no greater than the second.

### Correcting by power
Ordinarily a power is corrected by all the reference lenses together, so a slope widens every
power's range. With `by_power` in the plan, a power is corrected by the nearest points, as a
cylinder is. It's as fast, but a check then **covers** only `reach` diopters beyond its outermost
points. Give example/plan.json these in place of its `references`:

    "by_power": { "reach": 1 },
    "references": [
      { "name": "R10", "power": 10, "sharpness": 0.6 },
      { "name": "R20", "power": 20, "sharpness": 0.6 },
      { "name": "R30", "power": 30, "sharpness": 0.6 }
    ],

If they read 9.92, 20 and 30.08 D before and after batch 1, the lens `A,1,21.2,21.2,,0.5,0` gets the
first of these rows. Without `by_power` it gets the second.

    A,label,+21.0 D,power,fits,21.1104,21.2704,20.7,21.3,1
    A,remeasure,,power,borderline,21.04,21.36,20.7,21.3,1

- Only the points that a row uses are held to `max_drift.power`. So a 30 D reference that has
  drifted in power doesn't stop the 12 D lenses. One that's off in cylinder or sharpness, or far
  enough to stop the run, still does.
- **A lens that either check doesn't cover needs a retest between checks that do.** Its power is
  `beyond_references`, so it doesn't count, and has a wide range as on a drifted bench. Read
  reference lenses on both sides of all your lenses' powers at every check.
- Only reference lenses of exactly the same certified power make one point. So a good one at
  20.002 D can hide a bad one at 20 D from the lenses above it.
- The plan is refused if a label's power, give or take half its cylinder plus its `power_tolerance`,
  is more than `reach` beyond the plan's lowest or highest reference lens.

## The library
It works on plain values, and reaches no files. lens_labeling.stet has all that a caller can use.
Add this folder to your Stet program with `stet add FOLDER factory/lens_labeling`, and write:

```stet
import json
import factory/lens_labeling { LensReading, Plan, ReferenceReading, from_csv, label_lenses }

pub fn print_labels(plan_json: Str, references_csv: Str, lenses_csv: Str) {
  plan = json.decode_strict<Plan>(plan_json)
  references = from_csv<ReferenceReading>(references_csv)
  for serial, decision in label_lenses(plan, references, from_csv<LensReading>(lenses_csv)) {
    if decision.outcome is :label(label) { Console.print("{serial}: {label.name}") }
  }
}
```

To choose batches, import `Batches` too, and pass `Batches { first: 5, last: 9 }` after the
readings.

## What's proved, and what's only tested
### Proved
These hold of every call of `label_lenses` that doesn't crash, for the lenses that it reports on.
src/physics.stet defines the claims' terms.

- A labeled lens truly is within its label's limits in every measure, provided that each reading
  that counts was as near to the truth as the plan and the reference readings allow.
- A lens gets a label exactly when it fits one: each combined range is within the limits, and no
  range or wide range is wholly outside them. Of several, it gets the one with the least error in
  the worse direction, and the earlier in a tie.
- Every serial has exactly one decision, made from all of its readings and no others. Choosing
  batches keeps exactly the lenses with a row in them, and changes no decision or refusal.
- Once the files are read, the run is refused exactly for the faults of a plan, a reference reading
  or serials that this page and NOTES.md give.
- A reading counts, and a power is beyond the references, exactly as this page says. With
  `by_power`, a power that counts has a reference reading within the drift limit on each side of
  each direction, give or take `reach`, at both checks.
- A range or a wide range has all the true values that the uncertainty and the errors in NOTES.md
  allow, and no others. A sharpness beyond 0 or 1 is taken as that end.
- A wide range is never combined with other readings. It's never narrower at either end than the
  ordinary range would be, unless that's a cylinder's that was corrected for slope.
- The extra uncertainty that's advised for swapped directions keeps the true cylinder in the range.
- Where a power counts with and without `by_power`, its range with it is no wider at either end. If
  the row's cylinder counts too, it has the same range in both.
- Each end of a combined range is the mean or the median of those ends, as the plan says, rounded
  outward to 0.0001. Where every reading has to fit by itself, it spans them all.
- No lens gets a label if a single `power_1` or `power_2` is further from both of that label's
  meridians than its tolerances, the uncertainties and the drift limits together allow, with
  `max_drift.power` counted twice. This is proved only for a batch with both checks, where no
  reference lens at all was past the limit in power or cylinder.
- Whatever is in the reference readings, no lens gets a label if any row's power is further from it
  than `power_tolerance`, `uncertainty.power`, twice `max_drift.power` and 1 D together.
- A lens is rejected exactly when it has lost every label. It loses one if a range, or a wide range
  from a batch with both checks, is wholly outside the limits. It also loses one if its combined
  range doesn't fit, and the readings disagree, the rule is `worst` or no retests are left.
- The reason is `awaiting_check` exactly when the lens is remeasured, and has lost or is held back
  from every label.
- A rejected lens stays rejected when you add lens rows anywhere, or checks that were missing.

### Where the proofs stop
- They trust that the plan's uncertainties and certificates are right, that the lenses were measured
  as described above, and that no row was left out, repeated, mistyped or cut short.
- They trust that the bench's error during a batch stayed between those found beside it. Without
  `by_power`, that trust extends to every power, however far from the reference lenses.
- They trust what's assumed above about slope, and that none changed a cylinder whose power doesn't
  count.
- A rejection is final only under the same plan, and only while no reference reading is removed, or
  added to a check that already had one, even within the drift limit.
- Of the reason, apart from `awaiting_check`, they show only that it suits the outcome.

### Only tested
- The report's measure, reason and numbers are compared with a separate, slow model's, on random
  plans and readings, with and without `by_power`.
- On a bench with a straight slope and no noise, a lens's true power and cylinder are in its ranges,
  at an uncertainty of 0.02 D.
- The order of the rows changes no decision, and valid input doesn't crash the program.
- Tests also cover reading `--batches` and the files, writing the report, the order of its rows, the
  exit codes and the messages, including what a refusal names.

The bounds on numbers, the form of serials and names, and that a row has both powers or neither are
checked as the input is read. Any overflow would stop the run before it printed an outcome.
