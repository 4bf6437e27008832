# Notes

## Open questions about the spec
There are none.

## Rules that must always hold
1. A lens gets a label only when its whole uncertainty range fits every limit of that label. That
   range is from the readings that count, so a wide range never makes up for one.
2. Every serial number has exactly one outcome, with the measure that decided it.
3. Retesting never erases a failure, whatever rule is supplied. No lens gets a label if any of its
   readings has a range or a wide range wholly outside that label's limits, even if dust was to blame.
   A rejected lens stays rejected when lens rows, or checks that were missing, are added.
4. Power, cylinder and sharpness count only if reference lenses were read before and after the batch
   and the bench was within its drift limit. They're then corrected for every error from the lowest
   to the highest on those readings, since nobody saw how the bench moved in between. A reading's
   error in power is the mean of its errors in the two directions, and in cylinder their difference.
   With `by_power`, a power counts only if both checks cover both directions, by readings within the
   drift limit, and the other reference readings don't matter to it, unless they stop the run.
5. No good lens is wasted: it gets the nearest label that it fits, and has neither lost nor is held
   back from.
6. Where a power counts with and without `by_power`, its range with it is never wider at either end.
   Where the row's cylinder counts too, it has the same range in both.
7. The report has every lens, or with `--batches`, just those that were measured in those batches.
   Choosing batches changes no lens's outcome, and doesn't change which files are refused.
8. No lens gets an outcome if either power of any reference reading is more than `max_drift.power`
   plus 1 D from its certified power, if two labels have the same power and the same cylinder, or if
   a whole serial is digits, optionally a point and more digits, then `E+` or `e+`, and then digits.

## Other rules that a user would notice
### Input
- A plan is refused if it has no labels or no reference lenses, a name is repeated, or a label's
  limits leave no room for the uncertainty.
- A reading of a reference lens that isn't in the plan stops the run.
- Of several labels with the same power and cylinder, the first that repeats an earlier one is named,
  with that one. The first label that's out of `reach` is named only if the plan has no other fault.
- Once the files are read, a fault of the plan is named first, then one of a reference reading, then
  a rounded serial, and then two serials that may be one lens.
- A serial is printable ASCII with no spaces, and begins with a letter or a digit. It's printed as it
  was written. Zeros matter in one that has a letter, so A007 and A7 are two lenses.
- One malformed row stops the whole run. Columns are found by name, and a repeated column that's read
  stops the run.
- A cell with a line break and as many commas as a row has stops the run too, since stray quotes may
  have hidden a row in it. So does a header that has two lines with enough commas for a row, unless
  the next row is on one line and is as wide as the header.
- A lens was measured in a batch if it has a row there, even one that's empty or doesn't count.
- The numbers in `--batches` may have leading zeros, and any number of digits.
- `--batches` is refused if it's given twice, since using either value would leave out lenses that
  the other asked for.

### Ranges
- All the readings of a check count, so reading a reference lens again doesn't clear a bad check.
- A point's low and high are the least and greatest power errors of one check's readings at that
  certified power, even if they're of different lenses. Between two points, a power's low and high
  are on the straight lines between theirs, rounded outward to 0.0001.
- If a row's power and cylinder both count, take the low at `power_2` minus the low at `power_1`, and
  the same for the highs, at each check. The least of the four is added to the low end of the
  cylinder's error, and the greatest to its high end.
- A slope that's left in a cylinder can reject a toric lens for good, or be averaged into its label.
  At 0.008 D per diopter, it adds 0.048 D to a 6 D cylinder.
- With `by_power`, the error in a row's power at one check is from the mean of its two powers' lows
  to the mean of their highs, rounded outward to 0.0001. The bench's error spans both checks.
- With `by_power`, a row's power is the first that applies of `bench_unchecked`, `beyond_references`
  and `bench_drifted`. Its wide range is still from all the reference readings beside the batch.
- Where README.md counts `max_drift.power` twice for a single power, the second comes from the slope
  in a cylinder, or from the wide range of a power that's beyond the references.
- Marker angles are taken modulo 180 degrees, and only their size counts, since either side of a lens
  may be up. So +4.5 and -3 agree within an uncertainty of 1, and their mean is 3.75.
- A range stops at the ends of its scale: 0 and 90 degrees for the marker, and 0 and 1 for sharpness.

### Retests
- Repeats are combined and counted for each measure by itself. Readings that don't count use up none
  of `max_readings`.
- Averaging doesn't shrink the uncertainty, since the supplied figure may be mostly systematic.
- Flaws aren't graded by size or position. Their count has no uncertainty, so counts that differ
  disagree, and the highest stands.
- `borderline` may ask for a retest that can no longer pass.
- A lens that fits doesn't wait for another batch's missing check, unless a wide range holds it back.

### Which label, measure and reason are reported
- A plan is for one lens model, so any lens may get any label in it. A label with no
  `marker_tolerance` ignores the marks.
- The nearest label is the one with the smallest error in the worse of the two directions, measured
  from the middle of the lens's ranges. If no reading of power, or of cylinder, counts, it's measured
  from halfway between the lowest and the highest ends of that measure's wide ranges, if it has any.
  A tie goes to the earlier label, whatever the outcome.
- A lens is remeasured if it gets no label but hasn't lost them all. It's reported against the nearest
  label that it has neither lost nor is held back from, or failing that, the nearest that it's held
  back from. Its deciding measure, like a rejected lens's, is the worst against that label, in the
  order of README.md's reasons.
- A labeled lens's room to a limit is counted in uncertainties, so its deciding measure is never
  flaws. Ties go to the first of power, cylinder, marker and sharpness. A measure with no uncertainty
  is passed over, and if none has any, it's power.
- If no reading of a measure counts, the reason is the first of `bench_drifted`, `bench_unchecked`
  and `beyond_references` that any of them has.
- If several readings are wholly outside, the lowest of those that give the reason is shown. So
  `far_outside` never shows a range from a batch that's missing a check.
