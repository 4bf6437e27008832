# Notes

## Open questions about the spec
There are none.

SPEC.md is a brief, and the owner has decided these:

1. **May good retests outweigh a clear failure?** No, whatever rule is supplied. A reading whose
   whole range is outside a label's limits rules that label out for good. So a lens that fails
   because of dust stays rejected after it's cleaned.
2. **Which rules may be supplied for repeats?** `mean`, `median` and `worst`. There's no "latest" or
   "best", since those erase failures. If a measure's readings disagree by more than their
   uncertainty, or there are more of them than the plan allows, `worst` is used in place of the rule.
3. **How does the bench drift during a batch?** Nobody saw, so its error is taken to be anywhere
   between the lowest and the highest error of the reference readings just before and just after.
   Power, cylinder and sharpness are corrected. Marker alignment and flaws have no reference. With
   `by_power`, a power's error is taken from the reference lenses nearest to it, as set out below.
4. **Is a bad reading on a drifted or unchecked bench a failure?** It doesn't count, but a wide range
   (README.md) that's wholly outside a label's limits loses that label if the batch has both checks,
   and holds the lens back from it if one is missing. A power that's `beyond_references` loses labels
   as a drifted one does. The marker and flaws from that same row do count. A further reference
   reading at an old check may change the outcomes beside it, even if the drift that it shows is
   within the limit.
5. **Does averaging shrink the uncertainty?** No. The supplied figure may be mostly systematic.
6. **What is a surface flaw?** A count, with no uncertainty. Size and position aren't graded.
7. **Are the two directions fixed on the bench?** Yes: `power_1` and `power_2` are the same two
   directions in every lens row and reference row, and each lens is turned so that its meridians lie
   along them.
8. **What if only one of a row's two powers was read?** The run stops, since dropping that power
   could erase a failure.
9. **Does the marker's sign mean anything?** No, since either side of a lens may be up. So +4.5 and
   -3 degrees agree within an uncertainty of 1, and their mean of 3.75 fits a tolerance of 5.
10. **Are 007 and 7 one lens?** They may be, so two serials of digits alone that differ only in
    leading zeros stop the run, as A1 and a1 do. A007 and A7 are two lenses.
11. **What of a row that's pasted twice, or a file that's cut short in its last number?** Neither is
    noticed. And `borderline` may ask for a retest that can no longer pass.
12. **How far from a label may one power be, if the retests are good?** As far as the label's
    tolerances, the uncertainties and the drift limits allow, with `max_drift.power` counted twice.
    The second comes from the slope in a cylinder, or from the wide range of a power that's beyond
    the references. So with `by_power` and the example's figures, if the opening check read only a
    10 D reference, 0.15 D high, a lens that read 20.6 and 20.76 gets +20.0 D by a retest at 20.
13. **Does a cylinder count when its power doesn't?** Yes, and it isn't corrected for slope. So a
    slope that the references showed can still reject a toric lens for good, or be averaged into its
    label: 0.008 D per diopter adds 0.048 D to a 6 D cylinder.
14. **Should a check need every reference lens?** No, so one that leaves a lens out can miss drift
    or a slope. Without `by_power`, a lens needn't be near any that was read.
15. **Should a lens wait while one of its batches lacks a closing check?** No, and a report on other
    batches doesn't show that the check then took its label away.
16. **Are reference lenses of nearly the same power one point?** No, so with `by_power` a good one
    can hide a bad one.
17. **Is each direction's power corrected by its own slope?** No. A point's error is the mean of its
    two directions', as if both had the same slope.
18. **Is a retest under another spelling, such as L5 for L005, the same lens?** No, so it starts
    afresh, unless the two spellings stop the run (question 10).
19. **May labels' limits overlap?** Yes, so a mistyped tolerance isn't noticed.
20. **Does a wide range that misses the lens's combined range hold it back?** No, so long as it
    reaches the label's limits.
21. **May a reference reading that's too high excuse a reading that's too low?** Yes, since a wide
    range allows for the error either way. The report doesn't show that it did. A slip in a
    reference's sharpness, or a last row that's cut short there, passes for drift.
22. **Do markers that were read on a drifted bench use up `max_readings`?** Yes, so retests there can
    scrap a lens for its marker.

## Rules that must always hold
1. A lens gets a label only when its whole uncertainty range fits every limit of that label. That
   range is from the readings that count, so a wide range never makes up for one.
2. Every serial number has exactly one outcome, with the measure that decided it.
3. Retesting never erases a failure: no lens gets a label if any of its readings has a range or a
   wide range wholly outside that label's limits, and a rejected lens stays rejected when lens rows,
   or checks that were missing, are added.
4. Power, cylinder and sharpness count only if reference lenses were read before and after the
   batch and the bench was within its drift limit, and then they're corrected for that drift.
   A power is corrected by the mean of the reference readings' errors in the two directions, and a
   cylinder by their difference, so both directions are taken to have the same slope. With
   `by_power`, a power counts only if both checks cover both directions, by readings within the drift
   limit, and the other reference readings don't matter to it, unless they stop the run (rule 10).
5. No good lens is wasted: it gets the nearest label that it fits, and has neither lost nor is held
   back from.
6. Where a power counts with and without `by_power`, its range with it is never wider at either end.
   Where the row's cylinder counts too, it has the same range in both.
7. Without `by_power`, no answer depends on the rules for it, except for the slope in a cylinder.
   With it, all the rules above hold too.
8. With `--batches`, every lens that was measured in those batches is in the report, and no other
   lens is. Without it, every lens is.
9. Choosing batches changes no lens's outcome, which is still from all of its rows in every batch.
   Nor does it change which files are refused.
10. No lens gets an outcome if either power of any reference reading is more than `max_drift.power`
    plus 1 D from its certified power, if two labels have the same power and the same cylinder, or if
    a whole serial is digits, optionally a point and more digits, then `E+` or `e+`, and then digits.

## Other rules that a user would notice
- A plan is refused if it has no labels or no reference lenses, a name is repeated, a toric label
  has no marker tolerance, a label's limits leave no room for the uncertainty, or two labels have the
  same power and cylinder. Then the first label that repeats an earlier one is named, with that one.
- With `by_power`, a plan is also refused if a label's power, give or take half its cylinder plus its
  `power_tolerance`, goes more than `reach` below the lowest reference lens or above the highest.
  The first such label is named, if the plan has no other fault.
- One check's readings of the same certified power make one point, even if they're of different
  lenses. Its low and high are their least and greatest power errors. A power, as read, uses the
  point that it's at, or the two that it's between, or the outermost if it's beyond that. With
  `by_power`, a check doesn't cover a power that's beyond it by more than `reach`. Between two points,
  a power's low and high are on the straight lines between theirs, rounded outward to 0.0001.
- With `by_power`, the error in a row's power at one check is from the mean of its two powers' lows
  to the mean of their highs, rounded outward to 0.0001. The bench's error spans both checks.
- With `by_power`, a row's power is the first of these that applies: `bench_unchecked` if a check is
  missing, `beyond_references` if a check doesn't cover one of its powers, and `bench_drifted` if a
  reading at a point that it uses is past `max_drift.power`. Otherwise it counts. Its wide range is
  still from all the reference readings beside the batch.
- With or without `by_power`, if a row's power and cylinder both count, take the low at `power_2`
  minus the low at `power_1`, and the same for the highs, at each check. The least of the four is
  added to the low end of the cylinder's error, and the greatest to its high end.
- One reference reading is enough for a check between batches. If there are several, all of them
  count, so reading a reference lens again doesn't clear a bad check.
- Marker angles are taken modulo 180 degrees, and only their size counts, so +4 and -4 don't cancel.
- A range stops at the ends of its scale: 0 and 90 degrees for the marker, and 0 and 1 for sharpness.
- Repeats are combined and counted for each measure by itself. Readings that don't count use up none
  of `max_readings`. Two identical rows are two readings.
- Flaw counts have no uncertainty, so counts that differ disagree, and the highest stands.
- The nearest label is the one with the smallest error in the worse of the two directions, measured
  from the middle of the lens's ranges. A tie goes to the earlier label in the catalog. If no
  reading of power, or of cylinder, counts, it's measured from halfway between the lowest and the
  highest ends of that measure's wide ranges, if it has any.
- A lens is remeasured if it gets no label but hasn't lost them all. It's reported against the nearest
  label that it has neither lost nor is held back from, or failing that, the nearest that it's held
  back from. Its deciding measure, like a rejected lens's, is the worst against that label, in the
  order of README.md's reasons.
- A labeled lens's deciding measure is the one with the least room to a limit, counted in
  uncertainties, so it's never flaws. Ties go to the first of power, cylinder, marker and sharpness.
  A measure with no uncertainty is passed over, and if none has any, it's power.
- If no reading of a measure counts, the reason is the first of `bench_drifted`, `bench_unchecked`
  and `beyond_references` that any of them has.
- If several readings are wholly outside, the lowest of those that give the reason is shown. So
  `far_outside` never shows a range from a batch that's missing a check.
- A plan is for one lens model, so any lens may get any label in it. A label with no
  `marker_tolerance` ignores the marks.
- A serial is printable ASCII with no spaces, and begins with a letter or a digit. It's printed as it
  was written.
- One malformed row stops the whole run. Columns are found by name, and extra ones are ignored, even
  if their names repeat. A repeated column that's read stops the run.
- A cell with a line break and as many commas as a row has stops the run too, since stray quotes may
  have hidden a row in it. So does a header that has two lines with enough commas for a row, unless
  the next row is on one line and is as wide as the header.
- A lens was measured in a batch if it has a row there, even one that's empty or doesn't count.
- The numbers in `--batches` may have leading zeros, and any number of digits.
- `--batches` is refused if it's given twice, since using either value would leave out lenses that
  the other asked for.
