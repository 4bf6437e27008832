# Reviews
The owner has decided every gap below. Gaps 1, 7 and 11, the copied label and the missing cylinder in
gap 8, and the repeated extra columns were mended. The rest stay as they are, and are questions 14 to
22 in NOTES.md.

## 2027-01-09, of f105436
**No bug was found.** These were tried on the built command, which calls the library as any caller would:
- 2,500 random plans and lots, against a model written for this review from README.md and NOTES.md.
  They had ties, values on the limits, every rule for repeats, missing and drifted checks, and
  `by_power` and `--batches` on and off. All 76,474 rows agreed in every cell, and had every reason.
- Odd files: byte-order marks, line endings, stray quotes, repeated or missing columns and keys, odd
  numbers and serials, links, pipes, the report fed back in, and a full disk. Also 20 odd uses of
  `--batches`. Each was read correctly or stopped the run, with no panic.
- Size: 2,000,000 lenses against 488 labels took 9 s and 930 MB. 200,000 took under 3 s, even on an
  unchecked or drifted bench, or with 1,500 labels or 200 reference lenses.

### Gaps for the owner to decide
Each of these follows the written rules, but could mislabel a lens with no warning. They use the
example's files, except as stated. Rows end in a good sharpness and no flaws where those are left off.

1. **A mistyped reference row excuses any failure beside it.** `A,1,25,25` with the retest
   `A,2,20.05,20.05` is rejected. Mistype `REF-25,0,…` as `REF-15,0,…`, and A gets +20.0 D, since
   the 10 D "error" widens its first reading's wide range that much. Should an error that large stop
   the run?
2. **A check that leaves out a reference lens is as good as a full one.** If both checks read
   only REF-15, exactly, `A,1,20.5,20.5` gets +20.5 D. If they also have REF-25, 0.6 D high, it's
   `bench_drifted`. Nor does a lens have to be near a reference without `by_power`: with REF-15
   0.15 D low and REF-25 0.15 D high, a reading of 35 gets a +35 D label, though that slope makes it
   about 34.55. Should a check need every reference lens?
3. **`--batches` doesn't show that an earlier label was withdrawn.** A has a good row in batch 1, and
   a sharpness of 0.38 in batch 2. Until batch 2's closing check is recorded, `--batches 2` gives it
   +20.0 D. Then it's rejected, but the next report, `--batches 3`, leaves it out. Should a lens
   wait while any of its batches lacks a closing check?
4. **With `by_power`, a good reference lens hides a bad one of nearly the same power.** One that's
   certified at 20 reads 20.5 at both checks, and one at 20.002 reads true. `A,1,20.5,20.5` gets
   +20.5 D. If both are certified at 20, it's `bench_drifted`. Should such lenses make one point?
5. **Power is corrected as if both directions had the same slope.** At both checks, a 17 D reference
   reads 16.95 and 17.05, and a 23 D one reads 23.05 and 22.95. `A,1,17.21,23.21,0` gets a 20 D label
   with a 6 D cylinder, and a range of 20.13 to 20.29, with or without `by_power`. Corrected in each
   direction by the reference nearest to it, it's 20.18 to 20.34, which crosses the limit of 20.3.
   The arithmetic in NOTES.md gives the first, but its rule 4 reads like the second. Which is wanted?
6. **A retest under another spelling starts afresh.** Write L005's retest as L5, and L5 gets
   +21.0 D while L005 is rejected. Question 10 in NOTES.md allows this.

These behave as NOTES.md says that the owner decided, and can still cost a lens or mislabel one:
- A last row whose 12 flaws are cut to 1 gets a label. So does the borderline pair `A,1,20.28,20.28`
  and `A,2,20.24,20.24`, if the second is pasted twice (question 11).
- On a bench that reads 0.1 D higher in `power_2`, `A,1,20.12,19.88` is `borderline`, but gets a label
  with its powers swapped. A lens whose two powers read alike gets a spherical label, even with its
  marks at 45 degrees (question 7).
- The lens in question 12 gets +20.0 D. With `by_power`, a 6 D toric lens that reads 16.8 and 23.2,
  beyond the references, is rejected for its uncorrected cylinder (question 13).

## 2027-01-09, of 540dd43
**No bug was found.** This review looked where the one above didn't:
- The library, from a program of its own: values built in code, tied labels, no readings, each kind
  of refusal, the widest `Batches`, and a plan written as JSON and read back. All were right.
- 200,000 lenses with known true values, on 400 simulated benches with drift, missing checks and
  noise up to the uncertainty. None of the 20,955 labels was false. With sloped benches and no
  `by_power` as well, 12 of 19,366 were (gap 7). No row of the report changed when the rows were
  shuffled, the directions were exchanged in both files, the batches were renumbered backward from
  the largest number, or the report was put together from three `--batches` reports.
- About 90 more odd numbers, headers, rows and plans. None caused a panic or was rounded silently.
- Time, with one thing changed at once: 200,000 retests of one lens, a batch for each lens, 488 tied
  labels, 400-character serials and 2,000 reference lenses. The slowest took 6 s.

### More gaps for the owner to decide
These follow the arithmetic in NOTES.md, and use the example's files, except as stated.

7. **Without `by_power`, a slope that the references showed can mislabel a toric lens.** Give the
   toric label a cylinder of 6. At both checks REF-15 reads 14.877 and REF-25 reads 25.121, which is
   within the drift limit. With no noise at all, a lens whose true cylinder is 5.68 then reads
   `A,1,17.089,22.911,0,0.55,0`. It gets the label, whose lower limit is 5.7, with a range of 5.722
   to 5.922. A good lens of 6.28 reads `B,1,16.782,23.218,0,0.55,0`, and is rejected as
   `outside_limits`. With `by_power`, or on a level bench, both are `borderline`.
   **README.md doesn't warn of this.** It says that a pooled slope "widens every range", but the
   cylinder's isn't widened, and this bench meets all that "Where the proofs stop" trusts. It and
   question 13 give this limit only for `by_power`. Should toric labels need `by_power`, or a wider
   range? If not, README.md should say so.
8. **A slip in the catalog labels lenses wrongly.** If +21.0 D has a `power_tolerance` of 3 for 0.3,
   `A,1,23.5,23.5,,0.55,0` gets it. If the toric label's `cylinder` is left out and it's listed first,
   the spherical `A,1,20.03,20.03,1,0.55,0` gets "+20.0 D cyl 1.50". If +21.0 D is copied from
   +20.5 D and its `power` isn't changed, good 21 D lenses are rejected. Should a plan be refused if
   two labels have the same limits, or one's limits take in another's power and cylinder?
9. **A lens gets a label though no true power explains both its readings.** `A,3,20.7,20.7,,0.55,0`
   has a wide range of 20.25 to 21.15, and `A,2,19.87,19.87,,0.55,0` has a range of 19.73 to 19.91.
   They may be two lenses that were mixed up, but A gets +20.0 D, since each range reaches that
   label. Should a wide range that misses the combined range hold a lens back?
10. **A bench that reads high excuses a low reading.** `A,1,20.03,20.03,,0.35,0` with
    `A,2,20.05,20.05,,0.55,0` is rejected for sharpness. Add `REF-15,0,15.022,15.022,0.641`, which is
    0.041 too high, and A gets +20.0 D. Question 4 allows this. So one odd reference reading can undo
    a rejection, and the report doesn't show that it did. Should it?
11. **A spreadsheet's rounding of long serials isn't noticed,** though its dropping of zeros is. Two
    lenses whose serials both became `1.23457E+11` get one row and one label. And if only a failed
    reading was rounded so, its retest as `123456789012` gets a label. Should such a serial be refused?
12. **Retests on a drifted bench can scrap a lens for its marker.** `A,3,19.28,20.78,4.2,0.55,0` is
    `bench_drifted`, and with the retest `A,2,19.3,20.8,3,0.55,0` it gets the toric label. If it's
    read three times in batch 3, it's rejected as `still_borderline`, even with that retest, since
    those markers count (question 4) and use up `max_readings`.

Two smaller things:
- A reference file that's cut short can erase a failure too (question 11, and gap 1).
  `A,3,20.2,20.2,,0.1,0` with `A,2,20.05,20.05,,0.55,0` is rejected, but gets +20.0 D if the last
  reference sharpness is cut from 0.57 to 0.
- NOTES.md says that extra columns are ignored, but two with the same name, such as `note`, stop the
  run. The message says why.
