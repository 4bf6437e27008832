# Reviews

## 2027-01-09, of f105436
**No bug was found.** These were tried on the built command, which calls the library as any caller would:
- 2,500 random plans and lots, against a model written for this review from README.md and NOTES.md.
  They had ties, values on the limits, every rule for repeats, missing and drifted checks, and
  `by_power` and `--batches` on and off. All 76,474 rows agreed in every cell, and had every reason.
- Odd files: byte-order marks, line endings, stray quotes, repeated or missing columns and keys, odd
  numbers and serials, links, pipes, the report fed back in, and a full disk. Also 20 odd uses of
  `--batches`. Each was read correctly or stopped the run, with no panic.
- Size: 2,000,000 lenses against 488 labels took 9 s and 930 MB. 200,000 took under 3 s, even on an
  unchecked or drifted bench, or with 1,500 labels or 200 reference lenses.

### Gaps for the owner to decide
Each of these follows the written rules, but could mislabel a lens with no warning. They use the
example's files, except as stated. Rows end in a good sharpness and no flaws where those are left off.

1. **A mistyped reference row excuses any failure beside it.** `A,1,25,25` with the retest
   `A,2,20.05,20.05` is rejected. Mistype `REF-25,0,…` as `REF-15,0,…`, and A gets +20.0 D, since
   the 10 D "error" widens its first reading's wide range that much. Should an error that large stop
   the run?
2. **A check that leaves out a reference lens is as good as a full one.** If both checks read
   only REF-15, exactly, `A,1,20.5,20.5` gets +20.5 D. If they also have REF-25, 0.6 D high, it's
   `bench_drifted`. Nor does a lens have to be near a reference without `by_power`: with REF-15
   0.15 D low and REF-25 0.15 D high, a reading of 35 gets a +35 D label, though that slope makes it
   about 34.55. Should a check need every reference lens?
3. **`--batches` doesn't show that an earlier label was withdrawn.** A has a good row in batch 1, and
   a sharpness of 0.38 in batch 2. Until batch 2's closing check is recorded, `--batches 2` gives it
   +20.0 D. Then it's rejected, but the next report, `--batches 3`, leaves it out. Should a lens
   wait while any of its batches lacks a closing check?
4. **With `by_power`, a good reference lens hides a bad one of nearly the same power.** One that's
   certified at 20 reads 20.5 at both checks, and one at 20.002 reads true. `A,1,20.5,20.5` gets
   +20.5 D. If both are certified at 20, it's `bench_drifted`. Should such lenses make one point?
5. **Power is corrected as if both directions had the same slope.** At both checks, a 17 D reference
   reads 16.95 and 17.05, and a 23 D one reads 23.05 and 22.95. `A,1,17.21,23.21,0` gets a 20 D label
   with a 6 D cylinder, and a range of 20.13 to 20.29, with or without `by_power`. Corrected in each
   direction by the reference nearest to it, it's 20.18 to 20.34, which crosses the limit of 20.3.
   The arithmetic in NOTES.md gives the first, but its rule 4 reads like the second. Which is wanted?
6. **A retest under another spelling starts afresh.** Write L005's retest as L5, and L5 gets
   +21.0 D while L005 is rejected. Question 10 in NOTES.md allows this.

These behave as NOTES.md says that the owner decided, and can still cost a lens or mislabel one:
- A last row whose 12 flaws are cut to 1 gets a label. So does the borderline pair `A,1,20.28,20.28`
  and `A,2,20.24,20.24`, if the second is pasted twice (question 11).
- On a bench that reads 0.1 D higher in `power_2`, `A,1,20.12,19.88` is `borderline`, but gets a label
  with its powers swapped. A lens whose two powers read alike gets a spherical label, even with its
  marks at 45 degrees (question 7).
- The lens in question 12 gets +20.0 D. With `by_power`, a 6 D toric lens that reads 16.8 and 23.2,
  beyond the references, is rejected for its uncorrected cylinder (question 13).
