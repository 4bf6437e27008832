// What one reading says about one measure, and why a reading may not count.
import ./ranges { Range }

// Why a reading doesn't count, or why none of a measure's readings does. Of several gaps, the last
// of these is named, since measuring again is no use until the bench is mended.
pub type Gap = not_measured | beyond_references | bench_unchecked | bench_drifted

// Why a reading doesn't count, though it was taken.
pub type BenchGap = Gap where it is not :not_measured

pub type Estimate =
  | known(Range)           // It counts, and the true value is in this range.
  | wide(Range, BenchGap)  // It doesn't count, and this wide range can only tell against its lens.
  | not_measured

// Whether it has a range or a wide range that no check which is still to come can change.
pub fn Estimate.is_final(self) -> Bool {
  match self {
    :known(_) => true
    :wide(_, gap) => gap is not :bench_unchecked
    :not_measured => false
  }
}

// The range of a reading that counts.
pub fn Estimate.range(self) -> Range? {
  if self is :known(range) { range } else { none }
}

// A wide range from a batch that has both checks. It can lose a lens a label for good.
pub fn Estimate.checked_wide(self) -> Range? {
  if self is :wide(range, _) and @is_final() { range } else { none }
}

// A wide range from a batch that's missing a check. It can only hold a lens back until that comes.
pub fn Estimate.unchecked_wide(self) -> Range? {
  if self is :wide(range, _) and not @is_final() { range } else { none }
}

// Why none of these counts, supposing that none does.
pub fn main_gap(estimates: [Estimate]) -> Gap {
  var main = Gap.not_measured
  for estimate in estimates {
    if estimate is :wide(_, gap) and Int(gap) > Int(main) { main = gap }
  }

  main
}
