// Which batches a report covers.
import ./digits { is_digits }
import ./readings { Batch }

// From `first` to `last`, with both ends included.
pub data Batches { first: BatchBound, last: BatchBound } where first <= last

// This is wider than a Batch, so that it can be past the last one that a file could have.
pub type BatchBound = i128 where it >= 1

pub fn Batches.has(self, batch: Batch) -> Bool { @first <= batch <= @last }

pub Batches is Shown {
  fn text(self) -> Text { "{@first}-{@last}" }
}

pub Batches is FromText {
  misfit = "must be a batch of 1 or more, such as 7, or a range from low to high, such as 5-9"

  fn read(text: Str) -> Batches? {
    (before, after) = text.cut('-')
    first = try significant_digits(before)
    last = try significant_digits(after else before)

    // With no zeros in front, the longer number is the greater, however long they are.
    if (first.size, first) > (last.size, last) { return none }
    Batches { first: bound_at(first), last: bound_at(last) }
  }
}

// This is none unless the text is digits alone, and at least 1.
fn significant_digits(text: Str) -> Str? {
  digits = text.trim_start_chars("0")
  if is_digits(digits) { digits } else { none }
}

// Digits fail only by being too large. They're then past every Batch, as the largest bound is.
fn bound_at(digits: Str) -> BatchBound {
  i128.parse(digits) catch _ { i128.max_value() }
}
