// Which batches a report covers.
import ./readings { Batch }

// From `first` to `last`, with both ends included.
pub data Batches { first: Batch, last: Batch } where first <= last

pub fn Batches.has(self, batch: Batch) -> Bool { @first <= batch <= @last }
