// What the test bench reports, before any correction.
import csv { Csv }
import ./measures { Degrees, Diopters, FlawCount, Sharpness }
import ./serials { Serial }

// Batches are numbered in the order in which they were measured.
pub type Batch = Int where it >= 1

// One measurement of one lens. A value is none if it wasn't measured. One power alone gives neither
// the mean nor the cylinder, so it's refused, or a retest could erase a failure in that direction.
//
// Careful: `power_1` and `power_2` are the bench's two fixed directions, the same as in a
// ReferenceReading. Either may be the stronger, but don't sort or swap them, or the cylinder is
// corrected the wrong way.
pub data LensReading {
  serial: Serial,
  batch: Batch,
  power_1: Diopters?,  // The lens's principal meridians lie along these two directions.
  power_2: Diopters?,
  marker: Degrees?,  // the angle from the flat meridian to the axis marks
  sharpness: Sharpness?,
  flaws: FlawCount?,
} where (power_1 is none) == (power_2 is none), "power_1 and power_2 must both be given, or neither"

pub LensReading is Csv

// One measurement of a reference lens, in the same two directions as a LensReading.
pub data ReferenceReading {
  reference: Text,
  after_batch: Int where it >= 0,  // This is 0 before the first batch.
  power_1: Diopters,
  power_2: Diopters,
  sharpness: Sharpness,
}

pub ReferenceReading is Csv
