// What the test bench reports, before any correction.
import csv { Csv }
import ./measures { Degrees, Diopters, FlawCount, Sharpness }
import ./serials { Serial }

// Batches are numbered in the order in which they were measured.
pub type Batch = Int where it >= 1

// One measurement of one lens. A value is none if it wasn't measured. One power alone gives neither
// the mean nor the cylinder, so it's refused, or a retest could erase a failure in that direction.
//
// Careful: `power_1` and `power_2` are the bench's two fixed directions, the same as in a
// ReferenceReading. Either may be the stronger, but don't sort or swap them, or the cylinder is
// corrected the wrong way.
pub data LensReading {
  serial: Serial,
  batch: Batch,
  power_1: Diopters?,  // The lens's principal meridians lie along these two directions.
  power_2: Diopters?,
  marker: Degrees?,  // the angle from the flat meridian to the axis marks
  sharpness: Sharpness?,
  flaws: FlawCount?,
} where (power_1 is none) == (power_2 is none), "power_1 and power_2 must both be given, or neither"

pub LensReading is Csv

// One measurement of a reference lens, in the same two directions as a LensReading.
pub data ReferenceReading {
  reference: Text,
  after_batch: Int where it >= 0,  // This is 0 before the first batch.
  power_1: Diopters,
  power_2: Diopters,
  sharpness: Sharpness,
}

pub ReferenceReading is Csv

// Reads either kind of reading from CSV with a header. One bad row fails it all, because leaving a
// row out could erase a failure.
pub fn from_csv<Reading: Csv + Owned>(text: Str) -> List<Reading> {
  columns = csv.column_names<Reading>()
  refuse_hidden_rows(text)
  refuse_rows_in_header(text, columns.size)
  refuse_repeated_columns(text, columns)
  options = csv.Options {
    header_rules: csv.HeaderRules { duplicate_names: :first },
    max_row_bytes: text.size,  // The default would refuse a long note.
  }

  csv.decode_with<Reading>(text, options, records: csv.RecordOptions { trim_cells: true })
}

// Extra columns may share a name. One that's read may not, since either could hold a failure.
fn refuse_repeated_columns(text: Str, columns: [Text]) {
  var header = csv.reader(text, ',')
  if not header.next() { return }
  names = header.row.map(name => name.trim_chars(padding))
  if columns.any(column => names.count(name => name == column) > 1) {
    fail csv.ParseError { line: header.line, kind: :duplicate_column }
  }
}

// This is what `trim_cells` removes.
const padding = ascii_set(" \t")

pub data HiddenRow { line: Int }

pub HiddenRow is Shown {
  fn text(self) -> Text {
    "a quoted cell seems to have another row inside it, on line {@line}"
  }
}

// Two stray quotes in a column of notes, such as ditto marks, make one cell of the rows between
// them. That's valid CSV, but the cell then has a line break and a whole row's commas.
fn refuse_hidden_rows(text: Str) {
  var reader = csv.reader(text, ',')
  while reader.next() {
    if reader.row.any(cell => cell.has('\n') and cell.count(",") >= reader.row.size - 1) {
      fail HiddenRow { line: reader.line }
    }
  }
}

// Stray quotes can also join rows onto the header, which is then too wide for the test above. Two
// of its lines then have enough commas for a row. A real heading may have a line break too, but
// then a plain row of that width follows.
fn refuse_rows_in_header(text: Str, least_cells: Size) {
  var reader = csv.reader(text, ',')
  if not reader.next() { return }
  (line, width) = (reader.line, reader.row.size)
  if reader.row.join(",").lines().count(part => part.count(",") >= least_cells - 1) < 2 { return }
  if reader.next() and reader.row.size == width and not reader.row.any(cell => cell.has('\n')) {
    return
  }

  fail HiddenRow { line }
}
