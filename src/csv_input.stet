// Reads the rows of a CSV file, and refuses a file from which a row or a value could go missing.
import csv { Csv }

pub data HiddenRow { line: Int }

pub HiddenRow is Shown {
  fn text(self) -> Text {
    "a quoted cell seems to have another row inside it, on line {@line}"
  }
}

// Reads either kind of reading from CSV with a header. One bad row fails it all, because leaving a
// row out could erase a failure.
pub fn from_csv<Reading: Csv + Owned>(text: Str) -> List<Reading> {
  refuse_bad_layout(text, csv.column_names<Reading>())
  options = csv.Options {
    header_rules: csv.HeaderRules { duplicate_names: :first },
    max_row_bytes: text.size,  // The default would refuse a long note.
  }

  csv.decode_with<Reading>(text, options, records: csv.RecordOptions { trim_cells: true })
}

// Refuses what's valid CSV, but could hide a failure. `columns` are the ones that are read. A fault
// in any row's quotes is named before a fault of the header as a whole.
fn refuse_bad_layout(text: Str, columns: [Text]) {
  var reader = csv.reader(text, ',')
  if not next_row(edit reader) { return }
  (header, line) = (reader.row, reader.line)

  // A real heading may have several lines, but then the row below it is as wide, and on one line.
  is_borne_out =
    next_row(edit reader) and reader.row.size == header.size and is_one_line(reader.row)
  while next_row(edit reader) {}

  if looks_like_several_rows(header, columns.size) and not is_borne_out { fail HiddenRow { line } }
  if repeats_any(header, columns) { fail csv.ParseError { line, kind: :duplicate_column } }
}

// Moves to the next row, if there is one. Two stray quotes in a column of notes, such as ditto
// marks, make one cell of the rows between them, so it refuses a cell that looks like that.
fn next_row(edit reader: csv.Reader) -> Bool {
  if not reader.next() { return false }
  if reader.row.any(cell => cell.has('\n') and could_hold_row(cell, reader.row.size)) {
    fail HiddenRow { line: reader.line }
  }

  true
}

// Rows that stray quotes have joined onto a header make it wider, so its own width says nothing
// about a row's. Its lines are held to the narrowest row that could be read.
fn looks_like_several_rows(header: [Text], least_width: Size) -> Bool {
  header.join(",").lines().count(line => could_hold_row(line, least_width)) >= 2
}

// Whether it has as many commas as a row of that many cells.
fn could_hold_row(text: Str, width: Size) -> Bool { text.count(",") >= width - 1 }

fn is_one_line(row: [Text]) -> Bool { not row.any(cell => cell.has('\n')) }

// Extra columns may share a name. One that's read may not, since either could hold a failure.
fn repeats_any(header: [Text], columns: [Text]) -> Bool {
  names = header.map(name => name.trim_chars(padding))
  columns.any(column => names.count(name => name == column) > 1)
}

// This is what `trim_cells` removes.
const padding = ascii_set(" \t")
