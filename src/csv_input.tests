import ./readings { ReferenceReading }

table Note | written: Str {
  empty    | ""
  plain    | "dust"
  quoted   | `"dust, then cleaned"`
  ditto    | `"`
  opening  | `"dust`
  closing  | `5"`
}

// The notes are written as they were typed, as by a bench that doesn't know CSV's rules for quotes.
fn with_notes(headings: (Note, Note), notes: [(Note, Note)]) -> Text {
  var text =
    "{headings.0.written},reference,after_batch,power_1,power_2,sharpness,{headings.1.written}\n"
  for at, (first, last) in notes {
    text.add("{first.written},R{at},{at},2{at},3{at},0.6{at},{last.written}\n")
  }

  text
}

fn any_notes() -> (Note, Note) { (each(Note.all), each(Note.all)) }

test "whatever is in the extra columns, every row is read or the file is refused" {
  text = with_notes((:empty, each(Note.all)), [any_notes(), any_notes(), (:empty, each(Note.all))])
  rows = from_csv<ReferenceReading>(text) catch _ { return }
  expect rows.map(row => row.after_batch) == [0, 1, 2]
}

test "a note that's quoted properly may have commas, quotes and several lines" {
  rows = from_csv<ReferenceReading>(
    "reference,after_batch,power_1,power_2,sharpness,note\n"
      + "R,0,20,20,0.6,\"dusty, so wiped\r\nsee \"\"log\"\", page 2\"\n"
      + "R,1,20,20,0.6,\"a, b, c, d, e, f, g\"\n"
  )
  expect rows.map(row => row.after_batch) == [0, 1]
}

test "a heading may have several lines, wherever it is, and however many columns follow" {
  heading = "\"checked\nby\""
  others = ["a", "b", "c", "d", "e", "f", "g"]
  for text in [between_columns([heading], others), between_columns([], [heading] + others)] {
    expect from_csv<ReferenceReading>(text) == [only_reading]
  }

  narrow = between_columns([], [heading])
  expect from_csv<ReferenceReading>(narrow.trim_suffix("1\n") + heading) == [only_reading]
  expect from_csv<ReferenceReading>(narrow.lines()[..2].join("\n")).is_empty()
}

const read_cells = [
  ("reference", "R"),
  ("after_batch", "3"),
  ("power_1", "20"),
  ("power_2", "21"),
  ("sharpness", "0.6"),
]

const only_reading = ReferenceReading {
  reference: "R",
  after_batch: 3,
  power_1: 20,
  power_2: 21,
  sharpness: 0.6,
}

// A file of that one reading, with these columns on either side. Their cells would suit any column.
fn between_columns(before: [Str], after: [Str]) -> Text {
  cells = before.map(name => (name, "1")) + read_cells + after.map(name => (name, "1"))
  "{cells.map(cell => cell.0).join(",")}\n{cells.map(cell => cell.1).join(",")}\n"
}

// `flaws` is read only from a lens's row, so it's extra here.
fn any_extra_name() -> Str { each("unit", " unit", `"unit"`, "", " ", "flaws", "Power_1") }

test "no names of extra columns change what's read" {
  text = between_columns([any_extra_name()], [any_extra_name(), any_extra_name()])
  expect from_csv<ReferenceReading>(text) == [only_reading]
}

test "a column that's read is never repeated, however it's padded or quoted" {
  name = each(read_cells).0
  spellings: List<Text> = [name, " {name}", "{name}\t", "\"{name}\""]
  text = between_columns(["unit"], ["unit", "other"]).replace(name, each(spellings))
  expect from_csv<ReferenceReading>(text) == [only_reading]

  repeated = text.replace("other", each(spellings))
  expect from_csv<ReferenceReading>(repeated) fails csv.ParseError {
    line: 1,
    kind: :duplicate_column,
  }
}

test "a fault in a row's quotes is named first, then rows in the header, then a repeat" {
  header = "reference,after_batch,power_1,power_2,sharpness,reference"
  joined = "{header},\"\n\",R,0,20,20,0.6\n"
  expect from_csv<ReferenceReading>(joined + "R\nR,\",\n\"\n") fails HiddenRow { line: 4 }
  expect from_csv<ReferenceReading>(joined + "R\n") fails HiddenRow { line: 1 }
  expect from_csv<ReferenceReading>(header + "\nR\n") fails csv.ParseError {
    line: 1,
    kind: :duplicate_column,
  }
}

test "an extra column may be of any size" {
  text = between_columns([], ["note"]).trim_end() + "x".repeat(1_100_000)
  expect from_csv<ReferenceReading>(text) == [only_reading]
}
