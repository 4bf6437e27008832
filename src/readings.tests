table Note | written: Str {
  empty    | ""
  plain    | "dust"
  quoted   | `"dust, then cleaned"`
  ditto    | `"`
  opening  | `"dust`
  closing  | `5"`
}

// The notes are written as they were typed, as by a bench that doesn't know CSV's rules for quotes.
fn with_notes(headings: (Note, Note), notes: [(Note, Note)]) -> Text {
  var text =
    "{headings.0.written},reference,after_batch,power_1,power_2,sharpness,{headings.1.written}\n"
  for at, (first, last) in notes {
    text.add("{first.written},R,{at},20,20,0.6,{last.written}\n")
  }

  text
}

fn any_notes() -> (Note, Note) { (each(Note.all), each(Note.all)) }

test "whatever is in the extra columns, every row is read or the file is refused" {
  text = with_notes((:empty, each(Note.all)), [any_notes(), any_notes(), (:empty, each(Note.all))])
  rows = from_csv<ReferenceReading>(text) catch _ { return }
  expect rows.map(row => row.after_batch) == [0, 1, 2]
}

test "a note that's quoted properly may have commas, quotes and several lines" {
  rows = from_csv<ReferenceReading>(
    "reference,after_batch,power_1,power_2,sharpness,note\n"
      + "R,0,20,20,0.6,\"dusty, so wiped\r\nsee \"\"log\"\", page 2\"\n"
      + "R,1,20,20,0.6,\"a, b, c, d, e, f, g\"\n"
  )
  expect rows.map(row => row.after_batch) == [0, 1]
}
