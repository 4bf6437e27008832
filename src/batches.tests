fn plainly_read(text: Str) -> Batches? {
  numbers = text.split('-').map(part => part.bytes.parse_digits(10))
  if numbers.size > 2 { return none }
  first = try numbers[0]
  last = try numbers[numbers.size - 1]
  if 1 <= first <= last { Batches { first, last } } else { none }
}

test "every short text is read as one number, or two that are joined by a hyphen" {
  var texts: List<Text> = [""]
  for _ in 0..=5 {
    for text in texts { expect Batches.read(text) == plainly_read(text) }
    texts = texts.flat_map(text => ["0", "1", "9", "-", "+", " ", "x"].map(next => "{text}{next}"))
  }
}

expect Batches.read("9-10") == Batches { first: 9, last: 10 }
expect Batches.read("007-08") == Batches { first: 7, last: 8 }
expect Batches.read(each("10-9", "10-009", "1_0", "2\n", "२", "1–2")) is none

test "numbers too long for any batch are still held to their order" {
  long = "9".repeat(50)
  expect Batches.read("{long}2-{long}1") is none
  expect Batches.read("{long}-1") is none
  expect Batches.read("{long}1-{long}2") is some(past) and not past.has(Int.max_value())
  expect Batches.read("{"0".repeat(50)}7") == Batches { first: 7, last: 7 }
}

test "batches are read back from their text" (batches: Batches) {
  expect Batches.read("{batches}") == batches
}
