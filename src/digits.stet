// The test for a whole number's text, which serials and `--batches` share.

// Whether it's one or more of 0 to 9, with no sign, point or space. It may be of any length.
pub fn is_digits(text: Str) -> Bool {
  not text.is_empty() and text.bytes.all(byte => byte.is_digit())
}

expect is_digits(each("0", "007", "9".repeat(50)))
expect not is_digits(each("", "+7", "7.0", "7 ", "२"))
