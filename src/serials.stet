// What a serial number may be, and which ones can't be trusted to name just one lens.
import ./digits { is_digits }

// A space or an invisible character could make a retest look like another lens, with no failure on
// its record. A spreadsheet might run a serial that began with a sign.
pub type Serial = Text
  where is_serial(it), "must begin with a letter or a digit, and be ASCII with no spaces"

fn is_serial(text: Str) -> Bool {
  first = text.get(0) else return false
  (first.is_letter() or first.is_digit()) and text.bytes.all(byte => byte is '!'..='~')
}

// Many serials round to the same one, so its rows may be of several lenses, or part of one's
// record.
pub data RoundedSerial { serial: Text }

pub RoundedSerial is Shown {
  fn text(self) -> Text { "a spreadsheet may have rounded the serial {@serial}" }
}

// These may be two lenses, or one whose retest was mistyped. Either guess could mislabel a lens.
pub data AmbiguousSerials { first: Text, second: Text }

pub AmbiguousSerials is Shown {
  fn text(self) -> Text {
    difference = if is_digits(@first) { "leading zeros" } else { "case" }
    "the serials {@first} and {@second} differ only in {difference}"
  }
}

// A rounded serial is named before two that are ambiguous.
pub fn refuse_unreliable(serials: [Serial]) {
  claim succeeds
    == ((every serial in serials { not may_be_rounded(serial) }) and every a in serials {
      every b in serials { not may_be_one_lens(a, b) }
    })

  if serials.first_where(is_rounded) is some(serial) { fail RoundedSerial { serial } }
  refuse_ambiguous(serials)
}

// Whether it's written as a spreadsheet writes a long number, such as 1.23457E+11.
fn is_rounded(serial: Serial) -> Bool {
  claim result == may_be_rounded(serial)

  (before, exponent) = serial.cut('+')
  mantissa = (before.strip_suffix("E") else before.strip_suffix("e")) else return false
  (whole, fraction) = mantissa.cut('.')
  is_digits(whole)
    and (fraction is not some(places) or is_digits(places))
    and exponent is some(digits)
    and is_digits(digits)
}

fn refuse_ambiguous(serials: [Serial]) {
  claim succeeds == every a in serials {
    every b in serials { not may_be_one_lens(a, b) }
  }

  var spellings = Map<Text, Serial>()
  for at, serial in serials {
    invariant every earlier in serials[..at] { spellings.get(plain_spelling(earlier)) == earlier }
    invariant every key, spelling in spellings {
      serials.has(spelling) and key == plain_spelling(spelling)
    }

    first = spellings.get_or_insert(plain_spelling(serial), serial)
    if first != serial { fail AmbiguousSerials { first, second: serial } }
  }
}

// What's left of a serial however it was typed, and whether or not a spreadsheet dropped its zeros.
fn plain_spelling(serial: Serial) -> Text {
  if is_digits(serial) { serial.trim_start_chars("0") } else { serial.upper_ascii() }
}

// The rest of this file defines the claims' terms, and calls none of the code above.

// Digits, optionally a point and more digits, then `E+` or `e+`, and then digits.
pub spec fn may_be_rounded(serial: Serial) -> Bool {
  any plus in 1..serial.size {
    serial[plus] == '+'
      and serial[plus - 1] is 'E' | 'e'
      and are_digits(serial, plus + 1, serial.size)
      and (are_digits(serial, 0, plus - 1) or any point in 0..plus {
        serial[point] == '.'
          and are_digits(serial, 0, point)
          and are_digits(serial, point + 1, plus - 1)
      })
  }
}

spec fn are_digits(serial: Serial, from: Int, to: Int) -> Bool {
  0 <= from < to <= serial.size and every at in from..to { serial[at] is '0'..='9' }
}

pub spec fn may_be_one_lens(a: Serial, b: Serial) -> Bool {
  (a != b and a.upper_ascii() == b.upper_ascii()) or is_padded(a, b) or is_padded(b, a)
}

// Whether `short` is digits alone, and `long` is the same with zeros in front.
spec fn is_padded(long: Serial, short: Serial) -> Bool {
  zeros = long.size - short.size
  zeros > 0
    and (every at in 0..zeros { long[at] == '0' })
    and every at in 0..short.size { short[at] is '0'..='9' and long[zeros + at] == short[at] }
}
