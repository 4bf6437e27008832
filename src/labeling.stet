// Gives each lens in a lot its outcome.
import ./batches { Batches }
import ./bench { Bench }
import ./decisions { Decision, Lens, decide }
import ./physics { is_near_certificate }
import ./plans { Plan }
import ./readings { LensReading, ReferenceReading, Serial }

// These may be two lenses, or one whose retest was mistyped. Either guess could mislabel a lens.
pub data AmbiguousSerials { first: Text, second: Text }

pub AmbiguousSerials is Shown {
  fn text(self) -> Text {
    difference = if is_number(@first) { "leading zeros" } else { "case" }
    "the serials {@first} and {@second} differ only in {difference}"
  }
}

// Many serials round to the same one, so its rows may be of several lenses, or part of one's
// record.
pub data RoundedSerial { serial: Text }

pub RoundedSerial is Shown {
  fn text(self) -> Text { "a spreadsheet may have rounded the serial {@serial}" }
}

// Callers reach this through lens_labeling.stet, which says how to use it.
pub fn label_lenses(
  plan: Plan,
  references: [ReferenceReading],
  readings: [LensReading],
  batches: Batches?,
) -> Map<Serial, Decision> {
  // It refuses a bad plan, a reference lens that's unknown or was read far off, and serials that
  // are rounded or ambiguous, and nothing else, whichever batches are chosen.
  claim succeeds
    == (plan.is_usable()
      and (every check in references {
        (any lens in plan.references { lens.name == check.reference })
          and is_near_certificate(plan, check)
      })
      and (every reading in readings { not may_be_rounded(reading.serial) })
      and every a in readings {
        every b in readings { not may_be_one_lens(a.serial, b.serial) }
      })

  // Every serial that was read in a chosen batch has a decision, and no other does. A Map has each
  // key just once.
  claim if succeeds {
    every reading in readings {
      if is_chosen(reading, batches) { result.has(reading.serial) }
    }
  }

  claim if succeeds {
    every serial, _ in result {
      any reading in readings { reading.serial == serial and is_chosen(reading, batches) }
    }
  }

  // Each decision is made from all of that serial's readings, in any batch, and no other lens's.
  claim if succeeds {
    every serial, decision in result {
      decision
        == decide(plan, Lens(Bench(plan, references), plan.repeats, rows_of(serial, readings)))
    }
  }

  // Those calls all return, which lets other proofs make them again.
  claim if succeeds {
    not plan.catalog.is_empty() and Bench(plan, references) returns _
  }

  claim if succeeds {
    every serial, _ in result {
      Lens(Bench(plan, references), plan.repeats, rows_of(serial, readings)) returns _
        and decide(
          plan,
          Lens(Bench(plan, references), plan.repeats, rows_of(serial, readings)),
        ) returns _
    }
  }

  plan.validate()
  bench = Bench(plan, references)
  histories = readings.group_by(reading => reading.serial)
  serials = histories.keys()
  if serials.first_where(is_rounded) is some(serial) { fail RoundedSerial { serial } }
  refuse_ambiguous(serials)

  var decisions = Map<Serial, Decision>()
  for serial, history in histories {
    invariant every reading in readings {
      if is_chosen(reading, batches) { _rest.has(reading.serial) or decisions.has(reading.serial) }
    }

    invariant every done, _ in decisions {
      any reading in readings { reading.serial == done and is_chosen(reading, batches) }
    }

    prove history == rows_of(serial, readings)
    prove every reading in readings { history.has(reading) == (reading.serial == serial) }

    // The batches choose lenses and not rows, since a row that's left out could be a failure.
    if batches is some(chosen) and not history.any(row => chosen.has(row.batch)) { continue }
    decisions[serial] = decide(plan, Lens(bench, plan.repeats, history))
  }

  decisions
}

pub spec fn is_chosen(reading: LensReading, batches: Batches?) -> Bool {
  if batches is some(chosen) { chosen.first <= reading.batch <= chosen.last } else { true }
}

pub spec fn rows_of(serial: Serial, readings: [LensReading]) -> [LensReading] {
  readings.filter(reading => reading.serial == serial)
}

// Digits, optionally a point and more digits, then `E+` or `e+`, and then digits.
spec fn may_be_rounded(serial: Serial) -> Bool {
  any plus in 1..serial.size {
    serial[plus] == '+'
      and serial[plus - 1] is 'E' | 'e'
      and are_digits(serial, plus + 1, serial.size)
      and (are_digits(serial, 0, plus - 1) or any point in 0..plus {
        serial[point] == '.'
          and are_digits(serial, 0, point)
          and are_digits(serial, point + 1, plus - 1)
      })
  }
}

spec fn are_digits(serial: Serial, from: Int, to: Int) -> Bool {
  0 <= from < to <= serial.size and every at in from..to { serial[at] is '0'..='9' }
}

spec fn may_be_one_lens(a: Serial, b: Serial) -> Bool {
  (a != b and a.upper_ascii() == b.upper_ascii()) or is_padded(a, b) or is_padded(b, a)
}

// Whether `short` is digits alone, and `long` is the same with zeros in front.
spec fn is_padded(long: Serial, short: Serial) -> Bool {
  zeros = long.size - short.size
  zeros > 0
    and (every at in 0..zeros { long[at] == '0' })
    and every at in 0..short.size { short[at] is '0'..='9' and long[zeros + at] == short[at] }
}

fn refuse_ambiguous(serials: [Serial]) {
  claim succeeds == every a in serials {
    every b in serials { not may_be_one_lens(a, b) }
  }

  var spellings = Map<Text, Serial>()
  for at, serial in serials {
    invariant every earlier in serials[..at] { spellings.get(plain_spelling(earlier)) == earlier }
    invariant every key, spelling in spellings {
      serials.has(spelling) and key == plain_spelling(spelling)
    }

    first = spellings.get_or_insert(plain_spelling(serial), serial)
    if first != serial { fail AmbiguousSerials { first, second: serial } }
  }
}

// What's left of a serial however it was typed, and whether or not a spreadsheet dropped its zeros.
fn plain_spelling(serial: Serial) -> Text {
  if is_number(serial) { serial.trim_start_chars("0") } else { serial.upper_ascii() }
}

// Whether it's written as a spreadsheet writes a long number, such as 1.23457E+11.
fn is_rounded(serial: Serial) -> Bool {
  claim result == may_be_rounded(serial)

  (before, exponent) = serial.cut('+')
  mantissa = (before.strip_suffix("E") else before.strip_suffix("e")) else return false
  (whole, fraction) = mantissa.cut('.')
  is_number(whole)
    and (fraction is not some(places) or is_number(places))
    and exponent is some(digits)
    and is_number(digits)
}

fn is_number(text: Str) -> Bool {
  not text.is_empty() and text.bytes.all(byte => byte.is_digit())
}
