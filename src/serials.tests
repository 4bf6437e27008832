import ./samples { lens, outcomes }

test "a retest can't escape its record by another spelling" {
  expect outcomes([lens(22, serial: "A1"), lens(20, serial: "a1")]) fails AmbiguousSerials {
    first: "A1",
    second: "a1",
  }

  expect Serial.of(each("", "A1 ", "A 1", "A1\u{200b}", "=A1")) is none
  expect Serial.of("27-0109/a.1") is not none
}

test "two serials are refused just when they're one number, or one text in any case" {
  characters = ["0", "7", "A", "a"]
  var serials = List<Text>()
  for first in characters {
    for second in ["", "0", "7", "A"] {
      for third in ["", "0", "7"] { serials.push_unique("{first}{second}{third}") }
    }
  }

  for a in serials {
    for b in serials {
      is_one_number = a.to_int() is some(number) and b.to_int() == number
      if a != b and (is_one_number or a.lower_ascii() == b.lower_ascii()) {
        expect outcomes([lens(22, serial: a), lens(20, serial: b)]) fails AmbiguousSerials(_)
      } else {
        expect outcomes([lens(20, serial: a), lens(20, serial: b)]).ends_with("{b}=20")
      }
    }
  }
}

test "serials too long for a number are compared digit by digit" {
  long = "9".repeat(40)
  expect outcomes([lens(22, serial: "00{long}"), lens(20, serial: long)]) fails AmbiguousSerials(_)
  expect outcomes([lens(20, serial: "{long}1"), lens(20, serial: "{long}2")])
    == "{long}1=20 {long}2=20"
}

test "a serial is refused as rounded only if the whole of it has that form" {
  for serial in [
    "1E+1",
    "0e+0",
    "12.50E+011",
    "1.23457e+11",
    "{"9".repeat(40)}E+{"9".repeat(40)}",
  ] {
    expect outcomes([lens(20), lens(20, serial: serial)]) fails RoundedSerial(e)
      and e.serial == serial
  }

  for serial in [
    "E+11", "1E+", "1.E+11", "1.2.3E+11", "1,2E+11", "1E-11", "1E11", "1+11", "1EE+11", "1eE+11",
    "1E++11", "1E+1.1", "1E+1E+1", "1.2AE+11", "1D+11",
  ] {
    expect outcomes([lens(20, serial: serial)]) == "{serial}=20"
  }
}
