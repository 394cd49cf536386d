test "a quantity is written in the scale that suits it" {
  expect Unit.kelvin.exact(0.02) == "20 mK" and Unit.kelvin.exact(0.0005) == "0.5 mK"
  expect Unit.watts.exact(19e-6) == "19 µW" and Unit.watts.exact(0.0) == "0 W"
  expect Unit.dbm.exact(-7.5) == "-7.5 dBm"
}

test "a quantity is read with any of its symbols" {
  for typed in ["20 mK", "20mk", " 0.02 K ", "0,020 K", "2e-2K"] {
    expect Unit.kelvin.read(typed, 4.0) == 0.02
  }

  for typed in ["19 µW", "19 μW", "19uW", "0.019 mW"] {
    expect Unit.watts.read(typed, 1.0) == 19e-6
  }

  expect Unit.dbm.read("−20 dBm", 0.0) == -20.0
}

test "a bare number keeps the scale that was showing" {
  expect Unit.watts.read("25", 19e-6) == 25e-6 and Unit.watts.read("25", 0.0) == 25.0
}

test "anything else isn't read" {
  for typed in ["", "K", "cold", "4 W", "4 K 2", "1,000 mK", "nan", "1e999"] {
    expect Unit.kelvin.read(typed, 4.0) is none
  }
}

test "what a field shows reads back as it was" (unit: Unit, digits: i32, exponent: i8) {
  value = F64.from_decimal(digits, exponent)
  expect unit.read(unit.exact(value), 1.0) == value
}

test "figures are rounded to three digits" {
  expect watts(104_218_909_274) == "104 µW" and watts(999_600_000) == "1 µW" and watts(7) == "7 fW"
  expect number(1041.33) == "1,040" and number(0.0023456) == "0.00235"
  expect number(5.554e-7) == "5.55e-7" and number(0.0) == "0"
}

test "a percentage doesn't hide being nearly full, or just over" {
  expect [0, 4, 417, 996, 1000, 1004, 25_000].map(part => percent(part, 1000))
    == ["0%", "<1%", "42%", ">99%", "100%", ">100%", "2,500%"]
}

test "a decimal comma is read before a short exponent, and after a minus zero" {
  expect read_number("2,5e3") == 2500.0 and Unit.dbm.read("-0,125", 0.0) == -0.125
}

test "a decimal comma reads as a point does, unless it could be marking thousands" {
  (sign, whole) = (each("", "-", "−", "+"), each("0", "1", "25", "300"))
  (fraction, exponent) = (each("5", "25", "125", "0625"), each("", "e3", "E3", "e-3", "E+03"))
  could_be_thousands = whole != "0" and fraction == "125" and exponent == ""
  with_point = read_number("{sign}{whole}.{fraction}{exponent}") else panic("that's a number")
  expect read_number("{sign}{whole},{fraction}{exponent}")
    == (if could_be_thousands { none } else { some(with_point) })
}

test "a heat of any size is written to three figures" {
  expect any_watts(Integer.from_int(22_860_000_000)) == "22.9 µW"
  expect any_watts(Integer.from_int(10).pow(400).mul_int(28_150)) == "2.82e389 W"
}
