// Quantities as people write them, such as "20 mK" and "19 µW".
import big { Integer }
import ./heat { Femtowatts }

pub type Unit = kelvin | watts | millimeters | gigahertz | dbm | decibels

// One of this symbol is ten to the power `exponent` of its unit.
data Scale { symbol: Text, exponent: Int }

// From the largest to the smallest.
fn Unit.scales(self) -> List<Scale> {
  spelled: List<(Text, Int)> = match self {
    :kelvin => [("K", 0), ("mK", -3)]
    :watts => [("kW", 3), ("W", 0), ("mW", -3), ("µW", -6), ("nW", -9), ("pW", -12), ("fW", -15)]
    :millimeters => [("mm", 0)]
    :gigahertz => [("GHz", 0), ("MHz", -3)]
    :dbm => [("dBm", 0)]
    :decibels => [("dB", 0)]
  }

  spelled.map(((symbol, exponent)) => Scale { symbol, exponent })
}

// Returns the largest scale in which a value is 1 or more. Zero is shown in the unit itself.
fn Unit.scale_for(self, value: F64) -> Scale {
  scales = @scales()
  size = if value == 0.0 { 1.0 } else { value.abs() }
  scales.first_where(scale => size >= F64.from_decimal(1, scale.exponent))
    else scales[scales.size - 1]
}

// Writes every digit, for a field that has to read back as it was.
pub fn Unit.exact(self, value: F64) -> Text {
  scale = @scale_for(value)
  "{shift(value, -scale.exponent).without_exponent()} {scale.symbol}"
}

// Reads what's typed over `previous`. A bare number is in the scale that the field was showing, so
// "25" over "19 µW" is 25 µW.
pub fn Unit.read(self, typed: Str, previous: F64) -> F64? {
  text = simplify(typed)
  for scale in @scales() {
    digits = text.strip_suffix(simplify(scale.symbol)) else continue
    if read_number(digits) is some(number) { return shift(number, scale.exponent) }
  }

  shift(try read_number(text), @scale_for(previous).exponent)
}

// Reads a number with a decimal point or a decimal comma. "1,000" could be either of two numbers,
// so it's refused.
pub fn read_number(typed: Str) -> F64? {
  text = simplify(typed)
  if could_mark_thousands(text) { return none }
  text.replace(",", ".").to_float()
}

fn could_mark_thousands(text: Str) -> Bool {
  text.cut(',') is (whole, some(rest))
    and whole.to_int() != 0
    and rest.size == 3
    and rest.parse_digits(10) is not none
}

// Writes a heat to three figures.
pub fn watts(amount: Femtowatts) -> Text { Unit.watts.exact(three_figures(heat.to_watts(amount))) }

// The same for a heat that may be too large for Femtowatts, or even for a float.
pub fn any_watts(femtowatts: Integer) -> Text {
  if femtowatts.to_i128() is some(amount) { return watts(amount) }
  digits = femtowatts.decimal()
  leading = digits.first_bytes(4).to_int() else panic("these are digits")
  "{number(F64.from_decimal(leading, -3))}e{digits.size - 16} W"
}

// Writes a number of any size to three figures.
pub fn number(value: F64) -> Text {
  rounded = three_figures(value)
  if rounded == 0.0 or rounded >= 1e-4 { return rounded.without_exponent().with_commas() }
  (digits, exponent) = decimal(rounded)
  magnitude = exponent + "{digits}".size - 1
  "{shift(rounded, -magnitude).without_exponent()}e{magnitude}"
}

// Writes a part of a whole. Only all of it reads as 100%, and only none of it as 0%.
pub fn percent(part: Femtowatts, whole: Femtowatts) -> Text {
  if part == 0 { return "0%" }
  rounded = (100.0 * F64(part) / F64(whole)).round()
  if rounded == 0.0 { return "<1%" }
  if rounded == 100.0 and part < whole { return ">99%" }
  if rounded == 100.0 and part > whole { return ">100%" }
  "{rounded.without_exponent().with_commas()}%"
}

pub fn three_figures(value: F64) -> F64 {
  (digits, exponent) = decimal(value)
  extra = max("{digits.abs()}".size - 3, 0)
  step = 10.pow(extra)
  F64.from_decimal((digits + step / 2).floor_div(step), exponent + extra)
}

// Moves the decimal point. Multiplying would leave 20 mK a hair away from a table's 0.02 K.
fn shift(value: F64, places: Int) -> F64 {
  (digits, exponent) = decimal(value)
  F64.from_decimal(digits, exponent + places)
}

fn decimal(value: F64) -> (Int, Int) { value.decimal_digits() else panic("a number isn't finite") }

fn simplify(text: Str) -> Text {
  text.trim().lower_ascii().replace("µ", "u").replace("μ", "u").replace("−", "-")
}
