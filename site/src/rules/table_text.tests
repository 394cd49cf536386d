import ./helpers { table_of }
import ./refusal { Refusal }

test "a table reads back as it was written" (material: Table) {
  expect read(write(material)) == material
}

test "a table is read as spreadsheets and papers have it" {
  for text in [
    "0.5\t0.02\r\n4\t3e-1\r\n",
    "T (K), k (W/m K)\n0.5, 0.02\n\n4,0.3",
    "4;0,3\n0,5;0,02",
    "  0,5   0,020\n4 0.3  ",
  ] {
    expect read(text) == table_of([(0.5, 0.02), (4.0, 0.3)])
  }
}

test "a table with a mistake is refused whole" {
  for (text, reason) in [
    ("", "A table needs at least two rows."),
    ("1 1", "A table needs at least two rows."),
    ("1 1\n2 2\n1.0 3", "There are two rows for 1 K."),
    ("1 one\n2 2\n3 3", "Line 1 should have two numbers, as in 4 0.27."),
    ("1 1\n\n2 2 2", "Line 3 should have two numbers, as in 4 0.27."),
    ("1 1\nabout here\n2 2", "Line 2 should have two numbers, as in 4 0.27."),
    ("0 1\n2 2", "Line 1 needs a temperature from 0.0001 to 1000 K."),
    ("1 1\n2 0", "Line 2 needs a conductivity from 1e-12 to 100000 W/m·K."),
  ] {
    expect read(text) fails Refusal { reason }
  }
}

// Each spelling says whether it's the unit that the page works in.
const temperature_units: List<(Text, Bool)> = [("K", true), ("kelvin", true), ("mK", false)]

const conductivity_units: List<(Text, Bool)> = [
  ("W/m·K", true),
  ("W/m K", true),
  ("W/mK", true),
  ("W/(mK)", true),
  ("W m^-1 K^-1", true),
  ("W/cm K", false),
  ("W/cmK", false),
  ("W cm^-1 K^-1", false),
  ("mW/mK", false),
  ("mW/cm·K", false),
  ("\u{b5}W/m K", false),
  ("\u{3bc}W/m K", false),
  ("uW/m K", false),
]

test "a table is taken as it's written if it's headed K and W/m·K, and is otherwise refused" {
  (temperature, is_kelvin) = each(temperature_units)
  (conductivity, is_usual) = each(conductivity_units)
  (gap, end) = each(("\t", "\r\n"), (", ", "\n"), (";", "\n"), (",", "\n"))

  // Neither a W on another line nor other capitals have any bearing on the units.
  (above, line) = each(("", 1), ("Wire{end}", 2), ("{end}CM Mk2 MW UW{end}{end}", 4))
  below = each("", "As measured{end}")
  text = "{above}T ({temperature}){gap}k ({conductivity}){end}{below}20{gap}0.5{end}100{gap}8"
  if is_kelvin and is_usual {
    expect read(text) == table_of([(20.0, 0.5), (100.0, 8.0)])
  } else {
    reason = "Line {line} names other units. The columns must be in K and W/m·K."
    expect read(text) fails Refusal { reason }
  }
}
