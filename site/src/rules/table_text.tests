import ./helpers { table_of }
import ./refusal { Refusal }

test "a table reads back as it was written" (material: Table) {
  expect read(write(material)) == Reading { table: material, skipped: [] }
}

test "a table is read as spreadsheets and papers have it" {
  for text in [
    "0.5\t0.02\r\n4\t3e-1\r\n",
    "T (K), k (W/m K)\n0.5, 0.02\n\n4,0.3",
    "4;0,3\n0,5;0,02",
    "  0,5   0,020\n4 0.3  ",
  ] {
    expect read(text).table == table_of([(0.5, 0.02), (4.0, 0.3)])
  }
}

test "a table with a mistake is refused whole" {
  for (text, reason) in [
    ("", "A table needs at least two rows."),
    ("1 1", "A table needs at least two rows."),
    ("1 1\n2 2\n1.0 3", "There are two rows for 1 K."),
    ("1 one\n2 2\n3 3", "Line 1 should have two numbers, as in 4 0.27."),
    ("1 1\n\n2 2 2", "Line 3 should have two numbers, as in 4 0.27."),
    ("1 1\nabout here\n2 2", "Line 2 should have two numbers, as in 4 0.27."),
    ("4,2\t\n10,5\t", "Line 1 should have two numbers, as in 4 0.27."),
    ("4,0.3,from the maker\n10,0.9\n20,2", "Line 1 should have two numbers, as in 4 0.27."),
    ("4;0,3 W/mK\n10;0,9 W/mK", "Line 1 should have two numbers, as in 4 0.27."),
    ("0 1\n2 2", "Line 1 needs a temperature from 0.0001 to 1000 K."),
    ("1 1\n2 0", "Line 2 needs a conductivity from 1e-12 to 100000 W/m·K."),
  ] {
    expect read(text) fails Refusal { reason }
  }
}

// Each spelling says whether it's the unit that the page works in.
const temperature_units: List<(Text, Bool)> = [("K", true), ("kelvin", true), ("mK", false)]

const conductivity_units: List<(Text, Bool)> = [
  ("W/m·K", true),
  ("W/m K", true),
  ("W/mK", true),
  ("W/(mK)", true),
  ("W m^-1 K^-1", true),
  ("W/cm K", false),
  ("W/cmK", false),
  ("W cm^-1 K^-1", false),
  ("mW/mK", false),
  ("mW/cm·K", false),
  ("\u{b5}W/m K", false),
  ("\u{3bc}W/m K", false),
  ("uW/m K", false),
]

test "a table is taken as it's written if it's headed K and W/m·K, and is otherwise refused" {
  (temperature, is_kelvin) = each(temperature_units)
  (conductivity, is_usual) = each(conductivity_units)
  (gap, end) = each(("\t", "\r\n"), (", ", "\n"), (";", "\n"), (",", "\n"))

  // Neither a W on another line nor other capitals have any bearing on the units.
  (above, line) = each(("", 1), ("Wire{end}", 2), ("{end}CM Mk2 MW UW{end}{end}", 4))
  below = each("", "As measured{end}")
  text = "{above}T ({temperature}){gap}k ({conductivity}){end}{below}20{gap}0.5{end}100{gap}8"
  if is_kelvin and is_usual {
    expect read(text).table == table_of([(20.0, 0.5), (100.0, 8.0)])
  } else {
    reason = "Line {line} names other units. The columns must be in K and W/m·K."
    expect read(text) fails Refusal { reason }
  }
}

// Numbers as they're written in various places, with their values.
const with_points: List<(Text, F64)> = [("0.5", 0.5), ("4.2", 4.2), ("2.5E+1", 25.0), ("77", 77.0)]
const with_commas: List<(Text, F64)> = [("0,5", 0.5), ("4,2", 4.2), ("2,5E+1", 25.0), ("77", 77.0)]

test "a table is taken as it's written, whatever parts each row's cells" {
  (numbers, gaps) = each(
    (with_points, ["\t", "\t\t", ";", " ; ", " ", "   ", ", "].list()),
    (with_points, [",", ", "].list()),
    (with_commas, ["\t", "\t\t", ";", " ; ", " ", "   ", ", "].list()),
  )
  (usual, other, odd_row) = (each(gaps), each(gaps), each(0..numbers.size))
  rows = List.filled_by(numbers.size, at => {
    "{numbers[at].0}{if at == odd_row { other } else { usual }}{numbers[at].0}"
  })

  expect read(rows.join("\n")).table == table_of(numbers.map(((_, value)) => (value, value)))
}

// The harm is a point that nobody measured, made from the two halves of one number.
test "a row that has just one number is refused, however the table is written" {
  (gap, pairs, lone) = each(
    ("\t", each(with_points, with_commas), each("9", "9.5", "9,5", "1,200", "1,200.5", "1 200")),
    (";", each(with_points, with_commas), each("9", "9.5", "9,5", "1,200", "1,200.5", "1 200")),
    (" ", each(with_points, with_commas), each("9", "9.5", "9,5", "1,200", "1,200.5")),
    (", ", with_commas, each("9", "9,5")),
    (each(",", ", "), with_points, each("9", "9.5")),
  )
  var rows = pairs.map(((number, _)) => "{number}{gap}{number}")
  at = each(0..=rows.size)
  rows.insert(at, each("{lone}{gap}", "{gap}{lone}"))
  expect read(rows.join("\n")) fails Refusal {
    reason: "Line {at + 1} should have two numbers, as in 4 0.27.",
  }
}

// The harm is a row that goes missing because it comes first, where the headings are.
test "a row that can't be read is refused wherever it stands" {
  (before, after) = each(("", ""), ("", "K"), ("", " K"), ("", "*"), ("~", ""), ("\"", "\""))
  (kelvin, conductivity) = each(("4,222", "1,250"), ("4.2.", "0.3."), ("4±0.1", "3×10⁻¹"))
  gap = each("\t", ";", " ", ", ", "\u{a0}")
  var rows: List<Text> = ["1\t0.06", "300\t15.3"]
  at = each(0..=rows.size)
  rows.insert(at, "{before}{kelvin}{after}{gap}{before}{conductivity}{after}")
  (heading, line) = each(("", at + 1), ("T\tk\n", at + 2))
  expect read(heading + rows.join("\n")) fails Refusal {
    reason: "Line {line} should have two numbers, as in 4 0.27.",
  }
}

test "a heading may have digits in it" {
  heading = each(
    "316L",
    "SS304, measured 2019-03-01",
    "Al 6061-T6",
    "Coax 2,19mm",
    "T/K\tk/(W m^-1 K^-1)",
    "T (K);k (Wm-1K-1) [12]",
    "Сталь Х18Н10Т, лист Б2",
    "-----\t-----",
  )
  expect read("{heading}\n1\t0.06\n300\t15.3").table == table_of([(1.0, 0.06), (300.0, 15.3)])
}

// Lines that give no point. Those that aren't headings may stand below a row too.
table Filler | text: Str            | is_blank: Bool | is_heading: Bool {
  empty      | ""                   | true           | false
  spaces     | "  "                 | true           | false
  tab        | "\t"                 | true           | false
  no_break   | "\u{a0}"             | true           | true
  title      | " Supplier's 316L"   | false          | true
  units      | "T (°C)\tk (W/mm K)" | false          | true
  dashes     | "-----"              | false          | true
  semicolons | ";;"                 | false          | false
  comma      | ", "                 | false          | false
}

fn texts(lines: [Filler]) -> List<Text> { lines.map(line => Text(line.text)) }

// The harm is a line that's left out without a word, which may have been the only clue to a unit.
test "every line is read as a point or reported, unless it's blank" (
  above: List<Filler>,
  between: List<Filler>,
  below: List<Filler>,
) {
  (gap, end) = each(("\t", "\r\n"), (";", "\n"), (",", "\n"), (" ", "\n"))
  middle = between.filter(line => not line.is_heading)
  last = below.filter(line => not line.is_heading)
  lines = texts(above) + ["4{gap}0.3"] + texts(middle) + ["0.5{gap}0.02"] + texts(last)

  // Where commas part the cells, semicolons are a cell that isn't a number.
  if gap == "," and lines[above.size..].find(";;") is some(at) {
    expect read(lines.join(end)) fails Refusal {
      reason: "Line {above.size + at + 1} should have two numbers, as in 4 0.27.",
    }
  } else {
    expect read(lines.join(end)) == Reading {
      table: table_of([(0.5, 0.02), (4.0, 0.3)]),
      skipped: texts((above + middle + last).filter(line => not line.is_blank)),
    }
  }
}

test "one column with decimal commas reads as two, and empty cells are passed over" {
  expect read("1,5\n4,2") == Reading { table: table_of([(1.0, 5.0), (4.0, 2.0)]), skipped: [] }
  expect read("1\t5\t\n4\t\t630").table == table_of([(1.0, 5.0), (4.0, 630.0)])
}
