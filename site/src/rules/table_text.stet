// A conductivity table as text, with a temperature and a conductivity on each line. That's what two
// columns of a spreadsheet give when they're pasted.
import ./conductivity { Conductivity, Kelvin, Point, Table }
import ./refusal { refuse }
import ./units

pub fn write(material: Table) -> Text {
  material.points.map(point => "{"{point.kelvin}".pad_end(9)} {point.conductivity}").join("\n")
}

// The rows may be in any order, and may have lines of headings above them. Nothing is converted.
pub fn read(text: Str) -> Table {
  var points = List<Point>()
  for at, line in text.lines() {
    row = cells(line)
    is_heading = points.is_empty() and row.all(cell => units.read_number(cell) is none)
    if is_heading and names_other_units(line) {
      refuse("Line {at + 1} names other units. The columns must be in K and W/m·K.")
    }

    if row.is_empty() or is_heading { continue }
    points.push(read_point(row, at + 1))
  }

  if points.size < 2 { refuse("A table needs at least two rows.") }
  points.sort_by(point => point.kelvin.ordered_bits())
  for at in 1..points.size {
    if points[at].kelvin == points[at - 1].kelvin {
      refuse("There are two rows for {points[at].kelvin} K.")
    }
  }

  Table { points }
}

// The micro sign and the Greek mu look alike, and both are used.
const other_units: List<Text> = ["cm", "mW", "\u{b5}W", "\u{3bc}W", "uW"]

// After a W, "mK" is taken for the meter and the kelvin of W/mK.
fn names_other_units(heading: Str) -> Bool {
  (before_watts, _) = heading.cut('W')
  before_watts.contains("mK") or other_units.any(unit => heading.contains(unit))
}

// A comma only parts cells if nothing else does, since otherwise it may be a decimal comma.
fn cells(line: Str) -> List<Text> {
  spaced = line.replace(";", " ").replace(", ", " ").trim().replace("\t", " ")
  parts = spaced.split(if spaced.has(' ') { ' ' } else { ',' }).list()
  parts.filter(part => not part.is_empty()).map(part => Text(part))
}

fn read_point(row: [Text], line: Int) -> Point {
  [some(kelvin), some(conductivity)] = row.map(cell => units.read_number(cell))
    else refuse("Line {line} should have two numbers, as in 4 0.27.")
  Point {
    kelvin: Kelvin.of(kelvin) else refuse("Line {line} needs a temperature from 0.0001 to 1000 K."),
    conductivity: Conductivity.of(conductivity)
      else refuse("Line {line} needs a conductivity from 1e-12 to 100000 W/m·K."),
  }
}
