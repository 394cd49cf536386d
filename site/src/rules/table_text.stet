// A conductivity table as text, with a temperature and a conductivity on each line. That's what two
// columns of a spreadsheet give when they're pasted.
import unicode
import ./conductivity { Conductivity, Kelvin, Point, Table }
import ./refusal { refuse }
import ./units

// `skipped` has the lines that gave no point, apart from blank ones.
pub data Reading { table: Table, skipped: List<Text> }

pub fn write(material: Table) -> Text {
  material.points.map(point => "{"{point.kelvin}".pad_end(9)} {point.conductivity}").join("\n")
}

// The rows may be in any order, and may have lines of headings above them. Nothing is converted.
pub fn read(text: Str) -> Reading {
  // The harm is a line that goes missing. Each one that isn't blank gives a point or is reported.
  claim if succeeds {
    result.table.points.size + result.skipped.size
      >= text.lines().count(line => not line.is_blank())
  }

  claim if succeeds {
    every quoted in result.skipped { not quoted.is_blank() and text.lines().has(quoted) }
  }

  var points = List<Point>(), skipped = List<Text>()
  at_commas = is_comma_separated(text)
  for at, line in text.lines() {
    row = if at_commas and not line.has('\t') { parts(line, ',') } else { cells(line) }
    is_heading = points.is_empty() and not looks_like_row(row)
    if is_heading and names_other_units(line) {
      refuse("Line {at + 1} names other units. The columns must be in K and W/m·K.")
    }

    if not row.is_empty() and not is_heading {
      points.push(read_point(row, at + 1))
    } else if not line.is_blank() {
      skipped.push(line)
    }
  }

  if points.size < 2 { refuse("A table needs at least two rows.") }
  points.sort_by(point => point.kelvin.ordered_bits())
  for at in 1..points.size {
    if points[at].kelvin == points[at - 1].kelvin {
      refuse("There are two rows for {points[at].kelvin} K.")
    }
  }

  Reading { table: Table { points }, skipped }
}

// The micro sign and the Greek mu look alike, and both are used.
const other_units: List<Text> = ["cm", "mW", "\u{b5}W", "\u{3bc}W", "uW"]

// After a W, "mK" is taken for the meter and the kelvin of W/mK.
fn names_other_units(heading: Str) -> Bool {
  (before_watts, _) = heading.cut('W')
  before_watts.contains("mK") or other_units.any(unit => heading.contains(unit))
}

// A row that can't be read mustn't pass for a heading, or it would go missing without a word. A
// heading may have one word that starts as a number does, such as 316L.
fn looks_like_row(row: [Text]) -> Bool {
  spaced = unicode.words(row.join(" ").replace(", ", " ")).map(word => Text(word))
  words = if spaced.size == 1 { parts(spaced[0], ',') } else { spaced }
  words.any(word => is_number(word)) or words.count(word => starts_as_number(word)) >= 2
}

// Any sign or quote in front is passed over.
fn starts_as_number(word: Str) -> Bool {
  for character in word.chars {
    if character.is_digit() { return true }
    if unicode.is_letter(character) { return false }
  }

  false
}

// A bare comma may be inside a number, so it only parts cells if no row needs anything else to.
fn is_comma_separated(text: Str) -> Bool {
  not text.lines().any(line => is_pair(cells(line)) and not is_pair(parts(line, ',')))
}

// A tab or a semicolon is a cell's edge even beside an empty cell, so a row that has one isn't
// parted at its spaces too.
fn cells(line: Str) -> List<Text> {
  tabbed = line.replace(";", "\t")
  if tabbed.has('\t') { parts(tabbed, '\t') } else { parts(line.replace(", ", " "), ' ') }
}

fn parts(line: Str, separator: Ascii) -> List<Text> {
  line.split(separator).list().map(part => Text(part.trim())).filter(part => not part.is_empty())
}

fn is_pair(row: [Text]) -> Bool { row.size == 2 and row.all(cell => is_number(cell)) }

fn is_number(cell: Str) -> Bool { units.read_number(cell) is not none }

fn read_point(row: [Text], line: Int) -> Point {
  [some(kelvin), some(conductivity)] = row.map(cell => units.read_number(cell))
    else refuse("Line {line} should have two numbers, as in 4 0.27.")
  Point {
    kelvin: Kelvin.of(kelvin) else refuse("Line {line} needs a temperature from 0.0001 to 1000 K."),
    conductivity: Conductivity.of(conductivity)
      else refuse("Line {line} needs a conductivity from 1e-12 to 100000 W/m·K."),
  }
}
