// Phrases that several views share.
import unicode
import ../rules/attenuators { Decibels }
import ../rules/batch { Batch }
import ../rules/fridge { Fridge }
import ../rules/headroom { Headroom }
import ../rules/loads { Source }
import ../rules/units
import ../rules/ways { Way }

// Joins names as in "Still, Cold plate and Mixing chamber".
pub fn listed(names: [Text]) -> Text {
  if names.size < 2 { return names.join("") }
  "{names[..names.size - 1].join(", ")} and {names[names.size - 1]}"
}

// This much of a quotation leaves a notice small enough for a phone.
const max_quoted = 600

// Counts and quotes lines, as in "2 lines: “Steel”, “T k”". If they're very long, it's the middle
// that's cut, since a heading's units are likeliest to be at its end.
pub fn quoted(lines: [Text]) -> Text {
  var quotes = lines.map(line => "“{unicode.words(line).join(" ")}”").join(", ")
  if unicode.display_width(quotes) > max_quoted {
    half = max_quoted / 2
    quotes = "{unicode.truncate(quotes, half)} {unicode.truncate_start(quotes, half)}"
  }

  "{lines.size.with_noun("line")}: {quotes}"
}

pub fn plate_names(fridge: Fridge, plates: [Size]) -> Text {
  listed(plates.map(plate => fridge.plates[plate].name))
}

pub fn source_name(fridge: Fridge, source: Source) -> Text {
  match source {
    :other => "Other load"
    :line(kind, cause) => "{fridge.lines[kind].name}: {cause.label.lower_ascii()}"
  }
}

pub fn noun(batch: Batch) -> Text {
  if batch == :set { "set" } else { "line" }
}

// Names what's counted, as in "Drive line" or "set".
pub fn batch_name(fridge: Fridge, batch: Batch) -> Text {
  if batch is :line(kind) { "{fridge.lines[kind].name} line" } else { "set" }
}

// Lists what's in the set, as in "8 Drive and 1 Readout".
pub fn set_contents(fridge: Fridge) -> Text {
  members = fridge.lines.filter(line => line.in_set > 0)
  listed(members.map(line => "{whole(line.in_set)} {line.name}"))
}

// The unit that follows a number of sets. A number of lines stands alone.
pub fn sets_suffix(batch: Batch, count: i128) -> Text {
  if batch != :set { "" } else if count == 1 { " set" } else { " sets" }
}

pub fn whole(count: i128) -> Text { "{count}".with_commas() }

pub fn decibels(amount: Decibels) -> Text { amount.text().without_trailing_zeros() }

pub fn spare(room: Headroom) -> Text {
  match room {
    :fits(lines, _) => "+{whole(lines)}"
    :overloaded(_) => "+0"
    :unlimited => "+∞"
  }
}

pub fn decibels_by_plate(attenuation: [Decibels]) -> Text { attenuation.map(decibels).join(" / ") }

pub fn way_summary(way: Way, batch: Batch) -> Text {
  unit = if batch == :set { sets_suffix(batch, way.rank()) } else { " lines" }
  extra = if way.rank() < 0 { "overloaded" } else { "{spare(way.headroom)}{unit}" }
  "{decibels_by_plate(way.attenuation)} dB: {extra}, {units.number(way.noise)} photons"
}

expect listed(["a"]) == "a" and listed(["a", "b", "c"]) == "a, b and c"

test "a quotation is cut only if it's very long, and keeps both its ends" {
  expect quoted(["é".repeat(598)]) == "1 line: “{"é".repeat(598)}”"
  expect quoted(["é".repeat(1000), " T\tk "])
    == "2 lines: “{"é".repeat(298)}… …{"é".repeat(291)}”, “T k”"
}
