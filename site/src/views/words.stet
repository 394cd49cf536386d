// Phrases that several views share.
import ../rules/attenuators { Decibels }
import ../rules/fridge { Fridge }
import ../rules/headroom { Headroom }
import ../rules/loads { Source }
import ../rules/units
import ../rules/ways { Way }

// Joins names as in "Still, Cold plate and Mixing chamber".
pub fn listed(names: [Text]) -> Text {
  if names.size < 2 { return names.join("") }
  "{names[..names.size - 1].join(", ")} and {names[names.size - 1]}"
}

pub fn plate_names(fridge: Fridge, plates: [Size]) -> Text {
  listed(plates.map(plate => fridge.plates[plate].name))
}

pub fn source_name(fridge: Fridge, source: Source) -> Text {
  match source {
    :other => "Other load"
    :line(kind, cause) => "{fridge.lines[kind].name}: {cause.label.lower_ascii()}"
  }
}

pub fn whole(count: i128) -> Text { "{count}".with_commas() }

pub fn decibels(amount: Decibels) -> Text { amount.text().without_trailing_zeros() }

pub fn spare(room: Headroom) -> Text {
  match room {
    :fits(lines, _) => "+{whole(lines)}"
    :overloaded(_) => "+0"
    :unlimited => "+∞"
  }
}

pub fn spread(attenuation: [Decibels]) -> Text { attenuation.map(decibels).join(" / ") }

pub fn way_summary(way: Way) -> Text {
  lines = if way.rank() < 0 { "overloaded" } else { "{spare(way.headroom)} lines" }
  "{spread(way.attenuation)} dB: {lines}, {units.number(way.noise)} photons"
}

expect listed(["a"]) == "a" and listed(["a", "b", "c"]) == "a, b and c"
