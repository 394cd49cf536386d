// Phrases that several views share.
import ../rules/attenuators { Decibels }
import ../rules/fridge { Fridge }
import ../rules/loads { Source }

// Joins names as in "Still, Cold plate and Mixing chamber".
pub fn listed(names: [Text]) -> Text {
  if names.size < 2 { return names.join("") }
  "{names[..names.size - 1].join(", ")} and {names[names.size - 1]}"
}

pub fn plate_names(fridge: Fridge, plates: [Size]) -> Text {
  listed(plates.map(plate => fridge.plates[plate].name))
}

pub fn source_name(fridge: Fridge, source: Source) -> Text {
  match source {
    :other => "Other load"
    :line(kind, cause) => "{fridge.lines[kind].name}: {cause.label.lower_ascii()}"
  }
}

pub fn whole(count: i128) -> Text { "{count}".with_commas() }

pub fn decibels(amount: Decibels) -> Text { amount.text().without_trailing_zeros() }

expect listed(["a"]) == "a" and listed(["a", "b", "c"]) == "a, b and c"
