// The names that people give to plates, lines, cables and materials.

pub type Name = Text
  where not it.is_blank() and it.char_count() <= 40, "must have 1 to 40 characters"

// Returns a name such as "Cable 5" for something new.
pub fn unused(noun: Str, taken: [Text]) -> Name {
  var number = taken.size + 1
  while taken.has("{noun} {number}") { number += 1 }

  "{noun} {number}"
}

expect unused("Cable", ["Coax"]) == "Cable 2" and unused("Cable", ["Cable 2"]) == "Cable 3"
