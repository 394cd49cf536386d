// Adding and removing kinds of line, and adding, removing and replacing their attenuators.
import ./attenuators { Attenuator, Decibels, total_tenths }
import ./fridge { Fridge, max_lines }
import ./line { Line, keeps_totals, max_attenuators }
import ./refusal { refuse }
import ./names

// The copy goes last. None of it is fitted or in the set yet, so it changes no load and no answer.
pub fn duplicate(edit fridge: Fridge, kind: Size) {
  claim fails == (old fridge.lines.size == 12)
  claim if succeeds {
    fridge.lines.last() is some(added)
      and fridge.lines
        == old fridge.lines
          + [Line { ..(old fridge).lines[kind], name: added.name, count: 0, in_set: 0 }]
  }

  if fridge.lines.size == max_lines { refuse("There can be at most {max_lines} kinds of line.") }
  name = names.unused("Kind", fridge.lines.map(line => line.name))
  fridge.lines.push(Line { ..fridge.lines[kind], name, count: 0, in_set: 0 })
}

pub fn remove(edit fridge: Fridge, kind: Size) {
  claim fails == (old fridge.lines.size == 1)
  claim if succeeds {
    fridge == Fridge { ..old fridge, lines: (old fridge).lines.without(kind) }
  }

  if fridge.lines.size == 1 { refuse("There has to be a kind of line to count.") }
  _ = fridge.lines.remove(kind)
}

// It starts on the warmest plate, which is the likeliest to bear it.
pub fn add_attenuator(edit line: Line) {
  if line.attenuators.size == max_attenuators {
    refuse("A line can have at most {max_attenuators} attenuators.")
  }

  line.attenuators.push(Attenuator { decibels: 10, plate: 0 })
}

pub fn remove_attenuator(edit line: Line, at: Size) {
  claim line == Line { ..old line, attenuators: line.attenuators }
  claim line.attenuators == (old line).attenuators.without(at)

  _ = line.attenuators.remove(at)
}

// This is the page's Spread evenly. It gives a kind attenuators of new sizes and the same total,
// one on each plate from `first` down to the line's last.
pub fn replace_attenuators_evenly(edit fridge: Fridge, kind: Size, first: Size) {
  require kind < fridge.lines.size and first < fridge.lines[kind].reach()

  spec before = (old fridge).lines[kind]
  spec whole = total_tenths(before.attenuators)
  spec span = before.cables.size - first
  claim fails == (before.attenuators.is_empty() or whole > 600 * span or whole < span)
  claim if fails { identical(fridge, old fridge) }
  claim identical(fridge, Fridge { ..old fridge, lines: fridge.lines })
  claim every at, line in old fridge.lines {
    spec now = fridge.lines[at]
    identical(now, if at == kind { Line { ..line, attenuators: now.attenuators } } else { line })
  }

  claim if succeeds {
    spec after = fridge.lines[kind].attenuators
    after.size == span and every at, part in after { part.plate == first + at }
  }

  // Each size is less than a tenth from the exact share, so it's that share if there's such a size.
  claim if succeeds {
    every part in fridge.lines[kind].attenuators {
      whole - span < part.decibels.units * span < whole + span
    }
  }

  // The harm is a signal that arrives stronger or weaker than it did.
  claim keeps_totals(old fridge.lines, fridge.lines)

  line = fridge.lines[kind]
  if line.attenuators.is_empty() { refuse("{line.name} lines have no attenuators to spread.") }

  tenths = attenuators.total(line.attenuators).units
  plates = line.reach() - first
  if tenths > 600 * plates {
    refuse("Each attenuator would be over 60 dB, which is the largest size.")
  }

  if tenths < plates {
    refuse("Each attenuator would be under 0.1 dB, which is the smallest size.")
  }

  // The total has to stay, so the tenths that the division leaves over go one each to the warmest.
  (share, odd) = (tenths / plates, tenths % plates)
  var parts = List<Attenuator>()
  for at in 0..plates {
    invariant total_tenths(parts) == share * at + min(at, odd)

    size = if at < odd { share + 1 } else { share }
    parts.push(Attenuator { decibels: Decibels.units(size), plate: first + at })
  }

  fridge.lines[kind].attenuators = parts
}
