// The changes to a refrigerator's plates that have to keep them in order, or that move its lines.
import ./conductivity { Kelvin }
import ./fridge { Fridge, Length, Plate, max_plates }
import ./line { keeps_attenuators }
import ./refusal { refuse }
import ./units { Unit }
import ./names

pub fn set_top(edit fridge: Fridge, kelvin: Kelvin) {
  check_warmer(kelvin, fridge.plates[0])
  fridge.top = kelvin
}

pub fn set_temperature(edit fridge: Fridge, plate: Size, kelvin: Kelvin) {
  above = fridge.kelvin_above(plate)
  if kelvin >= above {
    refuse("It has to be colder than the {Unit.kelvin.exact(above)} above it.")
  }

  if fridge.plates.get(plate + 1) is some(below) { check_warmer(kelvin, below) }
  fridge.plates[plate].kelvin = kelvin
}

fn check_warmer(kelvin: Kelvin, below: Plate) {
  if kelvin <= below.kelvin {
    refuse("It has to be warmer than the {Unit.kelvin.exact(below.kelvin)} below it.")
  }
}

// Makes a new plate the one at position `at`. It starts halfway between its neighbors on a
// logarithmic scale, with the capacity of the plate that was there and half of its cable. Below the
// last plate, it has that one's capacity and as much cable again.
pub fn insert(edit fridge: Fridge, at: Size) {
  require at <= fridge.plates.size
  claim keeps_attenuators(old fridge.lines, fridge.lines)
  claim if fails {
    identical(fridge, old fridge)
  } else {
    keeps_lengths(old fridge.plates, fridge.plates, at)
  }

  // The harm is an attenuator that slips to another plate as the plates are renumbered.
  claim every kind, line in old fridge.lines {
    every which, part in line.attenuators {
      is_same_plate(mount(fridge, kind, which), (old fridge).plates[part.plate])
    }
  }

  if fridge.plates.size == max_plates { refuse("There can be at most {max_plates} plates.") }
  warm = fridge.kelvin_above(at)
  cold = fridge.plates.get(at)?.kelvin else (warm / 4.0)
  between = units.three_figures((warm * cold).sqrt())
  if not (cold < between < warm) or Kelvin.of(between) is none {
    refuse("There's no room there for another temperature.")
  }

  var plates = copy fridge.plates
  if at < plates.size { plates[at].length = half_length(plates[at]) }
  model = plates[min(at, plates.size - 1)]
  name = names.unused("Plate", fridge.plates.map(plate => plate.name))
  plates.insert(at, Plate { ..model, name, kelvin: between, other_load: 0.0 })
  fridge = Fridge { ..fridge, plates, lines: fridge.lines.map(line => line.with_plate(at)) }
}

fn half_length(plate: Plate) -> Length {
  claim fails == (plate.length < 20.0)

  length = Unit.millimeters.exact(plate.length)
  Length.of(plate.length / 2.0) else refuse(
    "A new plate needs at least 20 mm of cable to divide, and {plate.name} has only {length}."
  )
}

// The cables that came to the next plate now come from the one above, and so have both lengths.
pub fn remove(edit fridge: Fridge, at: Size) {
  require at < fridge.plates.size
  claim keeps_attenuators(old fridge.lines, fridge.lines)
  claim fails == (old fridge.plates.size == 1)
  claim if fails { identical(fridge, old fridge) }

  // The other plates stay as they were, but for the length of the one that was next.
  claim if succeeds {
    spec others = (old fridge).plates.without(at)
    fridge.plates.size == others.size and every place, plate in others {
      if place == at {
        is_same_plate(fridge.plates[at], plate)
      } else {
        fridge.plates[place] == plate
      }
    }
  }

  // Only the plate's own attenuators move. They go to the one above, or below if there's none.
  spec heir = if at > 0 { at - 1 } else { 1 }
  claim if succeeds {
    every kind, line in old fridge.lines {
      every which, part in line.attenuators {
        spec expected = (old fridge).plates[if part.plate == at { heir } else { part.plate }]
        is_same_plate(mount(fridge, kind, which), expected)
      }
    }
  }

  if fridge.plates.size == 1 { refuse("A refrigerator needs at least one plate.") }
  var plates = copy fridge.plates
  removed = plates.remove(at)
  if at < plates.size {
    plates[at].length = min(plates[at].length + removed.length, 10_000.0)
  }

  fridge = Fridge { ..fridge, plates, lines: fridge.lines.map(line => line.without_plate(at)) }
}

// The plate that one of a line's attenuators is on.
spec fn mount(fridge: Fridge, kind: Int, which: Int) -> Plate? {
  line = try fridge.lines.get(kind)
  fridge.plates.get((try line.attenuators.get(which)).plate)
}

// No two plates have the same temperature. A plate's length is left out, since it's the distance
// from a neighbor that may have come or gone.
spec fn is_same_plate(found: Plate?, expected: Plate) -> Bool {
  found is some(plate) and plate == Plate { ..expected, length: plate.length }
}

// The cable that led to each plate is as long as it was, though the plate at `added` now cuts one
// in half.
spec fn keeps_lengths(before: [Plate], after: [Plate], added: Size) -> Bool {
  after.size == before.size + 1 and every at, plate in before {
    if at == added {
      after[at].length == plate.length / 2.0 and after[at + 1].length == plate.length / 2.0
    } else {
      after[if at < added { at } else { at + 1 }].length == plate.length
    }
  }
}

// The harm is an answer that changes though the refrigerator hasn't. Halving a length is exact in
// binary, but the prover allows for rounding, so that one fact is required here and tested.
pub proof fn removing_undoes_adding(fridge: Fridge, at: Size) {
  require at <= fridge.plates.size
  require every plate in fridge.plates { halves_exactly(plate.length) }
  claim if after_insert(fridge, at) returns larger { after_remove(larger, at) == fridge }
}

fn halves_exactly(length: Length) -> Bool { length / 2.0 + length / 2.0 == length }

// A claim can't call a function that edits its argument, so these two work on a copy.
fn after_insert(take fridge: Fridge, at: Size) -> Fridge {
  require at <= fridge.plates.size

  insert(edit fridge, at)
  fridge
}

fn after_remove(take fridge: Fridge, at: Size) -> Fridge {
  require at < fridge.plates.size

  remove(edit fridge, at)
  fridge
}
