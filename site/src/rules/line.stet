// A kind of line, such as "Drive", of which a refrigerator has a number that are all alike.
import json { Json }
import ./attenuators { Attenuator, Decibels, are_same_parts, tenths_on, total_tenths }
import ./names { Name }
import ./heat { Femtowatts }
import ./signal { Dbm, Gigahertz }

pub const max_attenuators = 12

pub type Count = Int where 0 <= it <= 100_000, "must be a whole number from 0 to 100,000"
pub type InSet = Int where 0 <= it <= 1000, "must be a whole number from 0 to 1,000"

// A line runs from the top through the first few plates. `cables` has the cable that leads to each
// of them, as a position among the refrigerator's cables. `signal` is the average power that goes
// in at the top, if any does. `count` of these lines are fitted, and one set has `in_set` of them.
pub data Line is Json {
  name: Name,
  count: Count,
  in_set: InSet = 0,
  cables: List<Size>,
  attenuators: List<Attenuator> = [],
  signal: Dbm? = none,
  frequency: Gigahertz = 6.0,
}
  where cables.size >= 1 and (every attenuator in attenuators { attenuator.plate < cables.size }),
    "must reach a plate, and every plate that has one of its attenuators",
    attenuators.size <= max_attenuators, "must have at most 12 attenuators"

// How many plates the line passes through.
pub fn Line.reach(self) -> Size { @cables.size }

pub fn Line.attenuation(self) -> List<Decibels> {
  claim result.size == @cables.size
  claim every plate, decibels in result { decibels.units == tenths_on(@attenuators, plate) }

  attenuators.by_plate(@attenuators, @reach())
}

pub fn Line.power(self) -> Femtowatts {
  claim result == (if @signal is some(level) { signal.power(level) } else { 0 })

  @signal.map(signal.power) else 0
}

// A move to a plate that the line doesn't reach is refused.
pub fn Line.move_attenuator(edit self, which: Size, plate: Size) -> Bool {
  claim are_same_parts(old @attenuators, @attenuators)
  claim self == Line { ..old self, attenuators: @attenuators }
  claim result == (which < @attenuators.size and plate < @cables.size)
  claim every at, attenuator in old @attenuators {
    @attenuators[at].plate == (if result and at == which { plate } else { attenuator.plate })
  }

  if which >= @attenuators.size or plate >= @reach() { return false }
  var plates = @attenuators.map(attenuator => attenuator.plate)
  plates[which] = plate
  @attenuators = attenuators.placed(@attenuators, plates)
  true
}

// Moves them all at once, and changes no size. `placement` has the new plate of each.
pub fn Line.move_attenuators(edit self, placement: [Size]) {
  require placement.size == @attenuators.size and every plate in placement { plate < @reach() }
  claim are_same_parts(old @attenuators, @attenuators)
  claim self == Line { ..old self, attenuators: @attenuators }
  claim every at, plate in placement { @attenuators[at].plate == plate }

  @attenuators = attenuators.placed(@attenuators, placement)
}

// A line that's cut short keeps its attenuators, on its new last plate. One that's made longer goes
// on with the cable that it ended in.
pub fn Line.ending_at(self, last: Size) -> Line {
  claim are_same_parts(@attenuators, result.attenuators)
  claim result == Line { ..self, cables: result.cables, attenuators: result.attenuators }
  claim result.cables.size == last + 1
  claim every plate, cable in result.cables {
    cable == (@cables.get(plate) else @cables[@cables.size - 1])
  }

  claim every at, part in @attenuators {
    result.attenuators[at].plate == (if part.plate <= last { part.plate } else { last })
  }

  cables = List.filled_by(last + 1, plate => @cables[min(plate, @reach() - 1)])
  plates: List<Size> = @attenuators.map(attenuator => min(attenuator.plate, last))
  Line { ..self, cables, attenuators: attenuators.placed(@attenuators, plates) }
}

// Returns the line as it is once there's a new plate at position `at`. It only goes through that
// plate if it goes below it.
pub fn Line.with_plate(self, at: Size) -> Line {
  claim are_same_parts(@attenuators, result.attenuators)
  claim result == Line { ..self, cables: result.cables, attenuators: result.attenuators }
  claim result.cables
    == (if at < @cables.size { @cables[..at + 1] + @cables[at..] } else { @cables })
  claim every which, part in @attenuators {
    result.attenuators[which].plate == (if part.plate < at { part.plate } else { part.plate + 1 })
  }

  if at >= @reach() { return self }
  var cables = copy @cables
  cables.insert(at, @cables[at])
  plates: List<Size> =
    @attenuators.map(part => if part.plate >= at { part.plate + 1 } else { part.plate })
  Line { ..self, cables, attenuators: attenuators.placed(@attenuators, plates) }
}

// Returns the line as it is once the plate at position `at` has gone. Its attenuators there move up
// to the next warmer plate, or down if there's none. The cable that led to it goes too, unless it
// was the line's only one.
pub fn Line.without_plate(self, at: Size) -> Line {
  claim are_same_parts(@attenuators, result.attenuators)
  claim result == Line { ..self, cables: result.cables, attenuators: result.attenuators }
  claim result.cables
    == (if at < @cables.size and @cables.size > 1 { @cables.without(at) } else { @cables })
  claim every which, part in @attenuators {
    spec plate = result.attenuators[which].plate
    if part.plate < at {
      plate == part.plate
    } else if part.plate == at {
      plate == max(at - 1, 0)
    } else {
      plate == part.plate - 1
    }
  }

  if at >= @reach() or @reach() == 1 { return self }
  var cables = copy @cables
  _ = cables.remove(at)
  plates: List<Size> =
    @attenuators.map(part => if part.plate >= max(at, 1) { part.plate - 1 } else { part.plate })
  Line { ..self, cables, attenuators: attenuators.placed(@attenuators, plates) }
}

// Each kind of line has the attenuators that it had, though they may have moved.
pub spec fn keeps_attenuators(before: [Line], after: [Line]) -> Bool {
  after.size == before.size and every kind in 0..before.size {
    are_same_parts(before[kind].attenuators, after[kind].attenuators)
  }
}

// Each kind of line has the total that it had, though its attenuators may be other ones.
pub spec fn keeps_totals(before: [Line], after: [Line]) -> Bool {
  after.size == before.size and every kind in 0..before.size {
    total_tenths(after[kind].attenuators) == total_tenths(before[kind].attenuators)
  }
}
