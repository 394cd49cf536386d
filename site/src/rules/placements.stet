// The different ways in which a line's attenuators can be placed on its plates. None changes a
// size.
import ./attenuators { Decibels, total_tenths }
import ./line { Line }

// Each placement has a plate for each attenuator, and the first is the line's own. No two give
// every plate the same decibels. `unmoved` counts the attenuators that were left where they are.
pub data Placements { all: List<List<Size>>, unmoved: Size }

// Tries each attenuator on each plate. If that would make more than `limit` placements, the
// smallest attenuators stay put, since they make the least difference.
pub fn of(line: Line, limit: Size) -> Placements {
  var placements: List<List<Size>> = [line.attenuators.map(attenuator => attenuator.plate)]
  positions = List.filled_by(line.attenuators.size, at => Size(at))
  for moved, which in positions.sorted_by(at => -line.attenuators[at].decibels.units) {
    more = with_moves(line, placements, which)
    if more.size > limit {
      return Placements { all: placements, unmoved: positions.size - moved }
    }

    placements = more
  }

  Placements { all: placements, unmoved: 0 }
}

// Returns the placements, and then the new ones that come of moving one attenuator in any of them.
fn with_moves(line: Line, placements: [List<Size>], which: Size) -> List<List<Size>> {
  var found = Map.of(placements, placement => (attenuation(line, placement), placement))
  for placement in placements {
    for plate in 0..line.reach() {
      var moved = copy placement
      moved[which] = plate
      _ = found.get_or_insert(attenuation(line, moved), moved)
    }
  }

  found.values()
}

// Returns the decibels that a placement puts on each plate.
pub fn attenuation(line: Line, placement: [Size]) -> List<Decibels> {
  require placement.size == line.attenuators.size
    and every plate in placement { plate < line.reach() }
  claim result.sum(share => share.units) == total_tenths(line.attenuators)

  attenuators.by_plate(attenuators.placed(line.attenuators, placement), line.reach())
}
