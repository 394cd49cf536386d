// The attenuators on a line. Their sizes are exact decimals, so a total has nothing to round.
import json { Json }

pub type Decibels = Decimal(1)
pub type Rating = Decibels where 0.1 <= it <= 60, "must be from 0.1 to 60 dB"

// `plate` counts from the warmest plate, which is 0.
pub data Attenuator is Json { decibels: Rating, plate: Size }

pub fn total(attenuators: [Attenuator]) -> Decibels {
  attenuators.sum(attenuator => attenuator.decibels)
}

// The claims' own total, in tenths of a decibel. It's kept apart from `total`, which the code uses.
pub spec fn total_tenths(attenuators: [Attenuator]) -> Int {
  attenuators.sum(part => part.decibels.units)
}

// The same parts in the same order, wherever they may be, and so the same total.
pub spec fn are_same_parts(before: [Attenuator], after: [Attenuator]) -> Bool {
  after.size == before.size
    and (every at in 0..before.size { after[at].decibels == before[at].decibels })
    and total_tenths(after) == total_tenths(before)
}

// The tenths of a decibel that are mounted on one plate.
pub spec fn tenths_on(attenuators: [Attenuator], plate: Int) -> Int {
  attenuators.sum(part => if part.plate == plate { part.decibels.units } else { 0 })
}

// Every move goes through here. `plates` has the new plate of each attenuator.
pub fn placed(attenuators: [Attenuator], plates: [Size]) -> List<Attenuator> {
  require plates.size == attenuators.size
  claim are_same_parts(attenuators, result)
  claim every at in 0..plates.size { result[at].plate == plates[at] }

  var moved = List<Attenuator>()
  for at, attenuator in attenuators { moved.push(Attenuator { ..attenuator, plate: plates[at] }) }

  moved
}

// Returns the attenuation on each of the first `reach` plates. Both the heat and the noise are
// worked out from this, so no decibel may go missing here, or count on the wrong plate.
pub fn by_plate(attenuators: [Attenuator], reach: Size) -> List<Decibels> {
  require every attenuator in attenuators { attenuator.plate < reach }
  claim result.size == reach
  claim every plate in 0..reach { result[plate].units == tenths_on(attenuators, plate) }
  claim result.sum(share => share.units) == total_tenths(attenuators)

  var shares = List.filled(reach, Decibels(0))
  for attenuator in attenuators { shares[attenuator.plate] += attenuator.decibels }

  shares
}

test "attenuators on one plate add up exactly" {
  parts = [
    Attenuator { decibels: 0.1, plate: 2 },
    Attenuator { decibels: 20, plate: 0 },
    Attenuator { decibels: 0.2, plate: 2 },
  ]
  expect by_plate(parts, 4) == [20, 0, 0.3, 0] and total(parts) == 20.3
  expect by_plate(placed(parts, [1, 1, 3]), 4) == [0, 20.1, 0, 0.2]
}
