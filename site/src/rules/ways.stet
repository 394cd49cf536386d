// Compares ways of spreading a line's attenuators. Warm plates can take their heat, so more lines
// fit, but only cold ones make a line quiet.
import ./attenuators { Decibels }
import ./fridge { Fridge }
import ./headroom { Budget, Headroom }
import ./line { Line }
import ./loads { PlateLoad }
import ./signal
import ./spreads

// This many can be worked out and drawn without a noticeable pause.
pub const max_ways = 1500

// What would follow if all the lines of a kind, fitted and extra, had their attenuators placed so.
// `noise` is in thermal photons at the line's end.
pub data Way { placement: List<Size>, attenuation: List<Decibels>, headroom: Headroom, noise: F64 }

// The first of the ways is the line's own.
pub data Comparison { ways: List<Way>, unmoved: Size }

pub fn compare(fridge: Fridge, plate_loads: [PlateLoad], kind: Size) -> Comparison {
  require kind < fridge.lines.size
  claim every way in result.ways {
    way.attenuation.sum(share => share.units)
      == fridge.lines[kind].attenuators.sum(part => part.decibels.units)
  }

  line = fridge.lines[kind]
  unpowered = plate_loads.map(plate => without_signal(plate, kind, line.count))
  kelvins = fridge.plates.map(plate => plate.kelvin)
  found = spreads.of(line, max_ways)
  var ways = List<Way>()
  for placement in found.placements {
    attenuation = spreads.attenuation(line, placement)
    ways.push(Way {
      placement,
      attenuation,
      headroom: headroom.of(with_signal(copy unpowered, line, attenuation)),
      noise: signal.noise(line.frequency, fridge.top, kelvins, attenuation),
    })
  }

  Comparison { ways, unmoved: found.unmoved }
}

// Only the signal's heat depends on the attenuators, so the rest is worked out just once.
fn without_signal(plate: PlateLoad, kind: Size, count: Size) -> Budget {
  budget = plate.budget(kind)
  heat = plate.one_line[kind].attenuators + plate.one_line[kind].leftover
  Budget { ..budget, load: budget.load - count * heat, per_line: budget.per_line - heat }
}

fn with_signal(take budgets: List<Budget>, line: Line, attenuation: [Decibels]) -> List<Budget> {
  dissipation = signal.dissipate(line.power(), attenuation)
  for plate, absorbed in dissipation.absorbed {
    heat = absorbed + (if plate == line.reach() - 1 { dissipation.leftover } else { 0 })
    budgets[plate].load += line.count * heat
    budgets[plate].per_line += heat
  }

  budgets
}

// Orders ways by their extra lines. One that overloads a plate comes below one that fits none.
pub fn Way.rank(self) -> Int {
  match @headroom {
    :overloaded(_) => -1
    :fits(lines, _) => Int(lines)
    :unlimited => Int.max_value()
  }
}

// Returns the ways that overload nothing, and that no other beats on both counts. They run from the
// quietest to the one that fits the most lines. Of two that tie, the earlier is kept.
pub fn Comparison.best(self) -> List<Way> {
  var best = List<Way>()
  for way in @ways.sorted_by(each => (each.noise.ordered_bits(), -each.rank())) {
    if way.rank() > (best.last()?.rank() else -1) { best.push(way) }
  }

  best
}

pub fn Comparison.present(self) -> Way { @ways[0] }

// The way that fits the most lines with no more noise, if it fits more than the present one.
pub fn Comparison.roomier(self) -> Way? {
  way = try @best().last_where(each => each.noise <= @present().noise)
  if way.rank() > @present().rank() { way } else { none }
}

// The quietest way that fits no fewer lines, if it's quieter than the present one or ends an
// overload.
pub fn Comparison.quieter(self) -> Way? {
  way = try @best().first_where(each => each.rank() >= @present().rank())
  if way.noise < @present().noise or @present().rank() < 0 { way } else { none }
}
