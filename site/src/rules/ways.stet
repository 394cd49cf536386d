// Compares ways of placing a line's attenuators. Warm plates can take their heat, so more lines
// fit, but only cold ones make a line quiet.
import ./attenuators { Decibels, total_tenths }
import ./batch { Batch }
import ./extra_lines
import ./fridge { Fridge }
import ./headroom { Budget, Headroom }
import ./line { Line }
import ./loads { LineHeat, PlateLoad, heat_on }
import ./placements
import ./signal

part proofs/ways

// This many can be worked out and drawn without a noticeable pause.
pub const max_ways = 1500

// What would follow if all the lines of a kind, fitted and extra, had their attenuators placed so.
// `headroom` is for whatever is being counted, and `noise` is in thermal photons at the line's end.
pub data Way { placement: List<Size>, attenuation: List<Decibels>, headroom: Headroom, noise: F64 }

// The first of the ways is the line's own.
pub data Comparison { ways: List<Way>, unmoved: Size }

pub fn compare(fridge: Fridge, plate_loads: [PlateLoad], kind: Size, batch: Batch) -> Comparison {
  require kind < fridge.lines.size
  claim every way in result.ways {
    way.attenuation.sum(share => share.units) == total_tenths(fridge.lines[kind].attenuators)
  }

  claim every way in result.ways {
    spec own = fridge.lines[kind]
    spec in_batch = batch.lines_of(fridge.lines, kind)
    spec rest = without_signal(plate_loads, kind, own.count, batch, in_batch)
    way.attenuation == placements.attenuation(own, way.placement)
      and way.headroom == headroom.of(with_signal(rest, own, in_batch, way.attenuation))
  }

  line = fridge.lines[kind]
  in_batch = batch.lines_of(fridge.lines, kind)
  unpowered = without_signal(plate_loads, kind, line.count, batch, in_batch)
  kelvins = fridge.plates.map(plate => plate.kelvin)
  found = placements.of(line, max_ways)
  var ways = List<Way>()
  for placement in found.all {
    attenuation = placements.attenuation(line, placement)
    ways.push(Way {
      placement,
      attenuation,
      headroom: headroom.of(with_signal(copy unpowered, line, in_batch, attenuation)),
      noise: signal.noise(line.frequency, fridge.top, kelvins, attenuation),
    })
  }

  Comparison { ways, unmoved: found.unmoved }
}

// Only the signal's heat depends on the attenuators, so the rest is worked out just once. `count`
// lines of the kind are fitted, and a batch has `in_batch` of them.
fn without_signal(
  plate_loads: [PlateLoad],
  kind: Size,
  count: Size,
  batch: Batch,
  in_batch: Size,
) -> List<Budget> {
  claim result.size == plate_loads.size
  claim every plate, load in plate_loads {
    spec one = load.one_line[kind]
    result[plate].capacity == load.capacity
      and result[plate].load == heat_on(load) - count * (one.attenuators + one.leftover)
      and result[plate].per_batch
        == loads.from_batch(load, batch) - in_batch * (one.attenuators + one.leftover)
  }

  plate_loads.map(plate => {
    budget = plate.budget(batch)
    heat = plate.one_line[kind].attenuators + plate.one_line[kind].leftover
    Budget {
      ..budget,
      load: budget.load - count * heat,
      per_batch: budget.per_batch - in_batch * heat,
    }
  })
}

fn with_signal(
  take budgets: List<Budget>,
  line: Line,
  in_batch: Size,
  attenuation: [Decibels],
) -> List<Budget> {
  require attenuation.size == line.reach() <= budgets.size
  claim result.size == old budgets.size
  claim every plate, before in old budgets {
    spec heat = signal_heat(line, attenuation, plate)
    result[plate].capacity == before.capacity
      and result[plate].load == before.load + line.count * heat
      and result[plate].per_batch == before.per_batch + in_batch * heat
  }

  dissipation = signal.dissipate(line.power(), attenuation)
  for plate, absorbed in dissipation.absorbed {
    heat = absorbed + (if plate == line.reach() - 1 { dissipation.leftover } else { 0 })
    budgets[plate].load += line.count * heat
    budgets[plate].per_batch += in_batch * heat
  }

  budgets
}

// What one line's signal brings to a plate.
spec fn signal_heat(line: Line, attenuation: [Decibels], plate: Int) -> Int {
  if plate >= line.cables.size { return 0 }
  dissipation = signal.dissipate(line.power(), attenuation)
  dissipation.absorbed[plate]
    + (if plate == line.cables.size - 1 { dissipation.leftover } else { 0 })
}

// Orders ways by their extra batches. One that overloads a plate comes below one that fits none.
pub fn Way.rank(self) -> Int {
  match @headroom {
    :overloaded(_) => -1
    :fits(batches, _) => Int(batches)
    :unlimited => Int.max_value()
  }
}

// Returns the ways that overload nothing, and that no other beats on both counts. They run from the
// quietest to the one that fits the most. Of two that tie, the earlier is kept.
pub fn Comparison.best(self) -> List<Way> {
  var best = List<Way>()
  for way in @ways.sorted_by(each => (each.noise.ordered_bits(), -each.rank())) {
    if way.rank() > (best.last()?.rank() else -1) { best.push(way) }
  }

  best
}

pub fn Comparison.present(self) -> Way { @ways[0] }

// The way that fits the most with no more noise, if it fits more than the present one.
pub fn Comparison.roomier(self) -> Way? {
  way = try @best().last_where(each => each.noise <= @present().noise)
  if way.rank() > @present().rank() { way } else { none }
}

// The quietest way that fits no fewer, if it's quieter than the present one or ends an
// overload.
pub fn Comparison.quieter(self) -> Way? {
  way = try @best().first_where(each => each.rank() >= @present().rank())
  if way.noise < @present().noise or @present().rank() < 0 { way } else { none }
}

// The harm is a way that promises more lines or sets than the page does once that way is used.
// `compare` takes a short cut, and this holds it against working everything out again.
pub proof fn way_keeps_its_promise(
  fridge: Fridge,
  moved: Fridge,
  kind: Size,
  batch: Batch,
  way: Way,
) {
  require only_attenuators_differ(fridge, moved, kind)

  spec line = fridge.lines[kind]
  spec in_batch = batch.lines_of(fridge.lines, kind)

  require moved.lines[kind].attenuators == attenuators.placed(line.attenuators, way.placement)
  require compare(fridge, loads.of(fridge), kind, batch).ways.any(each => identical(each, way))

  // The page makes each of these calls, so they only leave out a panic.
  require loads.of(moved) returns _, signal.dissipate(line.power(), way.attenuation) returns _
  require with_signal(
    without_signal(loads.of(fridge), kind, line.count, batch, in_batch),
    line,
    in_batch,
    way.attenuation,
  ) returns _

  claim if extra_lines.of(loads.of(moved), batch) returns answer { answer == way.headroom }

  prove moved.lines[kind].attenuation() == way.attenuation
  same_budgets(fridge, moved, kind, batch, way.attenuation)
}

spec fn only_attenuators_differ(fridge: Fridge, moved: Fridge, kind: Size) -> Bool {
  kind < fridge.lines.size
    and identical(moved, Fridge { ..fridge, lines: moved.lines })
    and moved.lines.size == fridge.lines.size
    and every at, line in fridge.lines {
      identical(
        moved.lines[at],
        if at == kind { Line { ..line, attenuators: moved.lines[at].attenuators } } else { line },
      )
    }
}
