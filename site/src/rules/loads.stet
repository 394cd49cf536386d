// The heat on each plate, by source.
import ./batch { Batch }
import ./conduction
import ./fridge { Fridge }
import ./headroom { Budget }
import ./heat { Femtowatts }
import ./line { Line }
import ./signal

// The ways in which a line heats a plate. A signal's leftover is what gets past the attenuators. It
// counts against the line's last plate, where the experiment is.
pub table Cause | label: Str {
  conduction    | "Conduction"
  extended      | "Conduction beyond a table"
  attenuators   | "Attenuators"
  leftover      | "Leftover signal"
}

// What one line brings to one plate.
pub data LineHeat {
  conduction: Femtowatts = 0,
  extended: Femtowatts = 0,
  attenuators: Femtowatts = 0,
  leftover: Femtowatts = 0,
}

// A line is known by its position among the refrigerator's kinds of line.
pub type Source = other | line(kind: Size, cause: Cause)
pub data Share { source: Source, heat: Femtowatts }

// `one_line` has what a single line of each kind brings, `one_set` is what a whole set would, and
// `shares` has all the plate's heat.
pub data PlateLoad {
  capacity: Femtowatts,
  one_line: List<LineHeat>,
  one_set: Femtowatts,
  shares: List<Share>,
}

pub fn LineHeat.by(self, cause: Cause) -> Femtowatts {
  match cause {
    :conduction => @conduction
    :extended => @extended
    :attenuators => @attenuators
    :leftover => @leftover
  }
}

pub fn LineHeat.total(self) -> Femtowatts { @conduction + @extended + @attenuators + @leftover }

pub fn PlateLoad.total(self) -> Femtowatts { @shares.sum(share => share.heat) }

pub fn PlateLoad.from(self, source: Source) -> Femtowatts {
  @shares.first_where(share => share.source == source)?.heat else 0
}

// The part of the load that rests on conductivities from beyond their tables.
pub fn PlateLoad.extended(self) -> Femtowatts {
  @shares.filter(share => share.source is :line(_, :extended)).sum(share => share.heat)
}

pub fn PlateLoad.budget(self, batch: Batch) -> Budget {
  require if batch is :line(kind) { kind < @one_line.size }
  claim result.capacity == @capacity and result.per_batch == from_batch(self, batch)
  claim result.load == heat_on(self)

  per_batch = match batch {
    :line(kind) => @one_line[kind].total()
    :set => @one_set
  }

  Budget { capacity: @capacity, load: @total(), per_batch }
}

pub fn of(fridge: Fridge) -> List<PlateLoad> {
  claim result.size == fridge.plates.size
  claim every plate, load in result {
    spec entered = fridge.plates[plate]
    load.capacity == heat.from_watts(entered.capacity)
      and heat_on(load)
        == heat.from_watts(entered.other_load) + from_lines(fridge.lines, load.one_line)
      and load.one_line.size == fridge.lines.size
      and every kind, line in fridge.lines { load.one_line[kind] == line_heat(fridge, line)[plate] }
  }

  claim every plate, load in result {
    spec other = heat.from_watts(fridge.plates[plate].other_load)
    every share in load.shares { is_fair(share, fridge.lines, load.one_line, other) }
  }

  claim every load in result { load.one_set == from_set(fridge.lines, load.one_line) }

  by_line = fridge.lines.map(line => line_heat(fridge, line))
  List.filled_by(fridge.plates.size, plate => {
    one_line = by_line.map(heats => heats[plate])
    PlateLoad {
      capacity: heat.from_watts(fridge.plates[plate].capacity),
      one_line,
      one_set: set_heat(fridge.lines, one_line),
      shares: shares(fridge.lines, one_line, heat.from_watts(fridge.plates[plate].other_load)),
    }
  })
}

// Returns what one line brings to each of the plates, which is nothing below its last.
pub fn line_heat(fridge: Fridge, line: Line) -> List<LineHeat> {
  require line.cables.size <= fridge.plates.size
  claim result.size == fridge.plates.size
  claim every plate in line.cables.size..result.size { result[plate] == LineHeat {} }
  claim every plate, cable in line.cables {
    spec conducted = conduction.of(fridge, fridge.cables[cable], plate)
    spec dissipated = signal.dissipate(line.power(), line.attenuation())
    result[plate] == LineHeat {
      conduction: conducted.tabled,
      extended: conducted.extended,
      attenuators: dissipated.absorbed[plate],
      leftover: if plate == line.cables.size - 1 { dissipated.leftover } else { 0 },
    }
  }

  claim every plate, cable in line.cables {
    if result[plate].extended > 0 {
      any layer in fridge.cables[cable].layers {
        not conduction.is_measured(fridge, layer.material, plate)
      }
    }
  }

  var heats = List.filled(fridge.plates.size, LineHeat {})
  dissipation = signal.dissipate(line.power(), line.attenuation())
  for plate, cable in line.cables {
    conducted = conduction.of(fridge, fridge.cables[cable], plate)
    heats[plate] = LineHeat {
      conduction: conducted.tabled,
      extended: conducted.extended,
      attenuators: dissipation.absorbed[plate],
    }
  }

  heats[line.reach() - 1].leftover = dissipation.leftover
  heats
}

fn set_heat(lines: [Line], one_line: [LineHeat]) -> Femtowatts {
  require one_line.size == lines.size
  claim result == from_set(lines, one_line)

  var sum: Femtowatts = 0
  for kind, line in lines { sum += line.in_set * one_line[kind].total() }

  sum
}

// A plate's whole heat. It's kept apart from `PlateLoad.total`, which it checks.
pub spec fn heat_on(load: PlateLoad) -> Int { load.shares.sum(share => share.heat) }

pub spec fn in_all(one: LineHeat) -> Int {
  one.conduction + one.extended + one.attenuators + one.leftover
}

pub spec fn times(count: Int, one: LineHeat) -> Int {
  count * one.conduction + count * one.extended + count * one.attenuators + count * one.leftover
}

// What all the fitted lines bring to a plate.
pub spec fn from_lines(lines: [Line], one_line: [LineHeat]) -> Int {
  range_list(0, lines.size).sum(kind => times(lines[kind].count, one_line[kind]))
}

// What all the lines of one set bring to a plate.
pub spec fn from_set(lines: [Line], one_line: [LineHeat]) -> Int {
  range_list(0, lines.size).sum(kind => lines[kind].in_set * in_all(one_line[kind]))
}

pub spec fn from_batch(load: PlateLoad, batch: Batch) -> Int {
  match batch {
    :line(kind) => in_all(load.one_line[kind])
    :set => load.one_set
  }
}

spec fn due_to(cause: Cause, one: LineHeat) -> Int {
  match cause {
    :conduction => one.conduction
    :extended => one.extended
    :attenuators => one.attenuators
    :leftover => one.leftover
  }
}

// A share has just the heat of the source that it names, so a guess never passes for another kind
// of heat.
spec fn is_fair(share: Share, lines: [Line], one_line: [LineHeat], other: Int) -> Bool {
  match share.source {
    :other => share.heat == other
    :line(kind, cause) =>
      kind < lines.size and share.heat == lines[kind].count * due_to(cause, one_line[kind])
  }
}

// Divides a plate's load by source, and leaves out the sources that bring nothing.
fn shares(lines: [Line], one_line: [LineHeat], other: Femtowatts) -> List<Share> {
  require one_line.size == lines.size
  claim result.sum(share => share.heat) == other + from_lines(lines, one_line)
  claim every share in result { is_fair(share, lines, one_line, other) }

  var found = List<Share>()
  if other > 0 { found.push(Share { source: :other, heat: other }) }
  for kind, line in lines { found.append(line_shares(kind, line.count, one_line[kind])) }

  found
}

fn line_shares(kind: Size, count: Size, one: LineHeat) -> List<Share> {
  claim result.sum(share => share.heat) == times(count, one)
  claim every share in result {
    share.source is :line(owner, cause)
      and owner == kind
      and share.heat == count * due_to(cause, one)
  }

  all = Cause.all.map(cause => Share { source: :line(kind, cause), heat: count * one.by(cause) })
  all.filter(share => share.heat > 0)
}

// Wherever a line's heat rests on a guess, there's a warning that names that plate.
pub proof fn guessed_heat_is_warned_of(fridge: Fridge, kind: Size, plate: Size) {
  require kind < fridge.lines.size and plate < fridge.plates.size
  claim if of(fridge) returns plate_loads and plate_loads[plate].one_line[kind].extended > 0 {
    any warning in conduction.warnings(fridge) { warning.plates.has(plate) }
  }

  if of(fridge) returns plate_loads and plate_loads[plate].one_line[kind].extended > 0 {
    prove every at, layer in fridge.cables[fridge.lines[kind].cables[plate]].layers {
      conduction.is_measured(fridge, layer.material, plate)
        or any warning in conduction.warnings(fridge) { warning.plates.has(plate) }
    } by {
      conduction.no_silent_extension(fridge, kind, plate, at)
    }
  }
}
