// The set: so many lines of each kind, which are added together.
import big { Integer }
import ./extra_lines { has_more }
import ./fridge { Fridge }
import ./heat
import ./line { Count, Line, keeps_attenuators }
import ./loads { PlateLoad, heat_on }

// Any number can be asked for, and the heat of a large one is too much for an i128.
pub type Sets = Integer where not it.negative and not it.is_zero()

// A plate, and how many femtowatts over its capacity it would be.
pub data Excess { plate: Size, heat: Integer }

// Why sets weren't fitted. Plates and kinds are known by their positions.
pub type Obstacle = empty | overloads(List<Excess>) | too_many_lines(kinds: List<Size>)

pub fn is_empty(fridge: Fridge) -> Bool {
  claim result == (every line in fridge.lines { line.in_set == 0 })

  fridge.lines.all(line => line.in_set == 0)
}

// Adds the lines of this many sets to those that are fitted.
pub fn fit(edit fridge: Fridge, sets: Sets) {
  claim fails == (obstacle(old fridge, sets) is not none)
  claim if fails {
    identical(fridge, old fridge)
  } else {
    has_more(old fridge, fridge, :set, sets.value())
  }

  claim keeps_attenuators(old fridge.lines, fridge.lines)

  // The harm is a warm plate. This works the loads out again, with the new lines in.
  claim if succeeds and loads.of(fridge) returns plate_loads {
    every plate, load in plate_loads {
      heat_on(load) <= heat.from_watts(fridge.plates[plate].capacity)
    }
  }

  if obstacle(fridge, sets) is some(found) { fail found }
  lines = fridge.lines.map(line => Line {
    ..line,
    count: count_after(line, sets) else panic("that's an obstacle"),
  })

  fridge = Fridge { ..fridge, lines }
  proof if loads.of(fridge) returns _ {
    extra_lines.loads_grow(old fridge, fridge, :set, sets.value())
  }
}

fn obstacle(fridge: Fridge, sets: Sets) -> Obstacle? {
  spec has_lines = any line in fridge.lines { line.in_set > 0 }
  spec is_borne = every load in loads.of(fridge) { excess_on(load, sets) <= 0 }
  claim match result {
    some(:empty) => not has_lines
    some(:overloads(over)) =>
      has_lines and not is_borne and are_excesses(over, loads.of(fridge), sets)
    some(:too_many_lines(kinds)) =>
      has_lines and is_borne and not kinds.is_empty() and are_too_many(kinds, fridge.lines, sets)
    none => has_lines and is_borne and are_too_many([], fridge.lines, sets)
  }

  if is_empty(fridge) { return :empty }

  over = excesses(loads.of(fridge), sets)
  if not over.is_empty() { return :overloads(over) }

  var kinds = List<Size>()
  for kind, line in fridge.lines {
    if count_after(line, sets) is none { kinds.push(kind) }
  }

  if kinds.is_empty() { none } else { :too_many_lines(kinds) }
}

spec fn excess_on(load: PlateLoad, sets: Sets) -> Int {
  heat_on(load) + sets.value() * load.one_set - load.capacity
}

// Just the plates that would be over are listed, each with how far.
spec fn are_excesses(over: [Excess], plate_loads: [PlateLoad], sets: Sets) -> Bool {
  (every excess in over {
    excess.plate < plate_loads.size
      and 0 < excess.heat.value() == excess_on(plate_loads[excess.plate], sets)
  })
    and every plate, load in plate_loads {
      if excess_on(load, sets) > 0 {
        any excess in over { excess.plate == plate }
      }
    }
}

spec fn are_too_many(kinds: [Size], lines: [Line], sets: Sets) -> Bool {
  (every kind in kinds { kind < lines.size }) and every kind, line in lines {
    kinds.has(kind) == (line.count + sets.value() * line.in_set > 100_000)
  }
}

fn excesses(plate_loads: [PlateLoad], sets: Sets) -> List<Excess> {
  claim are_excesses(result, plate_loads, sets)

  var found = List<Excess>()
  for plate, load in plate_loads {
    budget = load.budget(:set)
    added = sets.mul(Integer.from_i128(budget.per_batch))
    over = added.add(Integer.from_i128(budget.load - budget.capacity))
    if over.sign() > 0 { found.push(Excess { plate, heat: over }) }
  }

  found
}

// Returns none if that would be more lines than a kind can have.
fn count_after(line: Line, sets: Sets) -> Count? {
  spec count = line.count + sets.value() * line.in_set
  claim if result is some(found) { found == count } else { count > 100_000 }

  Count.of(try sets.mul_int(line.in_set).add_int(line.count).to_int())
}
