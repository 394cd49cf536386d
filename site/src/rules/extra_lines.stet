// The page's answer for one kind of line, and the claims that it holds once those lines are fitted.
import ./fridge { Fridge }
import ./headroom { Budget, Headroom }
import ./heat
import ./line { Line }
import ./loads { LineHeat, PlateLoad, in_all }

part proofs/extra_lines

pub fn of(plate_loads: [PlateLoad], kind: Size) -> Headroom {
  claim match result {
    :overloaded(plates) => not plates.is_empty() and are_over(plates, plate_loads, kind, 0)
    :fits(lines, plates) => {
      lines >= 0
        and are_over([], plate_loads, kind, lines)
        and not plates.is_empty()
        and are_over(plates, plate_loads, kind, lines + 1)
    }
    :unlimited => {
      are_over([], plate_loads, kind, 0)
        and every load in plate_loads { in_all(load.one_line[kind]) == 0 }
    }
  }

  headroom.of(budgets(plate_loads, kind))
}

pub fn budgets(plate_loads: [PlateLoad], kind: Size) -> List<Budget> {
  claim result.size == plate_loads.size
  claim every plate, load in plate_loads {
    result[plate].capacity == load.capacity
      and result[plate].load == heat_on(load)
      and result[plate].per_line == in_all(load.one_line[kind])
  }

  plate_loads.map(plate => plate.budget(kind))
}

// With `more` lines of a kind, just these plates would be over their capacity.
spec fn are_over(plates: [Size], plate_loads: [PlateLoad], kind: Size, more: Int) -> Bool {
  every plate, load in plate_loads {
    plates.has(plate) == (heat_on(load) + more * in_all(load.one_line[kind]) > load.capacity)
  }
}

spec fn heat_on(load: PlateLoad) -> Int { load.shares.sum(share => share.heat) }

// The harm is a plate that warms up once the lines are in. So this starts again from the
// refrigerator that has them, and holds its loads against the capacities that were entered.
pub proof fn promise_is_kept(fridge: Fridge, fuller: Fridge, kind: Size, more: Size) {
  require has_more(fridge, fuller, kind, more)
  require loads.of(fridge) returns _, loads.of(fuller) returns _
  claim if of(loads.of(fridge), kind) returns answer {
    every plate, load in loads.of(fuller) {
      spec is_over = heat_on(load) > heat.from_watts(fridge.plates[plate].capacity)
      match answer {
        :fits(lines, plates) => {
          (if more <= lines { not is_over })
            and (if more == lines + 1 { is_over == plates.has(plate) })
        }
        :overloaded(plates) => if plates.has(plate) { is_over }
        :unlimited => not is_over
      }
    }
  }

  loads_grow(fridge, fuller, kind, more)
}

// `fuller` is `fridge` with `more` lines of one kind fitted, and nothing else changed.
spec fn has_more(fridge: Fridge, fuller: Fridge, kind: Size, more: Int) -> Bool {
  kind < fridge.lines.size
    and identical(fuller, Fridge { ..fridge, lines: fuller.lines })
    and fuller.lines.size == fridge.lines.size
    and every at, line in fridge.lines {
      fuller.lines[at].count == line.count + (if at == kind { more } else { 0 })
        and identical(fuller.lines[at], Line { ..line, count: fuller.lines[at].count })
    }
}
