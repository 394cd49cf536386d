// The page's answer for one kind of line or for whole sets, and the claims that it holds once those
// lines are fitted.
import ./batch { Batch }
import ./fridge { Fridge }
import ./headroom { Budget, Headroom }
import ./heat
import ./line { Line }
import ./loads { LineHeat, PlateLoad, from_batch, heat_on, in_all }

part proofs/extra_lines

pub fn of(plate_loads: [PlateLoad], batch: Batch) -> Headroom {
  claim match result {
    :overloaded(plates) => not plates.is_empty() and are_over(plates, plate_loads, batch, 0)
    :fits(batches, plates) => {
      batches >= 0
        and are_over([], plate_loads, batch, batches)
        and not plates.is_empty()
        and are_over(plates, plate_loads, batch, batches + 1)
    }
    :unlimited => {
      are_over([], plate_loads, batch, 0)
        and every load in plate_loads { from_batch(load, batch) == 0 }
    }
  }

  headroom.of(budgets(plate_loads, batch))
}

pub fn budgets(plate_loads: [PlateLoad], batch: Batch) -> List<Budget> {
  claim result.size == plate_loads.size
  claim every plate, load in plate_loads {
    result[plate].capacity == load.capacity
      and result[plate].load == heat_on(load)
      and result[plate].per_batch == from_batch(load, batch)
  }

  plate_loads.map(plate => plate.budget(batch))
}

// With `more` batches, just these plates would be over their capacity.
spec fn are_over(plates: [Size], plate_loads: [PlateLoad], batch: Batch, more: Int) -> Bool {
  every plate, load in plate_loads {
    plates.has(plate) == (heat_on(load) + more * from_batch(load, batch) > load.capacity)
  }
}

// The harm is a plate that warms up once the lines are in. So this starts again from the
// refrigerator that has them, and holds its loads against the capacities that were entered.
pub proof fn promise_is_kept(fridge: Fridge, fuller: Fridge, batch: Batch, more: Size) {
  require has_more(fridge, fuller, batch, more)
  require loads.of(fridge) returns _, loads.of(fuller) returns _
  claim if of(loads.of(fridge), batch) returns answer {
    every plate, load in loads.of(fuller) {
      spec is_over = heat_on(load) > heat.from_watts(fridge.plates[plate].capacity)
      match answer {
        :fits(batches, plates) => {
          (if more <= batches { not is_over })
            and (if more == batches + 1 { is_over == plates.has(plate) })
        }
        :overloaded(plates) => if plates.has(plate) { is_over }
        :unlimited => not is_over
      }
    }
  }

  loads_grow(fridge, fuller, batch, more)
}

// `fuller` is `fridge` with `more` batches fitted, and nothing else changed.
pub spec fn has_more(fridge: Fridge, fuller: Fridge, batch: Batch, more: Int) -> Bool {
  (if batch is :line(kind) { kind < fridge.lines.size })
    and identical(fuller, Fridge { ..fridge, lines: fuller.lines })
    and fuller.lines.size == fridge.lines.size
    and every at, line in fridge.lines {
      fuller.lines[at].count == line.count + more * batch.lines_of(fridge.lines, at)
        and identical(fuller.lines[at], Line { ..line, count: fuller.lines[at].count })
    }
}
