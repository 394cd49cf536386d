// The set: so many lines of each kind, which are added together.
import big { Integer }
import ./extra_lines { has_more }
import ./fridge { Fridge }
import ./headroom { Budget }
import ./line { Count, Line }
import ./loads

// Any number can be asked for, and the heat of a large one is too much for an i128.
pub type Sets = Integer where not it.negative and not it.is_zero()

// A plate, and how many femtowatts over its capacity it would be.
pub data Excess { plate: Size, heat: Integer }

// Why sets weren't fitted. Plates and kinds are known by their positions.
pub type Obstacle = empty | overloads(List<Excess>) | too_many_lines(kinds: List<Size>)

pub fn is_empty(fridge: Fridge) -> Bool {
  claim result == (every line in fridge.lines { line.in_set == 0 })

  fridge.lines.all(line => line.in_set == 0)
}

// Adds the lines of this many sets to those that are fitted.
pub fn fit(edit fridge: Fridge, sets: Sets) {
  if obstacle(fridge, sets) is some(found) { fail found }
  lines = fridge.lines.map(line => Line {
    ..line,
    count: count_after(line, sets) else panic("that's an obstacle"),
  })

  fridge = Fridge { ..fridge, lines }
}

fn obstacle(fridge: Fridge, sets: Sets) -> Obstacle? {
  if is_empty(fridge) { return :empty }

  over = excesses(extra_lines.budgets(loads.of(fridge), :set), sets)
  if not over.is_empty() { return :overloads(over) }

  var kinds = List<Size>()
  for kind, line in fridge.lines {
    if count_after(line, sets) is none { kinds.push(kind) }
  }

  if kinds.is_empty() { none } else { :too_many_lines(kinds) }
}

fn excesses(budgets: [Budget], sets: Sets) -> List<Excess> {
  var found = List<Excess>()
  for plate, budget in budgets {
    added = sets.mul(Integer.from_i128(budget.per_batch))
    heat = added.add(Integer.from_i128(budget.load - budget.capacity))
    if heat.sign() > 0 { found.push(Excess { plate, heat }) }
  }

  found
}

// Returns none if that would be more lines than a kind can have.
fn count_after(line: Line, sets: Sets) -> Count? {
  Count.of(try sets.mul_int(line.in_set).add_int(line.count).to_int())
}
