// How many more lines a refrigerator can bear.
import ./heat { Femtowatts }

// What a plate can take, what it takes now, and what each further line would add to that.
pub data Budget { capacity: Femtowatts, load: Femtowatts, per_line: Femtowatts }

// A plate is known by its position in the list of budgets.
pub type Headroom =
  // Some plates are over their capacity already.
  | overloaded(plates: List<Size>)
  // This many lines fit, and one more would overload each of these plates.
  | fits(lines: i128, plates: List<Size>)
  // The line brings no heat to any plate.
  | unlimited

spec fn bears(budget: Budget, lines: Int) -> Bool {
  budget.load + lines * budget.per_line <= budget.capacity
}

pub fn Budget.is_overloaded(self) -> Bool { @load > @capacity }

// Returns how many more lines this plate alone could bear, or none if they bring it no heat.
pub fn Budget.room(self) -> i128? {
  require @load <= @capacity
  claim (result is none) == (@per_line == 0)
  claim if result is some(lines) {
    lines >= 0 and bears(self, lines) and not bears(self, lines + 1)
  }

  if @per_line == 0 { return none }
  (@capacity - @load) / @per_line
}

pub fn of(budgets: [Budget]) -> Headroom {
  claim match result {
    :overloaded(plates) => {
      not plates.is_empty()
        and every at in plates { at < budgets.size }
        and every at, budget in budgets { plates.has(at) == not bears(budget, 0) }
    }
    :fits(lines, plates) => {
      lines >= 0
        and not plates.is_empty()
        and every at in plates { at < budgets.size }
        and every at, budget in budgets { plates.has(at) == not bears(budget, lines + 1) }
    }
    :unlimited => every budget in budgets { budget.per_line == 0 and bears(budget, 0) }
  }

  // The harm is a warm plate: fitting the lines that were promised, or fewer, never overloads one.
  claim if result is :fits(lines, _) {
    every budget in budgets {
      every fitted: Int {
        if 0 <= fitted <= lines { bears(budget, fitted) }
      }
    }
  }

  overloaded = overloaded_by(budgets, 0)
  if not overloaded.is_empty() { return :overloaded(overloaded) }

  lines = budgets.filter_map(budget => budget.room()).min() else return :unlimited
  :fits(lines, overloaded_by(budgets, lines + 1))
}

// Returns the plates that this many more lines would overload.
fn overloaded_by(budgets: [Budget], lines: i128) -> List<Size> {
  claim every at in result { at < budgets.size }
  claim every at, budget in budgets { result.has(at) == not bears(budget, lines) }

  var plates = List<Size>()
  for at, budget in budgets {
    if budget.load + lines * budget.per_line > budget.capacity { plates.push(at) }
  }

  plates
}
