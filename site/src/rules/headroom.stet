// How many more batches a refrigerator can bear, where a batch is one line or one set.
import ./heat { Femtowatts }

// What a plate can take, what it takes now, and what each further batch would add to that.
pub data Budget { capacity: Femtowatts, load: Femtowatts, per_batch: Femtowatts }

// A plate is known by its position in the list of budgets.
pub type Headroom =
  // Some plates are over their capacity already.
  | overloaded(plates: List<Size>)
  // This many batches fit, and one more would overload each of these plates.
  | fits(batches: i128, plates: List<Size>)
  // The batch brings no heat to any plate.
  | unlimited

spec fn bears(budget: Budget, batches: Int) -> Bool {
  budget.load + batches * budget.per_batch <= budget.capacity
}

pub fn Budget.is_overloaded(self) -> Bool { @load > @capacity }

// Returns how many more batches this plate alone could bear, or none if they bring it no heat.
pub fn Budget.room(self) -> i128? {
  require @load <= @capacity
  claim (result is none) == (@per_batch == 0)
  claim if result is some(batches) {
    batches >= 0 and bears(self, batches) and not bears(self, batches + 1)
  }

  if @per_batch == 0 { return none }
  (@capacity - @load) / @per_batch
}

pub fn of(budgets: [Budget]) -> Headroom {
  claim match result {
    :overloaded(plates) => {
      not plates.is_empty()
        and every at in plates { at < budgets.size }
        and every at, budget in budgets { plates.has(at) == not bears(budget, 0) }
    }
    :fits(batches, plates) => {
      batches >= 0
        and not plates.is_empty()
        and every at in plates { at < budgets.size }
        and every at, budget in budgets { plates.has(at) == not bears(budget, batches + 1) }
    }
    :unlimited => every budget in budgets { budget.per_batch == 0 and bears(budget, 0) }
  }

  // The harm is a warm plate: fitting the batches that were promised, or fewer, never overloads
  // one.
  claim if result is :fits(batches, _) {
    every budget in budgets {
      every fitted: Int {
        if 0 <= fitted <= batches { bears(budget, fitted) }
      }
    }
  }

  overloaded = overloaded_by(budgets, 0)
  if not overloaded.is_empty() { return :overloaded(overloaded) }

  batches = budgets.filter_map(budget => budget.room()).min() else return :unlimited
  :fits(batches, overloaded_by(budgets, batches + 1))
}

// Returns the plates that this many more batches would overload.
fn overloaded_by(budgets: [Budget], batches: i128) -> List<Size> {
  claim every at in result { at < budgets.size }
  claim every at, budget in budgets { result.has(at) == not bears(budget, batches) }

  var plates = List<Size>()
  for at, budget in budgets {
    if budget.load + batches * budget.per_batch > budget.capacity { plates.push(at) }
  }

  plates
}
