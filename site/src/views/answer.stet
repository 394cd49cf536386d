// How many more lines fit, for the chosen kind and for each of the others.
import ../rules/units
import ../workbench
import ./words

pub view Answer() {
  <section class="answer" aria-label="Extra lines">
    <div class="verdict kind-{workbench.kind}" role="status">
      match workbench.answer {
        :fits(lines, plates) => <Fits lines={lines} plates={plates}/>
        :overloaded(plates) => <Overloaded plates={plates}/>
        :unlimited => {
          <strong class="figure">"∞"</strong>
          <div>
            <h2>"{workbench.line.name} lines have no limit"</h2>
            <p>"One brings less than a femtowatt to any plate."</p>
          </div>
        }
      }
    </div>
    <div class="kinds" role="group" aria-label="Kind of line">
      for kind, line in workbench.fridge.lines key kind {
        <button
          class="plain kind-{kind}"
          aria-pressed={kind == workbench.kind}
          on.click={workbench.choose(kind)}
        >
          <strong>{line.name}</strong>
          <small>"{words.whole(line.count)} fitted"</small>
          <span class="spare">{words.spare(workbench.headrooms[kind])}</span>
        </button>
      }
    </div>
  </section>
}

view Fits(lines: i128, plates: [Size]) {
  first = workbench.fridge.plates[plates[0]].name
  budget = workbench.plate_loads[plates[0]].budget(:line(workbench.kind))
  names = words.plate_names(workbench.fridge, plates)

  <strong class="figure">{words.whole(lines)}</strong>
  <div>
    <h2>
      "more {workbench.line.name} " if lines == 1 { "line fits" } else { "lines fit" }
    </h2>
    <p>
      if plates.size == 1 {
        <b>{names}</b>
        " runs out first. It has "
      } else {
        <b>{names}</b>
        " run out together. {first} has "
      }
      "{units.watts(budget.capacity - budget.load)} to spare, and each line brings it {units.watts(budget.per_batch)}."
    </p>
  </div>
}

view Overloaded(plates: [Size]) {
  <strong class="figure danger">"0"</strong>
  <div>
    <h2>"more {workbench.line.name} lines fit"</h2>
    <p>
      for plate in plates {
        load = workbench.plate_loads[plate]
        <b>{workbench.fridge.plates[plate].name}</b>
        " is already {units.watts(load.total() - load.capacity)} over its capacity. "
      }
    </p>
  </div>
}
