// How many more lines or sets fit, and how many more lines of each kind alone.
import ../rules/units
import ../workbench
import ./words

live counted = words.batch_name(workbench.fridge, workbench.batch)

pub view Answer() {
  <section class="answer" aria-label="Extra {words.noun(workbench.batch)}s">
    <div class="verdict kind-{workbench.kind}" class.for-sets={workbench.counts_sets} role="status">
      match workbench.answer {
        :fits(batches, plates) => <Fits batches={batches} plates={plates}/>
        :overloaded(plates) => <Overloaded plates={plates}/>
        :unlimited => <Unlimited/>
      }
    </div>
    <div class="choices">
      <div class="counting">
        <div class="segmented" role="group" aria-label="What to count">
          <button
            class="small"
            aria-pressed={not workbench.wants_sets}
            on.click={workbench.count_sets(false)}
          >
            "Count lines"
          </button>
          <button
            class="small"
            aria-pressed={workbench.wants_sets}
            on.click={workbench.count_sets(true)}
          >
            "Count sets"
          </button>
        </div>
        <small>"Each card gives extra lines of that kind alone."</small>
      </div>
      <Kinds/>
    </div>
  </section>
}

view Kinds() {
  <div class="kinds" role="group" aria-label="Kind of line">
    for kind, line in workbench.fridge.lines key kind {
      <button
        class="plain kind-{kind}"
        aria-pressed={kind == workbench.kind}
        on.click={workbench.choose(kind)}
      >
        <strong>{line.name}</strong>
        <small>"{words.whole(line.count)} fitted"</small>
        <span class="spare">{words.spare(workbench.headrooms[kind])}</span>
      </button>
    }
  </div>
}

view Fits(batches: i128, plates: [Size]) {
  first = workbench.fridge.plates[plates[0]].name
  budget = workbench.plate_loads[plates[0]].budget(workbench.batch)
  names = words.plate_names(workbench.fridge, plates)

  <strong class="figure">{words.whole(batches)}</strong>
  <div>
    <h2>
      if batches == 1 { "more {@counted} fits" } else { "more {@counted}s fit" }
    </h2>
    <p>
      if plates.size == 1 {
        <b>{names}</b>
        " runs out first. It has "
      } else {
        <b>{names}</b>
        " run out together. {first} has "
      }
      "{units.watts(budget.capacity - budget.load)} to spare, and each {words.noun(workbench.batch)} brings it {units.watts(budget.per_batch)}."
    </p>
    <SetNote/>
  </div>
}

view Overloaded(plates: [Size]) {
  <strong class="figure danger">"0"</strong>
  <div>
    <h2>"more {@counted}s fit"</h2>
    <p>
      for plate in plates {
        load = workbench.plate_loads[plate]
        <b>{workbench.fridge.plates[plate].name}</b>
        " is already {units.watts(load.total() - load.capacity)} over its capacity. "
      }
    </p>
    <SetNote/>
  </div>
}

view Unlimited() {
  <strong class="figure">"∞"</strong>
  <div>
    if workbench.counts_sets {
      <h2>"Sets have no limit"</h2>
      <p>"Each line in one brings less than a femtowatt to any plate."</p>
    } else {
      <h2>"{workbench.line.name} lines have no limit"</h2>
      <p>"One brings less than a femtowatt to any plate."</p>
    }
    <SetNote/>
  </div>
}

view SetNote() {
  if workbench.counts_sets {
    <p class="set-note">"A set is {words.set_contents(workbench.fridge)}."</p>
  } else if workbench.wants_sets {
    <p class="set-note unfilled">
      "The set is empty, so this counts lines. Fill it in under Sets."
    </p>
  }
}
