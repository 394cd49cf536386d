// One plate's load, divided by source.
import icons { Icon }
import ../rules/heat { Femtowatts }
import ../rules/loads { PlateLoad, Share }
import ../rules/units
import ../workbench
import ./words

// What the whole length of a bar stands for.
pub table Span | label: Str {
  capacity     | "Capacity"
  load         | "Load only"
}

pub view Gauge(plate: Size, span: Span) {
  load = workbench.plate_loads.get(plate) else return
  name = workbench.fridge.plates[plate].name

  <div class="gauge" role="group" aria-label="Load on {name}">
    <div class="heading">
      <h3>{name}</h3>
      <Room plate={plate} load={load}/>
    </div>
    <Bar load={load} span={span}/>
    <p class="sum">
      <b>{units.watts(load.total())}</b>
      " of {units.watts(load.capacity)} · {units.percent(load.total(), load.capacity)}"
      if workbench.warnings.any(warning => warning.plates.has(plate)) {
        <span class="guessed">
          <Icon name={icons.triangle_alert}/>
          "{units.percent(load.extended(), load.total())} of it is a guess"
        </span>
      }
    </p>
    <ul class="sources">
      for kind, line in workbench.fridge.lines key kind {
        amount = line.count * load.one_line[kind].total()
        if amount > 0 {
          <li class="kind-{kind}">"{line.name} {units.watts(amount)}"</li>
        }
      }
      if load.from(:other) > 0 {
        <li>"Other {units.watts(load.from(:other))}"</li>
      }
    </ul>
  </div>
}

view Room(plate: Size, load: PlateLoad) {
  budget = load.budget(workbench.batch)

  if budget.is_overloaded() {
    <span class="room badge danger">"Overloaded"</span>
  } else if workbench.answer is :fits(batches, plates) and plates.has(plate) {
    <span class="room limit kind-{workbench.kind}" class.for-sets={workbench.counts_sets}>
      "Runs out after {words.whole(batches)}{words.sets_suffix(workbench.batch, batches)}"
    </span>
  } else if budget.room() is some(batches) {
    <span class="room">
      "Room for {words.whole(batches)}{words.sets_suffix(workbench.batch, batches)}"
    </span>
  }
}

// An overloaded plate's bar spans its load, and has a mark where the capacity ends.
view Bar(load: PlateLoad, span: Span) {
  whole = if span == :load { load.total() } else { max(load.total(), load.capacity) }

  <div class="bar" aria-hidden="true">
    for share in load.shares key share.source { <Segment share={share} whole={whole}/> }
    if span == :capacity and workbench.answer is :fits(batches, _) {
      extra = batches * load.budget(workbench.batch).per_batch
      <i
        class="heat extra kind-{workbench.kind}"
        class.for-sets={workbench.counts_sets}
        style.width="{width(extra, whole)}%"
        data-tip="{words.whole(batches)} more{words.sets_suffix(workbench.batch, batches)} would add {units.watts(extra)}"
      ></i>
    }
    if load.total() > load.capacity {
      <i class="excess" style.width="{width(load.total() - load.capacity, whole)}%"></i>
    }
  </div>
}

view Segment(share: Share, whole: Femtowatts) {
  tip = "{words.source_name(workbench.fridge, share.source)}, {units.watts(share.heat)}"

  match share.source {
    :other => <i class="heat other" style.width="{width(share.heat, whole)}%" data-tip={tip}></i>
    :line(kind, cause) => <i
      class="heat kind-{kind} {cause.name}"
      style.width="{width(share.heat, whole)}%"
      data-tip={tip}
    ></i>
  }
}

fn width(part: Femtowatts, whole: Femtowatts) -> F64 {
  (100.0 * F64(part) / F64(whole)).round_to(3)
}
