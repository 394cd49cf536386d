// Compares ways of placing the chosen line's attenuators.
import ../rules/attenuators
import ../rules/units { Unit }
import ../rules/ways { Comparison, Way }
import ../workbench
import ./ways_chart { WaysChart }
import ./ways_table { WaysTable }
import ./words

fn use(way: Way) {
  workbench.change(fridge => fridge.lines[workbench.kind].move_attenuators(way.placement))
}

pub view Compare() {
  <div class="stack kind-{workbench.kind}">
    if workbench.line.attenuators.is_empty() {
      <p class="empty">
        "{workbench.line.name} lines have no attenuators to spread. Choose another kind, or add some under Lines."
      </p>
    } else {
      <Ways/>
    }
  </div>
}

view Ways() {
  var lists_all = false
  live comparison =
    ways.compare(workbench.fridge, workbench.plate_loads, workbench.kind, workbench.batch)
  live listed = if @lists_all { @comparison.ways } else { present_and_best(@comparison) }

  <p class="muted introduction">
    "Compare {@comparison.ways.size.with_noun("way", "ways")} to spread the same "
    <b class="total">"{words.decibels(attenuators.total(workbench.line.attenuators))} dB"</b>
    ". Warm plates can take the heat, but only cold ones quiet the noise at {Unit.gigahertz.exact(workbench.line.frequency)}. Drag an attenuator in the stack, or pick a point."
    if workbench.counts_sets {
      " Each way for the {workbench.line.name} lines is scored by extra sets."
    }
  </p>
  if @comparison.unmoved > 0 {
    <p class="alert">
      "There are too many ways to try them all, so these leave {@comparison.unmoved} of the smallest attenuators in place."
    </p>
  }
  <WaysChart comparison={@comparison} on.pick={use(value)}/>
  <Suggestions comparison={@comparison}/>
  <WaysTable ways={@listed} on.pick={use(value)}/>
  <label>
    <input type="checkbox" checked={edit @lists_all}/>"Also list the ways that another beats"
  </label>
}

view Suggestions(comparison: Comparison) {
  (roomier, quieter) = (comparison.roomier(), comparison.quieter())
  noun = words.noun(workbench.batch)

  <div class="row suggestions">
    if roomier is some(way) and roomier != quieter {
      <Suggestion title="Most {noun}s for no more noise" way={way}/>
    }
    if quieter is some(way) {
      <Suggestion title="Least noise for no fewer {noun}s" way={way}/>
    }
    if roomier is none and quieter is none {
      if comparison.present().rank() < 0 {
        <p class="danger">"None of these ways ends the overload."</p>
      } else {
        <p class="success">
          "None of these ways fits more {noun}s or is quieter, without giving up the other."
        </p>
      }
    }
  </div>
}

view Suggestion(title: Str, way: Way) {
  <button class="plain suggestion" on.click={use(way)}>
    <strong>{title}</strong>
    <small>{words.way_summary(way, workbench.batch)}</small>
    <span>"Use"</span>
  </button>
}

fn present_and_best(comparison: Comparison) -> List<Way> {
  [comparison.present()] + comparison.best().filter(way => way != comparison.present())
}
