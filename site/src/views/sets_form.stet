// What's in a set, and fitting whole sets.
import ../rules/entries
import ../rules/fridge { Fridge }
import ../rules/sets { Obstacle }
import ../rules/units
import ../workbench
import ./field { Field }
import ./notices
import ./words

pub view SetsForm() {
  <div class="form">
    <p class="muted">
      "A set is the lines that are added together, such as all that one chip needs. It brings no heat until it's fitted."
    </p>
    <div class="fields">
      for kind, line in workbench.fridge.lines key kind {
        <Field
          label="{line.name} lines"
          of="the set"
          text="{line.in_set}"
          inputmode="numeric"
          enter={(edit fridge, typed) => fridge.lines[kind].in_set = entries.in_set(typed)}
        />
      }
    </div>
    <Fitting/>
  </div>
}

view Fitting() {
  var typed = "1"
  var problem: Text? = none

  task forget_problem {
    restart on @typed, workbench.fridge

    @problem = none
  }

  fn fit() {
    count = entries.set_count(@typed) catch refusal {
      @problem = "“{@typed}” wasn't used. {refusal.reason}"
      return
    }

    workbench.change(fridge => sets.fit(edit fridge, count)) catch obstacle {
      @problem = "Nothing was fitted. {reason(workbench.fridge, obstacle)}"
      return
    }

    notices.tell_undoable("Those sets are fitted.")
  }

  <h3>"Fitting"</h3>
  <p class="muted">"This adds whole sets to the numbers fitted, if every plate can bear them."</p>
  <div class="fields fitting">
    <label>
      <small>"Sets to fit"</small>
      <input
        autocomplete="off"
        inputmode="numeric"
        value={edit @typed}
        on.keydown.enter={if not event.repeat { fit() }}
      />
    </label>
    // The second click of a double would fit as many again.
    <button on.click={if event.click_count < 2 { fit() }}>
      "Fit sets"
    </button>
    if @problem is some(message) { <p class="problem" role="alert">{message}</p> }
  </div>
}

fn reason(fridge: Fridge, obstacle: Obstacle) -> Text {
  match obstacle {
    :empty => "The set is empty. Fill it in above."
    :overloads(excesses) => excesses
      .map(
        excess => "{fridge.plates[excess.plate].name} would be {units.any_watts(excess.heat)} over its capacity."
      )
      .join(" ")
    :too_many_lines(kinds) => "{words.listed(kinds.map(kind => fridge.lines[kind].name))} would have more than 100,000 lines."
  }
}
