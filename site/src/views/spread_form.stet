// Spreading the chosen kind's decibels evenly, from a plate that's chosen here.
import ../rules/attenuators
import ../rules/line_edits
import ../workbench
import ./field { Choice, attempt, notify }
import ./words

// This isn't the view's own, so that it lasts while another panel is open.
var from_plate: Size = 0

live offered = workbench.fridge.plates[..workbench.line.reach()].map(plate => Text(plate.name))

task forget_from_plate {
  restart on workbench.kind, @offered

  @from_plate = 0
}

fn spread() {
  if not attempt(fridge => line_edits.spread_evenly(edit fridge, workbench.kind, @from_plate)) {
    return
  }

  parts = workbench.line.attenuators
  if parts.any(part => part.decibels != parts[0].decibels) {
    notify(
      "{words.decibels(attenuators.total(parts))} dB doesn't divide among {parts.size} plates in whole tenths. To keep that total, the sizes differ by 0.1 dB."
    )
  }
}

pub view SpreadForm() {
  <div class="fields spreading">
    <Choice
      label="From plate"
      of={workbench.line.name}
      names={@offered}
      chosen={@from_plate}
      on.choose={@from_plate = value}
    />
    <button on.click={spread()}>"Spread evenly"</button>
  </div>
}
