// From plate and the Spread evenly button, which replaces the chosen kind's attenuators.
import ../rules/attenuators
import ../workbench
import ./field { Choice }
import ./notices
import ./words

// This isn't the view's own, so that it lasts while another panel is open.
var from_plate: Size = 0

live offered = workbench.fridge.plates[..workbench.line.reach()].map(plate => Text(plate.name))

// The id changes when another kind is chosen, and when another takes the chosen one's place.
task forget_from_plate {
  restart on workbench.kind_ids[workbench.kind], @offered

  @from_plate = 0
}

fn replace_attenuators() {
  workbench.replace_attenuators_evenly(@from_plate) catch refusal {
    return notices.explain(refusal)
  }

  parts = workbench.line.attenuators
  if parts.any(part => part.decibels != parts[0].decibels) {
    notices.warn(
      "{words.decibels(attenuators.total(parts))} dB doesn't divide among {parts.size} plates in whole tenths. To keep that total, the sizes differ by 0.1 dB."
    )
  }
}

pub view SpreadForm() {
  <div class="fields spreading">
    <Choice
      label="From plate"
      of={workbench.line.name}
      names={@offered}
      chosen={@from_plate}
      on.choose={@from_plate = value}
    />
    <button on.click={replace_attenuators()}>"Spread evenly"</button>
  </div>
}
