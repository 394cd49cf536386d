// Spreading the chosen kind's decibels evenly, from a plate that's chosen here.
import ../rules/attenuators
import ../rules/line { Line }
import ../rules/line_edits
import ../workbench
import ./field { Choice }
import ./notices { attempt }
import ./words

// This isn't the view's own, so that it lasts while another panel is open.
var from_plate: Size = 0
var last_seen = List<Line>()

live offered = workbench.fridge.plates[..workbench.line.reach()].map(plate => Text(plate.name))

task forget_from_plate {
  restart on workbench.kind, @offered

  @from_plate = 0
}

// A removal, an Undo or a file can put another kind at the chosen position.
task notice_another_kind {
  restart on workbench.fridge.lines

  if not is_same_kind(@last_seen, workbench.fridge.lines, workbench.kind) { @from_plate = 0 }
  @last_seen = workbench.fridge.lines
}

// Kinds have no ids, and two may share a name. But no edit changes a name along with anything else,
// and adding or removing a kind changes no other.
fn is_same_kind(before: [Line], after: [Line], kind: Size) -> Bool {
  (was, now) = (before.get(kind) else return false, after[kind])
  if before.size != after.size { return was == now }
  was.name == now.name or Line { ..was, name: now.name } == now
}

fn spread() {
  if not attempt(fridge => line_edits.spread_evenly(edit fridge, workbench.kind, @from_plate)) {
    return
  }

  workbench.note_rearranged()
  parts = workbench.line.attenuators
  if parts.any(part => part.decibels != parts[0].decibels) {
    notices.warn(
      "{words.decibels(attenuators.total(parts))} dB doesn't divide among {parts.size} plates in whole tenths. To keep that total, the sizes differ by 0.1 dB."
    )
  }
}

pub view SpreadForm() {
  <div class="fields spreading">
    <Choice
      label="From plate"
      of={workbench.line.name}
      names={@offered}
      chosen={@from_plate}
      on.choose={@from_plate = value}
    />
    <button on.click={spread()}>"Spread evenly"</button>
  </div>
}
