// The lines that come down to one plate, and the attenuators that they have there. Those of the
// chosen kind can be dragged from plate to plate.
import extra/sortable
import ../rules/attenuators { Decibels }
import ../rules/line { Line }
import ../workbench
import ./words

// An attenuator's `id` is its position on its line, which a move doesn't change.
pub data Chip { key id: Size, decibels: Decibels }

pub fn Chip.label(self) -> Text { "{words.decibels(@decibels)} dB" }

// The chosen line's attenuators, for each plate that it reaches.
pub live chips = List.filled_by(workbench.line.reach(), plate => chips_at(workbench.line, plate))

pub fn move(id: Size, plate: Size) {
  workbench.change(fridge => _ = fridge.lines[workbench.kind].move_attenuator(id, plate))
}

fn chips_at(line: Line, plate: Size) -> List<Chip> {
  var found = List<Chip>()
  for id, attenuator in line.attenuators {
    if attenuator.plate == plate { found.push(Chip { id, decibels: attenuator.decibels }) }
  }

  found
}

pub view Wiring(plate: Size, board: sortable.board<Chip, Size>) {
  name = workbench.fridge.plates.get(plate)?.name else return

  <div class="wiring">
    for kind, line in workbench.fridge.lines key kind {
      <div
        class="bundle kind-{kind}"
        class.chosen={kind == workbench.kind}
        class.unfitted={line.count == 0}
      >
        if plate < line.reach() {
          <Strands count={line.count}/>
          if kind == workbench.kind {
            <sortable.Column
              board={board}
              index={plate}
              label={name}
              class="mounts"
              style.--mounted={chips_at(line, plate).size}
            >
              view row(chip) { {chip.label()} }
            </sortable.Column>
          } else {
            for chip in chips_at(line, plate) {
              <span class="attenuator">{words.decibels(chip.decibels)}</span>
            }
          }
        }
      </div>
    }
  </div>
}

// A bundle of more lines is drawn thicker, though not in proportion.
view Strands(count: Int) {
  strands = F64(count).sqrt().ceil().to_int_clamped(1, 7)

  <span class="strands" style.width="{strands * 5 - 3}px"></span>
}
