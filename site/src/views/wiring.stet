// The lines that come down to one plate, and the attenuators that they have there.

import ../rules/line { Line }
import ../workbench

pub view Wiring(plate: Size) {
  <div class="wiring">
    for kind, line in workbench.fridge.lines key kind {
      <div
        class="bundle kind-{kind}"
        class.chosen={kind == workbench.kind}
        class.unfitted={line.count == 0}
      >
        if plate < line.reach() {
          <Strands line={line}/>
          for at, attenuator in line.attenuators.filter(part => part.plate == plate) key at {
            <span class="attenuator">{attenuator.decibels.text().without_trailing_zeros()}</span>
          }
        }
      </div>
    }
  </div>
}

// A bundle of more lines is drawn thicker, though not in proportion.
view Strands(line: Line) {
  strands = F64(line.count).sqrt().ceil().to_int_clamped(1, 7)

  <span class="strands" style.width="{strands * 5 - 3}px"></span>
}
