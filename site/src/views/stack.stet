// The refrigerator, drawn as a stack of plates with a gauge beside each.
import extra/sortable
import ../rules/loads { Cause }
import ../rules/units { Unit }
import ../workbench
import ./gauge { Gauge, Span }
import ./wiring { Wiring }
import ./words

pub view Stack() {
  var span = Span.capacity
  live board = sortable.board(
    wiring.chips,
    chip => chip.id,
    chip => chip.label(),
    flow: :across,
    on.move: wiring.move(value.id, value.to.list),
  )

  <section class="stack-panel dark" aria-label="The stack of plates">
    <div class="stage top">
      <div class="flange">"Top flange · {Unit.kelvin.exact(workbench.fridge.top)}"</div>
      <div class="segmented" role="group" aria-label="What a bar spans">
        for choice in Span.all {
          <button class="small" aria-pressed={choice == @span} on.click={@span = choice}>
            {choice.label}
          </button>
        }
      </div>
    </div>
    for at, plate in workbench.fridge.plates key at {
      <div class="stage">
        <div class="hardware">
          <Wiring plate={at} board={@board}/>
          <div
            class="plate"
            class.hot={workbench.plate_loads[at].total() > workbench.plate_loads[at].capacity}
            style.width="{100 - 16 * at / workbench.fridge.plates.size}%"
          >
            {Unit.kelvin.exact(plate.kelvin)}
          </div>
        </div>
        <Gauge plate={at} span={@span}/>
      </div>
    }
    <Legend/>
  </section>
}

view Legend() {
  <ul class="legend kind-{workbench.kind}" aria-label="Legend">
    for cause in Cause.all {
      <li><i class="swatch heat {cause.name}"></i>{cause.label}</li>
    }
    <li><i class="swatch heat other"></i>"Other load"</li>
    <li>
      <i class="swatch heat extra" class.for-sets={workbench.counts_sets}></i>
      "Extra {words.noun(workbench.batch)}s"
    </li>
  </ul>
}
