// Totals the heat that cables bring to a dilution refrigerator's plates, and finds how many more
// lines it can bear.
import widgets/shortcuts
import widgets/toasts
import widgets/tooltips
import ./rules/conductivity { Table }
import ./rules/loads
import ./views/answer { Answer }
import ./views/conductivity_chart { ConductivityChart }
import ./views/ledger { Ledger }
import ./views/method { Method }
import ./views/panels { Panels }
import ./views/stack { Stack }
import ./views/toolbar { Toolbar }
import ./views/warnings { Warnings }
import ./workbench

// A table is only extended for the loads, which the warnings cover, and for the dashes of its
// chart.
claim never uses Table.below except [loads.of, ConductivityChart]
claim never uses Table.above except [loads.of, ConductivityChart]

view Page() {
  var keys = shortcuts.Listener()

  <main
    on.keydown={if @keys.press(event, toolbar.commands) is some(step) { toolbar.take_step(step) }}
  >
    <header class="masthead">
      <hgroup>
        <h1>"Heat Down the Wires"</h1>
        <p>"Every cable leaks heat into a dilution refrigerator. How many more can yours bear?"</p>
      </hgroup>
      <Toolbar/>
    </header>
    if workbench.is_unreadable {
      <p class="alert danger" role="alert">
        "What this browser had saved can't be read, so this is the example."
      </p>
    }
    <Answer/>
    <Warnings/>
    <div class="workspace">
      <Stack/>
      <Panels/>
    </div>
    <Ledger/>
    <Method/>
    <toasts.ToastList/>
    <tooltips.Tooltips/>
  </main>
}
