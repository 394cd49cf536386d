// Totals the heat that cables bring to a dilution refrigerator's plates, and finds how many more
// lines it can bear.
import widgets/shortcuts
import widgets/toasts
import widgets/tooltips
import ./rules/cable_edits
import ./rules/conductivity { Table }
import ./rules/line { keeps_attenuators, keeps_totals }
import ./rules/line_edits
import ./rules/loads
import ./views/answer { Answer }
import ./views/conductivity_chart { ConductivityChart }
import ./views/field
import ./views/ledger { Ledger }
import ./views/method { Method }
import ./views/panels { Panels }
import ./views/presses
import ./views/stack { Stack }
import ./views/toolbar { Toolbar }
import ./views/warnings { Warnings }
import ./workbench

// A table is only extended for the loads, which the warnings cover, and for the dashes of its
// chart.
claim never uses Table.below except [loads.of, ConductivityChart]
claim never uses Table.above except [loads.of, ConductivityChart]

// No button, choice or drag changes a line's decibels, but for those that add or remove an
// attenuator or a kind of line, and those that bring in another refrigerator. What's typed in a
// field is only tested. Spread evenly replaces a line's attenuators, but has to keep their total.
claim before workbench.commit(was, now) {
  keeps_attenuators(was.lines, now.lines)
    or (line_edits.replace_attenuators_evenly called and keeps_totals(was.lines, now.lines))
    or line_edits.add_attenuator called
    or line_edits.remove_attenuator called
    or field.put_typed called
    or line_edits.duplicate called
    or line_edits.remove called
    or workbench.swap_in called
}

// Only Undo and Redo save anything without going through that call.
claim never uses Storage.set except [workbench.commit, workbench.undo, workbench.redo]

// No view can make either of these changes without its origin, which rules/identities.stet needs.
claim never uses cable_edits.remove_material except [workbench.remove_material]
claim never uses line_edits.replace_attenuators_evenly except [workbench.replace_attenuators_evenly]

view Page() {
  var keys = shortcuts.Listener()

  <main
    on.keydown={if @keys.press(event, toolbar.commands) is some(step) { toolbar.take_step(step) }}
    on.mousedown={presses.begin(event)}
    on.mouseup={presses.end()}
  >
    <header class="masthead">
      <hgroup>
        <h1>"Heat Down the Wires"</h1>
        <p>"Every cable leaks heat into a dilution refrigerator. How many more can yours bear?"</p>
      </hgroup>
      <Toolbar/>
    </header>
    if workbench.is_unreadable {
      <p class="alert danger" role="alert">
        "What this browser had saved can't be read, so this is the example."
      </p>
    }
    <Answer/>
    <Warnings/>
    <div class="workspace">
      <Stack/>
      <Panels/>
    </div>
    <Ledger/>
    <Method/>
    <toasts.ToastList/>
    <tooltips.Tooltips/>
  </main>
}
