// Totals the heat that cables bring to a dilution refrigerator's plates, and finds how many more
// lines it can bear.
import widgets/tooltips
import ./views/answer { Answer }
import ./views/stack { Stack }
import ./views/warnings { Warnings }

view Page() {
  <main>
    <header class="masthead">
      <hgroup>
        <h1>"Heat Down the Wires"</h1>
        <p>"Every cable leaks heat into a dilution refrigerator. How many more can yours bear?"</p>
      </hgroup>
    </header>
    <Answer/>
    <Warnings/>
    <div class="workspace">
      <Stack/>
    </div>
    <tooltips.Tooltips/>
  </main>
}
