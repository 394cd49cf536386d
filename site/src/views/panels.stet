// The tabs beside the stack.
import widgets/tabs
import ./cables_form { CablesForm }
import ./compare { Compare }
import ./lines_form { LinesForm }
import ./materials_form { MaterialsForm }
import ./plates_form { PlatesForm }
import ./sets_form { SetsForm }

table Panel | label: Str {
  compare   | "Compare"
  plates    | "Plates"
  lines     | "Lines"
  sets      | "Sets"
  cables    | "Cables"
  materials | "Materials"
}

var open = Panel.compare

pub view Panels() {
  <section class="stack">
    <tabs.Tabs
      id="panels"
      aria-label="Panels"
      items={Panel.all}
      selected={@open}
      on.select={@open = value}
    >
      view label(panel) { {panel.label} }
    </tabs.Tabs>
    <tabs.Panel id="panels">
      match @open {
        :compare => <Compare/>
        :plates => <PlatesForm/>
        :lines => <LinesForm/>
        :sets => <SetsForm/>
        :cables => <CablesForm/>
        :materials => <MaterialsForm/>
      }
    </tabs.Panel>
  </section>
}
