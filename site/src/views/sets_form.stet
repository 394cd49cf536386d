// What's in a set.
import ../rules/entries
import ../workbench
import ./field { Field }

pub view SetsForm() {
  <div class="form">
    <p class="muted">
      "A set is the lines that are added together, such as all that one chip needs. It brings no heat until it's fitted."
    </p>
    <div class="fields">
      for kind, line in workbench.fridge.lines key kind {
        <Field
          label="{line.name} lines"
          of="the set"
          text="{line.in_set}"
          inputmode="numeric"
          enter={(edit fridge, typed) => fridge.lines[kind].in_set = entries.in_set(typed)}
        />
      }
    </div>
  </div>
}
