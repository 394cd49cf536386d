// The materials' conductivity tables.
import browser
import extra/code_view
import ../rules/cable { Material }
import ../rules/cable_edits { has_new_table }
import ../rules/conductivity { Table }
import ../rules/entries
import ../rules/identities { Id }
import ../rules/table_text
import ../workbench
import ./conductivity_chart { ConductivityChart }
import ./field { Field, Shelf }
import ./notices
import ./words

data RefusedTable { text: Text, problem: Text }

var chosen: Size = 0

// These outlast the editor, and aren't undone. Each is kept under its material's id.
var refused = Map<Id, RefusedTable>()

fn duplicate(at: Size) {
  workbench.change(fridge => cable_edits.duplicate_material(edit fridge, at))
  @chosen = workbench.fridge.materials.size - 1
}

fn remove(at: Size) {
  workbench.remove_material(at) catch refusal { notices.explain(refusal) }
}

pub view MaterialsForm() {
  at: Size = min(@chosen, workbench.fridge.materials.size - 1)
  (id, material) = (workbench.material_ids[at], workbench.fridge.materials[at])

  <div class="form">
    <Shelf
      noun="material"
      names={workbench.fridge.materials.map(each => each.name)}
      chosen={at}
      on.choose={@chosen = value}
      on.duplicate={duplicate(at)}
      on.remove={remove(at)}
    />
    <ConductivityChart
      material={material}
      span={workbench.warnings
        .first_where(warning => warning.material == at)
        ?.span(workbench.fridge)}
    />
    <div class="columns">
      <div class="form about">
        <Field
          key={at}
          label="Name"
          of={material.name}
          text={material.name}
          enter={(edit fridge, typed) => fridge.materials[at].name = entries.name(typed)}
        />
        <p class="muted">
          "Each row has a temperature in K and a conductivity in W/m·K. You can paste two columns from a spreadsheet."
        </p>
        <p class="muted">
          "The example's tables are only typical. Use your supplier's before you order anything."
        </p>
      </div>
      <TableEditor
        key={(id, table_text.write(material.table))}
        at={at}
        id={id}
        material={material}
      />
    </div>
  </div>
}

// Unlike a Field, this keeps text that it can't use, since a whole table is too much to type again.
view TableEditor(at: Size, id: Id, material: Material) {
  live problem = @refused.get(id)?.problem
  live last_read = @refused.get(id)?.text else table_text.write(material.table)
  var draft = @last_read

  // Text that's replaced gets a new field, or Ctrl+Z would bring it back.
  var replacements = 0

  fn submit() {
    // A refused table changes nothing, and one that's taken changes only its own material's.
    claim before workbench.commit(was, now) {
      last table_text.read returned reading and has_new_table(was, now, at, reading.table)
    }

    // There's a notice if any line was skipped, and not otherwise.
    claim after table_text.read(_) returned reading {
      reading.skipped.is_empty() or notices.warn called
    }

    claim before notices.warn(_) {
      last table_text.read returned reading and not reading.skipped.is_empty()
    }

    reading = table_text.read(@draft) catch refusal {
      @refused[id] = RefusedTable {
        text: @draft,
        problem: "{refusal.reason} The figures still use the last table.",
      }

      return
    }

    show(reading.table)
    workbench.change(fridge => fridge.materials[at].table = reading.table)
    if not reading.skipped.is_empty() {
      notices.warn(
        "The table of {material.name} was used, skipping {words.quoted(reading.skipped)}. Its numbers were taken as K and then W/m·K, whatever the heading says."
      )
    }
  }

  fn show(points: Table) {
    @draft = table_text.write(points)
    @replacements += 1
    _ = @refused.swap_remove(id)
  }

  fn finish() {
    if @draft == @last_read { return }
    submit()
    if @problem is some(message) {
      notices.warn("The table of {material.name} wasn't used. {message}")
    }
  }

  // While there's a way back, the buttons count as part of the editor, so that the text isn't taken
  // on the way to them.
  <div
    class="form editor"
    on.focusout={if @problem is none or not stays_in_editor(event.handle) { finish() }}
  >
    <code_view.CodeField
      key={@replacements}
      aria-label="Table of {material.name}"
      value={edit @draft}
    />
    <button class="small" disabled={@draft == table_text.write(material.table)} on.click={finish()}>
      "Use this table"
    </button>
    if @problem is some(message) {
      <p class="problem" role="alert">{message}</p>
      <button class="small" on.click={show(material.table)}>"Go back to the last table"</button>
    }
  </div>
}

fn stays_in_editor(focusout: EventHandle) -> Bool {
  next = browser.event_of(focusout)?.as<browser.FocusEvent>()?.related_target?.as<browser.Element>()
  next?.closest(".editor") is not none
}
