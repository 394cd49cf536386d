// The materials' conductivity tables.
import extra/code_view
import ../rules/cable { Material }
import ../rules/cable_edits { has_new_table }
import ../rules/entries
import ../rules/table_text
import ../workbench
import ./conductivity_chart { ConductivityChart }
import ./field { Field, Shelf, attempt }

var chosen: Size = 0

fn duplicate(at: Size) {
  workbench.change(fridge => cable_edits.duplicate_material(edit fridge, at))
  @chosen = workbench.fridge.materials.size - 1
}

pub view MaterialsForm() {
  at: Size = min(@chosen, workbench.fridge.materials.size - 1)
  material = workbench.fridge.materials[at]

  <div class="form">
    <Shelf
      noun="material"
      names={workbench.fridge.materials.map(each => each.name)}
      chosen={at}
      on.choose={@chosen = value}
      on.duplicate={duplicate(at)}
      on.remove={attempt(fridge => cable_edits.remove_material(edit fridge, at))}
    />
    <ConductivityChart
      material={material}
      span={workbench.warnings
        .first_where(warning => warning.material == at)
        ?.span(workbench.fridge)}
    />
    <div class="columns">
      <div class="form about">
        <Field
          label="Name"
          of={material.name}
          text={material.name}
          enter={(edit fridge, typed) => fridge.materials[at].name = entries.name(typed)}
        />
        <p class="muted">
          "Each row has a temperature in K and a conductivity in W/m·K. You can paste two columns from a spreadsheet."
        </p>
        <p class="muted">
          "The example's tables are only typical. Use your supplier's before you order anything."
        </p>
      </div>
      <TableEditor key={(at, table_text.write(material.table))} at={at} material={material}/>
    </div>
  </div>
}

// Unlike a Field, this keeps text that it can't use, since a whole table is too much to type again.
view TableEditor(at: Size, material: Material) {
  var draft = table_text.write(material.table)
  var problem: Text? = none

  fn submit() {
    // A refused table changes nothing, and one that's taken changes only its own material's.
    claim before workbench.commit(was, now) {
      last table_text.read returned points and has_new_table(was, now, at, points)
    }

    @problem = none
    points = table_text.read(@draft) catch refusal {
      @problem = "{refusal.reason} The figures still use the last table."
      return
    }

    @draft = table_text.write(points)
    workbench.change(fridge => fridge.materials[at].table = points)
  }

  <div class="form editor">
    <code_view.CodeField
      aria-label="Table of {material.name}"
      value={edit @draft}
      on.change={submit()}
    />
    <button class="small" disabled={@draft == table_text.write(material.table)} on.click={submit()}>
      "Use this table"
    </button>
    if @problem is some(message) { <p class="problem" role="alert">{message}</p> }
  </div>
}
