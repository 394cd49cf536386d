// The materials, each with its name, its chart and its conductivity table.
import ../rules/cable_edits
import ../rules/entries
import ../workbench
import ./conductivity_chart { ConductivityChart }
import ./field { Field, Shelf }
import ./notices
import ./table_editor { TableEditor }

var chosen: Size = 0

fn duplicate(at: Size) {
  workbench.change(fridge => cable_edits.duplicate_material(edit fridge, at))
  @chosen = workbench.fridge.materials.size - 1
}

fn remove(at: Size) {
  workbench.remove_material(at) catch refusal { notices.explain(refusal) }
}

pub view MaterialsForm() {
  at: Size = min(@chosen, workbench.fridge.materials.size - 1)
  material = workbench.fridge.materials[at]

  <div class="form">
    <Shelf
      noun="material"
      names={workbench.fridge.materials.map(each => each.name)}
      chosen={at}
      on.choose={@chosen = value}
      on.duplicate={duplicate(at)}
      on.remove={remove(at)}
    />
    <ConductivityChart
      material={material}
      span={workbench.warnings
        .first_where(warning => warning.material == at)
        ?.span(workbench.fridge)}
    />
    <div class="columns">
      <div class="form about">
        <Field
          key={at}
          label="Name"
          of={material.name}
          text={material.name}
          enter={(edit fridge, typed) => fridge.materials[at].name = entries.name(typed)}
        />
        <p class="muted">
          "Each row has a temperature in K and a conductivity in W/m·K. You can paste two columns from a spreadsheet."
        </p>
        <p class="muted">
          "The example's tables are only typical. Use your supplier's before you order anything."
        </p>
      </div>
      <TableEditor at={at}/>
    </div>
  </div>
}
