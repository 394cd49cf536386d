// The cables' sizes and materials.
import ../rules/cable { Cable }
import ../rules/cable_edits
import ../rules/entries
import ../rules/units { Unit }
import ../workbench
import ./field { Choice, Field, Shelf }
import ./notices { attempt }
import ./words

// By the number of layers.
const builds: List<Text> = ["Bare wire", "Insulated wire", "Coax"]

var chosen: Size = 0

fn duplicate(at: Size) {
  workbench.change(fridge => cable_edits.duplicate_cable(edit fridge, at))
  @chosen = workbench.fridge.cables.size - 1
}

pub view CablesForm() {
  at: Size = min(@chosen, workbench.fridge.cables.size - 1)
  cable = workbench.fridge.cables[at]
  users = workbench.fridge.lines.filter(line => line.cables.has(at)).map(line => Text(line.name))

  <div class="form">
    <Shelf
      noun="cable"
      names={workbench.fridge.cables.map(each => each.name)}
      chosen={at}
      on.choose={@chosen = value}
      on.duplicate={duplicate(at)}
      on.remove={attempt(fridge => cable_edits.remove_cable(edit fridge, at))}
    />
    <Basics key={at} at={at} cable={cable}/>
    <div key={at} class="cutaway">
      <CrossSection cable={cable}/>
      <div class="form">
        for layer in 0..cable.layers.size { <LayerFields at={at} cable={cable} layer={layer}/> }
      </div>
    </div>
    <p class="muted users">
      if users.is_empty() {
        "No line uses this cable yet. Choose it under Lines."
      } else {
        "{words.listed(users)} lines use this cable."
      }
    </p>
  </div>
}

view Basics(at: Size, cable: Cable) {
  <div class="fields cable-fields">
    <Field
      label="Name"
      of={cable.name}
      text={cable.name}
      enter={(edit fridge, typed) => fridge.cables[at].name = entries.name(typed)}
    />
    <Choice
      label="Build"
      of={cable.name}
      names={builds}
      chosen={cable.layers.size - 1}
      on.choose={attempt(fridge => cable_edits.set_layer_count(edit fridge.cables[at], value + 1))}
    />
    <Field
      label="Wires per line"
      of={cable.name}
      text="{cable.strands}"
      inputmode="numeric"
      enter={(edit fridge, typed) => fridge.cables[at].strands = entries.strands(typed)}
    />
  </div>
}

view LayerFields(at: Size, cable: Cable, layer: Size) {
  name = layer_name(cable.layers.size, layer)

  <h3>
    <i class="swatch layer-{layer}"></i>
    "{name} "
    <small>"{units.number(cable.area(layer) * 1e6)} mm²"</small>
  </h3>
  <div class="fields">
    <Choice
      label="Material"
      of={name}
      names={workbench.fridge.materials.map(material => material.name)}
      chosen={cable.layers[layer].material}
      on.choose={workbench.change(fridge => fridge.cables[at].layers[layer].material = value)}
    />
    <Field
      label="Outer diameter"
      of={name}
      text={Unit.millimeters.exact(cable.layers[layer].diameter)}
      enter={
        (edit fridge, typed) => cable_edits.set_diameter(
          edit fridge.cables[at],
          layer,
          entries.diameter(typed),
        )
      }
    />
  </div>
}

// The layers are in proportion to one another.
view CrossSection(cable: Cable) {
  outer = cable.layers[cable.layers.size - 1].diameter

  <svg viewBox="-60 -56 120 136" role="img" aria-label="Cross-section of {cable.name}">
    for at, layer in reverse cable.layers key at {
      <circle class="layer-{at}" r={(50.0 * layer.diameter / outer).round_to(1)}/>
    }
    <path d="M-50 56v8m0-4H50m0-4v8"/>
    <text y="74" text-anchor="middle">{Unit.millimeters.exact(outer)}</text>
  </svg>
}

table layer_name(layers: Size, layer: Size) -> Str {
  3 | 0 => "Center"
  3 | 1 => "Dielectric"
  3 | _ => "Shield"
  _ | 0 => "Wire"
  _ | _ => "Insulation"
}
