// Changes to the cables and the materials. Both are known by position, so a removal renumbers
// whatever refers to the later ones.
import ./cable { Cable, Diameter, Layer, Material, max_layers }
import ./conductivity { Table }
import ./fridge { Fridge }
import ./names
import ./refusal { refuse }
import ./units

pub fn duplicate_cable(edit fridge: Fridge, at: Size) {
  claim fridge == Fridge { ..old fridge, cables: fridge.cables }
  claim fridge.cables.last() is some(added)
    and fridge.cables == old fridge.cables + [Cable { ..(old fridge).cables[at], name: added.name }]

  name = names.unused("Cable", fridge.cables.map(cable => cable.name))
  fridge.cables.push(Cable { ..fridge.cables[at], name })
}

pub fn duplicate_material(edit fridge: Fridge, at: Size) {
  claim fridge == Fridge { ..old fridge, materials: fridge.materials }
  claim fridge.materials.last() is some(added)
    and fridge.materials
      == old fridge.materials + [Material { ..(old fridge).materials[at], name: added.name }]

  name = names.unused("Material", fridge.materials.map(material => material.name))
  fridge.materials.push(Material { ..fridge.materials[at], name })
}

pub fn remove_cable(edit fridge: Fridge, at: Size) {
  claim fails == any line in old fridge.lines { line.cables.has(at) }
  claim if succeeds { fridge.cables == (old fridge).cables.without(at) }

  // The harm is a line that's given another cable as they're renumbered.
  claim fridge.lines.size == old fridge.lines.size and every kind, line in old fridge.lines {
    fridge.lines[kind].cables.size == line.cables.size and every plate, cable in line.cables {
      fridge.cables[fridge.lines[kind].cables[plate]] == (old fridge).cables[cable]
    }
  }

  if fridge.lines.first_where(line => line.cables.has(at)) is some(line) {
    refuse("{fridge.cables[at].name} can't be removed while {line.name} lines use it.")
  }

  for edit line in fridge.lines { line.cables = line.cables.map(cable => renumber(cable, at)) }
  _ = fridge.cables.remove(at)
}

pub fn remove_material(edit fridge: Fridge, at: Size) {
  claim fails == any cable in old fridge.cables {
    any layer in cable.layers { layer.material == at }
  }

  claim if succeeds { fridge.materials == (old fridge).materials.without(at) }

  // The harm is a layer that's given another table as they're renumbered.
  claim fridge.cables.size == old fridge.cables.size and every which, cable in old fridge.cables {
    fridge.cables[which].layers.size == cable.layers.size and every depth, layer in cable.layers {
      fridge.materials[fridge.cables[which].layers[depth].material]
        == (old fridge).materials[layer.material]
    }
  }

  if fridge.cables.first_where(cable => cable.uses(at)) is some(cable) {
    refuse("{fridge.materials[at].name} can't be removed while {cable.name} is made of it.")
  }

  for edit cable in fridge.cables {
    cable.layers =
      cable.layers.map(layer => Layer { ..layer, material: renumber(layer.material, at) })
  }

  _ = fridge.materials.remove(at)
}

fn renumber(position: Size, removed: Size) -> Size {
  if position > removed { position - 1 } else { position }
}

pub fn set_diameter(edit cable: Cable, layer: Size, diameter: Diameter) {
  if layer > 0 and diameter <= cable.layers[layer - 1].diameter {
    refuse("It has to be wider than the {cable.layers[layer - 1].diameter} mm inside it.")
  }

  if cable.layers.get(layer + 1) is some(outer) and diameter >= outer.diameter {
    refuse("It has to be narrower than the {outer.diameter} mm around it.")
  }

  cable.layers[layer].diameter = diameter
}

// Peels layers off the outside, or adds ones of the center's material.
pub fn set_layer_count(edit cable: Cable, count: Size) {
  require 1 <= count <= max_layers

  var layers = cable.layers[..min(count, cable.layers.size)].list()
  while layers.size < count {
    wider = units.three_figures(layers[layers.size - 1].diameter * 1.5)
    diameter = Diameter.of(wider) else refuse("The cable is too thick to take another layer.")
    layers.push(Layer { material: layers[0].material, diameter })
  }

  cable.layers = layers
}

// One material has a new table, and nothing else has changed.
pub spec fn has_new_table(was: Fridge, now: Fridge, at: Size, points: Table) -> Bool {
  now == Fridge { ..was, materials: now.materials }
    and now.materials.size == was.materials.size
    and every each, material in was.materials {
      now.materials[each]
        == (if each == at { Material { ..material, table: points } } else { material })
    }
}
