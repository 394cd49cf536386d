// The heat that cables conduct from plate to plate, and where that takes more than a table gives.
import ./cable { Cable }
import ./conductivity { Kelvin }
import ./fridge { Fridge }
import ./heat { Femtowatts }

// `extended` is the part that rests on conductivities from beyond the ends of their tables.
pub data Conducted { tabled: Femtowatts, extended: Femtowatts }

// A material's table doesn't cover the cables that come down to these plates.
pub data Warning { material: Size, plates: List<Size> }

// Returns the coldest and the warmest temperature of the cables that a warning is about.
pub fn Warning.span(self, fridge: Fridge) -> (Kelvin, Kelvin) {
  (fridge.plates[@plates[@plates.size - 1]].kelvin, fridge.kelvin_above(@plates[0]))
}

// Some point of the table is as cold as the plate, and some point is as warm as what's above it.
// The claims use this and the code doesn't, so that a slip in either one shows.
pub spec fn is_measured(fridge: Fridge, material: Int, plate: Int) -> Bool {
  points = fridge.materials[material].table.points
  above = if plate > 0 { fridge.plates[plate - 1].kelvin } else { fridge.top }
  (any point in points { point.kelvin <= fridge.plates[plate].kelvin })
    and (any point in points { point.kelvin >= above })
}

fn is_covered(fridge: Fridge, material: Size, plate: Size) -> Bool {
  fridge.materials[material].table.covers(fridge.plates[plate].kelvin, fridge.kelvin_above(plate))
}

// Returns what one cable brings to a plate from the one above. Each layer is taken to be at the
// plates' temperatures at both ends.
pub fn of(fridge: Fridge, cable: Cable, plate: Size) -> Conducted {
  require plate < fridge.plates.size
  require every layer in cable.layers { layer.material < fridge.materials.size }
  claim if result.extended > 0 {
    any layer in cable.layers { not is_measured(fridge, layer.material, plate) }
  }

  // A table is only integrated over the span that the warnings are about.
  claim before conductivity.Table.integral(used, cold, warm) {
    cold == fridge.plates[plate].kelvin
      and warm == (if plate > 0 { fridge.plates[plate - 1].kelvin } else { fridge.top })
      and any layer in cable.layers { used == fridge.materials[layer.material].table }
  }

  (cold, warm) = (fridge.plates[plate].kelvin, fridge.kelvin_above(plate))
  meters = fridge.plates[plate].length / 1000.0
  var conducted = Conducted { tabled: 0, extended: 0 }
  for at, layer in cable.layers {
    integral = fridge.materials[layer.material].table.integral(cold, warm)
    shape = cable.area(at) / meters
    conducted.tabled += heat.from_watts(shape * integral.tabled)
    if integral.extended > 0.0 {
      conducted.extended += heat.from_watts(shape * integral.extended)
    }
  }

  conducted
}

// A kind of line counts even if none is fitted yet, since the page says how many would fit.
fn is_used(fridge: Fridge, material: Size, plate: Size) -> Bool {
  fridge.lines.any(
    line => plate < line.reach() and fridge.cables[line.cables[plate]].uses(material)
  )
}

fn is_extended(fridge: Fridge, material: Size, plate: Size) -> Bool {
  is_used(fridge, material, plate) and not is_covered(fridge, material, plate)
}

// Returns the plates whose cables take a material's table beyond its ends.
fn extended_plates(fridge: Fridge, material: Size) -> List<Size> {
  require material < fridge.materials.size
  claim every plate in result { plate < fridge.plates.size }
  claim every plate in 0..fridge.plates.size {
    result.has(plate) == is_extended(fridge, material, plate)
  }

  var plates = List<Size>()
  for plate in 0..fridge.plates.size {
    if is_extended(fridge, material, plate) { plates.push(plate) }
  }

  plates
}

// Returns a warning for each table that's extended, and for no other.
pub fn warnings(fridge: Fridge) -> List<Warning> {
  claim every warning in result { not warning.plates.is_empty() }
  claim every warning in result {
    warning.material < fridge.materials.size
      and warning.plates == extended_plates(fridge, warning.material)
  }

  claim every material in 0..fridge.materials.size {
    extended_plates(fridge, material).is_empty()
      or any warning in result { warning.material == material }
  }

  var found = List<Warning>()
  for material in 0..fridge.materials.size {
    plates = extended_plates(fridge, material)
    if not plates.is_empty() { found.push(Warning { material, plates }) }
  }

  found
}

// The harm is a guess that passes for a measurement. If any layer of any line spans more than its
// material's table, there's a warning that names that material and that plate.
pub proof fn no_silent_extension(fridge: Fridge, kind: Size, plate: Size, layer: Size) {
  require kind < fridge.lines.size and plate < fridge.lines[kind].cables.size
  require layer < fridge.cables[fridge.lines[kind].cables[plate]].layers.size

  spec material = fridge.cables[fridge.lines[kind].cables[plate]].layers[layer].material
  claim is_measured(fridge, material, plate) or any warning in warnings(fridge) {
    warning.material == material and warning.plates.has(plate)
  }
}

// A warning that's always there would soon go unread. So one only names a plate if some line's
// cable to that plate has the material, and spans more than its table.
pub proof fn no_false_warning(fridge: Fridge) {
  claim every warning in warnings(fridge) {
    every plate in warning.plates {
      plate < fridge.plates.size
        and not is_measured(fridge, warning.material, plate)
        and any line in fridge.lines {
          plate < line.cables.size and any layer in fridge.cables[line.cables[plate]].layers {
            layer.material == warning.material
          }
        }
    }
  }
}
