// A refrigerator and all its wiring. This is the whole of what a person enters, and what's saved.
import json { Json }
import ./cable { Cable, Material }
import ./conductivity { Kelvin }
import ./line { Line }
import ./names { Name }

// These two limits keep the drawing readable, and the comparison of attenuators quick.
pub const max_plates = 10
pub const max_lines = 12

pub type Capacity = F64 where 1e-12 <= it <= 1000.0, "must be from 1 pW to 1000 W"
pub type OtherLoad = F64 where 0.0 <= it <= 1000.0, "must be from 0 to 1000 W"
pub type Length = F64 where 10.0 <= it <= 10_000.0, "must be from 10 to 10,000 mm"

// `other_load` is heat that doesn't come by a line, such as radiation or an amplifier's. `length`
// is that of the cables that come down to this plate, in millimeters.
pub data Plate is Json {
  name: Name,
  kelvin: Kelvin,
  capacity: Capacity,
  other_load: OtherLoad,
  length: Length,
}

// `top` is the temperature of the flange where the lines come in.
pub data Fridge is Json {
  top: Kelvin,
  plates: List<Plate>,
  lines: List<Line>,
  cables: List<Cable>,
  materials: List<Material>,
}
  where 1 <= plates.size <= max_plates and gets_colder(top, plates),
    "must have 1 to 10 plates, each colder than the one above",
    1 <= lines.size <= max_lines, "must have 1 to 12 kinds of line",
    every line in lines {
      line.cables.size <= plates.size and (every cable in line.cables { cable < cables.size })
    }, "has a line that needs a missing plate or cable",
    every cable in cables {
      every layer in cable.layers { layer.material < materials.size }
    }, "has a cable that needs a missing material"

pub fn gets_colder(top: Kelvin, plates: [Plate]) -> Bool {
  every at, plate in plates {
    plate.kelvin < (if at == 0 { top } else { plates[at - 1].kelvin })
  }
}

// The temperature at the warm end of the cables that come down to a plate.
pub fn Fridge.kelvin_above(self, plate: Size) -> Kelvin {
  if plate == 0 { @top } else { @plates[plate - 1].kelvin }
}
