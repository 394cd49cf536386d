// Cables, and the materials that they're made of.
import json { Json }
import ./conductivity { Table }
import ./names { Name }

const pi = 3.141592653589793

pub const max_layers = 3

pub type Diameter = F64 where 0.001 <= it <= 20.0, "must be from 0.001 to 20 mm"
pub type Strands = Int where 1 <= it <= 100, "must be a whole number from 1 to 100"

pub data Material is Json { name: Name, table: Table }

// `material` is a position among the refrigerator's materials. A layer reaches from the one inside
// it out to `diameter`, which is in millimeters.
pub data Layer is Json { material: Size, diameter: Diameter }

// A bare wire has one layer, an insulated one has two, and a coax has three. `strands` is how many
// of those run side by side in one line, such as 2 for a twisted pair.
pub data Cable is Json { name: Name, strands: Strands, layers: List<Layer> }
  where 1 <= layers.size <= max_layers and widens(layers),
    "must have 1 to 3 layers, each wider than the last"

pub fn widens(layers: [Layer]) -> Bool {
  every at in 1..layers.size { layers[at - 1].diameter < layers[at].diameter }
}

// Returns the cross-section of one layer, over all the strands, in square meters.
pub fn Cable.area(self, layer: Size) -> F64 {
  outer = @layers[layer].diameter
  inner = if layer == 0 { 0.0 } else { @layers[layer - 1].diameter }
  F64(@strands) * pi / 4.0 * (outer * outer - inner * inner) * 1e-6
}

pub fn Cable.uses(self, material: Size) -> Bool { @layers.any(layer => layer.material == material) }

test "a layer's area leaves out what's inside it" {
  layers: List<Layer> = [Layer { material: 0, diameter: 1.0 }, Layer { material: 0, diameter: 3.0 }]
  pair = Cable { name: "Pair", strands: 2, layers }
  expect pair.area(0).is_near(1.5708e-6, 1e-10) and pair.area(1).is_near(12.5664e-6, 1e-10)
}
