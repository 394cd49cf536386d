// The refrigerator that a first visit shows. Its figures are typical ones, and not any maker's.
import ./attenuators { Attenuator }
import ./cable { Cable, Layer, Material }
import ./conductivity { Point, Table }
import ./fridge { Fridge, Plate }
import ./line { Line }

// These are positions in `materials` and in `cables`.
const steel = 0
const cupronickel = 1
const niobium_titanium = 2
const bronze = 3
const ptfe = 4
const steel_coax = 0
const cupronickel_coax = 1
const superconducting_coax = 2
const loom = 3

pub fn refrigerator() -> Fridge {
  Fridge { top: 295.0, plates: plates(), lines: lines(), cables: cables(), materials: materials() }
}

fn plates() -> List<Plate> {
  [
    Plate { name: "50 K plate", kelvin: 45.0, capacity: 30.0, other_load: 9.0, length: 200.0 },
    Plate { name: "4 K plate", kelvin: 3.5, capacity: 0.7, other_load: 0.25, length: 290.0 },
    Plate { name: "Still", kelvin: 0.9, capacity: 7e-3, other_load: 1.2e-3, length: 250.0 },
    Plate { name: "Cold plate", kelvin: 0.1, capacity: 250e-6, other_load: 20e-6, length: 170.0 },
    Plate {
      name: "Mixing chamber",
      kelvin: 0.02,
      capacity: 19e-6,
      other_load: 3e-6,
      length: 140.0,
    },
  ]
}

fn lines() -> List<Line> {
  [
    Line {
      name: "Drive",
      count: 24,
      in_set: 8,
      cables: List.filled(5, steel_coax),
      attenuators: [
        Attenuator { decibels: 20, plate: 1 },
        Attenuator { decibels: 10, plate: 3 },
        Attenuator { decibels: 10, plate: 3 },
        Attenuator { decibels: 20, plate: 4 },
      ],
      signal: -5.0,
    },
    Line {
      name: "Flux",
      count: 16,
      in_set: 8,
      cables: List.filled(5, cupronickel_coax),
      attenuators: [Attenuator { decibels: 20, plate: 1 }, Attenuator { decibels: 10, plate: 2 }],
      signal: -7.0,
      frequency: 0.5,
    },
    Line {
      name: "Readout",
      count: 4,
      in_set: 1,
      cables: List.filled(2, cupronickel_coax) + List.filled(3, superconducting_coax),
    },
    Line { name: "DC bias", count: 4, cables: List.filled(5, loom), frequency: 0.001 },
  ]
}

fn cables() -> List<Cable> {
  [
    coax("Steel coax, 2.19 mm", steel, (0.51, 1.67, 2.19)),
    coax("Cupronickel coax, 1.19 mm", cupronickel, (0.29, 0.94, 1.19)),
    coax("NbTi coax, 2.19 mm", niobium_titanium, (0.51, 1.67, 2.19)),
    Cable {
      name: "Bronze loom, 24 wires",
      strands: 24,
      layers: [Layer { material: bronze, diameter: 0.127 }],
    },
  ]
}

fn coax(name: Str, metal: Size, diameters: (F64, F64, F64)) -> Cable {
  layers: List<Layer> = [
    Layer { material: metal, diameter: diameters.0 },
    Layer { material: ptfe, diameter: diameters.1 },
    Layer { material: metal, diameter: diameters.2 },
  ]
  Cable { name, strands: 1, layers }
}

// Published tables seldom go below 50 or 100 mK, and nor do these. So the example shows what the
// page does when a plate is colder than a table.
fn materials() -> List<Material> {
  warm = [4.0, 10.0, 20.0, 40.0, 77.0, 150.0, 300.0]
  [
    material("Stainless steel", [0.1, 1.0] + warm, [
      0.008, 0.06, 0.27, 0.9, 2.2, 4.7, 7.9, 11.2, 15.3,
    ]),
    material("Cupronickel", [0.05, 1.0] + warm, [
      0.0032, 0.09, 0.5, 2.0, 5.0, 11.0, 17.0, 21.0, 29.0,
    ]),
    material("Niobium-titanium", [0.05, 1.0] + warm, [
      0.00004, 0.015, 0.2, 0.7, 1.7, 3.3, 5.0, 7.0, 9.5,
    ]),
    material("Phosphor bronze", [0.1, 1.0] + warm, [
      0.02, 0.22, 1.6, 4.6, 10.0, 16.0, 25.0, 34.0, 48.0,
    ]),
    material("PTFE", [0.1, 1.0] + warm, [
      0.00003, 0.003, 0.046, 0.095, 0.14, 0.2, 0.23, 0.26, 0.27,
    ]),
  ]
}

fn material(name: Str, kelvins: [F64], conductivities: [F64]) -> Material {
  points = List.filled_by(kelvins.size, at => Point {
    kelvin: kelvins[at],
    conductivity: conductivities[at],
  })

  Material { name, table: Table { points } }
}
