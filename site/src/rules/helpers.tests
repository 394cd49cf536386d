import random { Rng }
import ./attenuators { Attenuator, Decibels }
import ./cable { Cable, Layer, Material }
import ./conductivity { Point, Table }
import ./fridge { Fridge, Plate }
import ./line { Line }

pub fn is_close(found: F64, expected: F64, within: F64 = 1e-9) -> Bool {
  (found - expected).abs() <= expected.abs() * within
}

pub fn table_of(rows: [(F64, F64)]) -> Table {
  Table { points: rows.map(((kelvin, conductivity)) => Point { kelvin, conductivity }) }
}

// A refrigerator whose loads can be worked out by hand. Its wire has a cross-section of 1 mm² and
// conducts T W/m·K, so 100 mm of it brings 5 × (warm² − cold²) µW. That's 49.5 mW to the first
// plate, 495 µW to the second and 3.75 µW to the third, where the table has run out.
pub fn small_fridge() -> Fridge {
  wire = Layer { material: 0, diameter: (4.0 / 3.141592653589793).sqrt() }
  Fridge {
    top: 100.0,
    plates: [
      Plate { name: "Upper", kelvin: 10.0, capacity: 2.0, other_load: 0.5, length: 100.0 },
      Plate { name: "Middle", kelvin: 1.0, capacity: 0.02, other_load: 0.0, length: 100.0 },
      Plate { name: "Lower", kelvin: 0.5, capacity: 1e-3, other_load: 1e-4, length: 100.0 },
    ],
    lines: [
      Line {
        name: "Drive",
        count: 2,
        cables: [0, 0, 0],
        attenuators: [Attenuator { decibels: 10, plate: 1 }, Attenuator { decibels: 20, plate: 2 }],
        signal: 0.0,
      },
      Line { name: "Sensor", count: 3, cables: [0, 0] },
    ],
    cables: [Cable { name: "Wire", strands: 1, layers: [wire] }],
    materials: [Material { name: "Alloy", table: table_of([(1.0, 1.0), (100.0, 100.0)]) }],
  }
}

// No line brings this refrigerator as much as a femtowatt.
pub fn faint_fridge() -> Fridge {
  var fridge = small_fridge()
  fridge.lines[0].signal = none
  fridge.cables[0].layers[0].diameter = 0.1
  fridge.materials[0].table = table_of([(1.0, 1e-12), (100.0, 1e-12)])
  fridge
}

// Plates and tables take their temperatures from this one list, so that a table often ends just
// where a cable does.
pub const ladder: List<F64> = [400.0, 300.0, 77.0, 45.0, 10.0, 4.0, 1.0, 0.5, 0.1, 0.02, 0.01]

// A refrigerator of 1 to 6 plates, whose lines mix cables of several layers and materials.
pub fn varied_fridge(seed: Int) -> Fridge {
  var rng = random.new(seed)
  kelvins = rungs(edit rng, 2 + rng.below(6))
  plates = List.filled_by(kelvins.size - 1, at => Plate {
    name: "Plate {at}",
    kelvin: kelvins[at + 1],
    capacity: min(kelvins[at] * kelvins[at] * scatter(edit rng, 1e-5, 0.1), 1000.0),
    other_load: if rng.below(2) == 0 { 0.0 } else { kelvins[at] * scatter(edit rng, 1e-7, 1e-5) },
    length: scatter(edit rng, 50.0, 2000.0),
  })

  var fridge = Fridge {
    top: kelvins[0],
    plates,
    lines: List.filled_by(1 + rng.below(3), at => varied_line(edit rng, "Line {at}", plates.size)),
    cables: List.filled_by(3, at => varied_cable(edit rng, "Cable {at}")),
    materials: List.filled_by(4, at => Material {
      name: "Material {at}",
      table: varied_table(edit rng),
    }),
  }

  for edit line in fridge.lines { line.in_set = rng.below(4) }
  fridge
}

fn varied_line(edit rng: Rng, name: Str, plates: Size) -> Line {
  reach = 1 + rng.below(plates)
  Line {
    name,
    count: rng.below(5),
    cables: List.filled_by(reach, _ => Size(rng.below(3))),
    attenuators: List.filled_by(rng.below(4), _ => Attenuator {
      decibels: Decibels.units(1 + rng.below(300)),
      plate: rng.below(reach),
    }),
    signal: if rng.below(4) == 0 { none } else { -50.0 * rng.float() },
    frequency: scatter(edit rng, 0.1, 20.0),
  }
}

fn varied_cable(edit rng: Rng, name: Str) -> Cable {
  layers = List.filled_by(1 + rng.below(3), at => Layer {
    material: rng.below(4),
    diameter: 0.3 * F64(at) + scatter(edit rng, 0.05, 0.25),
  })

  Cable { name, strands: 1 + rng.below(3), layers }
}

fn varied_table(edit rng: Rng) -> Table {
  kelvins = rungs(edit rng, 2 + rng.below(ladder.size - 1))
  table_of(kelvins.reversed().map(kelvin => (kelvin, kelvin * scatter(edit rng, 0.01, 1.0))))
}

// Some of the ladder's temperatures, from the warmest.
fn rungs(edit rng: Rng, count: Size) -> List<F64> {
  var kept = copy ladder
  while kept.size > count { _ = kept.remove(rng.below(kept.size)) }

  kept
}

fn scatter(edit rng: Rng, low: F64, high: F64) -> F64 { low * (high / low).pow(rng.float()) }
