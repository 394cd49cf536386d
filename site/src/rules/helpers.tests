import ./attenuators { Attenuator }
import ./cable { Cable, Layer, Material }
import ./conductivity { Point, Table }
import ./fridge { Fridge, Plate }
import ./line { Line }

pub fn is_close(found: F64, expected: F64, within: F64 = 1e-9) -> Bool {
  (found - expected).abs() <= expected.abs() * within
}

pub fn table_of(rows: [(F64, F64)]) -> Table {
  Table { points: rows.map(((kelvin, conductivity)) => Point { kelvin, conductivity }) }
}

// A refrigerator whose loads can be worked out by hand. Its wire has a cross-section of 1 mm² and
// conducts T W/m·K, so 100 mm of it brings 5 × (warm² − cold²) µW. That's 49.5 mW to the first
// plate, 495 µW to the second and 3.75 µW to the third, where the table has run out.
pub fn small_fridge() -> Fridge {
  wire = Layer { material: 0, diameter: (4.0 / 3.141592653589793).sqrt() }
  Fridge {
    top: 100.0,
    plates: [
      Plate { name: "Upper", kelvin: 10.0, capacity: 2.0, other_load: 0.5, length: 100.0 },
      Plate { name: "Middle", kelvin: 1.0, capacity: 0.02, other_load: 0.0, length: 100.0 },
      Plate { name: "Lower", kelvin: 0.5, capacity: 1e-3, other_load: 1e-4, length: 100.0 },
    ],
    lines: [
      Line {
        name: "Drive",
        count: 2,
        cables: [0, 0, 0],
        attenuators: [Attenuator { decibels: 10, plate: 1 }, Attenuator { decibels: 20, plate: 2 }],
        signal: 0.0,
      },
      Line { name: "Sensor", count: 3, cables: [0, 0] },
    ],
    cables: [Cable { name: "Wire", strands: 1, layers: [wire] }],
    materials: [Material { name: "Alloy", table: table_of([(1.0, 1.0), (100.0, 100.0)]) }],
  }
}
