import ./conductivity { Point, Table }

pub fn is_close(found: F64, expected: F64, within: F64 = 1e-9) -> Bool {
  (found - expected).abs() <= expected.abs() * within
}

pub fn table_of(rows: [(F64, F64)]) -> Table {
  Table { points: rows.map(((kelvin, conductivity)) => Point { kelvin, conductivity }) }
}
