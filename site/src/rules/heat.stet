// Heat is counted in whole femtowatts, so that totals are exact and the number of lines that fit
// never hangs on how a sum was rounded. A real wire brings many thousands of them.

pub type Femtowatts = i128 where it >= 0

const per_watt = 1_000_000_000_000_000

// Rounds to the nearest femtowatt. An Int holds only some 9 kW of those, so a larger figure, which
// no plate could bear, is rounded to the watt.
pub fn from_watts(watts: F64) -> Femtowatts {
  if watts <= 9000.0 { nearest(watts * 1e15) } else { nearest(watts) * per_watt }
}

pub fn to_watts(heat: Femtowatts) -> F64 { F64(heat) / 1e15 }

fn nearest(count: F64) -> Femtowatts {
  count.round().to_int(low: 0) else panic("a heat is negative, or beyond any cable")
}

expect from_watts(19e-6) == 19_000_000_000
expect from_watts(1.4e-15) == 1 and from_watts(1.6e-15) == 2
expect from_watts(2e6) == 2_000_000_000_000_000_000_000
expect to_watts(from_watts(0.25)) == 0.25
