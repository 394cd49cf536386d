// A material's thermal conductivity, as a table against temperature.
import json { Json }

pub type Kelvin = F64 where 0.0001 <= it <= 1000.0, "must be from 0.1 mK to 1000 K"

// In watts per meter per kelvin.
pub type Conductivity = F64 where 1e-12 <= it <= 1e5, "must be from 1e-12 to 1e5"

pub data Point is Json { kelvin: Kelvin, conductivity: Conductivity }

// Neighboring points are joined by a power law, which is a straight line on logarithmic axes.
pub data Table is Json { points: List<Point> }
  where points.size >= 2
      and (every at in 1..points.size { points[at - 1].kelvin < points[at].kelvin }),
    "must have two or more points, from the coldest to the warmest"

// The integral of conductivity over temperature, in watts per meter. The part that rests on the
// table is kept apart from the part that lies beyond its ends, so that no caller can mix them
// without knowing.
pub data Integral { tabled: F64, extended: F64 }

pub fn Table.coldest(self) -> Kelvin { @points[0].kelvin }
pub fn Table.warmest(self) -> Kelvin { @points[@points.size - 1].kelvin }

pub fn Table.covers(self, cold: Kelvin, warm: Kelvin) -> Bool {
  claim result
    == ((any point in @points { point.kelvin <= cold })
      and (any point in @points { point.kelvin >= warm }))

  @coldest() <= cold and warm <= @warmest()
}

pub fn Table.integral(self, cold: Kelvin, warm: Kelvin) -> Integral {
  claim if @covers(cold, warm) { result.extended == 0.0 }

  var tabled = 0.0, extended = 0.0
  for at in 1..@points.size {
    (low, high) = (@points[at - 1], @points[at])
    tabled += PowerLaw.through(low, high).integral(max(cold, low.kelvin), min(warm, high.kelvin))
  }

  if cold < @coldest() { extended += @below().integral(cold, min(warm, @coldest())) }
  if warm > @warmest() { extended += @above().integral(max(cold, @warmest()), warm) }
  Integral { tabled, extended }
}

// Below the table, the slope of its first two points goes on. A solid's conductivity falls there
// no faster than T³, and doesn't rise, so a slope outside that range is taken for noise.
pub fn Table.below(self) -> PowerLaw {
  slope = PowerLaw.through(@points[0], @points[1]).exponent
  PowerLaw { anchor: @points[0], exponent: slope.clamp(0.0, 3.0) }
}

// Above the table, the slope of its last two points goes on, but it neither falls, which would
// flatter the cable, nor rises faster than a metal's does.
pub fn Table.above(self) -> PowerLaw {
  last = @points[@points.size - 1]
  slope = PowerLaw.through(@points[@points.size - 2], last).exponent
  PowerLaw { anchor: last, exponent: slope.clamp(0.0, 1.0) }
}

pub type PowerLaw { anchor: Point, exponent: F64 }

fn PowerLaw.through(low: Point, high: Point) -> PowerLaw {
  exponent = (high.conductivity / low.conductivity).ln() / (high.kelvin / low.kelvin).ln()
  PowerLaw { anchor: low, exponent }
}

pub fn PowerLaw.at(self, kelvin: F64) -> F64 {
  @anchor.conductivity * (kelvin / @anchor.kelvin).pow(@exponent)
}

// This is (k·T at `warm` − k·T at `cold`) / (exponent + 1), in a form that stays accurate as the
// exponent nears −1.
fn PowerLaw.integral(self, cold: F64, warm: F64) -> F64 {
  if warm <= cold { return 0.0 }
  span = (warm / cold).ln()
  growth = (@exponent + 1.0) * span
  @at(cold) * cold * span * (if growth == 0.0 { 1.0 } else { growth.expm1() / growth })
}
