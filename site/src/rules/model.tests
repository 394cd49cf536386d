// A slow, plain model of the physics, written from README.md. It calls none of the rules' code, and
// has to stay that way.
import ./conductivity { Point }
import ./fridge { Fridge }
import ./helpers { ladder }
import ./line { Line }

// What one line brings to one plate, in watts.
pub data Watts { tabled: F64 = 0.0, extended: F64 = 0.0, absorbed: F64 = 0.0, leftover: F64 = 0.0 }

pub fn Watts.total(self) -> F64 { @tabled + @extended + @absorbed + @leftover }

pub fn one_line(fridge: Fridge, line: Line, plate: Size) -> Watts {
  cable = fridge.cables[line.cables.get(plate) else return Watts {}]
  var watts = Watts { absorbed: reaching(line, plate) - reaching(line, plate + 1) }
  if plate == line.cables.size - 1 { watts.leftover = reaching(line, plate + 1) }

  var inside = 0.0
  for layer in cable.layers {
    disc = 3.141592653589793 * (layer.diameter / 2000.0).pow(2.0)
    shape = F64(cable.strands) * (disc - inside) / (fridge.plates[plate].length / 1000.0)
    inside = disc
    points = fridge.materials[layer.material].table.points
    for (cold, warm) in steps_to(fridge, plate) {
      conducted = shape * integral(points, cold, warm)
      if is_beyond(points, cold, warm) {
        watts.extended += conducted
      } else {
        watts.tabled += conducted
      }
    }
  }

  watts
}

// Whether some line takes a material beyond its table on the way to a plate.
pub fn is_guessed(fridge: Fridge, material: Size, plate: Size) -> Bool {
  points = fridge.materials[material].table.points
  cables = fridge.lines.filter_map(line => line.cables.get(plate))
  cables.any(cable => fridge.cables[cable].layers.any(layer => layer.material == material))
    and steps_to(fridge, plate).any(((cold, warm)) => is_beyond(points, cold, warm))
}

// The thermal photons at a line's end. The top and each plate give off some, of which a part gets
// past the attenuators below.
pub fn noise(fridge: Fridge, line: Line) -> F64 {
  var photons = glow(line, fridge.top) * passed_from(line, 0)
  for plate in 0..line.cables.size {
    photons += glow(line, fridge.plates[plate].kelvin)
      * (passed_from(line, plate + 1) - passed_from(line, plate))
  }

  photons
}

fn glow(line: Line, kelvin: F64) -> F64 {
  1.0 / ((0.04799243073 * line.frequency / kelvin).exp() - 1.0)
}

fn passed_from(line: Line, plate: Size) -> F64 {
  tenths = line.attenuators.filter(part => part.plate >= plate).sum(part => part.decibels.units)
  10.0.pow(-F64(tenths) / 100.0)
}

// The signal that gets past all the attenuators above a plate.
fn reaching(line: Line, plate: Size) -> F64 {
  level = line.signal else return 0.0
  tenths = line.attenuators.filter(part => part.plate < plate).sum(part => part.decibels.units)
  0.001 * 10.0.pow((level - F64(tenths) / 10.0) / 10.0)
}

// The ladder's steps between a plate and what's above it. No table bends or ends within one.
fn steps_to(fridge: Fridge, plate: Size) -> List<(F64, F64)> {
  kelvins: List<F64> = [fridge.top] + fridge.plates.map(each => each.kelvin)
  List
    .filled_by(ladder.size - 1, at => (ladder[at + 1], ladder[at]))
    .filter(((cold, warm)) => kelvins[plate + 1] <= cold and warm <= kelvins[plate])
}

fn is_beyond(points: [Point], cold: F64, warm: F64) -> Bool {
  points.all(point => point.kelvin > cold) or points.all(point => point.kelvin < warm)
}

// This is Simpson's rule, over the logarithm of the temperature.
fn integral(points: [Point], cold: F64, warm: F64) -> F64 {
  slices = 200
  width = (warm / cold).ln() / F64(slices)
  var sum = 0.0
  for at in 0..=slices {
    kelvin = cold * (width * F64(at)).exp()
    weight = if at == 0 or at == slices { 1.0 } else if at % 2 == 1 { 4.0 } else { 2.0 }
    sum += weight * conductivity_at(points, kelvin) * kelvin
  }

  sum * width / 3.0
}

fn conductivity_at(points: [Point], kelvin: F64) -> F64 {
  at = points.count(point => point.kelvin <= kelvin).clamp(1, points.size - 1)
  (low, high) = (points[at - 1], points[at])
  slope = (high.conductivity.ln() - low.conductivity.ln()) / (high.kelvin.ln() - low.kelvin.ln())
  if kelvin > high.kelvin {
    high.conductivity * (kelvin / high.kelvin).pow(slope.clamp(0.0, 1.0))
  } else {
    low.conductivity
      * (kelvin / low.kelvin).pow(if kelvin < low.kelvin { slope.clamp(0.0, 3.0) } else { slope })
  }
}
