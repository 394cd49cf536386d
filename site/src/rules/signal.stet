// What attenuators do to a signal on its way down, and to the thermal noise that comes with it.
import ./attenuators { Decibels }
import ./conductivity { Kelvin }
import ./heat { Femtowatts }

pub type Dbm = F64 where -120.0 <= it <= 40.0, "must be from −120 to 40 dBm"
pub type Gigahertz = F64 where 0.001 <= it <= 100.0, "must be from 0.001 to 100 GHz"

// Planck's constant over Boltzmann's.
const kelvin_per_gigahertz = 6.62607015e-34 * 1e9 / 1.380649e-23

// `absorbed` has the heat that's made on each plate, and `leftover` gets past them all.
pub data Dissipation { absorbed: List<Femtowatts>, leftover: Femtowatts }

pub fn power(level: Dbm) -> Femtowatts { heat.from_watts(10.0.pow(level / 10.0 - 3.0)) }

// `attenuation` has the decibels on each plate, from the warmest down.
pub fn dissipate(input: Femtowatts, attenuation: [Decibels]) -> Dissipation {
  claim result.absorbed.size == attenuation.size

  // No heat is lost or made up.
  claim result.absorbed.sum() + result.leftover == input

  var absorbed = List<Femtowatts>(), leftover = input
  for decibels in attenuation {
    share = heat.from_watts(heat.to_watts(leftover) * (1.0 - transmission(decibels)))
    taken = min(share, leftover)  // Rounding may add a femtowatt to a strong signal.
    absorbed.push(taken)
    leftover -= taken
  }

  Dissipation { absorbed, leftover }
}

// Returns the mean number of thermal photons that reach the end of a line from `top`. An attenuator
// passes a part of the noise from above, and replaces the rest with that of its own plate.
pub fn noise(frequency: Gigahertz, top: Kelvin, plates: [Kelvin], attenuation: [Decibels]) -> F64 {
  require attenuation.size <= plates.size

  var photons = thermal_photons(frequency, top)
  for at, decibels in attenuation {
    passed = transmission(decibels)
    photons = photons * passed + thermal_photons(frequency, plates[at]) * (1.0 - passed)
  }

  photons
}

fn transmission(decibels: Decibels) -> F64 { 10.0.pow(-F64(decibels) / 10.0) }

// This is the Bose–Einstein distribution.
fn thermal_photons(frequency: Gigahertz, kelvin: Kelvin) -> F64 {
  1.0 / (kelvin_per_gigahertz * frequency / kelvin).expm1()
}
