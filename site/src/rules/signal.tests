import ./helpers { is_close }

test "0 dBm is a milliwatt" {
  expect power(0.0) == 1_000_000_000_000 and power(-30.0) == 1_000_000_000
}

// This goes back from the power to the level, so it shares no step with the code. The power may be
// half a femtowatt either way.
fn is_power_of(level: Dbm, femtowatts: Femtowatts) -> Bool {
  dbm(F64(femtowatts) - 0.5) - 1e-9 <= level <= dbm(F64(femtowatts) + 0.5) + 1e-9
}

fn dbm(femtowatts: F64) -> F64 { 10.0 * (femtowatts / 1e12).log10() }

test "any level's power is 10^(dBm/10) mW, to the nearest femtowatt" (level: Dbm) {
  expect is_power_of(level, power(level))
}

test "so is that of every hundredth of a dBm that can be entered" {
  for hundredths in -12_000..=4000 {
    level = F64(hundredths) / 100.0
    expect is_power_of(level, power(level))
  }
}

test "each attenuator takes its share of what reaches it" {
  expect dissipate(1_000_000, [20, 0, 10])
    == Dissipation { absorbed: [990_000, 0, 9000], leftover: 1000 }
  expect dissipate(1_000_000, [3]).absorbed == [498_813]
}

// A plate may have as many as twelve attenuators of 60 dB.
test "every tenth of a decibel counts, whatever the signal's strength" {
  input = power(each(-120.0, -60.5, -4.6, 40.0))
  for tenths in 0..=7200 {
    passed = F64(input) * (-F64(tenths) / 100.0 * 10.0.ln()).exp()
    leftover = dissipate(input, [Decibels.units(tenths)]).leftover
    expect (F64(leftover) - passed).abs() <= 0.5 + F64(input) * 1e-15
  }
}

test "with no attenuators, the noise is that of the top" {
  // At 6 GHz, hf/k is 0.28795 K, so 300 K has 300/0.28795 − 1/2 photons.
  expect is_close(noise(6.0, 300.0, [4.0], [0]), 1041.33, within: 1e-5)
}

test "an attenuator replaces the noise from above with its own" {
  // 4 K has 13.397 photons and 20 mK next to none, so that's (10.413 + 0.99 × 13.397) / 10.
  expect is_close(noise(6.0, 300.0, [4.0, 0.02], [20, 10]), 2.3676, within: 1e-4)
}

test "a plate that's far too cold to glow adds no noise" {
  expect is_close(noise(100.0, 300.0, [0.0001], [10]), 6.2011, within: 1e-4)
}
